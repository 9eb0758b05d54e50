#!/bin/sh
# However the script comes in, and whichever of its names --out has, the script survives.
set -eu

script='new a b
link a -> b'
failures=0

for out in ring.gc ./ring.gc folder/../ring.gc soft.svg hard.svg other.svg; do
  for command in \
    '"$PROGRAM" ring.gc' '"$PROGRAM" soft.svg' '"$PROGRAM" < ring.gc' '"$PROGRAM" - < ring.gc' \
    '"$PROGRAM" <> ring.gc' '"$PROGRAM" /dev/stdin < ring.gc' 'cat ring.gc | "$PROGRAM"' \
    'cat ring.gc | "$PROGRAM" /dev/stdin' '(cat ring.gc; echo collect) | "$PROGRAM"'
  do
    mkdir -p folder
    rm -f ring.gc ./*.svg
    echo "$script" > ring.gc
    ln -s ring.gc soft.svg
    ln ring.gc hard.svg

    # A file that isn't a script may be replaced, even if it's just as long as this one.
    echo "$script" | tr n N > other.svg
    if [ "$out" = other.svg ]; then expected='0 <svg'; else expected='2 new '; fi

    code=0
    eval "$command -o $out" 2> errors || code=$?
    if [ "$code $(head -c 4 "$out")" != "$expected" ] || [ "$(cat ring.gc)" != "$script" ]; then
      echo "$command -o $out: exited with $code, and $out starts with $(head -c 4 "$out")"
      failures=$((failures + 1))
    fi
  done
done

test "$failures" = 0
