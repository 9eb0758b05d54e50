#!/bin/sh
# Tests the output and exit codes of the built program, $PROGRAM. It runs in an empty folder.
set -eu

printf 'new a b\nlink a -> b -> a\ndrop a b\ncollect\n' > ring.gc
"$PROGRAM" ring.gc -o saved.svg
"$PROGRAM" < ring.gc > printed.svg
cmp saved.svg printed.svg
grep -q '<animate ' saved.svg

code=0
echo 'drop a' | "$PROGRAM" > out 2> err || code=$?
test "$code" = 1
test ! -s out
grep -qx "collectors: line 1: there's no object called a" err
