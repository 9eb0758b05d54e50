# Garbage collectors side by side

This program is for a lecturer who teaches how memory is reclaimed. You write a short script that makes objects, links them and lets go of them. The program plays it under reference counting, mark and sweep, and copying collection, and draws the three side by side in an animated SVG. The class sees what each method frees, what it moves and what it keeps by mistake.

## A first example

Run these commands in the project's folder. They build the program, save a script and draw it.

```sh
stet build
cat > tmp/ring.gc <<'END'
title A ring
memory 4
new a b c
link a -> b -> a
say Now the program forgets a and b.
drop a b    # counting keeps them
collect     # the other two don't
END
tmp/main tmp/ring.gc -o tmp/ring.svg
```

Open `tmp/ring.svg` in a browser, where it plays in a loop. Once a and b are dropped, they still link to each other, so counting keeps them and a warning points out the ring. The other two methods free them, and copying also moves c to the start of a fresh area.

To see the same ending as text, run `tmp/main tmp/ring.gc --map`. It prints what's in each slot, with a dot for a free one:

```text
counting: a b c .
marking: . . c .
copying: c . . .
```

There are longer scripts in `examples/`.

## Writing a script

A script has one command on each line.

| Line | What it does |
|-|-|
| `new a b` | Makes objects, each held by a root: a reference from the program itself. |
| `new a big:3` | Makes a with one slot, and big with three. A size is 1 to 8, and only `new` takes one. |
| `link a -> b -> c` | Links a to b, and b to c. |
| `unlink a -> b` | Cuts links, from left to right. |
| `drop a b` | Drops the roots that hold these objects. |
| `free a b` | Frees objects by hand, from left to right, as a C program does. Each needs a root, and no other root may lead to it. |
| `hold a b` | Gives reachable objects a root again. |
| `collect` | Runs a marking pass and a copying pass. A `new` runs one for a method that has no free run to fit it. |
| `say WORDS` | Shows these words above the panels, until the next `say`. |
| `title WORDS` | Names the picture. |
| `memory 8` | Sets the number of slots, from 1 to 1000. Copying gets two areas of this size. Without it, it's the sum of all the objects' sizes, however large. About 7 suit a 16:9 slide. |

`unlink a -> b -> c` is refused if one cut leaves the next one's objects unreachable, as it does when only a leads to b. Cutting the far link first, on its own line, works: `unlink b -> c`, and then `unlink a -> b`.

### Freeing by hand

This script frees the head of a list, and forgets the rest.

    new head mid:2 tail
    link head -> mid -> tail
    drop mid tail
    free head    # counting frees mid and tail too, and the other two leak them

`free` lets go of an object's root and frees its slots under all three methods, in one step and with no pass. A later `new` may take those slots, under copying too. The object's links go with it, so counting goes on to free whatever reaches 0. Marking and copying keep that as garbage until their next pass.

A name that `drop` would refuse is refused in the same words, so a second `free head` is a mistake. So is freeing an object that another root still leads to, since no reachable object is ever freed. With `link a -> b`, `free b a` is refused and `free a b` works. A link from garbage, or from what only the object itself leads to, doesn't stop a `free`. That arrow goes with the object, so a script can't show a dangling pointer.

### Sizes and fragmentation

An object takes the start of the first run of free slots that's long enough. If there's none, marking and copying run a pass. Copying packs the survivors together, so then it always has room. Counting and marking never move anything, so they can have enough free slots but too few together. Such a method is shown as out of memory, and plays no more of the script, while the others go on. `examples/fragmentation.gc` shows this. A script is refused if its reachable objects and a new one together exceed the memory.

Used, free and the meter's bar count slots. Freed, moved and garbage kept count objects. If any object is larger than one slot, each meter also gives its longest free run. Copying's is within the area in use, or the fresh one during a pass.

## Running the command

The command reads the script from the file that you name, or else from standard input.

| Option | What it does |
|-|-|
| `-o FILE` or `--out FILE` | Saves the picture or the map in a file. Without it, they're printed. |
| `--speed 2` | Plays the animation twice as fast. |
| `--step 5` | Draws just that step, as a still for a slide. |
| `--map` | Gives the memory at the script's end as text, in place of the picture. It can't be used with `--step`. |

The command exits with 1 for a mistake in the script, whose line it names, and with 2 for a bad option or file.

### The map

A map makes a good answer key. Each slot has its object's whole name, or `.` if it's free. Copying gives only its area in use. A method that stopped gives its memory as it was then, and ends its row with a note such as `(out of memory at line 14)`.

### Which files `--out` replaces

So that a slip doesn't cost you a script, `--out` refuses an existing file whose first word, after blank lines and comments, is one of the commands. It also refuses the script that's being played, an exact copy of it, and a file that it can't read. Any other file is replaced, such as an old picture, an old map or an empty file.

A pipe can't say where its text came from, so the rule goes by what's in the file, and it has limits. Unless it's exactly what's being played, a script isn't recognized if it has only comments, starts with a misspelled command or is in UTF-16. A note that starts with `new` or `free` is taken for a script.

### Long scripts

A script may be of any length, but **a picture keeps every step in memory**, even with `--step`. With 1,000 objects, that's about 1.6 GB for one pass, and 0.8 GB more for each further one. A map takes only what its largest pass does, however many there are, which for those objects is about 0.5 GB.

## Text in the picture

A name that's too long for its box or its place in a queue shrinks, and then loses its middle, as in `list…de_1`. So long names that differ only in the middle may still look alike. Captions have the whole name.

Titles, narration and captions wrap by estimated widths, since the viewer chooses the font. An unusually wide font can still overrun the page or a panel, and so can a row that's mostly letters wider than a `W`, such as `Ю`.

### Right-to-left writing

In the Script panel, captions and warnings, the names, sizes, numbers, arrows and punctuation stand from left to right as they're written, even if every name is Hebrew or Arabic. Each name itself reads in the direction of its first letter. The picture does that with Unicode's invisible isolate marks, which text copied from it will have. The map and the error messages are plain text, so a terminal or an editor may reorder their names.

A `say` or a `title` whose first letter belongs to a right-to-left writing runs from right to left, starting at the right margin, on every row. Any other runs from left to right. Only the first letter counts, so a Hebrew sentence that starts with a Latin name is out of order: start it with a Hebrew word. Within the sentence the browser orders the words as it would any prose, so neighboring Latin names, as in `a, b`, stay together and read from the left, and neighboring Hebrew ones from the right.

## What's proved

The compiler proves the following about the three collectors, for every memory and every size of object.

**Objects are placed correctly.** Every object lies whole in its area, no two share a slot, and every root and link points at an object's first slot. A new object takes the start of the first free run that's long enough, and a memory reports no room exactly when there's no such run. No method changes the number of slots.

**Nothing in use is lost.** No method frees a reachable object by itself. Adding or removing one root or link leaves all the others as they were.

**A pass leaves exactly the reachable objects,** under both marking and copying. Copying keeps each survivor's size, and every root and link still leads to the same object. It packs the survivors without gaps, so it then has room for any object that fits beside them.

**Counting keeps no garbage but rings and what they hold.** Each count equals the number of references to its object, and no object is left with a count of 0. The garbage that stays is exactly the abandoned rings and the unreachable objects that they lead to. The search for rings finds just that garbage, and lists each ring once and whole.

**Freeing by hand removes just the one object,** with its root and every link from it or to it, and moves nothing. Counting then frees whatever reaches 0. Whatever the other roots lead to is untouched. That rests on a check, made on every call, that they don't lead to the freed object.

**The collectors and the search for rings always finish.** The collectors can crash only if a count overflows, if the computer's own memory runs out, or for one of the reasons in the next section. The rest of the program, including the search for rings, isn't proved free of crashes.

Each of those proofs is about one operation of a collector. Only three things are proved about the code that plays a whole script:

- A script never gets over 1000 slots, unless its objects' sizes add up to that many.
- At each step, the used and free figures add up to the slots in that step. That each figure is right, and that no slot is missing from the step, is only tested.
- A `free` never starts the animation of a marking or a copying pass. That it doesn't collect or move anything unseen is only tested.

## What's checked as it runs

The program crashes, and writes no picture, if a collector is asked to do something impossible. That means removing a root or a link that isn't there, using an object that it has freed, placing an object that no free run fits, or freeing by hand an object that has no root or that another root leads to. A script that would do any of these is refused first, but that is only tested.

## What's only tested

Everything else is only tested. That includes which scripts are refused, when a method collects or stops, and all that's in the picture and the map.

**Reading a script** and refusing a bad one are tested by examples, and line endings by random mixes of them.

**Playing a script** is tested on random scripts of about 40 lines, with and without `free`. They have up to 8 slots, or up to 16 if their objects differ in size. Every step is compared with an independent model and a plain version of each method, even in the middle of a pass or after one that a full memory starts. The comparison covers where each object lies, the work queues, the totals, the longest free run and the map. It also covers the names and numbers in the captions and ring warnings, when a method stops and what it blames, which steps are brisk, and which objects `free` refuses.

**The picture** is tested by playing the finished SVG of random scripts and the examples, and reading it as the audience would. At each step, each panel has to show the whole state of its method, and no more. The four examples, and a script in Greek, Russian, Hindi and Chinese, also have to give pictures that are pinned byte for byte. The map of `examples/fragmentation.gc` is pinned too.

**Fitting text** is tested on random names in several kinds of writing. Each has to stay whole, or keep its start and its end in whole letters, within its room. Every capital outside A to Z has to get the room of a `W`.

**Right-to-left writing** is tested with a small version of Unicode's rules in place of a browser. Random names that mix several kinds of writing have to stand in the order written, each in its own direction. Every row of a random title or narration has to run the way that its first letter does.

**Sparing a script from `--out`** is tested with a script that comes by name, by link, by redirection and by pipe. It's also tested on a file that can't be read, and on random files that begin with a command or nearly do.

**A map's memory** is tested with ten passes, and with random exercises of 60 rounds. They have to fit in the memory that one pass is given.

The tests have gaps. Fades and glides are tested on single shapes, and whole pictures only once they're at rest. Text widths are estimated. Nothing tests whether shapes overlap, and the look was checked by eye in Chromium alone.

To check all of this, run `stet prove --thorough` and then `stet test --thorough --scripts`.

## The code

The program is in `src/`, and these names are relative to it. NOTES.md has the rules that a change has to keep.

| Where | What it does |
|-|-|
| `main` | Reads the options and the script, and writes the result. Only this module touches files. |
| `script`, `program` | Read a script, and refuse what no real program could do. |
| `memory`, `reach` | Define the memory, and what's reachable in it. |
| `counting`, `marking`, `copying` | These are the collectors. `by_hand` frees an object for any of them. |
| `leaks`, `rings`, `paths` | Find the abandoned rings. |
| `proofs/` | `src/proofs/` has the longer lemmas. The `proofs/` at the project's top only has what the prover saved from a long search. |
| `methods`, `frame` | Name the three methods, and say what one of them shows at one step. |
| `lanes/` | Turns each collector's steps into captioned frames. |
| `storyboard` | Lines the three methods' frames up as scenes. |
| `picture/` | Draws the scenes. In it, `font` measures and wraps text, `names` cuts names, `lettering` writes rows, and `direction` keeps right-to-left writing in order. |
| `memory_map` | Writes the last scene as text, without keeping the others. |

A module's tests are beside it, in a `.tests` file of the same name. The tests in `src/command/` run the whole command on a simulated machine, and the scripts in `test/`, at the project's top, run the built program. In `picture/`, the files `panels.tests`, `fitting.tests`, `right_to_left.tests` and `pinned.tests` read finished pictures.

Some `.tests` files only have helpers. `model` makes the random scripts, `replay` is the plain version of each method, and `examples` gives the scripts in `examples/`. `picture/played` takes a script to its picture, `picture/viewer` plays an SVG, `picture/screen` orders its text, and `picture/audience` reads it.
