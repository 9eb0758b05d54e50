# Garbage collectors side by side

Plays one short script under reference counting, mark and sweep, and copying collection, and writes an animated SVG of what each frees, moves or keeps by mistake. Open it in a browser, where it loops.

    stet build
    tmp/main examples/ring.gc -o ring.svg
    tmp/main examples/sharing.gc --speed 2 -o sharing.svg
    tmp/main examples/ring.gc --step 27 -o slide.svg    # one step, as a still
    tmp/main examples/fragmentation.gc --map            # the memory at the end, as text

With no file it reads standard input, and with no `-o` it prints. It exits with 1 for a mistake in the script, whose line it names, and with 2 for a bad option or file.

`-o` or `--out` refuses an existing file whose first word, after blank lines and comments, is one of the commands below. It also refuses the script that's being played, an exact copy of it, and a file that it can't read. Any other file is replaced, such as an old picture, an old map or an empty file. A pipe can't say where its text came from, so the rule has a limit. A script isn't recognized if it has only comments, starts with a misspelled command or is in UTF-16, and a note that starts with `new` or `free` is taken for one.

## Scripts

    title A ring
    memory 4
    new a b
    link a -> b -> a
    say Now the program forgets them both.
    drop a b    # counting keeps them
    collect     # the other two don't

| Line | What it does |
|-|-|
| `new a b` | Makes objects, each held by a root: a reference from the program itself. |
| `new a big:3` | Makes a with one slot, and big with three. A size is 1 to 8, and only `new` takes one. |
| `link a -> b -> c` | Links a to b, and b to c. |
| `unlink a -> b` | Cuts links, from left to right. |
| `drop a b` | Drops the roots that hold these objects. |
| `free a b` | Frees objects by hand, from left to right, as a C program does. Each needs a root, and no other root may lead to it. |
| `hold a b` | Gives reachable objects a root again. |
| `collect` | Runs a marking pass and a copying pass. A `new` runs one for a method that has no free run to fit it. |
| `say WORDS` | Shows these words above the panels, until the next `say`. |
| `title WORDS` | Names the picture. |
| `memory 8` | Sets the number of slots, from 1 to 1000. Copying gets two areas of this size. Without it, it's the sum of all the objects' sizes, however large. About 7 suit a 16:9 slide. |

`unlink a -> b -> c` is refused if one cut leaves the next one's objects unreachable, as it does when only a leads to b. Cutting the far link first, on its own line, works: `unlink b -> c`, and then `unlink a -> b`.

A name that's too long for its box or its place in a queue shrinks, and then loses its middle, as in `list…de_1`. So long names that differ only in the middle may still look alike. Captions have the whole name.

Titles, narration and captions wrap by estimated widths, since the viewer chooses the font. An unusually wide font can still overrun the page or a panel, and so can a row that's mostly letters wider than a `W`, such as `Ю`.

## Right-to-left writing

In the Script panel, captions and warnings, the names, sizes, numbers, arrows and punctuation stand from left to right as they're written, even if every name is Hebrew or Arabic. Each name itself reads in the direction of its first letter. The picture does that with Unicode's invisible isolate marks, which text copied from it will have. The map and the error messages are plain text, so a terminal or an editor may reorder their names.

A `say` or a `title` whose first letter belongs to a right-to-left writing runs from right to left, starting at the right margin, on every row. Any other runs from left to right. Only the first letter counts, so a Hebrew sentence that starts with a Latin name is out of order: start it with a Hebrew word. Within the sentence the browser orders the words as it would any prose, so neighboring Latin names, as in `a, b`, stay together and read from the left, and neighboring Hebrew ones from the right.

## Freeing by hand

    new head mid:2 tail
    link head -> mid -> tail
    drop mid tail
    free head    # counting frees mid and tail too, and the other two leak them

`free` lets go of an object's root and frees its slots under all three methods, in one step and with no pass. A later `new` may take those slots, under copying too. The object's links go with it, so counting goes on to free whatever reaches 0. Marking and copying keep that as garbage until their next pass.

A name that `drop` would refuse is refused in the same words, so a second `free head` is a mistake. So is freeing an object that another root still leads to, since no reachable object is ever freed. With `link a -> b`, `free b a` is refused and `free a b` works. A link from garbage, or from what only the object itself leads to, doesn't stop a `free`. That arrow goes with the object, so a script can't show a dangling pointer.

## Sizes and fragmentation

An object takes the start of the first run of free slots that's long enough. If there's none, marking and copying run a pass. Copying packs the survivors together, so then it always has room. Counting and marking never move anything, so they can have enough free slots but too few together. Such a method is shown as out of memory, and plays no more of the script, while the others go on. `examples/fragmentation.gc` shows this. A script is refused if its reachable objects and a new one together exceed the memory.

Used, free and the meter's bar count slots. Freed, moved and garbage kept count objects. If any object is larger than one slot, each meter also gives its longest free run. Copying's is within the area in use, or the fresh one during a pass.

For an answer key, `--map` gives the memory at the script's end in place of the picture. It obeys `-o`, and can't be used with `--step`.

    counting: . . user . . session (out of memory at line 14)
    marking: . . user . . session (out of memory at line 14)
    copying: user session video video video .

Each slot has its object's whole name, or `.` if it's free. Copying gives only its area in use, and a method that stopped gives its memory as it was then.

## Long scripts

A script may be of any length, but **a picture keeps every step in memory**, even with `--step`. With 1,000 objects, that's about 1.6 GB for one pass, and 0.8 GB more for each further one. A map takes only what its largest pass does, however many there are, which for those objects is about 0.5 GB.

## What's proved

These hold of the collectors, for every memory and every size of object.

**Placing objects**
- Every object lies whole in its area, and no two share a slot. Every root and link points at an object's first slot.
- A new object takes the start of the first free run that's long enough. A memory reports no room just when there's no such run.
- No method changes the number of slots.

**Collecting**
- No method frees a reachable object by itself.
- After a marking or a copying pass, exactly the reachable objects remain.
- Copying keeps each survivor's size, and every root and link leads to the same object as before.
- Copying packs the survivors without gaps, so after a pass it has room for any object that fits beside the reachable ones.
- Each reference count equals the number of references to its object, and no object is left with a count of 0.
- The garbage that counting keeps is exactly the abandoned rings and the unreachable objects that they lead to.
- The search for rings finds just that garbage, and lists each abandoned ring once and whole.

**Changing references, and freeing by hand**
- Adding or removing one root or link leaves all the others as they were.
- Freeing by hand removes the one object, with its root and every link from it or to it, and moves nothing. Counting then frees whatever reaches 0.
- Whatever the other roots lead to is untouched by a free. This rests on a check, made on every call, that they don't lead to the freed object.

**Finishing**
- The collectors and the search for rings always finish.
- The collectors panic only for the reasons under "What's checked as it runs", or if a count overflows or the computer's own memory runs out. The rest of the program, including the search for rings, isn't proved free of panics.

Those proofs compare the memory before and after one operation. The code that plays a script, by choosing the operations and showing their steps, is only tested. That includes which scripts are refused, when a method collects or stops, and all that's in the picture and the map. Just three things are proved of it:

- A script never gets over 1000 slots, unless its objects' sizes add up to that many.
- At each step, the used and free figures add up to the slots in that step. That each figure is right, and that no slot is missing from the step, is only tested.
- A `free` never starts the animation of a marking or a copying pass. That it doesn't collect or move anything unseen is only tested.

## What's checked as it runs

The program panics, and writes no picture, if a collector is given a root or link to remove that isn't there, an object that it has freed, a new object with no free run for it, or an object to free by hand that has no root or that another root leads to. Scripts that would do that are refused first, which is only tested.

## What's only tested

- **Keeping the script.** `--out` is tried against a script that comes by name, by link, by redirection and by pipe, and against random files that begin with a command or nearly do.
- **From script to frames.** Reading a script and refusing a bad one are tested by examples, and line endings by random mixes of them. Random scripts of about 40 lines, with and without `free`, and with up to 8 slots or with mixed sizes in up to 16, are compared, step by step, with an independent model and a plain version of each method. That covers the rules in the middle of a pass and after one that a full memory starts. It also covers each object's slots, when a method stops and what it blames, the longest free run, the map, the work queues, the totals, the names and numbers in the captions, which ring the warning puts each name in, which steps are brisk, and which objects `free` refuses.
- **From frames to picture.** The tests play the finished SVG, for random scripts and the examples, and read each panel as the audience would: boxes by the slots that they cover, arrows by their ends and colors by the legend. At each step it has to show all of its method's frame, and no more.
- **Scripts without sizes.** The three examples that have none have to give the picture that they gave before there were sizes, byte for byte.
- **Scripts without `free`.** The example of fragmentation has to give the picture and the map that it gave before there was `free`.
- **A map's memory.** Ten passes, and random exercises of 60 rounds, have to fit in the memory that one pass is given.
- **Fitting text.** Random names in several kinds of writing have to stay whole, or keep their start and their end in whole letters, within their room. Every capital outside A to Z has to get the room of a `W`.
- **Right-to-left writing.** The tests put each row in order by a small version of Unicode's rules, as a browser would. Random names that mix several kinds of writing have to stand in the order written at every step, each in its own direction, and every row of a random title or narration has to run the way that its first letter does. A script in Greek, Russian, Hindi and Chinese has to give the picture that it gave before.

Fades and glides are tested on single shapes, and whole pictures only once they're at rest. Text widths are estimated. Nothing tests whether shapes overlap, and the look was checked by eye in Chromium alone.

## The code

`memory` and `reach` define the memory and reachability, and `counting`, `marking` and `copying` are the collectors. `by_hand` frees an object for any of them. `leaks` finds abandoned rings, with `rings` and `paths`, and `proofs/` has the longer lemmas. `script` and `program` read and check a script. `lanes/` turns the collectors' steps into captioned frames, `storyboard` lines those up, `picture/` draws them, and `memory_map` writes the last as text, without keeping the others.

Among the tests, `model` makes the random scripts and `replay` is the plain version of each method. `picture/viewer` plays an SVG, `picture/screen` orders its text, and `picture/audience` reads it.
