# Notes

## Rules that must always hold
These cover objects of any size.

1. No reachable object is ever freed.
2. Moving an object preserves every link to it.
3. After a full marking or copying pass, exactly the reachable objects remain.
4. Every object lies whole in consecutive slots of one area, no two share a slot, and used and free slots always add up to the memory's size.
5. The count on an object is the number of references to it, and counting frees an object just when that reaches zero.
6. Every abandoned ring that counting keeps is pointed out, and nothing else is called one.
7. A method runs out of memory only when no free run fits the object, and copying never does.
8. A `free` never runs a pass, and never moves an object.
9. A script gives the same picture, or the same refusal, whichever line endings it has. LF, CR LF and a lone CR each end one line, even when one file mixes them.
10. A name that's cut short still shows both its start and its end, inside its box.
11. The Script panel, captions and warnings show names in the order in which they're written, whatever their language.
12. `--out` never replaces a file that begins as a script does.
13. A map's memory doesn't grow with the number of passes.

## Other rules that a user would notice
SPEC.md and README.md give the rest.

### Scripts
- A name is made of letters, digits and `_`. The letters and digits may be from any language, with their accents and vowel signs, but no joiner or middle dot. It can't be used for a second object.
- A size is in digits, with no space beside its colon. As in a `memory` line, it may start with zeros. Anything else after the colon, a size with no name, and a size on a command other than `new` are each refused with `1 to 8`.
- An object has at most one root, and at most one link to any one object. Adding one that's there, or removing one that isn't, is refused.
- A script can't name an object that's unreachable by then, since no real program could.
- An object that doesn't fit beside the reachable ones is refused with `no room`. A `free` of an object that another root leads to is refused with the name of an object that links to it.
- `title` and `memory` may each come once, on any line, and apply from the start.
- `#` starts a comment, except after `say` and `title`.

### The methods
- An object's links take no slots. Its first slot is its address, and freeing it frees all of its slots in one step.
- Copying packs the survivors in the order that it meets them. Until a pass ends, a forwarding address uses all of its object's old slots, and a link points at it until the collector gets to that link.
- A method runs out of memory in the step that would have made the object, which for marking comes after its pass. If it had enough free slots, it blames fragmentation, even if it also keeps garbage, and gives the slots needed, the slots free and the longest free run. Otherwise it blames garbage.
- A link from an object to itself doesn't stop a `free`. Every link to the object goes in the same step, so none ever points at the slots' next object, and freeing one member of a ring breaks the ring.

### The picture
- An object is one box across all its slots, and so are its forwarding address and its just-freed outline. Its name and its arrows are at its first slot. A caption that places or moves a larger object gives its first and last slots.
- Copying's meter counts both areas, so with `memory 8` its used and free slots add up to 16.
- Each name in a `free` has a step of its own. The panel of each method that's running shows the just-freed outline, highlighted, and a caption with the name and `by hand`, and Freed goes up by one. Counting frees the targets that reach 0 in the steps that follow.
- Steps that only build objects up are brisk. The rest, including every `free`, wait for their captions to be read, with or without spaces between the words.
- A queue that's too long ends with a count of the rest.
- A viewer that can't animate shows the last step.

### Text
- A name is cut to 9 columns in a queue, 11 in a box with a count, a tick or a just-freed object's cross, and 16 in any other box. Beside the `…`, half go to its start and half to its end, and an odd one goes to the end.
- A cut never parts a letter from its accents or vowel signs, which are what Unicode calls marks. A first or last letter that's wider than its half takes room from the other side, and if those two alone don't fit, they're squeezed.
- A name with no letter reads from left to right. A name keeps its direction in a box and a queue, and in each piece if it's cut or broken across rows.
- In titles, narration and captions, a capital outside A to Z gets at least the room of a `W`. An A to Z with its accent typed as a separate mark is as wide as the bare letter.

### The command
- A script with a mistake writes nothing.
- `--speed` is from 0.01 to 100, and `--map` ignores it.
- `--out` finds a file's first word as a script's is found: a byte-order mark is skipped, and a space or a `#` ends it. Bytes that aren't UTF-8 elsewhere in the file make no difference. An empty file may be replaced even if it's the script.
- Time, and a picture's memory, grow with the number of slots and links, times the steps.
