# Notes

## Rules that must always hold
These cover objects of any size.

1. No reachable object is ever freed.
2. Moving an object preserves every link to it.
3. After a full marking or copying pass, exactly the reachable objects remain.
4. Used and free slots always add up to the memory's size.
5. The count on an object is the number of references to it, and counting frees an object just when that reaches zero.
6. Every abandoned ring that counting keeps is pointed out, and nothing else is called one.
7. A name that's cut short still shows both its start and its end, inside its box.
8. A script gives the same picture, or the same refusal, whichever line endings it has.
9. Every object lies whole in consecutive slots of one area, and no two share a slot.
10. A method runs out of memory only when no free run fits the object, and copying never does.
11. A script without sizes or right-to-left writing gives the same picture as it did before objects had sizes.
12. A `free` never runs a pass, and never moves an object.
13. A script without `free` gives the same map as it did before there was `free`, and the same picture if it has no right-to-left writing.
14. `--out` never replaces a file that begins as a script does.
15. The Script panel, captions and warnings show names in the order in which they're written, whatever their language.
16. Allowing for right-to-left writing changes no map, no error message, and no picture of a script that has none.
17. A map's memory doesn't grow with the number of passes.

## Other rules that a user would notice
- An object takes as many slots as its size, however many links it has. They're the start of the first free run that's long enough, and the first of them is its address. Freeing it frees them all in one step.
- A size is 1 to 8, in digits, with no space beside its colon. As in a `memory` line, it may start with zeros. Anything else after the colon, a size with no name, and a size on a command other than `new` are each refused with `1 to 8`.
- Copying has two areas of the stated size. With `memory 8`, each method has 8 slots for objects, and copying's used and free slots add up to 16.
- Copying packs the survivors without gaps, in the order that it meets them.
- Marking and copying each run a pass for a new object only if they have no run that fits it. If marking still has none, it's shown as out of memory in the step that would have made the object. Counting is shown so at once. A stopped method plays no more of the script, and the others go on.
- A stopped method that had enough free slots blames fragmentation, even if it also keeps garbage, and gives the slots needed, the slots free and the longest free run. Otherwise it blames garbage.
- A script is refused with `no room` if its reachable objects and a new one together exceed the memory.
- A script can't name an object that's unreachable by then, since no real program could.
- `free` takes names as `drop` does, and refuses what `drop` would in the same words. It also refuses an object that would still be reachable without its root, and names an object that links to it. So a script can't show a dangling pointer.
- For each name, every method that's running lets go of the root and frees the slots in one step, which isn't brisk. Its panel shows the just-freed outline, highlighted, and a caption with the name and `by hand`. Freed goes up by one, and a later `new` may take the slots, under copying too.
- An object that's freed by hand takes its own links with it. Counting frees the targets that reach 0 in the steps that follow, and the other two keep them until a pass.
- A link from the object itself, from garbage, or from what only the object leads to doesn't stop a `free`. It goes in the same step, so no reference is left, and it never points at the slots' next object. So freeing one member of a ring by hand breaks the ring.
- A name is made of letters, digits and `_`. The letters and digits may be from any language, with their accents and vowel signs, but no joiner or middle dot. It can't be used for a second object.
- An object has at most one root, and at most one link to any one object. Adding one that's there, or removing one that isn't, is refused.
- `title` and `memory` may each come once, on any line, and apply from the start.
- LF, CR LF and a lone CR each end one line, even when one file mixes them. Line numbers count them so.
- `#` starts a comment, except after `say` and `title`.
- A script with a mistake writes nothing. `--out` may not be the script or an exact copy of it, even if the script is piped in or doesn't begin with a command. An empty file may always be replaced.
- `--out` finds a file's first word as a script's is found: a byte-order mark is skipped, and a space or a `#` ends it. Bytes that aren't UTF-8 elsewhere in the file make no difference. A file that can't be read is refused, since it may be a script.
- During a copying pass, a link points at its object's forwarding address until the collector gets to that link. A forwarding address uses all of its object's old slots until the pass ends.
- An object is one box across all its slots, and so are its forwarding address and its just-freed outline. Its name and its arrows are at its first slot. A caption that places or moves a larger object gives its first and last slots.
- Used, free and the meter's bar count slots. Freed, moved and garbage kept count objects.
- If any object in the script is larger than one slot, each meter gives its longest free run at every step. Copying's is within the area in use, or the fresh one during a pass.
- `--map` gives each method's memory at the script's end, or when it stopped. It ignores `--speed`, and can't be used with `--step`.
- Steps that only build objects up are brisk, and the rest wait for their captions to be read, with or without spaces between the words. `--speed` is from 0.01 to 100.
- A name is cut to 9 columns in a queue, 11 in a box with a count, a tick or a just-freed object's cross, and 16 in any other box. Beside the `…`, half go to its start and half to its end, and an odd one goes to the end.
- A cut never parts a letter from its accents or vowel signs, which are what Unicode calls marks. A first or last letter that's wider than its half takes room from the other side, and if those two alone don't fit, they're squeezed.
- A name reads in the direction of its first letter, and from left to right if it has none. That holds in a box and a queue too, and for each piece of a name that's cut or broken across rows.
- In titles, narration and captions, a capital outside A to Z gets at least the room of a `W`. An A to Z with its accent typed as a separate mark is as wide as the bare letter.
- A queue that's too long ends with a count of the rest.
- A viewer that can't animate shows the last step.
- Only a `memory` line's number has a limit. A script may have any number of lines and objects. Time, and a picture's memory, grow with the number of slots and links, times the steps.
