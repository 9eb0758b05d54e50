# Notes

## Rules that must always hold
1. No reachable object is ever freed.
2. Moving an object preserves every link to it.
3. After a full marking or copying pass, exactly the reachable objects remain.
4. Used and free slots always add up to the memory's size.
5. The count on an object is the number of references to it, and counting frees an object just when that reaches zero.
6. Every abandoned ring that counting keeps is pointed out, and nothing else is called one.
7. A name that's cut short still shows both its start and its end, inside its box.
8. A script gives the same picture, or the same refusal, whichever line endings it has.

## Other rules that a user would notice
- Every object takes one slot, the first that's free, however many links it has.
- Copying has two areas of the stated size. With `memory 8`, each method has room for 8 objects, and copying's used and free slots add up to 16.
- When memory is full, marking and copying collect, and carry on. If abandoned rings have filled counting's memory, it's shown as out of memory while the other two go on. A script whose reachable objects alone don't fit is refused.
- A script can't name an object that's unreachable by then, since no real program could.
- A name is made of letters, digits and `_`. The letters and digits may be from any language, with their accents and vowel signs. It can't be used for a second object.
- An object has at most one root, and at most one link to any one object. Adding one that's there, or removing one that isn't, is refused.
- `title` and `memory` may each come once, on any line, and apply from the start.
- LF, CR LF and a lone CR each end one line, even when one file mixes them. Line numbers count them so.
- `#` starts a comment, except after `say` and `title`.
- A script with a mistake writes nothing. `--out` may not be the script or an exact copy of it, even if the script is piped in.
- During a copying pass, a link points at its object's forwarding address until the collector gets to that link. A forwarding address counts as a used slot.
- Steps that only build objects up are brisk, and the rest wait for their captions to be read, with or without spaces between the words. `--speed` is from 0.01 to 100.
- A name is cut to 9 columns in a queue, 11 in a box with a count or a tick, and 16 in any other box. Beside the `…`, half go to its start and half to its end, and an odd one goes to the end.
- A cut never parts a letter from its accents or vowel signs, which are what Unicode calls marks. A first or last letter that's wider than its half takes room from the other side, and if those two alone don't fit, they're squeezed.
- In titles, narration and captions, a capital outside A to Z gets at least the room of a `W`. An A to Z with its accent typed as a separate mark is as wide as the bare letter.
- A queue that's too long ends with a count of the rest.
- A viewer that can't animate shows the last step.
- Only a `memory` line's number has a limit. A script may have any number of lines and objects. Time and memory grow with the number of slots and links, times the steps.
