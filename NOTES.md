# Notes

## Open questions about the spec
- **Is the copying collector's fresh area part of the memory, or extra?** Here it's extra. With `memory 8`, each method has room for 8 objects, and copying has two areas of 8, so its used and free slots add up to 16.
- **What happens when memory is full?** Marking and copying collect, and carry on. Counting can't, so if abandoned rings have filled its memory, it's shown as out of memory while the others go on. A script whose reachable objects alone don't fit is refused.

## Rules that must always hold
1. No reachable object is ever freed.
2. Moving an object preserves every link to it.
3. After a full marking or copying pass, exactly the reachable objects remain.
4. Used and free slots always add up to the memory's size.
5. The count on an object is the number of references to it, and counting frees an object just when that reaches zero.
6. Every abandoned ring that counting keeps is pointed out, and nothing else is called one.
