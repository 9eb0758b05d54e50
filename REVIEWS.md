# Reviews

## 2027-01-09, at effe46a
One bug, in right-to-left narration. None was found in the collectors, in `free` or in the map.

### What was tried
- 6,000 random scripts with sizes and `free`, in 1 to 20 slots, against a model written for this review. The maps, the lines where methods stop, the refusals and the final totals all agreed, and every picture was well-formed.
- The four examples, and a `free` inside a ring after a copying pass, played in Chromium. Each of their 169 steps matched its `--step` still. The ticket's case 8 was checked by eye.
- Freeing twice, freeing an object that links to itself, commands as names, empty scripts, control characters, markup, odd sizes and the edges of each option.
- `--out` as the script by name, by link and by pipe, a write that fails midway (the old file stays), and the program piped into itself.
- 1,000 objects in 1,000 slots, which took up to 21 s, and 20,000 lines in 8 slots, which took 1 s.

### Bug: Hebrew or Arabic narration that names an object is shown out of order
Input, with `--step 2`, opened in Chromium:

    say קודם משחררים את a ורק אחר כך את b.
    new a b
    free a b

**The right answer** reads, from the right, "First we free a and only then b." README.md says that `say` shows these words, and NOTES.md provides for writing in any language.

**The program** shows the sentence's parts in the opposite order, with no warning. From the right it reads ".b / and only then / a / First we free", so the class is told that b comes before a. Arabic does the same, as in `say نحرر a أولا ثم نحرر b في النهاية`. A title with no Latin letters came out right.

### For the owner to decide
1. **Should `free` take an object that another root leads to?** This is the open question in NOTES.md. The ticket allows it, and the program refuses it. So after `new a b` and `link a -> b -> a`, both `free a b` and `free b a` are refused, though either is sound C. A doubly linked pair needs an `unlink` or a `drop` first.
2. **Should a script's length have a limit?** NOTES.md says that it has none. `memory 1000`, one `new` of 1,000 names and ten `collect` lines take 8.6 GB, even for the three lines of `--map`. Each `collect` adds about 0.75 GB, with no warning. With 100 slots, five passes take 60 MB.
3. **Should `--out` spare a file that's only part of the script?** `(cat s.gc; echo collect) | tmp/main -o s.gc` replaces s.gc with the picture. NOTES.md protects only the whole script or an exact copy.
4. **Is 11 columns right for a just-freed name?** `free customer_order` shows `custo…order`. NOTES.md gives 11 to a box with a count or a tick and 16 to any other, and doesn't mention the cross.

Three gaps that the owner has already accepted are as README.md says. `left_1_child_node` and `left_2_child_node` look alike under counting, a title of 70 `Ю` runs off the page, and `unlink a -> b -> c` can be refused.
