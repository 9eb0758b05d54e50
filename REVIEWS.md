# Reviews

## 2027-01-09, at effe46a
One bug, in right-to-left narration. None was found in the collectors, in `free` or in the map.

### What was tried
- 6,000 random scripts with sizes and `free`, in 1 to 20 slots, against a model written for this review. The maps, the lines where methods stop, the refusals and the final totals all agreed, and every picture was well-formed.
- The four examples, and a `free` inside a ring after a copying pass, played in Chromium. Each of their 169 steps matched its `--step` still. The ticket's case 8 was checked by eye.
- Freeing twice, freeing an object that links to itself, commands as names, empty scripts, control characters, markup, odd sizes and the edges of each option.
- `--out` as the script by name, by link and by pipe, a write that fails midway (the old file stays), and the program piped into itself.
- 1,000 objects in 1,000 slots, which took up to 21 s, and 20,000 lines in 8 slots, which took 1 s.

### Bug: Hebrew or Arabic narration that names an object is shown out of order
Input, with `--step 2`, opened in Chromium:

    say קודם משחררים את a ורק אחר כך את b.
    new a b
    free a b

**The right answer** reads, from the right, "First we free a and only then b." README.md says that `say` shows these words, and NOTES.md provides for writing in any language.

**The program** shows the sentence's parts in the opposite order, with no warning. From the right it reads ".b / and only then / a / First we free", so the class is told that b comes before a. Arabic does the same, as in `say نحرر a أولا ثم نحرر b في النهاية`. A title with no Latin letters came out right.

### For the owner to decide
1. **Should `free` take an object that another root leads to?** This is the open question in NOTES.md. The ticket allows it, and the program refuses it. So after `new a b` and `link a -> b -> a`, both `free a b` and `free b a` are refused, though either is sound C. A doubly linked pair needs an `unlink` or a `drop` first.
2. **Should a script's length have a limit?** NOTES.md says that it has none. `memory 1000`, one `new` of 1,000 names and ten `collect` lines take 8.6 GB, even for the three lines of `--map`. Each `collect` adds about 0.75 GB, with no warning. With 100 slots, five passes take 60 MB.
3. **Should `--out` spare a file that's only part of the script?** `(cat s.gc; echo collect) | tmp/main -o s.gc` replaces s.gc with the picture. NOTES.md protects only the whole script or an exact copy.
4. **Is 11 columns right for a just-freed name?** `free customer_order` shows `custo…order`. NOTES.md gives 11 to a box with a count or a tick and 16 to any other, and doesn't mention the cross.

Three gaps that the owner has already accepted are as README.md says. `left_1_child_node` and `left_2_child_node` look alike under counting, a title of 70 `Ю` runs off the page, and `unlink a -> b -> c` can be refused.

## 2027-01-09, at f2152f5
A second look, at what the review above left out. Two small bugs, both with Hebrew or Arabic names. The narration bug above is still open, but these two need no `say`: they're in rows that run from left to right. None was found with names in Latin, Greek or Cyrillic letters.

### What was tried
- The layout, measured in Chromium at all 5,604 steps of 60 random scripts, with long and capitalized names in Latin, Greek and Cyrillic letters. No text left its box, its panel or the page, and no two texts overlapped. This machine has no Chinese, Thai or Indian fonts, so those weren't measured.
- By eye: dense links during a copying pass, an object in mid-move, a full queue, script lines of many rows and a count of 111.
- The step counter at 92 points of a 2,096-step film, at speeds 0.01, 1 and 100.
- Lists, doubly linked lists and many small rings, of up to 500 objects, and 30 objects that all link to each other. None took over 3 s or 650 MB.
- `--out` as a pipe, a device, a folder, a link to another file and a dangling link, and eight runs that write one file at once. Also full or closed standard streams, and scripts in UTF-16 and Latin-1.
- Unusual spaces, line separators and invisible characters, in names, comments, titles and narration.

### Bug: the ring warning pairs the wrong objects
Input, with `--step 14`, opened in Chromium:

    new א ב ג ד
    link א -> ב -> א
    link ג -> ד -> ג
    drop א ב ג ד

Below, the four names are spelled out as alef, bet, gimel and dalet, so that your viewer can't reorder them.

**The right answer** is "Abandoned rings: alef and bet; gimel and dalet", as the arrows show. NOTES.md allows names from any language, and its rule 6 says that nothing else is called a ring.

**The program** shows "Abandoned rings: alef and gimel ;bet and dalet". Neither pair is a ring, or has a link between its two objects. The text in the file is in the right order, so this only shows on the screen.

### Bug: the Script panel shows links that the script doesn't make
Input, with `--step 8`, opened in Chromium:

    new a س ص b
    link a -> س -> ص -> b

**The right answer** has a pointing at sin (the second name), sin at sad (the third), and sad at b, as the three memories show.

**The program** lists line 2 as `link a -> sad <- sin -> b`, so a seems to link to sad, and sin to b. A chain with only Hebrew or Arabic names reads correctly if it fits on one row.

### For the owner to decide
1. **Should a name allow the joiners that some languages spell with?** NOTES.md allows letters "from any language, with their accents and vowel signs". The Persian `می‌رود` (with U+200C), the Sinhala `ශ්‍රී` (with U+200D) and the Catalan `col·lecció` are refused with "use letters, digits and _". In the first two, the character at fault can't be seen. Yet the blank letter U+3164 is accepted, even as a whole name.
2. **Should `--out` spare an empty script?** NOTES.md says that `--out` may not be the script, but `tmp/main e.gc -o e.gc` replaces an empty e.gc with a picture. Nothing is lost.
