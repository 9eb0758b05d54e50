# Garbage collectors side by side

Plays one short script under reference counting, mark and sweep, and copying collection, and writes an animated SVG of what each frees, moves or keeps by mistake. Open it in a browser, where it loops.

    stet build
    tmp/main examples/ring.gc -o ring.svg
    tmp/main examples/sharing.gc --speed 2 -o sharing.svg
    tmp/main examples/ring.gc --step 27 -o slide.svg    # one step, as a still

With no file it reads standard input, and with no `-o` it prints. It exits with 1 for a mistake in the script, whose line it names, and with 2 for a bad option or file.

## Scripts

    title A ring
    memory 4
    new a b
    link a -> b -> a
    say Now the program forgets them both.
    drop a b    # counting keeps them
    collect     # the other two don't

| Line | What it does |
|-|-|
| `new a b` | Makes objects, each held by a root: a reference from the program itself. |
| `link a -> b -> c` | Links a to b, and b to c. |
| `unlink a -> b` | Cuts links. |
| `drop a b` | Drops the roots that hold these objects. |
| `hold a b` | Gives reachable objects a root again. |
| `collect` | Runs a marking pass and a copying pass. So does a `new` when the memory is full. |
| `say WORDS` | Shows these words above the panels, until the next `say`. |
| `title WORDS` | Names the picture. |
| `memory 8` | Sets the number of slots. Copying gets two areas of this size. Without it, there's a slot for every object in the script. About 7 suit a 16:9 slide. |

## What's proved

These hold of the collectors, for every memory, whenever they finish:

- No method frees a reachable object, and none leaves a root or a link pointing at a free slot.
- After a marking or a copying pass, exactly the reachable objects remain.
- Copying gives each survivor a slot of its own, and every root and link then leads to the same object as before.
- Each reference count equals the number of references to its object, and no object is left with a count of 0.
- No method changes the number of slots, and the meter counts each slot that's drawn as either used or free. That all of them are drawn is only tested.

## What's only tested

That the collectors finish, and all that lies on either side of them: reading the script, turning its lines into changes to memory, finding abandoned rings, the captions and the drawing. Random scripts are compared, scene by scene, with an independent model, so the rules are also tested in the middle of a pass. Text widths are estimated, and the look was checked by eye in Chromium alone.

## The code

`memory` and `reach` define the memory and reachability, and `counting`, `marking` and `copying` are the collectors. `script` and `program` read and check a script. `lanes/` turns the collectors' steps into captioned frames, `storyboard` lines those up, and `picture/` draws them.
