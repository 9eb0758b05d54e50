title The ring that counting can't free
memory 7

say First, a scratch object that holds a note. The program keeps no root of its own for the note.
new scratch note
link scratch -> note
drop note

say Next, three friends who link to each other in a ring.
new ann bob cy
link ann -> bob -> cy -> ann
drop bob cy

say Last, a list whose two ends know each other. The program will keep this.
new head tail
link head -> tail -> head
drop tail

say Drop the scratch object. Counting frees it at once, and its note too. The others don't notice.
drop scratch

say Now drop the ring. Nobody can reach it, but each friend still has a count of 1.
drop ann

say A pass starts from the roots, so it never meets the ring.
collect

say Marking leaves the survivors where they were. Copying packs them together. Counting still keeps the ring.
