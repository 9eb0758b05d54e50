title A shared object is moved only once
memory 7

say Build a diamond, with some litter between its corners.
new leaf junk left scrap right top
link top -> left -> leaf
link top -> right -> leaf
link junk -> junk -> scrap
drop leaf left right scrap junk

say Two links lead to the leaf. The first moves it, and the second finds its forwarding address.
collect

say Cut one side of the diamond. The leaf is still reachable by the other.
unlink top -> left
collect
