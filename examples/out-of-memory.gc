title Leaked rings fill the memory
memory 5

say Each request makes a parent and a child that link to each other, and then forgets them.
new server
new parent1 child1
link parent1 -> child1 -> parent1
drop child1 parent1
new parent2 child2
link parent2 -> child2 -> parent2
drop child2 parent2

say The memory is full, and here comes the third request.
new parent3 child3
link server -> parent3 -> child3
