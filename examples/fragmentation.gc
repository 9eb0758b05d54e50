title Enough free slots, but too few together
memory 6

say Objects come in different sizes. Each takes the first run of free slots that's long enough.
new photo:2 user draft:2 session

say Drop the two larger objects. Counting frees them at once, which leaves two holes.
drop photo draft

say A pass frees them too. Marking leaves the same holes, but copying packs the survivors together.
collect

say Each method has 4 slots to spare, and a video needs only 3. But they have to be next to each other.
new video:3

say That's fragmentation, and it's the reason to move objects. Only copying has room for the video.
link user -> video
