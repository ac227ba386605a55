The [C]Camptown ladies sing this song
The Camptown racetrack's [G]five miles long
I [C]came down there with my hat caved in
I go back home with a [G]pocket full of [C]tin

The [C]long-tail filly and the big black horse
They fly the track and they [G]both cut across
The [C]blind horse sticking in a big mud hole
Can't touch bottom with a [G]ten-foot [C]pole

Old [C]muley cow came onto the track
The bobtail flung her [G]over his back
Then [C]fly along like a railroad car
Running a race with a [G]shooting [C]star
