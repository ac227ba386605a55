Oh, [D]give me a home where the [G]buffalo roam
Where the [D]deer and the antelope [A7]play
Where [D]seldom is heard a dis[G]couraging word
And the [D]skies are not [A7]cloudy all [D]day

How [D]often at night when the [G]heavens are bright
With the [D]light from the glittering [A7]stars
Have I [D]stood there amazed and [G]asked as I gazed
If their [D]glory ex[A7]ceeds that of [D]ours

Where the [D]air is so pure, and the [G]zephyrs so free
The [D]breezes so balmy and [A7]light
That I [D]would not exchange my [G]home on the range
For [D]all of the [A7]cities so [D]bright
