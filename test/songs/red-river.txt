From this [G]valley they say you are going
We will miss your bright eyes and sweet [D]smile
For they [G]say you are taking the [C]sunshine
That has [D]brightened our pathway a [G]while

Come and [G]sit by my side if you love me
Do not hasten to bid me a[D]dieu
But re[G]member the Red River [C]Valley
And the [D]cowboy who loved you so [G]true

Won't you [G]think of the valley you're leaving
Oh how lonely, how sad it will [D]be
Oh [G]think of the fond heart you're [C]breaking
And the [D]grief you are causing to [G]me
