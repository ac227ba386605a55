In [C]Scarlet Town where [Am]I was [C]born
There [F]was a [C]fair maid [G]dwelling
Made [F]every youth cry [C]well-a-[Am]day
Her [C]name was [G]Barbara [C]Allen

All [C]in the merry [Am]month of [C]May
When [F]green buds [C]they were [G]swelling
Sweet [F]William on his [C]deathbed [Am]lay
For [C]love of [G]Barbara [C]Allen

He [C]sent his servant [Am]to the [C]town
To the [F]place where [C]she was [G]dwelling
Saying [F]you must come to my [C]master [Am]dear
If your [C]name be [G]Barbara [C]Allen

They [C]buried her in the [Am]old church[C]yard
They [F]buried [C]him in the [G]choir
And [F]from his grave grew a [C]red, red [Am]rose
And [C]out of [G]hers a [C]briar
