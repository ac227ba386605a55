Jesse [G]James was a lad that [C]killed many a [G]man
He robbed the Glendale [D]train
He [G]stole from the rich and he [C]gave to the [G]poor
He'd a hand and a [D]heart and a [G]brain

It was [G]Robert Ford, that [C]dirty little [G]coward
I wonder how he does [D]feel
For he [G]ate of Jesse's bread and he [C]slept in Jesse's [G]bed
Then he laid poor [D]Jesse in his [G]grave

It was [G]on a Wednesday night and the [C]moon was shining [G]bright
They robbed the Glendale [D]train
And the [G]people they did say for [C]many miles a[G]way
It was robbed by [D]Frank and Jesse [G]James
