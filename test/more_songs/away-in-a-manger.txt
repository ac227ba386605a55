A[G]way in a manger, no [C]crib for a [G]bed
The [D]little Lord Jesus laid [C]down his sweet [G]head
The stars in the sky looked [C]down where he [G]lay
The [C]little Lord [G]Jesus, a[D]sleep on the [G]hay

The [G]cattle are lowing, the [C]baby a[G]wakes
But [D]little Lord Jesus, no [C]crying he [G]makes
I love thee, Lord Jesus, look [C]down from the [G]sky
And [C]stay by my [G]cradle till [D]morning is [G]nigh

Be [G]near me, Lord Jesus, I [C]ask thee to [G]stay
Close [D]by me forever, and [C]love me, I [G]pray
Bless all the dear children in [C]thy tender [G]care
And [C]fit us for [G]heaven to [D]live with thee [G]there
