Should [G]auld acquaintance [D]be forgot
And [G]never brought to [C]mind
Should [G]auld acquaintance [D]be forgot
And [C]days of [D]auld lang [G]syne

We [G]two have run a[D]bout the slopes
And [G]picked the daisies [C]fine
But we've [G]wandered many a [D]weary foot
Since [C]auld [D]lang [G]syne

We [G]two have paddled [D]in the stream
From [G]morning sun till [C]dine
But [G]seas between us [D]broad have roared
Since [C]auld [D]lang [G]syne
