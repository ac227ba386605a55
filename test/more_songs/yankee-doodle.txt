[G]Yankee Doodle went to [D]town
A-[G]riding on a [D]pony
[G]Stuck a feather [C]in his cap
And [D]called it maca[G]roni

[G]Father and I went down to [D]camp
A[G]long with Captain [D]Gooding
And [G]there we saw the [C]men and boys
As [D]thick as hasty [G]pudding

And [G]there was Captain Washing[D]ton
U[G]pon a slapping [D]stallion
A-[G]giving orders [C]to his men
I [D]guess there was a [G]million
