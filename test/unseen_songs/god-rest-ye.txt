God [Em]rest ye merry, gentlemen, let [C]nothing you dis[B7]may
Re[Em]member Christ our Savior was [C]born on Christmas [B7]Day
To [Am]save us all from [G]Satan's power when [Em]we were gone a[D]stray

From [Em]God our heavenly Father a [C]blessed angel [B7]came
And [Em]unto certain shepherds brought [C]tidings of the [B7]same
How [Am]that in Bethle[G]hem was born the [Em]Son of God by [D]name

Now [Em]to the Lord sing praises, all [C]you within this [B7]place
And [Em]with true love and brotherhood each [C]other now em[B7]brace
This [Am]holy tide of [G]Christmas all [Em]others doth de[D]face
