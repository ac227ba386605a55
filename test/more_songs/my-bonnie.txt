My [G]Bonnie lies [C]over the [G]ocean
My Bonnie lies over the [D]sea
My [G]Bonnie lies [C]over the [G]ocean
Oh [C]bring back my [D]Bonnie to [G]me

Last [G]night as I [C]lay on my [G]pillow
Last night as I lay on my [D]bed
Last [G]night as I [C]lay on my [G]pillow
I [C]dreamed that my [D]Bonnie was [G]dead

The [G]winds have blown [C]over the [G]ocean
The winds have blown over the [D]sea
The [G]winds have blown [C]over the [G]ocean
And [C]brought back my [D]Bonnie to [G]me
