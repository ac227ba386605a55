[Am]Are you going to [G]Scarborough [Am]Fair
[C]Parsley, [Am]sage, rose[D]mary and [Am]thyme
Remember [C]me to one who lives [G]there
[Am]She once [G]was a true love of [Am]mine

[Am]Tell her to make me a [G]cambric [Am]shirt
[C]Parsley, [Am]sage, rose[D]mary and [Am]thyme
Without no [C]seams nor needle[G]work
[Am]Then she'll [G]be a true love of [Am]mine

[Am]Tell her to find me an [G]acre of [Am]land
[C]Parsley, [Am]sage, rose[D]mary and [Am]thyme
Between the salt [C]water and the sea [G]strand
[Am]Then she'll [G]be a true love of [Am]mine
