As [C]I was going over the [Am]far-famed Kerry mountains
I [F]met with Captain Farrell and his [C]money he was counting
I [C]first produced my pistol and I [Am]then produced my rapier
Saying [F]stand and deliver, for you [C]are a bold deceiver

I [C]counted out his money and it [Am]made a pretty penny
I [F]put it in my pocket and I [C]took it home to Jenny
She [C]sighed and she swore that she [Am]never would deceive me
But the [F]devil take the women, for they [C]never can be easy

I [C]went up to my chamber, all [Am]for to take a slumber
I [F]dreamt of gold and jewels and for [C]sure it was no wonder
But [C]Jenny drew my charges and she [Am]filled them up with water
Then [F]sent for Captain Farrell to be [C]ready for the slaughter
