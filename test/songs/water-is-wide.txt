The water is [G]wide, I [C]cannot get [G]o'er
And neither [Em]have I wings to [D]fly
Give me a [Bm]boat that will carry [Em]two
And both shall [D]row, my love and [G]I

A ship there [G]is, and she [C]sails the [G]sea
She's loaded [Em]deep as deep can [D]be
But not so [Bm]deep as the love I'm [Em]in
I know not [D]if I sink or [G]swim

I leaned my [G]back a[C]gainst an [G]oak
Thinking it [Em]was a trusty [D]tree
But first it [Bm]bent and then it [Em]broke
So did my [D]love prove false to [G]me
