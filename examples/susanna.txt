[Verse 1]
Oh, I [D]come from Alabama with a banjo on my [A]knee
And I'm [D]going to Louisiana, my true love [A]for to [D]see

[Chorus]
[G]Oh, Susanna, oh [D]don't you cry for [A]me
For I [D]come from Alabama with a banjo [A]on my [D]knee

It rained all night the day I left, the weather it was dry
The sun so hot I froze to death, Susanna, don't you cry

Oh, Susanna, oh don't you cry for me
For I come from Alabama with a banjo on my knee

A buckwheat cake was in her mouth, a tear was in her eye
Says I, I'm coming from the south, Susanna, don't you cry

Hey, hey
Play it again
