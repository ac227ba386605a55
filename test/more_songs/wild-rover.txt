I've [G]been a wild rover for many a [C]year
And I've [G]spent all my [C]money on [D]whiskey and [G]beer
But [G]now I'm returning with gold in great [C]store
And I [G]never will [C]play the wild [D]rover no [G]more

I [G]went to an alehouse I used to fre[C]quent
And I [G]told the land[C]lady my [D]money was [G]spent
I [G]asked her for credit, she answered me [C]nay
Such [G]custom as [C]yours I can [D]have any [G]day

I'll go [G]home to my parents, confess what I've [C]done
And I'll [G]ask them to [C]pardon their [D]prodigal [G]son
And [G]if they caress me as oft times be[C]fore
Then I [G]never will [C]play the wild [D]rover no [G]more
