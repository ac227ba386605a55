In [G]Dublin's fair [Em]city, where the [Am]girls are so [D]pretty
I [G]first set my [Em]eyes on sweet [Am]Molly Ma[D]lone
As she [G]wheeled her wheel[Em]barrow through [Am]streets broad and [D]narrow
Crying [G]cockles and [Em]mussels, a[D]live, alive [G]oh

She [G]was a fish[Em]monger, and [Am]sure 'twas no [D]wonder
For [G]so were her [Em]father and [Am]mother be[D]fore
And they [G]both wheeled their [Em]barrows through [Am]streets broad and [D]narrow
Crying [G]cockles and [Em]mussels, a[D]live, alive [G]oh

She [G]died of a [Em]fever, and [Am]no one could [D]save her
And [G]that was the [Em]end of sweet [Am]Molly Ma[D]lone
Now her [G]ghost wheels her [Em]barrow through [Am]streets broad and [D]narrow
Crying [G]cockles and [Em]mussels, a[D]live, alive [G]oh
