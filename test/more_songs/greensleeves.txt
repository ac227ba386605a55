A[Am]las, my [C]love, you [G]do me [Em]wrong
To [Am]cast me off dis[E]courteously
For [Am]I have [C]loved you [G]well and [Em]long
De[Am]lighting [E]in your [Am]company

Your [Am]vows you've [C]broken, [G]like my [Em]heart
Oh, [Am]why did you so en[E]rapture me
Now [Am]I re[C]main in a [G]world a[Em]part
But my [Am]heart re[E]mains in cap[Am]tivity

I [Am]have been [C]ready [G]at your [Em]hand
To [Am]grant whatever [E]you would crave
I [Am]have both [C]wagered [G]life and [Em]land
Your [Am]love and [E]good will [Am]for to have
