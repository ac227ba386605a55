There [Am]is a [C]house in [D]New Or[F]leans
They [Am]call the [C]Rising [E]Sun
And it's [Am]been the [C]ruin of [D]many a poor [F]boy
And [Am]God, I [E]know I'm [Am]one

My [Am]mother [C]was a [D]tailor[F]
She [Am]sewed my [C]new blue [E]jeans
My [Am]father [C]was a [D]gambling [F]man
[Am]Down in [E]New Or[Am]leans

Now the [Am]only [C]thing a [D]gambler [F]needs
Is a [Am]suitcase [C]and a [E]trunk
And the [Am]only [C]time he's [D]satis[F]fied
Is [Am]when he's [E]on a [Am]drunk

Oh [Am]mother, [C]tell your [D]children[F]
Not to [Am]do what [C]I have [E]done
[Am]Spend your [C]lives in [D]sin and mise[F]ry
In the [Am]House of the [E]Rising [Am]Sun
