The [C]first No[G]el the [F]angel did [C]say
Was to [F]certain poor [C]shepherds in [G]fields as they [C]lay
In [C]fields where [G]they lay [F]keeping their [C]sheep
On a [F]cold winter's [C]night that [G]was so [C]deep

They [C]looked [G]up and [F]saw a [C]star
Shining [F]in the [C]east be[G]yond them [C]far
And [C]to the [G]earth it [F]gave great [C]light
And [F]so it con[C]tinued both [G]day and [C]night

And [C]by the [G]light of [F]that same [C]star
Three [F]wise men [C]came from [G]country [C]far
To [C]seek for a [G]king was [F]their in[C]tent
And to [F]follow the [C]star wher[G]ever it [C]went
