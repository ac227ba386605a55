As [G]I walked [D]out in the [G]streets of La[D]redo
As [G]I walked [D]out in La[G]redo one [D]day
I [G]spied a young [D]cowboy all [G]wrapped in white [D]linen
All [G]wrapped in white [C]linen as [D]cold as the [G]clay

I [G]see by your [D]outfit that [G]you are a [D]cowboy
These [G]words he did [D]say as I [G]boldly walked [D]by
Come [G]sit down be[D]side me and [G]hear my sad [D]story
I'm [G]shot in the [C]breast and I [D]know I must [G]die

Oh [G]beat the drum [D]slowly and [G]play the fife [D]lowly
[G]Play the dead [D]march as you [G]carry me a[D]long
Take [G]me to the [D]valley and [G]lay the sod [D]o'er me
For [G]I'm a young [C]cowboy and I [D]know I've done [G]wrong
