When John [G]Henry was a little baby
Sitting on his papa's [D]knee
He [G]picked up a hammer and a [C]little piece of steel
Said the [G]hammer's gonna [D]be the death of [G]me

Well the [G]captain said to John Henry
Gonna bring that steam drill [D]round
Gonna [G]bring that steam drill [C]out on the job
Gonna [G]whop that [D]steel on [G]down

John [G]Henry said to the captain
A man ain't nothing but a [D]man
But be[G]fore I let your [C]steam drill beat me down
I'll [G]die with a [D]hammer in my [G]hand
