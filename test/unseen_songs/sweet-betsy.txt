Did you [C]ever hear [G]tell of sweet [C]Betsy from Pike
Who crossed the wide [D]prairies with her lover [G]Ike
With [Am]two yoke of [Em]oxen, a [F]big yellow [C]dog
A tall Shanghai [G]rooster and one spotted [C]hog

One [C]evening quite [G]early they [C]camped on the Platte
'Twas near by the [D]road on a green shady [G]flat
Where [Am]Betsy, sore-[Em]footed, lay [F]down to re[C]pose
With wonder Ike [G]gazed on his Pike County [C]rose

They [C]soon reached the [G]desert, where [C]Betsy gave out
And down in the [D]sand she lay rolling a[G]bout
While [Am]Ike in great [Em]terror looked [F]on in sur[C]prise
Saying Betsy, get [G]up, you'll get sand in your [C]eyes
