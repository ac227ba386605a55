[G]What a friend we have in [C]Jesus
[G]All our sins and griefs to [D]bear
[G]What a privilege to [C]carry
[G]Everything to [D]God in [G]prayer

[G]Have we trials and temp[C]tations
[G]Is there trouble any[D]where
[G]We should never be dis[C]couraged
[G]Take it to the [D]Lord in [G]prayer

[G]Are we weak and heavy [C]laden
[G]Cumbered with a load of [D]care
[G]Precious Savior, still our [C]refuge
[G]Take it to the [D]Lord in [G]prayer
