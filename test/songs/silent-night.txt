[C]Silent night, holy night
[G]All is calm, [C]all is bright
[F]Round yon virgin [C]mother and child
[F]Holy infant so [C]tender and mild
[G]Sleep in heavenly [C]peace
[C]Sleep in [G]heavenly [C]peace

[C]Silent night, holy night
[G]Shepherds quake [C]at the sight
[F]Glories stream from [C]heaven afar
[F]Heavenly hosts sing [C]Alleluia
[G]Christ the Savior is [C]born
[C]Christ the [G]Savior is [C]born

[C]Silent night, holy night
[G]Son of God, [C]love's pure light
[F]Radiant beams from [C]thy holy face
[F]With the dawn of re[C]deeming grace
[G]Jesus, Lord, at thy [C]birth
[C]Jesus, [G]Lord, at thy [C]birth
