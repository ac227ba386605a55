[G]Down in the valley, the valley so [D]low
Hang your head over, hear the wind [G]blow

[G]Roses love sunshine, violets love [D]dew
Angels in heaven know I love [G]you

[G]Write me a letter, send it by [D]mail
Send it in care of the Birmingham [G]jail

[G]Build me a castle forty feet [D]high
So I can see her as she rides [G]by
