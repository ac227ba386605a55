O [C]beautiful for [G]spacious skies
For [G7]amber waves of [C]grain
For [C]purple mountain [G]majesties
A[D7]bove the fruited [G]plain

O [C]beautiful for [G]pilgrim feet
Whose [G7]stern impassioned [C]stress
A [C]thoroughfare for [G]freedom beat
A[D7]cross the wilder[G]ness

O [C]beautiful for [G]patriot dream
That [G7]sees beyond the [C]years
Thine [C]alabaster [G]cities gleam
Un[D7]dimmed by human [G]tears
