On top of Old [F]Smoky
All covered with [C]snow
I lost my true [G]lover
For courting too [C]slow

For courting's a [F]pleasure
And parting is [C]grief
And a false-hearted [G]lover
Is worse than a [C]thief

A thief will just [F]rob you
And take what you [C]have
But a false-hearted [G]lover
Will lead you to the [C]grave
