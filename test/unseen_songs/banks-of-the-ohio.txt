I asked my [D]love to take a [A]walk
To take a walk, just a little [D]walk
Down be[D7]side where the waters [G]flow
Down by the [D]banks of the [A]Ohi[D]o

I held a [D]knife against her [A]breast
As into my arms she [D]pressed
She cried, oh [D7]Willie, don't murder [G]me
I'm not pre[D]pared for e[A]terni[D]ty

I started [D]home 'tween twelve and [A]one
I cried, my God, what have I [D]done
I've killed the [D7]only woman I [G]love
Because she [D]would not [A]be my [D]bride
