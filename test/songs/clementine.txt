In a [D]cavern, in a canyon, excavating for a [A7]mine
Dwelt a [G]miner, forty-[D]niner, and his [A7]daughter, Clemen[D]tine

Light she [D]was and like a fairy, and her shoes were number [A7]nine
Herring [G]boxes without [D]topses, sandals [A7]were for Clemen[D]tine

Drove she [D]ducklings to the water every morning just at [A7]nine
Hit her [G]foot against a [D]splinter, fell in[A7]to the foaming [D]brine

Ruby [D]lips above the water, blowing bubbles soft and [A7]fine
But a[G]las, I was no [D]swimmer, so I [A7]lost my Clemen[D]tine
