By [G]yon bonnie [Em]banks and by [Am]yon bonnie [D]braes
Where the [G]sun shines [Em]bright on Loch [C]Lomond
Where [C]me and my [G]true love were [Am]ever wont to [D]gae
On the [G]bonnie, bonnie [C]banks of Loch [D]Lo[G]mond

'Twas [G]there that we [Em]parted in [Am]yon shady [D]glen
On the [G]steep, steep [Em]side of Ben [C]Lomond
Where [C]in purple [G]hue the [Am]highland hills we [D]view
And the [G]moon coming [C]out in the [D]gloa[G]ming

The [G]wee birdies [Em]sing and the [Am]wildflowers [D]spring
And in [G]sunshine the [Em]waters are [C]sleeping
But the [C]broken heart it [G]kens no [Am]second spring a[D]gain
Though the [G]woeful may [C]cease from their [D]gree[G]ting
