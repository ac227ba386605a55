[G]Good King Wenceslas looked [D]out
[C]On the [D]feast of [G]Stephen
[G]When the snow lay round a[D]bout
[C]Deep and [D]crisp and [G]even

[G]Hither, page, and stand by [D]me
[C]If thou [D]know'st it, [G]telling
[G]Yonder peasant, who is [D]he
[C]Where and [D]what his [G]dwelling

[G]In his master's steps he [D]trod
[C]Where the [D]snow lay [G]dinted
[G]Heat was in the very [D]sod
[C]Which the [D]saint had [G]printed
