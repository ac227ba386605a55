Oh [D]Shenandoah, I [G]long to [D]hear you
A[G]way, you rolling [D]river
Oh [Bm]Shenandoah, I [G]long to [D]hear you

Oh [D]Shenandoah, I [G]love your [D]daughter
A[G]way, you rolling [D]river
For [Bm]her I'd cross your [G]roaming [D]waters

'Tis [D]seven long years since [G]last I [D]saw you
A[G]way, you rolling [D]river
'Tis [Bm]seven long years since [G]last I [D]saw you
