A[G]mazing grace, how [C]sweet the [G]sound
That saved a wretch like [D]me

Twas grace that taught my heart to fear
And grace my fears relieved
