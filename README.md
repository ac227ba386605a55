# Chords for Every Verse

A command that copies a song's first-verse chords onto its unmarked later verses.
