# Notes

## Open questions
- SPEC.md doesn't say how a stanza with a few chords differs from a marked section. Here it's
  completed if it resembles an earlier section and its chords fit that section's. Otherwise it's a
  section of its own.
- "Exactly its model's chords" and "the writer's chords stay fixed" can't both hold if the writer
  put a chord on a line that the model's line lacks. The writer wins: the line is left as it is,
  and reported.
- SPEC.md doesn't say what a stress mark looks like. Here it's `^` or `ˈ` before a syllable, or an
  acute accent on its vowel. Marks stay in the output, since the lyrics never change.

## Rules that must always hold
1. My lyrics never change: take out the added chords, and it's my sheet, byte for byte.
2. A chord that I placed is never moved, renamed or dropped.
3. A matched line has exactly its model's chords, in the same order.
4. A stanza that resembles no marked section is left bare, and I'm told.
5. Extra opening syllables don't pull the chords off their stresses.
6. A placement that's a toss-up, or that had to be forced, is pointed out.
