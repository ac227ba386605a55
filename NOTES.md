# Notes

## Rules that must always hold
1. My lyrics never change, and are never spaced out to make room. Without `--inline`, every line of
   mine is printed byte for byte, but for its added chords and those that `--above` takes out of it.
2. A chord that I placed stays on its letter, under its name, and is never dropped.
3. A matched line has exactly its model's chords, in the same order, or is left as written and
   reported.
4. A stanza that resembles no marked section is left bare, and I'm told.
5. Extra opening syllables don't pull the chords off their stresses.
6. A placement that's a toss-up, or that had to be forced, is pointed out.
7. Every line of lyrics outside a closed tab is in a marked section, gets its chords, or is reported.
8. A verse that resembles both a sketch and its fuller section never follows the sketch, unless its
   words or label point there.
9. A model is a stanza that I chorded. One that was completed is never a model.
10. A song gets the same chords on the same letters in either form, except where a chord had no
    room, and then I'm told.
11. `--above` is only about layout: every stanza follows the same model as without it.
12. A section's label is never taken for a chord, or copied to another line.
13. A stanza never takes its label from an instrumental section that a blank line has ended. A blank
    line doesn't end a closed ChordPro block.

## Other rules
- A line ends at LF, CR, CR LF, CR CR LF, a vertical tab, or Unicode's NEL, LS or PS, and each of
  those counts in the report's line numbers.
- A bare stanza may follow a later model. A partly chorded one may only do so as a sketch.
- A chorded stanza is a sketch of a marked section, before or after it, if it resembles that
  section, has fewer chords in all, and at least half of its lines are bare where that section's
  have chords.
- A stanza's words point to a sketch if it repeats them, even if the fuller section has them too.
  Its label does if only the sketch has that kind.
- A sketch is completed from an earlier section like any other stanza. Failing that, it's completed
  from the closest later section that it's a sketch of, and that all its chords fit. A chord on a
  line that's left over doesn't fit. Failing that too, it stays as written and gets a note, which
  doesn't change the exit code.
- A sketch that stands before its fuller section is settled after it. A stanza with more chords than
  that sketch doesn't wait for it, and so may not be completed from it.
- Stanzas are compared by rhythm, shared words and labels. A tie goes to the earlier model, and new
  words prefer a verse to a chorus. A section with the stanza's own kind of label comes before any
  other, even one whose words it repeats.
- A stanza whose lines have just the model's numbers of syllables counts as having its rhythm.
- Different labels keep two stanzas apart, unless one repeats the other's words. A stanza with a
  label other than a verse's doesn't follow an unlabeled model either, unless it repeats its words.
- Without a shared label or repeated words, a stanza needs as many lines as its model, a multiple of
  that, or (if both have three or more) one more or one fewer.
- A stanza that's a multiple of its model's length goes through the tune that many times, unless
  it's only longer because some lines repeat the line before. Otherwise, in a longer stanza, such
  repeats are the first lines to be left over.
- A line that's left over or beyond the model's length gets the chords of a model's line that it
  repeats. Failing that, one that's left over gets those of the line before, if it repeats that.
  Any other line that's left over stays bare, and is reported.
- A stanza with some bare lines is completed from an earlier section if more of its lines are bare
  than clash with it. One with no bare lines is only if none clash and it has at most half the
  chords. Neither is if it already has just the chords of an earlier section that it resembles.
- Bare lines in a marked section stay bare. They're reported if there are four in a row, or if two
  or more end the section and are at least half of it. That doesn't change the exit code.
- If the writer put a chord on a line that the model's line lacks, the writer wins: the line is left
  as it is, and reported.
- Stress marks stay in the output, since the lyrics never change.
- A line that's just the same as the model's gets its chords in just the same places.
- If the model has a pickup before a chord, that chord avoids an opening word such as "the".
- A placement is a toss-up if another fits nearly as well, or if it's outside the span between where
  counting syllables from the line's start and from its end would put it.
- A chord whose syllable has no counterpart goes in the gap, and chords pile up if they have to.
- Among the words, an added chord that's right against one of the writer's before a syllable stays
  there. In either form it gets a note, unless the model has the two right against each other too.
- In brackets, letter names, solfège, Roman numerals, Nashville numbers and N.C. are chords. Other
  text there is kept, and is neither sung nor copied. It gets a note, even on a line of its own,
  unless it's a label, a count such as `[x2]` or a remark such as `[*softly]`.
- These pass through, and aren't matched or copied: lines of chords that belong to no lyrics, `#`
  comments, ChordPro directives and tabs, lines such as `Key: G` or `Capo: 2`, and a title.
- A title is a bare, unlabeled stanza that opens the sheet above a longer one. It has one line, or has
  two and resembles no marked section. Each line is reported, in case it's sung, but doesn't change
  the exit code. `--syllables` skips them.
- A line whose first word is `Capo`, in any case, passes through if it has a digit, even as
  `(Capo 2)`. A digit in a chord's name doesn't count, because of rule 10, so `Capo di [G7]tutti` is
  sung.
- A verse's number (`2.`, `2)`, `(2)` or `2:`) and a count such as `x2` aren't sung. Nor is an
  instruction in parentheses that ends a line, such as `(repeat)`, `(2 times)` or `(chorus)`.
- At the start of a stanza's first line, a number from 1 to 20 and a space, or a capital Roman
  numeral from I to XX, a dot and a space, is a verse's label. Like `2.`, it overrules a heading
  above it. It isn't one in a title of one line, after a chord, or with no words after it.
- A number that's sung is heard as one syllable.
- A tab that's never closed runs until another block opens or closes, or the sheet ends. It's
  reported, and the exit code is 1.
- Any other ChordPro block that's never closed labels only its first stanza, and gets a note.
  One of an unknown kind, such as `{start_of_abc}`, is read as unlabeled lyrics, and gets a note.
- A line that's only a section's name is a heading, even with no brackets. One that stands alone to
  mean "sing the chorus again" isn't expanded. One that starts with "repeat" labels no stanza,
  unless more than a count follows its brackets or its colon, as in `[Repeat chorus] (twice)`.
- Chords in a tab or a grid count toward making a section instrumental, but those in a comment
  don't, and nor does a tab with only fret numbers.
- Outside a tab, a line that starts with `#` and a digit gets a note that says how it was taken. So
  does a heading of two or more plain words directly under a line of lyrics, the title or a line of
  unbracketed chords alone, even one that starts with "repeat". That doesn't change the exit code.

### Chords above the words
- On a chord line, a space may be of any kind, and a count may be `x2`, `2x` or `×2`, even in
  parentheses or brackets.
- Without brackets, an ending that could spell a word needs its number, so `Go7` is a chord and `Go`
  isn't. A minor chord with an added note, such as `Emadd9` or `Emiadd9`, is a chord wherever its
  major is. A name that touches a bracketed chord, as in `[G]A`, is a word.
- A chord line only counts as bracketed if all its chords are. Only a chord on a sung line counts as
  being among the words, and not one in a comment, a tab or `Intro: [G]`.
- A chord past the end of its lyrics counts as at their end. One that starts inside other bracketed
  text, such as `[x2]`, counts as after it.
- A byte-order mark takes no column, and stays at the start of the output.
- An added chord that couldn't be read without brackets, such as `[Sol7]`, keeps them on any chord
  line.
- A new chord line goes directly above its lyrics, and has only chords and spaces, with none
  trailing. It ends as its lyrics do, or as the line before does if they have no ending, or with LF
  if they're the whole sheet. A line that gets no chords gets no chord line.
- An added chord starts over the character that it would have been bracketed before, or just past
  the line's end. A bare line that's the same as its model's, but for trailing space, gets the
  columns of any chord line that I wrote for that, as far as a space between its chords allows.
- In a chord line of mine, added chords take the place of spaces, or extend it. A tab is kept, so a
  chord may go in the gap that it leaves, but not in that gap's last column.
- An added chord with no room moves as little as it must. If it moves left, it may push other added
  chords left too. One that's pushed from past the words onto them gets a note.
- A note on a sung line names the words' line, and always shows a chord in brackets. `--syllables`
  skips chord lines, and gives the input's line numbers.

### `--above`
- It takes the chords out of every sung line that would have them among its words, even one whose
  stanza isn't completed or whose chords don't fit its model. Any other line is printed as usual.
- A chord of mine that's on the words keeps its column, and added chords move around it. One that's
  past the words may move right, with no note, since it's still at the line's end.
- A line with no room for all its chords, mine or the added ones, is left as written: mine stay in
  their brackets, and none is added. It's reported, and the exit code is 1.
- It's refused with `--inline` before anything is read, even if there's `--syllables` too.
