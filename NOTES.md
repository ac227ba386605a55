# Notes

## Rules that must always hold
1. My lyrics never change, and are never spaced out to make room. Without `--inline`, every line of
   mine is printed byte for byte, but for its added chords and those that `--above` takes out of it.
2. A chord that I placed stays on its letter, under its name, and is never dropped.
3. A matched line has exactly its model's chords, in the same order, or is left as written and
   reported.
4. A stanza that resembles no marked section is left bare, and I'm told.
5. Extra opening syllables don't pull the chords off their stresses.
6. A placement that's a toss-up, or that had to be forced, is pointed out.
7. Every line of lyrics outside a closed tab is in a marked section, gets its chords, or is
   reported.
8. A verse that resembles both a sketch and its fuller section never follows the sketch, unless its
   words or label point there.
9. A model is a stanza that I chorded. One that was completed is never a model.
10. A song gets the same chords on the same letters in either form, except where a chord had no
    room, and then I'm told.
11. `--above` is only about layout: every stanza follows the same model as without it.
12. A section's label is never taken for a chord, or copied to another line.
13. A stanza never takes its label from an instrumental section that a blank line has ended. A blank
    line doesn't end a closed ChordPro block.

## Other rules
These are the rules that neither SPEC.md nor README.md gives.

### Reading a sheet
- A line ends at LF, CR, CR LF, CR CR LF, a vertical tab, or Unicode's NEL, LS or PS, and each of
  those counts in the report's line numbers. A byte-order mark takes no column, and stays at the
  start of the output.
- These pass through, and aren't matched or copied: lines of chords that belong to no lyrics, `#`
  comments, ChordPro directives and tabs, and lines such as `Key: G`.
- A capo line's first word may be in any case, or in parentheses, as in `(Capo 2)`.
- One bare, unlabeled line that opens the sheet above a longer stanza is a title, whatever it
  resembles, and even if it starts with a hymnal's number. A title doesn't change the exit code.
- A verse's number (`2.`, `2)`, `(2)` or `2:`) overrules a heading above it, and isn't sung. Nor is
  a count such as `x2`, or an instruction in parentheses that ends a line, such as `(repeat)`,
  `(2 times)` or `(chorus)`. A number that's sung is heard as one syllable.
- In brackets, letter names, solfège, Roman numerals, Nashville numbers and N.C. are chords. Other
  text there is kept, and is neither sung nor copied. It gets a note, even on a line of its own,
  unless it's a label, a count such as `[x2]` or a remark such as `[*softly]`.
- `--syllables` skips a title and chord lines, and gives the input's line numbers. `--above` with
  `--inline` is refused before anything is read, even beside `--syllables`.

### Headings, cues and blocks
- A line that's only a section's name is a heading, even with no brackets. One that starts with
  "repeat" is a cue, and labels no stanza, unless more than a count follows its brackets or its
  colon, as in `[Repeat chorus] (twice)`. A cue is never expanded.
- The note on a lyric that looks like markup is also given for a cue, and for plain words directly
  under the title. It's never given in a tab, and doesn't change the exit code.
- Chords in a tab or a grid count toward making a section instrumental, but those in a comment
  don't, and nor does a tab with only fret numbers.
- A section's label still names the words straight after its chords. An intro's or an interlude's
  doesn't, if a line of those chords is played on its own, as `Intro: G C` or `| G | C |` is.
- A tab that's never closed runs until another block opens or closes, or the sheet ends. Any other
  ChordPro block that's never closed labels only its first stanza, and gets a note. One of an
  unknown kind, such as `{start_of_abc}`, is read as unlabeled lyrics, and gets a note.

### Choosing a model
- Stanzas are compared by rhythm, shared words and labels, and new words prefer a verse to a chorus.
  A stanza whose lines have just the model's numbers of syllables counts as having its rhythm.
- Unless one repeats the other's words, different labels keep two stanzas apart, and a stanza with a
  label other than a verse's doesn't follow an unlabeled model. But a section with the stanza's own
  kind of label comes before one whose words it repeats.
- Without a shared label or repeated words, a stanza needs as many lines as its model, a multiple of
  that, or (if both have three or more) one more or one fewer.
- A stanza with some bare lines is completed from an earlier section if more of its lines are bare
  than clash with it. One with no bare lines is only if none clash and it has at most half the
  chords. Neither is if it already has just the chords of an earlier section that it resembles.
- A sketch only looks to a later section if it can't be completed from an earlier one, and a chord
  on a line that's left over doesn't fit a later one. The note on a sketch that stays as written
  doesn't change the exit code.
- A stanza that repeats a sketch's words may follow it, even if the fuller section has them too.
- A sketch that stands before its fuller section is settled after it. A stanza with more chords than
  that sketch doesn't wait for it, and so may not be completed from it.
- Bare lines in a marked section are reported if there are four in a row, or if two or more end the
  section and are at least half of it.

### Pairing lines and placing chords
- A stanza that's a multiple of its model's length goes through the tune that many times, unless
  it's only longer because some lines repeat the line before. Otherwise, in a longer stanza, such
  repeats are the first lines to be left over.
- A line that's left over or beyond the model's length gets the chords of a model's line that it
  repeats. Failing that, one that's left over gets those of the line before, if it repeats that. Any
  other line that's left over has no partner.
- A line that's just the same as the model's gets its chords in just the same places. If it's bare,
  and the same but for trailing space, it also gets the columns of any chord line that I wrote for
  that, as far as a space between its chords allows.
- If the model has a pickup before a chord, that chord avoids an opening word such as "the".
- A placement is a toss-up if another fits nearly as well, or if it's outside the span between where
  counting syllables from the line's start and from its end would put it.
- A chord whose syllable has no counterpart goes in the gap, and chords pile up if they have to.
- Among the words, an added chord that's right against one of mine before a syllable stays there. In
  either form it gets a note, unless the model has the two right against each other too.

### Reading a chord line
- A space may be of any kind, and a count may be `x2`, `2x` or `×2`, even in parentheses or
  brackets.
- Without brackets, an ending that could spell a word needs its number, so `Go7` is a chord and `Go`
  isn't. A minor chord with an added note, such as `Emadd9` or `Emiadd9`, is a chord wherever its
  major is. A name that touches a bracketed chord, as in `[G]A`, is a word.
- A chord line only counts as bracketed if all its chords are. Only a chord on a sung line counts as
  being among the words, and not one in a comment, a tab or `Intro: [G]`.
- A chord past the end of its lyrics counts as at their end. One that starts inside other bracketed
  text, such as `[x2]`, counts as after it.

### Writing a chord line
- A new chord line goes directly above its lyrics, and has no trailing space. It ends as its lyrics
  do, or as the line before does if they have no ending, or with LF if they're the whole sheet. A
  line that gets no chords gets no chord line.
- An added chord starts over the character that it would have been bracketed before, or just past
  the line's end. One that couldn't be read without brackets, such as `[Sol7]`, keeps them on any
  chord line.
- In a chord line of mine, added chords take the place of spaces, or extend it. A tab is kept, so a
  chord may go in the gap that it leaves, but not in that gap's last column.
- An added chord with no room moves as little as it must. If it moves left, it may push other added
  chords left too. One that's pushed from past the words onto them gets a note.
- `--above` takes the chords out of a sung line even if its stanza isn't completed or its chords
  don't fit its model. Added chords move around those of mine that are on the words. One of mine
  that's past the words may move right, with no note, since it's still at the line's end.
- A note on a sung line names the words' line, and always shows a chord in brackets.
