# Reviews

## 2027-01-09, of 825fd19

I found two bugs, and no crash.

**Tried:** about 120 sheets by hand, with labels, cues, counts, ChordPro, Markdown, lyrics that look
like markup, odd spaces and line endings, and output fed back in. 40,000 random sheets of odd text
ran with each option. On 10,000 altered test songs, `--above` was checked against the plain output,
by a separate reader: words, columns, notes, line numbers and exit codes agreed. The 34 test songs
were also run with one later chord fixed at a time, and with extra opening syllables. A book of 340
songs takes 6 s, and one of 1,020 takes 48 s, but README.md asks for one song.

### Bugs

**1. An outro, coda, tag or intro loses its label if a blank line follows its heading,** and so gets
the wrong section's chords.

    [Verse 1]

    [G]Twinkle, twinkle, [C]little [G]star
    [C]How I [G]wonder [D]what you [G]are

    [Outro]

    When the blazing sun is gone
    When he nothing shines upon

- Right: the outro is left bare and reported, with exit code 1. README.md says that a label that no
  marked section has keeps a stanza bare. That's what happens with `[Bridge]` here, or without the
  blank line. README.md's limit on lone headings only covers a chorus or bridge after the first.
- Seen: the outro gets the verse's chords, with exit code 0 and no warning. The whole report is
  `line 8: this stanza takes its chords from Verse 1 at line 3`. `[Coda]`, `[Tag]` and `[Intro]` do
  the same.
- The same label on two stanzas doesn't choose the model either. Put these lines in place of
  `[Outro]`, and the second tag takes Verse 1's chords, with a "listen" note. With each heading
  directly above its words, it takes the first tag's.

      [Tag]

      [Em]And [Am]all the night you [B7]show your little [Em]light
      [Am]And shine up[B7]on the world be[Em]low

      [Tag]

**2. `--above` refuses a line whose closing chords stand before a count.**

    [G]How I wonder [D]what you [G]are [C] [G] [x2]

- Right: the chords go above the words, with exit code 0, as they do without the `[x2]`. The last
  two are on no letter and a count isn't sung, and NOTES.md says that a chord past the words may
  move right.
- Seen: the line keeps its brackets, the exit code is 1, and the report says `left as written:
  there's no room above the words for all of [G] [D] [G] [C] [G]`. `(x2)` does the same.
- Likewise an added closing chord that moves right over a bare line's `[x2]` gets a "had no room"
  note, though README.md says that one that's only moved about past the words gets none.

### For the owner to decide

README.md or NOTES.md names these limits, but each could hurt a user. All exit with code 0, and have
no warning unless one is mentioned.

1. **`--inline` deletes a lyric that reads as chords.** `A B C D E F G` above `H I J K L M N O P`
   comes out as the one line `[A]H [B]I [C]J [D]K [E]L [F]M [G]N O P`. A lyric that's only `A` goes
   the same way.
2. **One chord among the words turns off every bracketed chord line.** Bracket the chords of
   examples/twinkle.txt, and fix one in verse 2, as in `blazing [C]sun`. Verse 2 becomes the model,
   so verse 1 and any later verse are given just that `[C]`. Only the models' line numbers show it.
3. **A chord line with a count or a bar sign isn't copied.** Put `x2` after the second chord line of
   examples/twinkle.txt, and verse 2's second line stays bare.
4. **A second `Bridge` with a blank line under it** gets the verse's chords, and not the first
   bridge's.
5. **A short verse with no blank line before it** stays bare: two bare lines after four chorded ones.
6. **A turnaround directly above a bare verse** becomes its only chords. `D G` there gets a note,
   but under a `[Solo]` heading it gets none. `--above` can make such a sheet from a good one.
7. **`--above` takes apart unsung lines that it doesn't know.** `Intro [G] [C]` and
   `Outro: [G] (fade)` get chord lines of their own, over `Intro` and `Outro:  (fade)`.
8. **A lyric that looks like markup** gets no chords, such as `By: and by we'll meet again`.
   `One last chorus.` also splits its stanza, so that the next line gets the wrong line's chords,
   with a note only on the number of lines.
9. **If standard error can't be written,** as with `2> /dev/full`, the report is lost, and the exit
   code doesn't show it. This one wasn't named before.
