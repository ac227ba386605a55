# Reviews

## 2027-01-09, of 825fd19

I found two bugs, and no crash.

**Tried:** about 120 sheets by hand, with labels, cues, counts, ChordPro, Markdown, lyrics that look
like markup, odd spaces and line endings, and output fed back in. 40,000 random sheets of odd text
ran with each option. On 10,000 altered test songs, `--above` was checked against the plain output,
by a separate reader: words, columns, notes, line numbers and exit codes agreed. The 34 test songs
were also run with one later chord fixed at a time, and with extra opening syllables. A book of 340
songs takes 6 s, and one of 1,020 takes 48 s, but README.md asks for one song.

### Bugs

**1. An outro, coda, tag or intro loses its label if a blank line follows its heading,** and so gets
the wrong section's chords.

    [Verse 1]

    [G]Twinkle, twinkle, [C]little [G]star
    [C]How I [G]wonder [D]what you [G]are

    [Outro]

    When the blazing sun is gone
    When he nothing shines upon

- Right: the outro is left bare and reported, with exit code 1. README.md says that a label that no
  marked section has keeps a stanza bare. That's what happens with `[Bridge]` here, or without the
  blank line. README.md's limit on lone headings only covers a chorus or bridge after the first.
- Seen: the outro gets the verse's chords, with exit code 0 and no warning. The whole report is
  `line 8: this stanza takes its chords from Verse 1 at line 3`. `[Coda]`, `[Tag]` and `[Intro]` do
  the same.
- The same label on two stanzas doesn't choose the model either. Put these lines in place of
  `[Outro]`, and the second tag takes Verse 1's chords, with a "listen" note. With each heading
  directly above its words, it takes the first tag's.

      [Tag]

      [Em]And [Am]all the night you [B7]show your little [Em]light
      [Am]And shine up[B7]on the world be[Em]low

      [Tag]

**2. `--above` refuses a line whose closing chords stand before a count.**

    [G]How I wonder [D]what you [G]are [C] [G] [x2]

- Right: the chords go above the words, with exit code 0, as they do without the `[x2]`. The last
  two are on no letter and a count isn't sung, and NOTES.md says that a chord past the words may
  move right.
- Seen: the line keeps its brackets, the exit code is 1, and the report says `left as written:
  there's no room above the words for all of [G] [D] [G] [C] [G]`. `(x2)` does the same.
- Likewise an added closing chord that moves right over a bare line's `[x2]` gets a "had no room"
  note, though README.md says that one that's only moved about past the words gets none.

### For the owner to decide

README.md or NOTES.md names these limits, but each could hurt a user. All exit with code 0, and have
no warning unless one is mentioned.

1. **`--inline` deletes a lyric that reads as chords.** `A B C D E F G` above `H I J K L M N O P`
   comes out as the one line `[A]H [B]I [C]J [D]K [E]L [F]M [G]N O P`. A lyric that's only `A` goes
   the same way.
2. **One chord among the words turns off every bracketed chord line.** Bracket the chords of
   examples/twinkle.txt, and fix one in verse 2, as in `blazing [C]sun`. Verse 2 becomes the model,
   so verse 1 and any later verse are given just that `[C]`. Only the models' line numbers show it.
3. **A chord line with a count or a bar sign isn't copied.** Put `x2` after the second chord line of
   examples/twinkle.txt, and verse 2's second line stays bare.
4. **A second `Bridge` with a blank line under it** gets the verse's chords, and not the first
   bridge's.
5. **A short verse with no blank line before it** stays bare: two bare lines after four chorded ones.
6. **A turnaround directly above a bare verse** becomes its only chords. `D G` there gets a note,
   but under a `[Solo]` heading it gets none. `--above` can make such a sheet from a good one.
7. **`--above` takes apart unsung lines that it doesn't know.** `Intro [G] [C]` and
   `Outro: [G] (fade)` get chord lines of their own, over `Intro` and `Outro:  (fade)`.
8. **A lyric that looks like markup** gets no chords, such as `By: and by we'll meet again`.
   `One last chorus.` also splits its stanza, so that the next line gets the wrong line's chords,
   with a note only on the number of lines.
9. **If standard error can't be written,** as with `2> /dev/full`, the report is lost, and the exit
   code doesn't show it. This one wasn't named before.

## 2027-01-09, a second look, of 1597df6

I found five more bugs, and no crash. The program is the one that was reviewed above.

**Tried:** about 1,000 chord spellings, and about 80 sheets by hand, with words that spell a chord,
instrumental sections, cues, titles, credits and plain tabs. The 34 test songs ran in about 1,400
altered forms: a verse repeated in capitals or with other punctuation, the song twice over, the
model last, verses run together, stray lines, double spacing, and `--above` piped into `--inline`.
Links, folders, odd file names, UTF-16 and closed streams gave no trouble. A ballad of 456 verses
takes under a second, whether they're bare, sketched or full.

### Bugs

Below, *the first verse* and *the second verse* are these:

    [G]Twinkle, twinkle, [C]little [G]star
    [C]How I [G]wonder [D]what you [G]are

    When the blazing sun is gone
    When he nothing shines upon

**1. A minor chord with an added note, such as `Emadd9`, isn't taken for a chord,** with brackets or
without. Nor is `Amadd11` or `Dmadd4`, on any root that I tried.

- Input: examples/twinkle.txt, with `Emadd9` for the last `G` of its first line.
- Right: the second verse gets all seven chords, as it does with `Eadd9` or `Em(add9)`. README.md
  says that a capital A to G with the usual endings is a chord.
- Seen: the whole chord line is taken for lyrics, and no note names it. The second verse is `left
  bare: this stanza resembles no marked section`, with exit code 1. With `Verse 1` and `Verse 2`
  headings, only its first line stays bare, the exit code is 0, and the only warning is `it has 2
  lines, and its model has 3`.
- In brackets, as `[Emadd9]little` in the first verse, the second verse lacks that chord. The exit
  code is 0, and a note says that it `doesn't look like a chord`.

**2. The label `[Solo]` is also taken for a chord.** So is `[Solo 2]`.

- Input: examples/twinkle.txt, with a line `[Solo]` directly above `When the blazing sun is gone`.
- Right: the stanza is left bare and reported, with exit code 1, as it is under `[Interlude]`.
  README.md lists both as the same label.
- Seen: it's left bare with exit code 0 and an empty report, against rules 4 and 7 of NOTES.md.
  `--inline` also drops the heading's line, and prints `[Solo]When the blazing sun is gone`.
- With `[Solo]` above the first verse too, the second should get its chords, but stays bare.
- With `[Solo] ` before the first verse's words, the label is copied, with no warning:
  `[Solo][G]When the blazing`. `--above` refuses that first line: `no room above the words for all
  of [Solo] [G] [C] [G]`.

**3. An instrumental chorus or bridge gives its label to the next stanza,** across a blank line.

    (the first verse)

    [Chorus]
    | Em | Am | B7 |

    (the second verse)

    [Chorus]
    [Em]Up above the [Am]world so [Em]high
    [Am]Like a [Em]diamond [B7]in the [Em]sky

- Right: the second verse follows the first, as it does if that heading is `[Interlude]`. The
  heading has its own chords under it, so README.md's limit on a lone heading doesn't cover it.
- Seen: the verse gets the chorus's chords, with exit code 0 and no warning. The whole report is
  `line 7: Chorus takes its chords from Chorus at line 11`.
- With just `Bridge: [Em] [C] [D]` between the two verses, set off by blank lines, the second is
  `left bare: Bridge resembles no marked section`.
- A summary at the top, `Verse: G C D` over `Chorus: Em Am B7`, makes the first verse a chorus. A
  later `Verse 2:` is then left bare.

**4. A bracketed cue with something after it labels the next verse.**

- Input: the first verse, that marked chorus, and then `[Repeat chorus] (twice)` directly above the
  second verse. `[Repeat chorus] [G]` and `[Repeat chorus: all]` do the same.
- Right: the second verse follows the first, as it does under `[Repeat chorus] x2`. NOTES.md says
  that a cue that starts with "repeat" labels no stanza.
- Seen: it gets the chorus's chords, with exit code 0 and no warning. The report says `Repeat chorus
  takes its chords from Chorus at line 5`.

**5. Some singers' names and backing words in brackets are taken for chords.**

- Input: `[Bob] ` before the first verse's words, or `[Ho ho ho]` after its first line.
- Right: it's kept, noted and not copied, as `[Ann]` is, and as NOTES.md says of other text.
- Seen: the second verse gets `[Bob][G]When the blazing`, or `[G]gone[Ho ho ho]`, with exit code 0
  and no warning. With `[Emma] ` before the second verse instead, that verse gets no chords. The
  exit code is 0, and a note says that it `has enough of its own to be left as written`.

### For the owner to decide

These follow from the rules as they're written, but each could hurt a user.

1. **A double-spaced sheet gets other lines' chords.** Each line is a stanza, and follows whichever
   marked line is most like it. With the test songs double-spaced, 120 later lines came out with
   other chords or none, and 49 of those had no warning.
2. **`[V2]` and `[2]` are chords,** as a Roman numeral and a Nashville number. Put `[V2]` above the
   second verse of examples/twinkle.txt, or `[2] ` before the second verse's words, and it stays
   bare. The exit code is 0, and the note says that it `has enough of its own`.
3. **A title of two lines may be given chords.** `Amazing Grace, How Sweet the Sound` over `John
   Newton, England, 1779`, as a paragraph above examples/grace.txt, gets the verse's, as in
   `[D]1779`, with no warning. A hymn's number, as in `23. Twinkle, Little Star`, makes a verse of a
   title too, though with "listen" notes.
4. **A guitar tab outside a ChordPro block is sung.** `--inline` folds a chord line into its top
   string, as in `e|-[G]-3--3-[C]-0--0--|`, so the strings no longer line up. A second tab can be
   given the first one's chords.
5. **`Capo 2` has no colon, so it's sung.** Directly above the first verse, it left verses bare in 9
   of the 34 test songs, with exit code 1. A title there, or `Chorus (twice)` under that verse, did
   much the same. No note names the line that's the cause.
