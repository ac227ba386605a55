# Chords for Every Verse

Song sheets often give the chords for only the first verse. This command copies them onto the later
verses, so that a beginner doesn't have to guess where they go.

Build it with `stet build`, and give it a sheet. Here the second verse has no chords:

    $ cat examples/grace.txt
    A[G]mazing grace, how [C]sweet the [G]sound
    That saved a wretch like [D]me

    Twas grace that taught my heart to fear
    And grace my fears relieved

    $ tmp/main examples/grace.txt
    A[G]mazing grace, how [C]sweet the [G]sound
    That saved a wretch like [D]me

    Twas [G]grace that taught my [C]heart to [G]fear
    And grace my fears re[D]lieved
    line 4: this stanza takes its chords from the stanza at line 1

The sheet goes to standard output, so you can save it with `> chorded.txt`. The last line above is
the report, which goes to standard error. With no file, the command reads standard input. It expects
one song, in English and UTF-8.

A stanza with no chords is *bare*, and one that keeps just the chords that you gave it is a *marked
section*. For each bare stanza, the command finds the marked section that it resembles, which is its
*model*, and lines up their syllables and stresses. The report names each model, points out the
placements that deserve a listen, and says what was left bare. Its line numbers are those of the
printed sheet. To see more of it, try examples/susanna.txt, whose last stanza resembles nothing.

| Exit code | Meaning |
|-|-|
| 0 | Every stanza got its chords. |
| 1 | The whole sheet is printed, but it's unfinished. A stanza or a line couldn't be given its chords, or a line had no room for them, or a ChordPro tab is never closed. |
| 2 | The options are wrong, or the input can't be read. |
| 3 | The output can't be written. |

## Chords above the words

A sheet with its chords on a line above the words comes back in that form. In examples/twinkle.txt
the second verse is bare. This example and the next two leave out the report.

    $ tmp/main examples/twinkle.txt
    G                 C      G
    Twinkle, twinkle, little star
    C     G      D        G
    How I wonder what you are

    G                C      G
    When the blazing sun is gone
    C       G       D       G
    When he nothing shines upon

`--inline` prints it with all its chords among the words, for ChordPro apps:

    $ tmp/main --inline examples/twinkle.txt
    [G]Twinkle, twinkle, [C]little [G]star
    [C]How I [G]wonder [D]what you [G]are

    [G]When the blazing [C]sun is [G]gone
    [C]When he [G]nothing [D]shines u[G]pon

`--above` is the opposite, for a beginner's handout, and the two can't be used together. It takes
the bracketed chords out of every sung line, and prints them with any added ones above the words:

    $ tmp/main --above examples/grace.txt
     G                 C         G
    Amazing grace, how sweet the sound
                             D
    That saved a wretch like me

         G                    C        G
    Twas grace that taught my heart to fear
                         D
    And grace my fears relieved

Names such as `[Sol7]` keep their brackets. Lines that aren't sung, such as `Intro: [G] [C]`, stay
as they are, and those whose chords go above the words anyway come out as they do without it.

A *chord line* has chords, and otherwise only spaces, tabs, bar signs and counts such as `x2`. `G`
and `[G]` are the same chord. It belongs to the lyrics directly under it, and each chord counts as
if it were bracketed before the character under its start. It passes through instead if it has a
label (`Intro: G C D`), a bar sign or a count, or if those lyrics have bracketed chords.

With neither option, a line that has chords of yours gets the rest in the same form, and a bare line
gets its model line's: in the words, above them, or above them in brackets.

## Steering it

Put a blank line between stanzas, and each chord over its syllable or just before it: `A[G]mazing`.

| To | Write |
|-|-|
| Stress a syllable | `^` or `ˈ` before it, or an acute accent: `and ^you`, `récord` |
| Sound a syllable | a hyphen, a grave accent or a diaeresis: `gra-ace`, `learnèd`, `naïve` |
| Fix a chord's place | the chord itself. The line's other chords are fitted around it |
| Choose a stanza's model | the same kind of label on both: `Verse 2`, `2.`, `[Chorus]`, `Bridge:`, `{soc}` |
| Keep a stanza bare | a label that no marked section has, other than a verse's. It still gets chords if it repeats a marked section's words |

The labels that it knows are verse or stanza, chorus, refrain or hook, pre-chorus, bridge, intro,
outro, coda or ending, tag, and interlude, instrumental or solo.

A label that has had chords and no words, on its own line or below, is an instrumental section. The
next blank line ends it, so the stanza after that doesn't take the label. Only a ChordPro block
that's closed lasts past it.

`--syllables` shows how it hears each line. There `^` is stressed, `+` can take a beat and `~` may
be swallowed:

    $ echo 'Amazing grace, every day' | tmp/main --syllables
    line 1: A^ma-zing ^grace ^ev~er-y ^day (8)

Words that it mishears can be added to src/pronunciations.txt.

## Limits

These are grouped by subject, and the commonest come first.

### Stanzas and tunes
- **Words can't reveal a tune,** so an unlabeled bridge in the verse's rhythm gets the verse's
  chords. Give it a label.
- **Up to three bare lines in a marked section** may be a held chord, so they usually get no note,
  even if they're a verse with no blank line before it. Put a blank line between stanzas.
- **In a double-spaced sheet each line is a stanza,** and may get another line's chords, often with
  no warning. Take out the blank lines, except those between stanzas.

### Chord lines
- **Columns only line up in a fixed-width font.** A character takes one column, even a wide one, a
  combining accent takes none, and a tab reaches the next multiple of eight. Check a pasted sheet in
  such a font, with spaces for tabs, and use `--inline` for one that'll be read in any other.
- **A line with anything else on it isn't a chord line,** so `G C (2 times)` and `Riff: G C` are
  sung. Write `x2`, and a label that it knows. Only `N.C.` and a capital A to G with the usual
  endings are chords without brackets, so write `[Sol7]`, `[am]` or `[(D)]`.
- **A turnaround directly above bare words** is taken for their chords. Give it a bar sign, as in
  `| D G |`.
- **A chord line that's all in brackets** is taken for a turnaround if the sheet has bracketed
  chords among its words anywhere. Take that line's brackets off.
- **A chord over a verse's number or label** makes that sung, as `[G]1. Row` does, so the verse may
  no longer match the others. Start the chord over the first word.
- **A lyric that's only `A`**, or only words such as `Am`, is taken for a chord line. Put it in
  quotation marks, or give it a comma.

### Headings, cues and verse numbers
- **A lone `Chorus`, `Bridge`, `Outro`, `Coda`, `Ending` or `Tag`** with a blank line after it is a
  heading until some stanza has that kind of label, and a cue to sing it again after that. So a
  second bridge with new words may get a verse's chords, and a cue after an unlabeled chorus may
  leave the next verse bare. Put a heading directly above its words, and write a cue as
  `(Repeat chorus)`.
- **A lone `Intro`, `Interlude`, `Instrumental` or `Solo`** usually means "play here", so it labels
  nothing across a blank line. If it has words, put it directly above them.
- **`[Repeat chorus] (twice)` directly above a verse labels it a chorus,** with no warning. Write
  `[Repeat chorus] x2` instead.
- **A hymnal's number is a verse's label,** even under another heading. That's `1` to `20` or `I.`
  to `XX.`, at the start of a stanza's first line, followed by a space and words.
  - So the 10 of `10 green bottles` isn't sung. Spell it out, or put its chord before it.
  - A larger number, a small Roman one, one that's alone on its line, and one with no blank line or
    heading above it are all sung. Write `21.` or `Verse 21:`, which are labels anywhere.

### Titles and other lines that aren't sung
- **Two bare, unlabeled lines that open the sheet** above a longer stanza are a title, with a note
  on each, if they resemble no marked section. If they do resemble one, they get its chords, even if
  they're a title and its author. Two that start with a hymnal number, as `3 Blind Mice` does, are a
  verse. Write `Title:` and `By:` before them, or give a label to two lines that are sung.
- **A guitar tab outside a ChordPro block is sung,** so it may be given chords, and `--inline` may
  put them in its top string. Put `{sot}` on a line above it and `{eot}` on a line below.
- **A line that starts with the word `Capo` and has a digit** outside its chords isn't sung, and
  gets no note. `Capo II` and `Capo two` are sung, so give them a colon, as in `Capo: II`.
- **A lyric that looks like markup isn't sung.** `One last chorus` is taken for a heading, and
  `#1 in my heart` for a comment, so they get no chords. A note says so if the line starts with `#`
  and a digit, or is two or more plain words directly under a line of lyrics or of unbracketed
  chords. Any other gets none, such as `One last chorus.` or one after a blank line.
  - To have such a line sung, put it in quotation marks.
  - To quiet the note on real markup, write `Final chorus:` or `# 1`.

### Room above the words
- **Chords need a space between them,** and the lyrics are never spaced out. So an added chord with
  no room moves right, or left if one of yours is in the way, and gets a note unless it's only moved
  about past the words. If there's no room either way, the line is left as written and reported.
  Move your chord, or use `--inline`, where there's always room.
- **`--above` never moves a chord of yours off its letter.** So a line such as `[Am]I [G]know`,
  where two of yours would touch, is left as written, brackets and all, and reported with exit code
  1. So is one where an added chord has no room beside yours. Put another space in the words, as in
  `[Am]I  [G]know`, or move your chord.
- **`--above` refuses closing chords before a count,** as in `[G]are [C] [G] [x2]`, since it takes
  the count for words. For the same reason, an added closing chord that moves over a count gets a
  note. Put the count on a line of its own.
- **`--above` takes apart `Intro [G] [C]` and `Outro: [G] (fade)`,** since it takes them for lyrics.
  Give the label a colon, and write a remark in brackets: `Intro: [G] [C]` and `Outro: [G] [*fade]`.
- **A sheet from `--above` may be read differently** if you run it again, because of these limits:
  a turnaround above bare words becomes their chords, for one. Keep your sheet with the brackets.

### Words and numbers in brackets
- **`[V2]` and `[2]` are chords,** as a Roman numeral and a Nashville number, so a verse that starts
  with one may be left as written. Write `[Verse 2]` or `2.` instead.
- **A word in brackets that's also a chord is one,** such as `[Do]`, `[Go]`, `[Dom]` or each word of
  `[Ho ho ho]`. Write a remark as `[*Go]`. In a name with no number, the endings `b`, `m`, `ma`,
  `mi`, `no` and `o` can't come straight after another ending's letters, so `[Bob]` and `[Emma]`
  aren't chords, though `[Bbm]` and `[Emma7]` are. `[Solo]` is a label, so write that chord as
  `[Sol°]`.

### Verses with only a few chords
A stanza is a *sketch* of a marked section that it resembles, before it or after, if it has fewer
chords and at least half of its lines are bare where that section's have chords. Other verses follow
the fuller section, unless they repeat the sketch's words or only the sketch has their kind of
label. The sketch is completed if it can be, and is otherwise left as written, with a note.
- **A stanza with chords on more than half of its lines is no sketch,** however few they are. It
  isn't completed from a later section, so put the full verse first. If it stays as written, other
  verses may follow it. Take its chords out, or label the full verse and those that should follow
  that, and leave this one unlabeled.
- **A section that's meant to be sparse may be taken for a sketch** of another in the same rhythm.
  Give the two different kinds of label, such as `Verse` and `Chorus`.

## What's proved, and what's only tested

In short, it's proved that your lyrics and chords are kept, and that a line gets just its model's
chords or is reported. How the sheet is read, and which syllable a chord lands on, are only tested.

### Proved

A line's *partner* is the model's line that it's sung to. These hold for every sheet that the
command finishes printing:
- With neither option, the output is the text that was read, byte for byte, with chords and chord
  lines put in. Only the white space in a chord line of yours can differ. So the lyrics never
  change, no chord of yours is renamed or dropped, and none among the words is moved.
- With `--inline`, it's that text with chords put in, less each line that's taken for the chords of
  the lyrics under it. Those lyrics get all of its chords, in order. So a lyric that's mistaken for
  a chord line, such as `A B C D E F G`, is lost as words.
- With `--above`, each sung line that would have chords among its words is printed without them, and
  otherwise byte for byte, under a line that has them all, in order. Or else it's left as written
  and reported for lack of room. Every other line is printed as with neither option.
- The models and chords are chosen in the same way whatever the options.
- In a stanza that has a model, each line gets exactly the chords that you gave its partner, in the
  same order. If it has no partner, or its own chords aren't among the partner's in that order, it's
  unchanged and reported. No other line gets any chords.
- Every added chord is printed, unless its line is left as written and reported for lack of room.
- A model is a stanza that you gave chords, and never one that was completed. A stanza with as many
  lines as its model follows it line for line.
- No stanza that resembles both a sketch and its fuller section follows the sketch, unless it
  repeats the sketch's words or only the sketch has its kind of label.
- A bare stanza follows a marked section with its own kind of label, if it resembles one. Subject to
  that and to the rule on sketches, it follows the section that it resembles most, or the earlier in
  a tie. If it resembles none, before it or after, it's unchanged and reported.
- A stanza with some chords can follow a later section only if it's a sketch of that section and its
  chords fit. It then takes the closest that it may follow. A sketch stays a marked section only if
  there's no such section, and then it's reported.
- Every line that's recognized as lyrics is in a stanza, unless it's in a tab or is taken for the
  title. Each line of the title is reported, and so is every tab that's never closed.
- A title is one or two bare, unlabeled lines. Two are only taken for it if they resemble no marked
  section.
- The exit code is 1 if a bare stanza has no model, if a line has no partner, doesn't fit it or
  lacks room, or if a tab is never closed. Otherwise it's 0, even if some lines are still bare.
- Every note is sent to standard error, except those on where chords would have gone in a line that
  lacks room. If standard error can't be written, they're lost, and the exit code doesn't show it.

### Only tested

The proofs rest on these jobs, which are only tested:
- **It reads the sheet.** It finds where lines and stanzas end, tells chords from other brackets and
  lyrics from headings and remarks, and decides which label a stanza has and whether lines stand
  where a title would. Every section's name is tried in brackets, and generated sheets put
  instrumental sections, lone headings and capo lines anywhere.
- **It finds the chord lines.** It decides which lyrics each belongs to and which form a line gets,
  and each option selects its form.
- **It writes chords on a chord line,** with or without `--above`. Each keeps its name, the right
  ones have brackets, and a new line has only chords, spaces and a line ending.
- **It finds their columns.** Each chord is over its letter, your own chords and tabs keep their
  places, and a line is only left as written if it really has no room. Generated sheets are read
  back by a separate, plain reader, and must have the same chords on the same letters in either
  form, or else a note.
- **It compares stanzas.** It decides whether two resemble each other and how much, and which lines
  are partners when they differ in length. Generated sheets mix three tunes, in any order and at
  several lengths.
- **It recognizes sketches.** It decides whether a stanza is one, whether its chords fit a later
  section, and whether it repeats another's words. Generated sheets put full, bare and sketched
  verses in any order.
- **It decides whether to complete a stanza with a few chords** from an earlier section, and from
  which. One that isn't completed at all is a marked section, and its bare lines stay bare with exit
  code 0.
- **It finds syllables and stresses, and places each chord.** The alignment is compared with an
  exhaustive search, and generated rhythms are tried with up to three extra opening syllables on
  either line.
- **It writes the report.** It chooses which placements, slips and lyrics that look like markup to
  point out, what each note says and which line it names.

That the program never crashes is only tested too.

The tests also chord 34 traditional songs from their first verses, and compare each later line with
a chording done by hand, from memory. The last row is the best guide to how a new song will do.

| Songs | Later lines | Right | Wrong, with a note | Wrong, with no note | Left bare |
|-|-|-|-|-|-|
| 22 that the rules were tuned on | 188 | 165 | 13 | 2 | 8 |
| 12 that they weren't (test/unseen_songs) | 92 | 72 | 15 | 5 | 0 |

About one right line in six gets a note too.

To check all this, run `stet prove` and `stet test --scripts`. The tests of src/x.stet are in
src/x.tests, and the verses that they share are in src/samples. The table's figures come from
src/scores.tests. NOTES.md has the finer rules.
