# Chords for Every Verse

`chords` copies a song's first-verse chords onto its unmarked later verses. It decides which marked
section each bare stanza resembles, lines up their syllables and stresses, prints the fully chorded
sheet, and tells you which placements deserve a listen. It expects one song, in English and UTF-8.

    stet build
    tmp/main examples/susanna.txt > tmp/chorded.txt

With no file it reads standard input. The sheet goes to standard output:

    [Verse 1]
    Oh, I [D]come from Alabama with a banjo on my [A]knee
    And I'm [D]going to Louisiana, my true love [A]for to [D]see
    ...
    It [D]rained all night the day I left, the weather it was [A]dry
    The [D]sun so hot I froze to death, Susanna, [A]don't you [D]cry

and the report to standard error. Line numbers are the same in both sheets.

    line 9: this stanza takes its chords from Verse 1 at line 2
    line 12: this stanza takes its chords from Chorus at line 6
    line 15: this stanza takes its chords from Verse 1 at line 2
    line 16: listen: [D] is on "Says", but could go on "co" of "coming"
    line 16: listen: [A] is on "don't", but could go on "you"
    line 18: left bare: this stanza resembles no marked section

The exit code is 0 if every stanza got its chords, and 1 if a stanza or a line couldn't be given
them, as here, or a ChordPro tab is never closed. Either way the whole sheet is printed. It's 2 if
the input can't be read, and 3 if the output can't be written.

## Steering it

Put a blank line between stanzas, and each chord just before its syllable: `A[G]mazing`.

| To | Write |
|-|-|
| Stress a syllable | `^` or `ˈ` before it, or an acute accent: `and ^you`, `récord` |
| Sound a syllable | a hyphen, a grave accent or a diaeresis: `gra-ace`, `learnèd`, `naïve` |
| Fix a chord's place | the chord itself. The line's other chords are fitted around it |
| Choose a stanza's model | the same kind of label on both: `Verse 2`, `2.`, `[Chorus]`, `Bridge:`, `{soc}` |
| Keep a stanza bare | a label that no marked section has, other than a verse's. It still gets chords if it repeats a marked section's words |

The labels that it knows are verse or stanza, chorus, refrain or hook, pre-chorus, bridge, intro,
outro, coda or ending, tag, and interlude, instrumental or solo.

To see how it hears each line, where `^` is stressed, `+` can take a beat and `~` may be swallowed:

    $ echo 'Amazing grace, every day' | tmp/main --syllables
    line 1: A^ma-zing ^grace ^ev~er-y ^day (8)

Words that it mishears can be added to src/pronunciations.txt.

## Limits

- **Sketches.** A stanza is a *sketch* of a marked section that it resembles, if it has fewer chords
  and at least half of its lines are bare where that section's have chords. Other verses follow the
  fuller section, unless they repeat the sketch's words or only the sketch has their kind of label.
  The sketch is completed if it can be, and is otherwise left as written, with a note.
  - A stanza with chords on more than half of its lines is no sketch, however few they are. It isn't
    completed from a later section, so put the full verse first. If it stays as written, other
    verses may follow it. Take its chords out, or label the full verse and those that should follow
    that, and leave this one unlabeled.
  - A section that's meant to be sparse may be taken for a sketch of another in the same rhythm.
    Give the two different kinds of label, such as `Verse` and `Chorus`.
- **Hymnal numbers.** At the start of a stanza's first line, `1` to `20` or `I.` to `XX.`, followed
  by a space and words, is a verse's label, even under another heading.
  - So the 10 of `10 green bottles` isn't sung. Spell it out, or put its chord before it.
  - A larger number, a small Roman one, one that's alone on its line, and one with no blank line or
    heading above it are all sung. Write `21.` or `Verse 21:`, which are labels anywhere.
- **Lyrics that look like markup.** `One last chorus` is taken for a heading, and `#1 in my heart`
  for a comment, so they get no chords. A note says so if the line starts with `#` and a digit, or
  is two or more plain words directly under a line of lyrics. Any other gets none, such as
  `One last chorus.` or a stanza's first line.
  - To have such a line sung, put it in quotation marks.
  - To quiet the note on real markup, write `Final chorus:` or `# 1`.
- **A lone `Chorus` or `Bridge`** with a blank line after it is a heading until some stanza has that
  label, and a cue to sing it again after that. So a second bridge with new words may get a verse's
  chords, and a cue after an unlabeled chorus may leave the next verse bare. Put a heading directly
  above its words, and write a cue as `(Repeat chorus)`.
- **Up to three bare lines in a marked section** may be a held chord, so they usually get no note,
  even if they're a verse with no blank line before it. Put a blank line between stanzas.
- **Chords on a line above the words aren't read.** Such a stanza counts as bare, and may get
  another section's chords as well. Put each chord in brackets, just before its syllable.

## What's proved, and what's only tested

Proved, for every sheet that it finishes printing:
- The output is the text that was read, byte for byte, with chords put in. So the lyrics never
  change, and no chord of yours is moved, renamed or dropped.
- In the finished sheet, each line of a matched stanza has exactly the chords that you gave its
  partner in the model, in the same order. If it has no partner, or its own chords aren't among the
  partner's in that order, it's unchanged and reported. No other line changes, so no model does.
- A model is a stanza that you gave chords, and never one that was completed. A stanza with as many
  lines as its model follows it line for line.
- No stanza that resembles both a sketch and its fuller section follows the sketch, unless it
  repeats the sketch's words or only the sketch has its kind of label.
- A bare stanza follows a marked section with its own kind of label, if it resembles one. Within
  those two rules it follows the section that it resembles most, or the earlier in a tie. If it
  resembles none, before it or after, it's unchanged and reported.
- A chorded stanza only follows a later section that it's a sketch of and that its chords fit, and
  then the closest that it may follow. A sketch only stays a marked section if there's none, and
  then it's reported.
- Every line that's recognized as lyrics is in a stanza, unless it's in a tab or is taken for the
  title. The title is reported, and so is every tab that's never closed.
- The exit code is 1 if a stanza is unmatched, a line has no partner or doesn't fit it, or a tab is
  never closed. Otherwise it's 0. Every note is sent to standard error.

Those proofs take these judgments as they come, and they're only tested:
- Reading the input, finding where lines and stanzas end, telling chords from other brackets and
  lyrics from headings and remarks, and deciding which label a stanza has and that a line is the
  title.
- Whether two stanzas resemble each other and how much, and which lines are partners when the
  stanzas differ in length. Generated sheets mix three tunes, in any order and at several lengths.
- Whether a stanza is a sketch, whether its chords fit a later section, and whether it repeats
  another's words. Generated sheets put full, bare and sketched verses in any order.
- Whether a stanza with a few chords is completed from an earlier section, and from which. If it
  isn't completed at all, it's a section of its own, and its bare lines stay bare with exit code 0.
- Syllables, stresses and where each chord lands. The alignment is compared with an exhaustive
  search, and generated rhythms are tried with up to three extra opening syllables on either line.
- Which placements, slips and lyrics that look like markup are pointed out, the report's wording,
  and that it never crashes.

The tests also chord 34 traditional songs from their first verses, and compare each later line with
a chording done by hand, from memory. The last row is the best guide to how a new song will do.

| Songs | Later lines | Right | Wrong, with a note | Wrong, with no note | Left bare |
|-|-|-|-|-|-|
| 22 that the rules were tuned on | 188 | 165 | 13 | 2 | 8 |
| 12 that they weren't (test/unseen_songs) | 92 | 72 | 15 | 5 | 0 |

About one right line in six gets a note too.

Words can't reveal a tune, so an unlabeled bridge in the verse's rhythm gets the verse's chords.
