# Chords for Every Verse

`chords` copies a song's first-verse chords onto its unmarked later verses. It decides which marked
section each bare stanza resembles, lines up their syllables and stresses, prints the fully chorded
sheet, and tells you which placements deserve a listen. It expects one song, in English and UTF-8.

    stet build
    tmp/main examples/susanna.txt > tmp/chorded.txt

With no file it reads standard input. The sheet goes to standard output:

    [Verse 1]
    Oh, I [D]come from Alabama with a banjo on my [A]knee
    And I'm [D]going to Louisiana, my true love [A]for to [D]see
    ...
    It [D]rained all night the day I left, the weather it was [A]dry
    The [D]sun so hot I froze to death, Susanna, [A]don't you [D]cry

and the report to standard error. Line numbers are the same in both sheets.

    line 9: this stanza takes its chords from Verse 1 at line 2
    line 12: this stanza takes its chords from Chorus at line 6
    line 15: this stanza takes its chords from Verse 1 at line 2
    line 16: listen: [D] is on "Says", but could go on "co" of "coming"
    line 16: listen: [A] is on "don't", but could go on "you"
    line 18: left bare: this stanza resembles no marked section

The exit code is 0 if every stanza got its chords, and 1 if a stanza or a line couldn't be given
them, as here. Either way the whole sheet is printed. It's 2 if the input can't be read, and 3 if
the output can't be written.

## Steering it

Put a blank line between stanzas, and each chord just before its syllable: `A[G]mazing`.

| To | Write |
|-|-|
| Stress a syllable | `^` or `ˈ` before it, or an acute accent: `and ^you`, `récord` |
| Sound a syllable | a hyphen, a grave accent or a diaeresis: `gra-ace`, `learnèd`, `naïve` |
| Fix a chord's place | the chord itself. The line's other chords are fitted around it |
| Choose a stanza's model | the same kind of label on both: `Verse 2`, `2.`, `[Chorus]`, `Bridge:`, `{soc}` |
| Keep a stanza bare | a label that no marked section has |

To see how it hears each line, where `^` is stressed, `+` can take a beat and `~` may be swallowed:

    $ echo 'Amazing grace, every day' | tmp/main --syllables
    line 1: A^ma-zing ^grace ^ev~er-y ^day (8)

Words that it mishears can be added to src/pronunciations.txt.

## What's proved, and what's only tested

Proved, for every sheet that it finishes printing:
- The output is your text, byte for byte, with chords put in. So the lyrics never change, and no
  chord of yours is moved, renamed or dropped.
- Copying a model's line onto another leaves that line with exactly the model's chords, in the same
  order, and changes no other line. It's refused just when the line's own chords aren't among the
  model's in that order, and then nothing changes.

Only tested:
- Reading the input, and telling chords from other brackets and lyrics from headings.
- Choosing each stanza's model and each line's partner, copying onto every matched line, and leaving
  the other stanzas bare.
- Syllables, stresses and where each chord lands. The alignment is compared with an exhaustive
  search. In the ten traditional songs in test/songs, 82 of the 90 later lines come out as they were
  chorded by hand, and each line with a chord on the wrong word is pointed out. The rules were tuned
  on those songs, so expect more misses on others.
- The report, and that the command never crashes.

Words can't reveal a tune, so an unlabeled bridge in the verse's rhythm gets the verse's chords.
