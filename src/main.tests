// These tests run the real main on a simulated machine.
import server/scenarios { CommandResult, run_command, start_command, write_file }
import ./samples/grace
import ./samples/twinkle { blazing, shines, star, shines_above, star_above, wonder_above }

fn with_tool(scene: fn()) {
  scenarios.run(main, autostart: false, files: [("song", twinkle.verse_1)], scene)
}

test "reads a file or standard input" with scenarios {
  with_tool(() => {
    expect run_command("song") == CommandResult { stdout: twinkle.verse_1 }
    expect run_command(each("", "-"), input: twinkle.verse_1)
      == CommandResult { stdout: twinkle.verse_1 }
  })
}

test "writes the sheet, and says where the chords came from" with scenarios {
  with_tool(() => {
    expect run_command("", input: "{twinkle.verse_1}\n{twinkle.bare_2}") == CommandResult {
      stdout: "{twinkle.verse_1}\n{twinkle.verse_2}",
      stderr: "line 4: this stanza takes its chords from the stanza at line 1\n",
    }
  })
}

test "a stanza that's left bare is reported, and the exit code is 1" with scenarios {
  input = "{twinkle.verse_1}\nHey\nHo\n"
  with_tool(() => {
    expect run_command("", input: input) == CommandResult {
      exit_code: 1,
      stdout: input,
      stderr: "line 4: left bare: this stanza resembles no marked section\n",
    }
  })
}

test "a tab that's never closed makes the exit code 1, and a title doesn't" with scenarios {
  with_tool(() => {
    expect run_command("", input: "{twinkle.verse_1}\n\{sot}\n\nla la\n").exit_code == 1
    expect run_command("", input: "The Star\n\n{twinkle.verse_1}").exit_code == 0
  })
}

const grace_sheet = """
  Amazing Grace

  [Intro]
  G  C  G  D

  [Verse 1]
   G                 C         G
  Amazing grace, how sweet the sound
                           D
  That saved a wretch like me
    G                  C      G
  I once was lost, but now am found
                 D     G
  Was blind, but now I see

  [Verse 2]
  Twas grace that taught my heart to fear
  And grace my fears relieved
  How precious did that grace appear
  The hour I first believed

  [Verse 3]
  Through many dangers, toils and snares
  I have already come
  Tis grace hath brought me safe thus far
  And grace will lead me home

  """

const grace_above = """
  Amazing Grace

  [Intro]
  G  C  G  D

  [Verse 1]
   G                 C         G
  Amazing grace, how sweet the sound
                           D
  That saved a wretch like me
    G                  C      G
  I once was lost, but now am found
                 D     G
  Was blind, but now I see

  [Verse 2]
       G                    C        G
  Twas grace that taught my heart to fear
                       D
  And grace my fears relieved
      G                 C       G
  How precious did that grace appear
             D       G
  The hour I first believed

  [Verse 3]
          G             C         G
  Through many dangers, toils and snares
                 D
  I have already come
      G                     C         G
  Tis grace hath brought me safe thus far
                 D       G
  And grace will lead me home

  """

test "a sheet with its chords above the words comes back complete, in that form" with scenarios {
  with_tool(() => {
    outcome = run_command("", input: grace_sheet)
    expect outcome.exit_code == 0 and outcome.stdout == grace_above
    expect outcome.stderr.contains("line 28: Verse 3 takes its chords from Verse 1 at line 8")
  })
}

const grace_inline = "Amazing Grace\n\n[Intro]\nG  C  G  D\n\n"
  + "[Verse 1]\n{grace.verse_1}\n[Verse 2]\n{grace.verse_2}\n[Verse 3]\n{grace.verse_3}"

test "--inline puts the chords among the words" with scenarios {
  with_tool(() => {
    outcome = run_command("--inline", input: grace_sheet)
    expect outcome.exit_code == 0 and outcome.stdout == grace_inline
    expect outcome.stderr.contains("line 19: Verse 3 takes its chords from Verse 1 at line 7")
  })
}

test "a line with no room for its chords makes the exit code 1, and a moved chord doesn't"
    with scenarios {
  with_tool(() => {
    expect run_command("", input: "{twinkle.verse_1}\nC\n{twinkle.bare_2}").exit_code == 1
    expect run_command("", input: "Cadd9    G/B\nTwinkle, twinkle\n\nUp above it\n").exit_code == 0
  })
}

test "--above puts every sung line's chords above its words" with scenarios {
  input = "Amazing Grace\n\n[Verse 1]\n{grace.verse_1}\n[Verse 2]\n{grace.bare_2}"
  expected = grace_above.replace("[Intro]\nG  C  G  D\n\n", "").cut_text("\n[Verse 3]").0
  with_tool(() => {
    outcome = run_command("--above", input: input)
    expect outcome.exit_code == 0 and outcome.stdout == expected
    expect outcome.stderr.contains("line 15: Verse 2 takes its chords from Verse 1 at line 5")
  })
}

fn expect_above(input: Str, expected: Str, exit_code: Int = 0, report_has: Str = "") {
  outcome = run_command("--above", input: input)
  expect outcome.stdout == expected and outcome.exit_code == exit_code
  expect outcome.stderr.contains(report_has)
}

test "--above keeps numbers, tabs and line endings" with scenarios {
  input = "1. [G]Row the boat a[C]long the shore\r\nDoo Doo Doo\r\n"
    + "[D]Pull the oars and [G]sing once more[D7]\r\n\r\n"
    + "2. Raise the sail and [C]catch the breeze\r\nDoo Doo Doo\r\n\tRide the waves of seven seas"
  expected = "   G             C\r\n1. Row the boat along the shore\r\nDoo Doo Doo\r\n"
    + "D                 G             D7\r\nPull the oars and sing once more\r\n\r\n"
    + "   G                  C\r\n2. Raise the sail and catch the breeze\r\nDoo Doo Doo\r\n"
    + "        D                 G         D7\r\n\tRide the waves of seven seas"
  with_tool(() => expect_above(input, expected))
}

test "--above leaves alone what isn't sung" with scenarios {
  top = "\{title: Twinkle}\n# Try [Em] in the last line\nIntro: [G] [C]\n\n"
  input = "{top}[G]Twinkle, twinkle, [C]little [G]star\n[D] [G]\n"
    + "[C]How I [G]wonder [D]what you [G]are [x2]\n\n{twinkle.bare_2}"
  expected = "{top}{star_above}[D] [G]\n{wonder_above.trim_end()} [x2]\n\n{twinkle.above_2}"
  with_tool(() => expect_above(input, expected))
}

test "--above on a sheet that has both forms" with scenarios {
  model = "{twinkle.above_1}\n"
  input = "{model}When the blazing [C]sun is gone\n{shines}"
  with_tool(() => expect_above(input, "{model}{twinkle.above_2}"))
}

test "--above points out a chord that has to move" with scenarios {
  input = "[Cadd9]Twinkle, [G/B]twinkle, [F]little [C]star\n\nUp above the world so high\n"
  expected =
    "Cadd9    G/B      F      C\n{star}\n" + "Cadd9 G/B    F        C\nUp above the world so high\n"
  with_tool(() => expect_above(input, expected, report_has: "line 5: listen: [G/B] had no room"))
}

test "--above applies to a line that nothing was added to" with scenarios {
  rest = "{shines}\n" + "Bridge:\nOh my darling\nOh my darling\nOh my darling Clementine\n"
  input = "{twinkle.verse_1}\nWhen the blazing [Em]sun is gone\n{rest}"
  expected = "{twinkle.above_1}\n                 Em\n{blazing}{rest}"
  with_tool(() => expect_above(input, expected, exit_code: 1, report_has: "line 11: left bare"))
}

test "--above keeps the brackets of names that need them" with scenarios {
  input = "[Do]Twinkle, twinkle, [Fa]little [Do]star\n"
    + "[F]How I [C]wonder [Sol7]what you [C]are\n\n{twinkle.bare_2}"
  expected = """
    [Do]              [Fa]   [Do]
    Twinkle, twinkle, little star
    F     C      [Sol7]   C
    How I wonder what you are

    [Do]             [Fa]   [Do]
    When the blazing sun is gone
    F       C       [Sol7]  C
    When he nothing shines upon

    """
  with_tool(() => expect_above(input, expected))
}

test "--above makes the exit code 1 if a line has to stay in brackets" with scenarios {
  input = "[Am]I [G]know\n"
  with_tool(() => expect_above(input, input, exit_code: 1, report_has: "line 1: left as written"))
}

test "--above is refused with --inline" with scenarios {
  with_tool(() => {
    options = each("--above --inline", "--inline --above", "--syllables --above --inline")
    outcome = run_command(options, input: "{twinkle.verse_1}\n{twinkle.bare_2}")
    expect outcome.exit_code == 2 and outcome.stdout == ""
    expect outcome.stderr.contains("--above and --inline can't be used together")
  })
}

test "--syllables ignores --above" with scenarios {
  with_tool(() => {
    expect run_command("--syllables --above song") == run_command("--syllables song")
  })
}

test "--syllables shows how each line is heard" with scenarios {
  with_tool(() => {
    expect run_command("--syllables", input: "A[G]mazing, every day\n\nAnd ^you, my love\n")
      == CommandResult {
        stdout: "line 1: A^ma-zing ^ev~er-y ^day (7)\n\nline 3: And ^you +my ^love (4)\n",
      }
  })
}

test "--syllables skips chord lines" with scenarios {
  with_tool(() => {
    expect run_command("--syllables", input: "Intro: G C D\n\nG   C\nGo, my love\n| D | x2\n")
      == CommandResult { stdout: "line 4: ^Go +my ^love (3)\n" }
  })
}

test "a bare verse under [Solo] is reported, and keeps its heading" with scenarios {
  rest = "\n[Solo]\n{twinkle.bare_2}"
  with_tool(() => {
    expect run_command("--inline", input: "{twinkle.above_1}{rest}") == CommandResult {
      exit_code: 1,
      stdout: "{twinkle.verse_1}{rest}",
      stderr: "line 5: left bare: Solo resembles no marked section\n",
    }
  })
}

test "a singer's name in brackets is kept and noted, and isn't copied" with scenarios {
  marked = "[Bob] [G]Twinkle, twinkle, [C]little [G]star\n"
    + "[Cmi]How I [Go]wonder [am]what you [Sol7]are\n\n"
  with_tool(() => {
    expect run_command("", input: "{marked}[Emma] {twinkle.bare_2}") == CommandResult {
      stdout: "{marked}[Emma] [G]When the blazing [C]sun is [G]gone\n"
        + "[Cmi]When he [Go]nothing [am]shines u[Sol7]pon\n",
      stderr: "line 1: check: [Bob] doesn't look like a chord, so it isn't copied\n"
        + "line 4: this stanza takes its chords from the stanza at line 1\n"
        + "line 4: check: [Emma] doesn't look like a chord, so it isn't copied\n",
    }
  })
}

test "the verse after an instrumental chorus is still a verse" with scenarios {
  top = "{twinkle.verse_1}\n[Chorus]\n| Em | Am | B7 |\n\n"
  chorus = "\n[Chorus]\n[Em]Up above the [Am]world so [Em]high\n[Am]Like a [Em]diamond [B7]in the [Em]sky\n"
  with_tool(() => {
    expect run_command("", input: "{top}{twinkle.bare_2}{chorus}") == CommandResult {
      stdout: "{top}{twinkle.verse_2}{chorus}",
      stderr: "line 7: this stanza takes its chords from the stanza at line 1\n"
        + "line 7: listen: it's about as like Chorus at line 11, which has other chords\n",
    }
  })
}

test "a label with chords on its own line doesn't reach past a blank line" with scenarios {
  top = "Verse: G C D\nChorus: Em Am B7\n\n{twinkle.verse_1}\nBridge: [Em] [C] [D]\n\n"
  with_tool(() => {
    expect run_command("", input: "{top}{twinkle.bare_2}\nVerse 3:\n{twinkle.bare_3}")
      == CommandResult {
        stdout: "{top}{twinkle.verse_2}\nVerse 3:\n{twinkle.verse_3}",
        stderr: "line 9: this stanza takes its chords from the stanza at line 4\n"
          + "line 13: Verse 3 takes its chords from the stanza at line 4\n",
      }
  })
}

test "an outro keeps its label across a blank line, and an intro doesn't" with scenarios {
  top = "[Intro]\n\n{twinkle.verse_1}\n[Verse 2]\n\n"
  outro = "\n[Outro]\n\n{twinkle.bare_3}"
  with_tool(() => {
    expect run_command("", input: "{top}{twinkle.bare_2}{outro}") == CommandResult {
      exit_code: 1,
      stdout: "{top}{twinkle.verse_2}{outro}",
      stderr: "line 8: Verse 2 takes its chords from the stanza at line 3\n"
        + "line 13: left bare: Outro resembles no marked section\n",
    }
  })
}

test "Emadd9 on a chord line is copied" with scenarios {
  marked = "G                 C      Emadd9\n{star}{wonder_above}\n"
  with_tool(() => {
    expect run_command("", input: "{marked}{twinkle.bare_2}") == CommandResult {
      stdout: "{marked}G                C      Emadd9\n{blazing}{shines_above}",
      stderr: "line 7: this stanza takes its chords from the stanza at line 2\n",
    }
  })
}

test "Capo 2 directly above the first verse isn't sung" with scenarios {
  top = "Capo 2\n{twinkle.verse_1}\n"
  with_tool(() => {
    expect run_command("", input: "{top}{twinkle.bare_2}") == CommandResult {
      stdout: "{top}{twinkle.verse_2}",
      stderr: "line 5: this stanza takes its chords from the stanza at line 2\n",
    }
  })
}

test "a title and its author aren't a bare stanza" with scenarios {
  top = "Amazing Grace\nJohn Newton\n\nCapo 2\n{grace.verse_1}\n"
  with_tool(() => {
    expect run_command("", input: "{top}{grace.bare_2}") == CommandResult {
      stdout: "{top}{grace.verse_2}",
      stderr: "line 1: this line is taken for the title, so it gets no chords\n"
        + "line 2: this line is taken for the title, so it gets no chords\n"
        + "line 10: this stanza takes its chords from the stanza at line 5\n",
    }

    expect run_command("--syllables", input: top).stdout.starts_with("line 5: ")
  })
}

test "two opening lines that resemble a marked section get its chords" with scenarios {
  chorus =
    "[Emadd9]Up above the [Am]world so [Em]high\n[F#madd11]Like a [Em]diamond [B7]in the [Em]sky\n"
  rest = "\n{grace.verse_1}\n[Chorus]\n{chorus}"
  with_tool(() => {
    expect run_command("", input: "Up above the world so high\nLike a diamond in the sky\n{rest}")
      == CommandResult {
        stdout: "{chorus}{rest}",
        stderr: "line 1: this stanza takes its chords from Chorus at line 10\n",
      }
  })
}

test "an intro's chords are all that it names, and a bridge's aren't" with scenarios {
  top = "{twinkle.verse_1}\nIntro: [G] [C]\n"
  bridge = "\nBridge: [Em] [C]\n{twinkle.bare_3}"
  with_tool(() => {
    expect run_command("", input: "{top}{twinkle.bare_2}{bridge}") == CommandResult {
      exit_code: 1,
      stdout: "{top}{twinkle.verse_2}{bridge}",
      stderr: "line 5: this stanza takes its chords from the stanza at line 1\n"
        + "line 9: left bare: Bridge resembles no marked section\n",
    }
  })
}

test "a blank line doesn't end a closed ChordPro block" with scenarios {
  top = "{twinkle.verse_1}\n\{soc}\nEm Am\n\n{twinkle.bare_2}\{eoc}\n\n"
  with_tool(() => {
    expect run_command("", input: "{top}{twinkle.bare_3}") == CommandResult {
      exit_code: 1,
      stdout: "{top}{twinkle.verse_3}",
      stderr: "line 7: left bare: chorus resembles no marked section\n"
        + "line 11: this stanza takes its chords from the stanza at line 1\n",
    }
  })
}

test "a title of one line may start with a hymnal's number" with scenarios {
  top = "3 Little Stars\n\n{twinkle.verse_1}\n"
  with_tool(() => {
    write_file("song.txt", "{top}{twinkle.bare_2}{twinkle.bare_3}")
    expect run_command("song.txt") == CommandResult {
      stdout: "{top}{twinkle.verse_2}{twinkle.verse_3}",
      stderr: "line 1: this line is taken for the title, so it gets no chords\n"
        + "line 6: this stanza takes its chords from the stanza at line 3\n"
        + "line 6: listen: it has 4 lines, and its model has 2\n",
    }
  })
}

test "two opening lines that start with a hymnal's number are a verse" with scenarios {
  input = "3 Blind Mice\nTrad.\n\n{twinkle.verse_1}{twinkle.verse_2}"
  with_tool(() => {
    expect run_command("", input: input) == CommandResult {
      exit_code: 1,
      stdout: input,
      stderr: "line 1: left bare: verse 3 resembles no marked section\n",
    }
  })
}

test "unusual chords are copied in either form, and a word like one isn't" with scenarios {
  marked = "Emiadd9           Go7    Cmaug\n{star}"
    + "[Solo7]How I [Dom]wonder [Bbm]what you [Bobo]are\n\n"
  with_tool(() => {
    expect run_command("", input: "{marked}{twinkle.bare_2}") == CommandResult {
      stdout: "{marked}Emiadd9          Go7    Cmaug\n{blazing}"
        + "[Solo7]When he [Dom]nothing [Bbm]shines upon\n",
      stderr: "line 3: check: [Bobo] doesn't look like a chord, so it isn't copied\n"
        + "line 6: this stanza takes its chords from the stanza at line 2\n",
    }
  })
}

test "--above makes room for chords past the words, and not for those on them" with scenarios {
  crowded = "[Am]I [G]wonder what you are\n"
  input = "[G]Twinkle, twinkle, [C]little [G]star[C][D]\n{crowded}"
  expected = "G                 C      G   C D\n{star}{crowded}"
  report = "line 3: left as written: there's no room above"
  with_tool(() => expect_above(input, expected, exit_code: 1, report_has: report))
}

test "--syllables skips a title, a comment, a count and a verse's number" with scenarios {
  input = "My Song\n\nG           C\nAmazing grace, every day\n# softly\nAnd ^you, my love (x2)\n\n"
    + "2. The learnèd man\n"
  with_tool(() => {
    expect run_command("--syllables", input: input) == CommandResult {
      stdout: "line 4: A^ma-zing ^grace ^ev~er-y ^day (8)\nline 6: And ^you +my ^love (4)\n\n"
        + "line 8: The ^learn-èd ^man (4)\n",
    }
  })
}

test "the verse under a cue gets its chords, and one in an unclosed tab doesn't" with scenarios {
  top = "{twinkle.verse_1}\n(Repeat chorus)\n"
  tab = "\n\{sot}\ne|--3--0--|\n\n{twinkle.bare_3}"
  with_tool(() => {
    expect run_command("", input: "{top}{twinkle.bare_2}{tab}") == CommandResult {
      exit_code: 1,
      stdout: "{top}{twinkle.verse_2}{tab}",
      stderr: "line 5: this stanza takes its chords from the stanza at line 1\n"
        + "line 8: left bare: this tab is never closed, so any lyrics after it were taken for part of it\n",
    }
  })
}

test "input that can't be read" with scenarios {
  with_tool(() => {
    expect run_command("x")
      == CommandResult { exit_code: 2, stderr: "chords: \"x\": no such file or folder\n" }

    write_file("latin1", [u8(0x63), 0xe9])
    expect run_command("latin1")
      == CommandResult { exit_code: 2, stderr: "chords: the sheet isn't UTF-8 text\n" }
  })
}

test "a reader that goes away ends the tool with 141" with scenarios {
  with_tool(() => {
    process = start_command("song")
    process.close_output()
    expect process.wait_for_exit(1m) == 141
  })
}
