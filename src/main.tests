// These tests run the real main on a simulated machine.
import server/scenarios { CommandResult, run_command, start_command, write_file }

const first_verse =
  "[G]Twinkle, twinkle, [C]little [G]star\n[C]How I [G]wonder [D]what you [G]are\n"

fn with_tool(scene: fn()) {
  scenarios.run(main, autostart: false, files: [("song", first_verse)], scene)
}

test "reads a file or standard input" with scenarios {
  with_tool(() => {
    expect run_command("song") == CommandResult { stdout: first_verse }
    expect run_command(each("", "-"), input: first_verse) == CommandResult { stdout: first_verse }
  })
}

test "writes the sheet, and says where the chords came from" with scenarios {
  with_tool(() => {
    expect run_command(
      "",
      input: "{first_verse}\nWhen the blazing sun is gone\nWhen he nothing shines upon\n",
    )
      == CommandResult {
        stdout: "{first_verse}\n[G]When the blazing [C]sun is [G]gone\n[C]When he [G]nothing [D]shines u[G]pon\n",
        stderr: "line 4: this stanza takes its chords from the stanza at line 1\n",
      }
  })
}

test "a stanza that's left bare is reported, and the exit code is 1" with scenarios {
  input = "{first_verse}\nHey\nHo\n"
  with_tool(() => {
    expect run_command("", input: input) == CommandResult {
      exit_code: 1,
      stdout: input,
      stderr: "line 4: left bare: this stanza resembles no marked section\n",
    }
  })
}

test "a tab that's never closed makes the exit code 1, and a title doesn't" with scenarios {
  with_tool(() => {
    expect run_command("", input: "{first_verse}\n\{sot}\n\nla la\n").exit_code == 1
    expect run_command("", input: "The Star\n\n{first_verse}").exit_code == 0
  })
}

const grace = """
  Amazing Grace

  [Intro]
  G  C  G  D

  [Verse 1]
   G                 C         G
  Amazing grace, how sweet the sound
                           D
  That saved a wretch like me
    G                  C      G
  I once was lost, but now am found
                 D     G
  Was blind, but now I see

  [Verse 2]
  Twas grace that taught my heart to fear
  And grace my fears relieved
  How precious did that grace appear
  The hour I first believed

  [Verse 3]
  Through many dangers, toils and snares
  I have already come
  Tis grace hath brought me safe thus far
  And grace will lead me home

  """

const grace_above = """
  Amazing Grace

  [Intro]
  G  C  G  D

  [Verse 1]
   G                 C         G
  Amazing grace, how sweet the sound
                           D
  That saved a wretch like me
    G                  C      G
  I once was lost, but now am found
                 D     G
  Was blind, but now I see

  [Verse 2]
       G                    C        G
  Twas grace that taught my heart to fear
                       D
  And grace my fears relieved
      G                 C       G
  How precious did that grace appear
             D       G
  The hour I first believed

  [Verse 3]
          G             C         G
  Through many dangers, toils and snares
                 D
  I have already come
      G                     C         G
  Tis grace hath brought me safe thus far
                 D       G
  And grace will lead me home

  """

test "a sheet with its chords above the words comes back complete, in that form" with scenarios {
  with_tool(() => {
    outcome = run_command("", input: grace)
    expect outcome.exit_code == 0 and outcome.stdout == grace_above
    expect outcome.stderr.contains("line 28: Verse 3 takes its chords from Verse 1 at line 8")
  })
}

const grace_inline = """
  Amazing Grace

  [Intro]
  G  C  G  D

  [Verse 1]
  A[G]mazing grace, how [C]sweet the [G]sound
  That saved a wretch like [D]me
  I [G]once was lost, but [C]now am [G]found
  Was blind, but [D]now I [G]see

  [Verse 2]
  Twas [G]grace that taught my [C]heart to [G]fear
  And grace my fears re[D]lieved
  How [G]precious did that [C]grace ap[G]pear
  The hour I [D]first be[G]lieved

  [Verse 3]
  Through [G]many dangers, [C]toils and [G]snares
  I have already [D]come
  Tis [G]grace hath brought me [C]safe thus [G]far
  And grace will [D]lead me [G]home

  """

test "--inline puts the chords among the words" with scenarios {
  with_tool(() => {
    outcome = run_command("--inline", input: grace)
    expect outcome.exit_code == 0 and outcome.stdout == grace_inline
    expect outcome.stderr.contains("line 19: Verse 3 takes its chords from Verse 1 at line 7")
  })
}

test "a line with no room for its chords makes the exit code 1, and a moved chord doesn't"
    with scenarios {
  with_tool(() => {
    expect run_command(
      "",
      input: "{first_verse}\nC\nWhen the blazing sun is gone\nWhen he nothing shines upon\n",
    ).exit_code == 1
    expect run_command("", input: "Cadd9    G/B\nTwinkle, twinkle\n\nUp above it\n").exit_code == 0
  })
}

test "--above puts every sung line's chords above its words" with scenarios {
  input = """
    Amazing Grace

    [Verse 1]
    A[G]mazing grace, how [C]sweet the [G]sound
    That saved a wretch like [D]me
    I [G]once was lost, but [C]now am [G]found
    Was blind, but [D]now I [G]see

    [Verse 2]
    Twas grace that taught my heart to fear
    And grace my fears relieved
    How precious did that grace appear
    The hour I first believed

    """
  expected = grace_above.replace("[Intro]\nG  C  G  D\n\n", "").cut_text("\n[Verse 3]").0
  with_tool(() => {
    outcome = run_command("--above", input: input)
    expect outcome.exit_code == 0 and outcome.stdout == expected
    expect outcome.stderr.contains("line 15: Verse 2 takes its chords from Verse 1 at line 5")
  })
}

fn expect_above(input: Str, expected: Str, exit_code: Int = 0, report_has: Str = "") {
  outcome = run_command("--above", input: input)
  expect outcome.stdout == expected and outcome.exit_code == exit_code
  expect outcome.stderr.contains(report_has)
}

test "--above keeps numbers, tabs and line endings" with scenarios {
  input = "1. [G]Row the boat a[C]long the shore\r\nDoo Doo Doo\r\n"
    + "[D]Pull the oars and [G]sing once more[D7]\r\n\r\n"
    + "2. Raise the sail and [C]catch the breeze\r\nDoo Doo Doo\r\n\tRide the waves of seven seas"
  expected = "   G             C\r\n1. Row the boat along the shore\r\nDoo Doo Doo\r\n"
    + "D                 G             D7\r\nPull the oars and sing once more\r\n\r\n"
    + "   G                  C\r\n2. Raise the sail and catch the breeze\r\nDoo Doo Doo\r\n"
    + "        D                 G         D7\r\n\tRide the waves of seven seas"
  with_tool(() => expect_above(input, expected))
}

const twinkle_above = "G                 C      G\nTwinkle, twinkle, little star\n"
const wonder_above = "C     G      D        G\nHow I wonder what you are"
const second_verse = "When the blazing sun is gone\nWhen he nothing shines upon\n"

const second_above = "G                C      G\nWhen the blazing sun is gone\n"
  + "C       G       D       G\nWhen he nothing shines upon\n"

test "--above leaves alone what isn't sung" with scenarios {
  top = "\{title: Twinkle}\n# Try [Em] in the last line\nIntro: [G] [C]\n\n"
  input = "{top}[G]Twinkle, twinkle, [C]little [G]star\n[D] [G]\n"
    + "[C]How I [G]wonder [D]what you [G]are [x2]\n\n{second_verse}"
  expected = "{top}{twinkle_above}[D] [G]\n{wonder_above} [x2]\n\n{second_above}"
  with_tool(() => expect_above(input, expected))
}

test "--above on a sheet that has both forms" with scenarios {
  model = "{twinkle_above}{wonder_above}\n\n"
  input = "{model}When the blazing [C]sun is gone\nWhen he nothing shines upon\n"
  with_tool(() => expect_above(input, "{model}{second_above}"))
}

test "--above points out a chord that has to move" with scenarios {
  input = "[Cadd9]Twinkle, [G/B]twinkle, [F]little [C]star\n\nUp above the world so high\n"
  expected = "Cadd9    G/B      F      C\nTwinkle, twinkle, little star\n\n"
    + "Cadd9 G/B    F        C\nUp above the world so high\n"
  with_tool(() => expect_above(input, expected, report_has: "line 5: listen: [G/B] had no room"))
}

test "--above applies to a line that nothing was added to" with scenarios {
  rest = "When he nothing shines upon\n\n"
    + "Bridge:\nOh my darling\nOh my darling\nOh my darling Clementine\n"
  input = "{first_verse}\nWhen the blazing [Em]sun is gone\n{rest}"
  expected =
    "{twinkle_above}{wonder_above}\n\n                 Em\nWhen the blazing sun is gone\n{rest}"
  with_tool(() => expect_above(input, expected, exit_code: 1, report_has: "line 11: left bare"))
}

test "--above keeps the brackets of names that need them" with scenarios {
  input = "[Do]Twinkle, twinkle, [Fa]little [Do]star\n"
    + "[F]How I [C]wonder [Sol7]what you [C]are\n\n{second_verse}"
  expected = """
    [Do]              [Fa]   [Do]
    Twinkle, twinkle, little star
    F     C      [Sol7]   C
    How I wonder what you are

    [Do]             [Fa]   [Do]
    When the blazing sun is gone
    F       C       [Sol7]  C
    When he nothing shines upon

    """
  with_tool(() => expect_above(input, expected))
}

test "--above makes the exit code 1 if a line has to stay in brackets" with scenarios {
  input = "[Am]I [G]know\n"
  with_tool(() => expect_above(input, input, exit_code: 1, report_has: "line 1: left as written"))
}

test "--above is refused with --inline" with scenarios {
  with_tool(() => {
    options = each("--above --inline", "--inline --above", "--syllables --above --inline")
    outcome = run_command(options, input: "{first_verse}\n{second_verse}")
    expect outcome.exit_code == 2 and outcome.stdout == ""
    expect outcome.stderr.contains("--above and --inline can't be used together")
  })
}

test "--syllables ignores --above" with scenarios {
  with_tool(() => {
    expect run_command("--syllables --above song") == run_command("--syllables song")
  })
}

test "--syllables shows how each line is heard" with scenarios {
  with_tool(() => {
    expect run_command("--syllables", input: "A[G]mazing, every day\n\nAnd ^you, my love\n")
      == CommandResult {
        stdout: "line 1: A^ma-zing ^ev~er-y ^day (7)\n\nline 3: And ^you +my ^love (4)\n",
      }
  })
}

test "--syllables skips chord lines" with scenarios {
  with_tool(() => {
    expect run_command("--syllables", input: "Intro: G C D\n\nG   C\nGo, my love\n| D | x2\n")
      == CommandResult { stdout: "line 4: ^Go +my ^love (3)\n" }
  })
}

test "a bare verse under [Solo] is reported, and keeps its heading" with scenarios {
  rest = "\n[Solo]\n{second_verse}"
  with_tool(() => {
    expect run_command("--inline", input: "{twinkle_above}{wonder_above}\n{rest}")
      == CommandResult {
        exit_code: 1,
        stdout: "{first_verse}{rest}",
        stderr: "line 5: left bare: Solo resembles no marked section\n",
      }
  })
}

test "a singer's name in brackets is kept and noted, and isn't copied" with scenarios {
  marked = "[Bob] [G]Twinkle, twinkle, [C]little [G]star\n"
    + "[Cmi]How I [Go]wonder [am]what you [Sol7]are\n\n"
  with_tool(() => {
    expect run_command("", input: "{marked}[Emma] {second_verse}") == CommandResult {
      stdout: "{marked}[Emma] [G]When the blazing [C]sun is [G]gone\n"
        + "[Cmi]When he [Go]nothing [am]shines u[Sol7]pon\n",
      stderr: "line 1: check: [Bob] doesn't look like a chord, so it isn't copied\n"
        + "line 4: this stanza takes its chords from the stanza at line 1\n"
        + "line 4: check: [Emma] doesn't look like a chord, so it isn't copied\n",
    }
  })
}

const filled_second_verse =
  "[G]When the blazing [C]sun is [G]gone\n[C]When he [G]nothing [D]shines u[G]pon\n"

test "the verse after an instrumental chorus is still a verse" with scenarios {
  top = "{first_verse}\n[Chorus]\n| Em | Am | B7 |\n\n"
  chorus = "\n[Chorus]\n[Em]Up above the [Am]world so [Em]high\n[Am]Like a [Em]diamond [B7]in the [Em]sky\n"
  with_tool(() => {
    expect run_command("", input: "{top}{second_verse}{chorus}") == CommandResult {
      stdout: "{top}{filled_second_verse}{chorus}",
      stderr: "line 7: this stanza takes its chords from the stanza at line 1\n"
        + "line 7: listen: it's about as like Chorus at line 11, which has other chords\n",
    }
  })
}

test "a label with chords on its own line doesn't reach past a blank line" with scenarios {
  top = "Verse: G C D\nChorus: Em Am B7\n\n{first_verse}\nBridge: [Em] [C] [D]\n\n"
  with_tool(() => {
    expect run_command("", input: "{top}{second_verse}\nVerse 3:\n{third_verse}") == CommandResult {
      stdout: "{top}{filled_second_verse}\nVerse 3:\n[G]Then you show your [C]little [G]light\n"
        + "[C]Twinkle, [G]twinkle, [D]all the [G]night\n",
      stderr: "line 9: this stanza takes its chords from the stanza at line 4\n"
        + "line 13: Verse 3 takes its chords from the stanza at line 4\n",
    }
  })
}

test "an outro keeps its label across a blank line, and an intro doesn't" with scenarios {
  top = "[Intro]\n\n{first_verse}\n[Verse 2]\n\n"
  outro = "\n[Outro]\n\nThen you show your little light\nTwinkle, twinkle, all the night\n"
  with_tool(() => {
    expect run_command("", input: "{top}{second_verse}{outro}") == CommandResult {
      exit_code: 1,
      stdout: "{top}{filled_second_verse}{outro}",
      stderr: "line 8: Verse 2 takes its chords from the stanza at line 3\n"
        + "line 13: left bare: Outro resembles no marked section\n",
    }
  })
}

test "Emadd9 on a chord line is copied" with scenarios {
  marked = "G                 C      Emadd9\nTwinkle, twinkle, little star\n{wonder_above}\n\n"
  with_tool(() => {
    expect run_command("", input: "{marked}{second_verse}") == CommandResult {
      stdout: "{marked}G                C      Emadd9\nWhen the blazing sun is gone\n"
        + "C       G       D       G\nWhen he nothing shines upon\n",
      stderr: "line 7: this stanza takes its chords from the stanza at line 2\n",
    }
  })
}

test "Capo 2 directly above the first verse isn't sung" with scenarios {
  top = "Capo 2\n{first_verse}\n"
  with_tool(() => {
    expect run_command("", input: "{top}{second_verse}") == CommandResult {
      stdout: "{top}{filled_second_verse}",
      stderr: "line 5: this stanza takes its chords from the stanza at line 2\n",
    }
  })
}

const grace_verse = "A[G]mazing grace, how [C]sweet the [G]sound\nThat saved a wretch like [D]me\n"
  + "I [G]once was lost, but [C]now am [G]found\nWas blind, but [D]now I [G]see\n"

test "a title and its author aren't a bare stanza" with scenarios {
  top = "Amazing Grace\nJohn Newton\n\nCapo 2\n{grace_verse}\n"
  bare = "Twas grace that taught my heart to fear\nAnd grace my fears relieved\n"
    + "How precious did that grace appear\nThe hour I first believed\n"
  with_tool(() => {
    expect run_command("", input: "{top}{bare}") == CommandResult {
      stdout: "{top}Twas [G]grace that taught my [C]heart to [G]fear\nAnd grace my fears re[D]lieved\n"
        + "How [G]precious did that [C]grace ap[G]pear\nThe hour I [D]first be[G]lieved\n",
      stderr: "line 1: this line is taken for the title, so it gets no chords\n"
        + "line 2: this line is taken for the title, so it gets no chords\n"
        + "line 10: this stanza takes its chords from the stanza at line 5\n",
    }

    expect run_command("--syllables", input: top).stdout.starts_with("line 5: ")
  })
}

test "two opening lines that resemble a marked section get its chords" with scenarios {
  chorus =
    "[Emadd9]Up above the [Am]world so [Em]high\n[F#madd11]Like a [Em]diamond [B7]in the [Em]sky\n"
  rest = "\n{grace_verse}\n[Chorus]\n{chorus}"
  with_tool(() => {
    expect run_command("", input: "Up above the world so high\nLike a diamond in the sky\n{rest}")
      == CommandResult {
        stdout: "{chorus}{rest}",
        stderr: "line 1: this stanza takes its chords from Chorus at line 10\n",
      }
  })
}

const third_verse = "Then you show your little light\nTwinkle, twinkle, all the night\n"

const filled_third_verse =
  "[G]Then you show your [C]little [G]light\n[C]Twinkle, [G]twinkle, [D]all the [G]night\n"

test "an intro's chords are all that it names, and a bridge's aren't" with scenarios {
  top = "{first_verse}\nIntro: [G] [C]\n"
  bridge = "\nBridge: [Em] [C]\n{third_verse}"
  with_tool(() => {
    expect run_command("", input: "{top}{second_verse}{bridge}") == CommandResult {
      exit_code: 1,
      stdout: "{top}{filled_second_verse}{bridge}",
      stderr: "line 5: this stanza takes its chords from the stanza at line 1\n"
        + "line 9: left bare: Bridge resembles no marked section\n",
    }
  })
}

test "a blank line doesn't end a closed ChordPro block" with scenarios {
  top = "{first_verse}\n\{soc}\nEm Am\n\n{second_verse}\{eoc}\n\n"
  with_tool(() => {
    expect run_command("", input: "{top}{third_verse}") == CommandResult {
      exit_code: 1,
      stdout: "{top}{filled_third_verse}",
      stderr: "line 7: left bare: chorus resembles no marked section\n"
        + "line 11: this stanza takes its chords from the stanza at line 1\n",
    }
  })
}

test "a title of one line may start with a hymnal's number" with scenarios {
  top = "3 Little Stars\n\n{first_verse}\n"
  with_tool(() => {
    write_file("song.txt", "{top}{second_verse}{third_verse}")
    expect run_command("song.txt") == CommandResult {
      stdout: "{top}{filled_second_verse}{filled_third_verse}",
      stderr: "line 1: this line is taken for the title, so it gets no chords\n"
        + "line 6: this stanza takes its chords from the stanza at line 3\n"
        + "line 6: listen: it has 4 lines, and its model has 2\n",
    }
  })
}

test "two opening lines that start with a hymnal's number are a verse" with scenarios {
  input = "3 Blind Mice\nTrad.\n\n{first_verse}{filled_second_verse}"
  with_tool(() => {
    expect run_command("", input: input) == CommandResult {
      exit_code: 1,
      stdout: input,
      stderr: "line 1: left bare: verse 3 resembles no marked section\n",
    }
  })
}

test "unusual chords are copied in either form, and a word like one isn't" with scenarios {
  marked = "Emiadd9           Go7    Cmaug\nTwinkle, twinkle, little star\n"
    + "[Solo7]How I [Dom]wonder [Bbm]what you [Bobo]are\n\n"
  with_tool(() => {
    expect run_command("", input: "{marked}{second_verse}") == CommandResult {
      stdout: "{marked}Emiadd9          Go7    Cmaug\nWhen the blazing sun is gone\n"
        + "[Solo7]When he [Dom]nothing [Bbm]shines upon\n",
      stderr: "line 3: check: [Bobo] doesn't look like a chord, so it isn't copied\n"
        + "line 6: this stanza takes its chords from the stanza at line 2\n",
    }
  })
}

test "--above makes room for chords past the words, and not for those on them" with scenarios {
  crowded = "[Am]I [G]wonder what you are\n"
  input = "[G]Twinkle, twinkle, [C]little [G]star[C][D]\n{crowded}"
  expected = "G                 C      G   C D\nTwinkle, twinkle, little star\n{crowded}"
  report = "line 3: left as written: there's no room above"
  with_tool(() => expect_above(input, expected, exit_code: 1, report_has: report))
}

test "--syllables skips a title, a comment, a count and a verse's number" with scenarios {
  input = "My Song\n\nG           C\nAmazing grace, every day\n# softly\nAnd ^you, my love (x2)\n\n"
    + "2. The learnèd man\n"
  with_tool(() => {
    expect run_command("--syllables", input: input) == CommandResult {
      stdout: "line 4: A^ma-zing ^grace ^ev~er-y ^day (8)\nline 6: And ^you +my ^love (4)\n\n"
        + "line 8: The ^learn-èd ^man (4)\n",
    }
  })
}

test "the verse under a cue gets its chords, and one in an unclosed tab doesn't" with scenarios {
  top = "{first_verse}\n(Repeat chorus)\n"
  tab = "\n\{sot}\ne|--3--0--|\n\n{third_verse}"
  with_tool(() => {
    expect run_command("", input: "{top}{second_verse}{tab}") == CommandResult {
      exit_code: 1,
      stdout: "{top}{filled_second_verse}{tab}",
      stderr: "line 5: this stanza takes its chords from the stanza at line 1\n"
        + "line 8: left bare: this tab is never closed, so any lyrics after it were taken for part of it\n",
    }
  })
}

test "input that can't be read" with scenarios {
  with_tool(() => {
    expect run_command("x")
      == CommandResult { exit_code: 2, stderr: "chords: \"x\": no such file or folder\n" }

    write_file("latin1", [u8(0x63), 0xe9])
    expect run_command("latin1")
      == CommandResult { exit_code: 2, stderr: "chords: the sheet isn't UTF-8 text\n" }
  })
}

test "a reader that goes away ends the tool with 141" with scenarios {
  with_tool(() => {
    process = start_command("song")
    process.close_output()
    expect process.wait_for_exit(1m) == 141
  })
}
