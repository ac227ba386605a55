import ./helpers { expect_completed, expect_unchanged, without_chords }
import ./samples/grace

test "each stanza follows the section that it resembles" {
  expect_completed("{grace.half_1}\n{grace.other_rhythm}", "{grace.half_3}\n{grace.other_rhythm}")
  expect_completed("{grace.other_rhythm}\n{grace.half_1}", "{grace.half_3}\n{grace.other_rhythm}")
}

test "lines of the same lengths match, whatever their stresses" {
  expect_completed("[G]Hello [C]world\n", "[G]Yellow [C]moon\n")
}

test "a stanza with another rhythm is left bare" {
  expect_unchanged("{grace.half_1}\n{without_chords(grace.other_rhythm)}", [
    "line 4: left bare: this stanza resembles no marked section",
  ])
  expect_unchanged("Verse 1\n{grace.half_1}\nVerse 2\nHey\nHo", [
    "line 6: left bare: Verse 2 resembles no marked section",
  ])
}

test "a stanza with another label only follows a section whose words it repeats" {
  expect_completed("Chorus\n{grace.other_rhythm}", "Outro\n{grace.other_rhythm}")
  expect_unchanged("Verse\n{grace.half_1}\nBridge\n{without_chords(grace.half_3)}", [
    "line 6: left bare: Bridge resembles no marked section",
  ])
}

test "half a stanza needs a label or repeated words" {
  expect_completed("Verse 1\n{grace.em_verse_1}", "Verse 2\n{grace.half_3}")
  expect_completed(grace.em_verse_1, grace.em_verse_1.trim_prefix(grace.half_1))
  expect_unchanged("{grace.em_verse_1}\n{without_chords(grace.half_3)}\nGrace\n", [
    "line 6: left bare: this stanza resembles no marked section",
    "line 9: left bare: this stanza resembles no marked section",
  ])
}
