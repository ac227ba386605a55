import ./helpers { expect_completed, expect_unchanged, notes_on, outline, without_chords }
import ./samples/grace

test "ChordPro blocks" {
  expect outline("\{soc}\nla\n\nla\n\{eoc}\nla\n\{sot}\ne|-0-|\n\nB|-1-|\n\{eot}\nla")
    == "chorus:2 chorus:4 6,12"
}

test "a closed block names all its words, even after its chords and a blank line" {
  expect outline("\{soc}\nG C\n\nla\n\{eoc}") == "chorus:4"
}

test "ChordPro's other sections have their labels too" {
  expect_unchanged(
    "{grace.half_1}\n\{start_of_outro}\n{without_chords(grace.half_3)}\{end_of_outro}\n",
    ["line 5: left bare: outro resembles no marked section"],
  )
}

test "a chorus that's never closed doesn't take in the verses after it" {
  marked = "{grace.half_1}\n\{soc}\n{grace.same_rhythm}"
  expect_completed(marked, grace.half_3)
  expect notes_on(marked)
    == ["line 4: check: this block is never closed, so only its first stanza takes its label"]
}
