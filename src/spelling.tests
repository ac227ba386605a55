import ./stress

// Each word is written as it should be heard.
fn misheard(words: Str) -> List<Text> {
  words.words().filter_map(expected => {
    word = expected.replace("^", "").replace("-", "").replace("+", "")
    heard = stress.notation(word, sounds(word))
    if heard == expected { none } else { heard }
  })
}

test "silent and sounded endings" {
  expect misheard("^grace ^saved ^loves ^tongue ^eyes ^cried ^smile ^free ^played ^quite") == []
  expect misheard("^wan-ted ^ro-ses ^lit-tle ^trou-bled ^lone-ly ^hope-less ^hun-dred") == []
}

test "compounds with a silent e" {
  expect misheard("^life-line ^fire-light ^nine-ty ^safe-ty ^can-dles ^cas-tle") == []
}

test "vowels side by side, and the letter y" {
  expect misheard("^go-ing ^cry-ing ^li-on ^qui-et ^cru-el ^rain ^young ^pla-ying ^na-tion") == []
}

test "the y of yard begins a syllable" {
  expect misheard("^church-yard ^grave-yard ^back-yards ^vine-yard ^court-yard ^yard") == []
}

test "prefixes and endings that move the stress" {
  expect misheard("a^ma-zing be^lieved re^turn for^got-ten sal^va-tion e^ter-ni+ty") == []
  expect misheard("^a-ching ^rest-less ^me-mo+ry +ci-ga^rette") == []
}

type Letter = u8 where 'a' <= it <= 'z'

test "any word is cut into syllables in order, with one main stress" (letters: List<Letter>) {
  word = letters.map(letter => "{Char(letter)}").join("") + each("e", "ing", "tion", "y")
  found = sounds(word)
  expect found[0].start == 0 and found[found.size - 1].start < word.size
  for at in 1..found.size { expect found[at - 1].start < found[at].start }
  expect found.count(sound => sound.stress == :strong) == 1
}
