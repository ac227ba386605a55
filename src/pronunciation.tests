import ./stress

// Each word is written as it should be heard.
fn misheard(words: Str) -> List<Text> {
  words.words().filter_map(expected => {
    (word, _) = read_entry(expected)
    heard = stress.notation(word, sounds(word))
    if heard == expected { none } else { heard }
  })
}

test "the list comes before the spelling rules" {
  expect misheard("the +you to^night ^ev~er-y ^for-est a^ma-zing") == []
}

test "a listed word with an ending" {
  expect misheard("ap^peared sur^pri-ses sur^pri-sing ^flow~ers e^ter-nal-ly ^thing ^bed") == []
}

test "contractions" {
  expect misheard("+i'll +we've +there's ^did-n't ^don't ^lo-vin' ^heav~en's ^o'er 'twas") == []
}

test "every listed word is cut into syllables in order, with any ending" {
  for stem, _ in listed {
    for ending in ["", "s", "es", "d", "ed", "ing", "in'", "ly", "ful", "less", "'s"] {
      for word in ["{stem}{ending}", "{stem.trim_suffix("e")}{ending}"] {
        found = sounds(word)
        expect found[0].start == 0
        for at in 1..found.size { expect found[at - 1].start < found[at].start < word.size }
      }
    }
  }
}
