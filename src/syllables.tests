import ./helpers { without_chords }
import ./samples/traditional { more_songs, songs }

fn heard(text: Str) -> Text {
  line = text.char_list()
  of_line(line)
    .map(syllable => {
      letters = line[syllable.start..syllable.end].filter(c => not is_stress_mark(c))
      sign = if syllable.stress == :marked { '!' } else { syllable.stress.sign() }
      "{Char(sign)}{letters.map(c => "{c}").join("")}"
    })
    .join(" ")
}

test "punctuation and repeat counts aren't sung" {
  expect heard("’Twas grace -- \"Amazing!\" (x2)\r\n") == "-’Twas ^grace -A ^ma -zing"
  expect heard(" ... ' ^ - ") == ""
}

test "a stress mark overrules the list and the spelling" {
  expect heard("record ^record the ^the") == "-re ^cord !re -cord -the !the"
  expect heard("forˈest forést fore\u{301}st") == "-for !est -for !ést -for !e\u{301}st"
}

test "an accent sounds a silent vowel" {
  expect heard("learned learnèd café naïve") == "^learned ^learn -èd -caf !é ^na -ïve"
}

test "hyphens part syllables" {
  expect heard("A-maz-ing gra-ace") == "-A ^maz -ing ^gra ^ace"
  expect heard("forty-niner") == "^for -ty ^ni -ner"
  expect heard("well-\n") == "^well"
  expect heard("well-") == "^well"
}

table Fragment | text: Str {
  vowel        | "e"
  other_vowel  | "i"
  consonant    | "t"
  glide        | "y"
  ending       | "ing"
  listed       | "every"
  count        | "x2"
  mark         | "^"
  accented     | "é"
  parted       | "ï"
  combining    | "\u{301}"
  apostrophe   | "'"
  hyphen       | "-"
  space        | " "
  foreign      | "歌"
}

fn expect_in_order(text: Str) {
  line = text.char_list()
  var done = 0
  for syllable in of_line(line) {
    expect done <= syllable.start <= syllable.vowel < syllable.end <= line.size
    expect not is_combining(line[syllable.start])
    done = syllable.end
  }
}

test "syllables are in order, and never part a letter from its accent" (
  fragments: List<Fragment>,
  text: Text,
) {
  expect_in_order(fragments.map(fragment => fragment.text).join(""))
  expect_in_order(text)
}

test "an accent on a stress mark isn't the previous letter's" { expect_in_order("é^\u{301}ï") }

fn sample_words() -> Set<Text> {
  sheets = songs.map(((_, sheet)) => Text(sheet)) + more_songs.map(((_, sheet)) => Text(sheet))
  lyrics = without_chords(sheets.join(" "))
  others = "rain again begin coin join vein ruin skin cabin in lovin' goin' bein' didn't 'twas o'"
  Set.of("{lyrics} {others}".words().map(word => Text(word)))
}

// Gives each syllable's vowel, counted from column `first`, with its stress and its word.
fn sounds_from(text: Str, first: Size) -> List<(Int, Stress, u64)> {
  of_line(text.char_list()).map(each => (each.vowel - first, each.stress, each.word))
}

test "a word is heard the same whatever punctuation is around it" {
  opening = each("", "'", "‘", "\"", "“", "(", "\"'", "—")
  closing = each("", "'", "’", "\"", "”", ")", ",'", "'!")
  for word in sample_words() {
    expect (word, sounds_from("{opening}{word}{closing}", opening.char_count()))
      == (word, sounds_from(word, 0))
  }
}

test "a word is heard the same however its apostrophe is typed" {
  apostrophe = each("’", "ʼ", "‘", "´", "`")
  for word in sample_words() {
    expect (word, sounds_from(word.replace("'", apostrophe), 0)) == (word, sounds_from(word, 0))
  }
}
