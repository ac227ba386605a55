pub type Stress =
  | swallowed  // often not sung at all, as in the middle of "every"
  | weak       // the last syllable of "little", or a word such as "the"
  | light      // a small word that can take a beat, such as "you", or the end of "memory"
  | strong
  | marked  // stressed by the writer

// A syllable of a word, and the letter that it starts at.
pub data Sound { start: Size, stress: Stress }

// The pronunciation list and --syllables both put this sign before a syllable.
pub table Stress.sign(self) -> u8 {
  :swallowed         => '~'
  :weak              => '-'
  :light             => '+'
  :strong or :marked => '^'
}

// Writes a word as the pronunciation list would, as in "a^maz-ing".
pub fn notation(word: Str, sounds: [Sound]) -> Text {
  var text = ""
  for at, sound in sounds {
    if at > 0 or sound.stress != :weak { text.push_char(Char(sound.stress.sign())) }
    text.add(word[sound.start..sounds.get(at + 1)?.start else word.size])
  }

  text
}
