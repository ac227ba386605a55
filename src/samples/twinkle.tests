// "Twinkle, Twinkle, Little Star", in verses of two lines that all take the same chords.
import ../helpers { without_chords }

pub const verse_1 =
  "[G]Twinkle, twinkle, [C]little [G]star\n[C]How I [G]wonder [D]what you [G]are\n"

pub const verse_2 =
  "[G]When the blazing [C]sun is [G]gone\n[C]When he [G]nothing [D]shines u[G]pon\n"

pub const verse_3 =
  "[G]Then you show your [C]little [G]light\n[C]Twinkle, [G]twinkle, [D]all the [G]night\n"

pub const bare_2 = without_chords(verse_2)
pub const bare_3 = without_chords(verse_3)

// The four lines of verses 1 and 2, bare.
pub const star = "Twinkle, twinkle, little star\n"
pub const wonder = "How I wonder what you are\n"
pub const blazing = "When the blazing sun is gone\n"
pub const shines = "When he nothing shines upon\n"

// The same lines, and then those verses, with their chords above the words.
pub const star_above = "G                 C      G\n{star}"
pub const wonder_above = "C     G      D        G\n{wonder}"
pub const blazing_above = "G                C      G\n{blazing}"
pub const shines_above = "C       G       D       G\n{shines}"
pub const above_1 = "{star_above}{wonder_above}"
pub const above_2 = "{blazing_above}{shines_above}"
