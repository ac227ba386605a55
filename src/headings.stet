// Decides whether a heading names the next words, or only some chords or a section to sing again.
import ./labels { Label }
import ./stanzas { Stanza }

// The chords that a heading has had before any words.
pub type Played =
  | nothing
  | lead_in  // they're in a tab, or are the heading's own numerals, or belong to the next lyrics
  | passage  // a line of them is played on its own, as "| G | C |" or "Intro: G C" is

pub data Heading { label: Label, played: Played = :nothing }

pub fn Heading.play(edit self, played: Played) {
  if @played != :passage { @played = played }
}

// Says whether it names the words that follow it, if no blank line has ended it. Chords may open a
// verse or a chorus, but an intro or an interlude is usually just its passage.
pub fn Heading.names_words(self) -> Bool {
  not (@played == :passage and @label.role is :intro | :interlude)
}

// A heading may be set off from its lyrics by a blank line. But one that stands alone can also mean
// "sing the chorus again" or "play a solo", and then it doesn't name what follows. Nor does one
// that has had any chords, since it was an instrumental section.
pub fn Heading.outlasts_blank_line(self, earlier: [Stanza]) -> Bool {
  if @played != :nothing { return false }
  match @label.role {
    :verse => not earlier.any(stanza => stanza.label == @label)
    :chorus | :pre_chorus | :bridge | :outro | :tag =>
      not earlier.any(stanza => stanza.label?.role == @label.role)
    :intro | :interlude => false
  }
}
