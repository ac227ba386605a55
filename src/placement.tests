import ./merging
import ./phrase
import ./pieces

fn sung(text: Str) -> Phrase {
  phrase.read(0, pieces.cut(text)) else panic("nothing to sing")
}

fn chorded(model: Str, target: Str) -> Text {
  wished = place(sung(model), sung(target)).columns
  merged =
    merging.merge(pieces.cut(target), pieces.chords(pieces.cut(model)), wished) else panic("no fit")
  pieces.inline_text(merged)
}

const grace = "A[G]mazing grace, how [C]sweet the [G]sound"

test "lines of one length go syllable for syllable" {
  expect chorded(grace, "Through many dangers, toils and snares")
    == "Through [G]many dangers, [C]toils and [G]snares"
}

test "extra opening syllables come before the first chord" {
  opening = each("", "And ", "And the ", "Oh and the ", "But I ", "In a ")
  expect chorded("[G]Twinkle, twinkle, [C]little [G]star", "{opening}morning sun is shining bright")
    == "{opening}[G]morning sun is [C]shining [G]bright"
}

const openings: List<Text> = [
  "", "the ", "I ", "and the ", "but I ", "in a ", "oh I ", "and in the ", "for it was ",
]

// A stressed syllable and the unstressed ones after it, in two sets of words.
table Foot | model: Str   | target: Str {
  single   | "love "      | "stone "
  double   | "river "     | "morning "
  two_word | "hold the "  | "ring a "
  small    | "take me "   | "tell you "
  triple   | "water and " | "singing of "
}

type Feet = List<(Foot, Bool)> where it.size <= 5

fn expect_chords_keep_their_stresses(model: Str, target: Str) {
  bare = target.replace("[G]", "").replace("[C]", "")
  for ours in openings {
    for theirs in openings {
      expect chorded("{ours}{model}", "{theirs}{bare}") == "{theirs}{target}"
    }
  }
}

test "either line may have extra opening syllables, whatever their rhythm" (
  first: Foot,
  has_chord: Bool,
  rest: Feet,
) {
  var model = "", target = ""
  for (foot, is_marked) in [(first, has_chord)] + rest {
    chord = if is_marked { "[G]" } else { "" }
    model.add("{chord}{foot.model}")
    target.add("{chord}{foot.target}")
  }

  expect_chords_keep_their_stresses("{model}[C]home", "{target}[C]night")
}

// The two lines have nothing in common here, so the chords often can't all get a stress.
test "a chord that's forced off the stresses is pointed out" (
  ours: List<Foot>,
  theirs: List<Foot>,
  opening: Bool,
) {
  model = "{ours.first_items(5).map(foot => "[G]{foot.model}").join("")}[G]home"
  target = "{if opening { "and the " } else { "" }}{theirs.first_items(5).map(foot => foot.target).join("")}night"
  stresses = ["stone", "morning", "ring", "tell", "singing", "night", "you"]
  is_forced = chorded(model, target)
    .split_text("[G]")
    .list()[1..]
    .any(after => not stresses.any(word => after.starts_with(word)))
  if is_forced {
    expect not place(sung(model), sung(target)).doubts.is_empty()
  }
}

test "a missing opening syllable" {
  model = each(grace, "[G]Amazing grace, how [C]sweet the [G]sound")
  expect chorded(model, "Morning sun is shining bright") == "[G]Morning sun is [C]shining [G]bright"
}

test "extra syllables inside the line and at its end" {
  expect chorded(grace, "The river runs to the open water")
    == "The [G]river runs to the [C]open [G]water"
}

test "a chord on a small word shows that it's on the beat" {
  expect chorded("There [Am]is a [C]house in [D]New Or[F]leans", "My father was a gambling man")
    == "My [Am]father [C]was a [D]gambling [F]man"
}

test "a stress mark draws the chord" {
  model = "I [C]walk a[G]lone"
  expect chorded(model, "And you and I go home") != "And [C]you and I go [G]home"
  expect chorded(model, "And ^you and I go home") == "And [C]^you and I go [G]home"
}

test "the line is fitted around the writer's chords" {
  expect chorded(grace, "Through many dangers, toils [C]and snares")
    == "Through [G]many dangers, toils [C]and [G]snares"
  expect chorded(grace, "Through man[G]y dangers, toils and snares")
    == "Through man[G]y dangers, [C]toils and [G]snares"
  expect chorded(grace, "Through many dangers, toils and sn[G]ares")
    == "Through [G]many dangers, [C]toils and sn[G]ares"
}

test "chords on held syllables and after the line" {
  expect chorded("[G]Home[C] again, [D]\n", "Far away. \r\n") == "[G]Far[C] away.[D] \r\n"
}

test "a chord that the writer put after the line isn't the one on its last word" {
  expect chorded("{grace} [D] [G]", "Through many dangers, toils and snares[G]")
    == "Through [G]many dangers, [C]toils and [G]snares[D][G]"
}

test "repeated words keep their chords exactly where they were" {
  expect chorded("[G] Am[C]azing gra[D]ce, [G] ", " Amazing grace,  ")
    == "[G] Am[C]azing gra[D]ce, [G] "
}

test "a line that's too short still gets every chord" {
  expect chorded(grace, "Home") == "[G][C]Home[G]"
}

test "single quotation marks don't move a chord" {
  expect chorded(grace, "'Away,' he said, 'we travel still'")
    == "'A[G]way,' he said, 'we [C]travel [G]still'"
  expect chorded("I [G]sail a[C]cross the [D]wa[G]ter", "'We walk along the plain'")
    == "'We [G]walk a[C]long the [D]plain'[G]"
}

test "an opening since doesn't take a chord" {
  expect chorded("And [C]days of [D]auld lang [G]syne", "Since auld lang syne")
    == "Since [C]auld [D]lang [G]syne"
}

test "a chord on the end of churchyard" {
  expect chorded(
    "In [C]Scarlet Town where [G]I was [Am]born",
    "They laid her in the old churchyard",
  ) == "They [C]laid her in the [G]old church[Am]yard"
}

test "the word all doesn't draw a chord from its neighbor" {
  expect chorded(
    "Oh, I [D]come from Alabama with a banjo on my [A]knee",
    "It rained all night the day I left, the weather it was dry",
  ) == "It [D]rained all night the day I left, the weather it was [A]dry"
}

// A chord that a tune may have at some place, and whether the writer has already put it there.
type Slot = empty | to_copy | written

test "chords that are already in their places don't disturb the others" (
  slots: [Slot; 8],
  is_g: [Bool; 8],
) {
  // The places are on a word, while it's held, and after the line.
  ours = ["The ", "love", " of ", "home", " is ", "near", "", " "]
  theirs = ["A ", "stone", " and ", "night", " was ", "cold", "", ""]
  var model = "", draft = "", expected = ""
  for at, slot in slots {
    chord = if slot == :empty { "" } else if is_g[at] { "[G]" } else { "[C]" }
    model.add("{ours[at]}{chord}")
    expected.add("{theirs[at]}{chord}")
    draft.add("{theirs[at]}{if slot == :written { chord } else { "" }}")
  }

  expect chorded(model, draft) == expected
}
