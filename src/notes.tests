// Which placements and matches deserve a listen. Notes on slips are in mistakes.tests.
import ./helpers { notes_on, printed, sheet_text, without_chords }
import ./samples/grace
import ./song { complete }

fn doubts(model: Str, target: Str) -> List<Text> {
  notes = complete("Verse 1\n{model}\n\nVerse 2\n{target}").notes
  expect notes[0].finding is :copied(_, _)
  notes
    .filter(note => note.finding is :doubt(_) | :displaced(_))
    .map(note => note.text().trim_prefix("line 5: listen: "))
}

test "placements that deserve a listen" {
  model = "A[G]mazing grace, how [C]sweet the [G]sound"
  expect doubts(model, "Through many dangers, toils and snares") == []
  expect doubts("[G]Amazing grace, how [C]sweet the [G]sound", "Morning sun is shining bright")
    == []
  expect doubts(model, "The river runs into the sea")
    == ["[C] is on \"to\" of \"into\", which isn't stressed"]
  expect doubts("I [C]walk a[G]lone", "And you and I go home")
    == ["[C] is on \"go\", but could go on \"I\""]
  expect doubts("[G]Morning [C]sun is [D]bright", "Evening sky is [C]clear") == [
    "[G] is on \"sky\", but could go on \"Eve\" of \"Evening\"",
    "[D] has no syllable of its own in this line",
  ]
  expect doubts(model, "And in the misty morning light we travel far")
    .has("this line has 12 syllables, and its model has 8")
  expect doubts("[G][C]Love is [D]here", "Sp[G]ring is near")
    .has("[C] was moved to keep the chords in order")
}

test "a chord that's out of step with a count of the syllables deserves a listen" {
  model = "The [D]little Lord Jesus laid [C]down his sweet [G]head"
  expect doubts(model, "Close by me forever, and love me, I pray")
    == ["[D] is on \"Close\", but could go on \"by\""]
  expect doubts(model, "Close ^by me forever, and love me, I pray") == []
  expect doubts(model, "And the shepherds are watching the stars in the morning") == []
}

test "a stress mark settles its own chord's toss-up, and the verse still matches" {
  expect doubts("I [C]walk a[G]lone", "And ^you and I go home")
    == ["[G] is on \"home\", but could go on \"go\""]
}

test "a chord that's squeezed against the writer's deserves a listen" {
  model = "[G]Twinkle, twinkle, little [C]star [D]\n\n"
  source = "{model}When the blazing sun is [D]gone\n"
  expect printed(source) == "{model}[G]When the blazing sun is [C][D]gone\n"
  expect notes_on(source) == [
    "line 3: this stanza takes its chords from the stanza at line 1",
    "line 3: listen: [C] is squeezed against your [D], though the model has them apart",
  ]
}

// The places for a chord are before each of a line's syllables, and after its end.
type Place = Int where 0 <= it <= 4

fn with_chords(syllables: [Str], chords: [(Place, Str)]) -> Text {
  var line = ""
  for place, syllable in syllables {
    line.add(chords.filter(chord => chord.0 == place).map(chord => chord.1).join("") + syllable)
  }

  line
}

test "a squeeze is pointed out just where the printed line has one, wherever the chords are" (
  places: [Place; 4],
  own_places: [Place; 4],
  is_own: [Bool; 4],
) {
  names = ["[G]", "[C]", "[D]", "[F]"]
  (ours, theirs) = (places.sorted(), own_places.sorted())
  var wanted = List<(Place, Str)>(), written = List<(Place, Str)>()
  for at, name in names {
    wanted.push((ours[at], name))
    if is_own[at] { written.push((theirs[at], name)) }
  }

  // The bare second line makes sure that the verse is completed.
  model = with_chords(["Love ", "the ", "ri", "ver", ""], wanted)
  draft = with_chords(["Hold ", "a ", "can", "dle", ""], written)
  outcome = complete("Verse 1\n{model}\n[Em]Home\n\nVerse 2\n{draft}\nNight\n")
  text = sheet_text(outcome)
  line = text.lines()[5]
  expect names.all(name => line.contains(name))

  var squeezes = 0
  for at in 1..names.size {
    pair = "{names[at - 1]}{names[at]}"
    is_before_syllable = line.cut_text(pair).1 is some(rest)
      and not without_chords(rest).is_empty()
      and not without_chords(rest).starts_with(" ")
    if is_own[at - 1] != is_own[at] and is_before_syllable and not model.contains(pair) {
      squeezes += 1
    }
  }

  expect outcome.notes.count(
    note => note.text().starts_with("line 6: listen:") and note.text().contains("squeezed")
  ) == squeezes
  expect not outcome.notes.any(note => note.finding.is_unfinished())
}

test "matches that deserve a listen" {
  bare = without_chords(grace.half_3)
  expect notes_on("{grace.half_1}\n{grace.half_1}\n{bare}").size == 1
  expect notes_on("{grace.half_1}\n{grace.half_1.replace("[D]", "[B7]")}\n{bare}")[1]
    == "line 7: listen: it's about as like the stanza at line 4, which has other chords"
  expect notes_on("{grace.half_1}\n{bare}{bare}")[1]
    == "line 4: listen: it has 4 lines, and its model has 2"
  expect notes_on(
    "{grace.half_1}\nNow the only thing a gambler needs\nIs a suitcase and a big old trunk"
  )[1] == "line 4: listen: the rhythm is only roughly alike, so this may be another tune"
}
