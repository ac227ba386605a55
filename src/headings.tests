import ./helpers { outline }
import ./labels { Role }
import ./layouts { of_sheet }
import ./sheet { Sheet }

// Gives each stanza's role alone.
fn roles(text: Str) -> List<Role?> {
  of_sheet(Sheet(text)).stanzas.map(stanza => stanza.label?.role)
}

fn heading_of(role: Role) -> Text { role.name.replace("_", "-") }

test "a heading that stands alone" {
  expect outline("[Chorus]\n\nla\n\n[Chorus]\n\nla\n\n[Solo]\n\nla") == "chorus:3 7 11"
}

// A stanza under a heading of this kind, which a blank line may set off from it.
type Headed = List<(Role, Bool)> where it.size <= 8

test "a lone heading names the next stanza, unless it means to sing again or to play" (
  sections: Headed,
) {
  var text = "", expected = List<Role?>()
  for at, (role, is_set_off) in sections {
    text.add("[{heading_of(role)} {at + 1}]\n{if is_set_off { "\n" } else { "" }}la\nla\n\n")
    is_played = role is :intro | :interlude
    is_sung_again = role != :verse and expected.has(some(role))
    expected.push(if is_set_off and (is_played or is_sung_again) { none } else { some(role) })
  }

  expect roles(text) == expected
}

test "an outro, a coda and an ending are one kind of lone heading" {
  (first, second) = (each("Outro", "Coda", "Ending"), each("Outro", "Coda", "Ending"))
  expect outline("{first}\n\nla\n\n{second}\n\nla\n\nTag\n\nla") == "outro:3 7 tag:11"
}

// Each @ is a section's name.
table Instrumental | text: Str {
  after_colon      | "@: G C D"
  after_brackets   | "[@] [G] [Sol7]"
  in_numerals      | "@: [I] [IV] [V]"
  in_numbers       | "[@] [1 4 5]"
  numbered         | "2. | G | C |"
  below            | "[@]\nG C"
  in_bars          | "@ 2\n| Em | Am | x2\n[G] [C]"
  set_off          | "[@]\n\n[G] [C]"
  among_remarks    | "\{c: @}\n# softly\nG C\n[Ann]\nKey: G"
  in_a_grid        | "[@]\n\{sog}\n| G | C |\n\n\{eog}"
  in_open_block    | "\{start_of_part: @}\nG C"
}

type Sections = List<((Role, Instrumental)?, Role?)> where it.size <= 5

test "an instrumental section that a blank line ends changes no stanza's label" (
  sections: Sections,
) {
  var text = ""
  for (played, role) in sections {
    if played is some((kind, form)) { text.add("{form.text.replace("@", heading_of(kind))}\n\n") }
    if role is some(kind) { text.add("[{heading_of(kind)}]\n") }
    text.add("[G]la\nla\n\n")
  }

  expect roles(text) == sections.map(section => section.1)
}

test "a label still names the words that come straight after its chords" {
  role = each(Role.verse, :chorus, :pre_chorus, :bridge, :outro, :tag)
  form = each(Instrumental.all.filter(form => form != :numbered and form != :set_off))
  expect roles("{form.text.replace("@", heading_of(role))}\nla\n\nla") == [some(role), none]
}

test "a heading waits for its words if it has had no chords of its own" {
  heading = each(
    "Verse [2]",
    "Verse\n[Ann]",
    "Verse\n# try [G]",
    "Verse\n\{sot}\ne|-0-|\n\{eot}",
    "Tag: G\nVerse",
  )
  expect roles("{heading}\n\nla") == [some(Role.verse)]
}

test "an intro's chords name the lyrics that they belong to" {
  expect outline("Intro\nG C\nla\nla") == "intro:3,4"
  expect outline("Intro\n| G C |\nla\nla") == "3,4"
}

test "only a passage keeps an intro from naming the words under it" {
  lead_in = each("Intro\n\{sog}\n| G | C |\n\{eog}", "Intro: [I] [IV]", "Intro\nG C")
  expect roles("{lead_in}\nla") == [some(Role.intro)]
  expect roles("Intro\n| D |\nG C\nla") == [none]
  expect roles("Intro\nla\n| D |\nla") == [some(Role.intro)]
}
