// What the command tells its user, besides the sheet.
import ./stanzas { Stanza }

pub data Section { name: Text?, line: Size }

pub fn Section.new(stanza: Stanza) -> Section {
  Section { name: stanza.label?.name, line: stanza.lines[0].line }
}

fn Section.as_subject(self) -> Text { @name else "this stanza" }

fn Section.as_model(self) -> Text { "{@name else "the stanza"} at line {@line + 1}" }

pub type Finding =
  | copied(stanza: Section, model: Section)
  | unmatched(stanza: Section)
  | spare_line(model: Section)
  | conflict(model_line: Size, chords: List<Text>)
  | kept(stanza: Section, model: Section)

// Says whether something was left without the chords that it may need.
pub fn Finding.is_unfinished(self) -> Bool {
  match self {
    :unmatched(_) | :spare_line(_) | :conflict(_, _) => true
    :copied(_, _) | :kept(_, _) => false
  }
}

fn Finding.text(self) -> Text {
  match self {
    :copied(stanza, model) => "{stanza.as_subject()} takes its chords from {model.as_model()}"
    :unmatched(stanza) => "left bare: {stanza.as_subject()} resembles no marked section"
    :spare_line(model) => "left bare: {model.as_model()} has no line to match this one"
    :conflict(line, chords) => {
      wanted = if chords.is_empty() { "none" } else { chords.join(" ") }
      "left as written: its chords don't fit line {line + 1}, which has {wanted}"
    }
    :kept(stanza, model) =>
      "listen: {stanza.as_subject()} lacks some chords of {model.as_model()}, "
        + "but has enough of its own to be left as written"
  }
}

pub data Note { line: Size, finding: Finding }

pub fn Note.text(self) -> Text { "line {@line + 1}: {@finding.text()}" }
