// What the command tells its user, besides the sheet.
import ./lookalikes { Reading }
import ./placement { Doubt }
import ./stanzas { Stanza }

pub data Section { name: Text?, line: Size }

pub fn Section.new(stanza: Stanza) -> Section {
  Section { name: stanza.label?.name, line: stanza.lines[0].line }
}

fn Section.as_subject(self) -> Text { @name else "this stanza" }

fn Section.as_model(self) -> Text { "{@name else "the stanza"} at line {@line + 1}" }

fn Section.renumbered(self, numbers: [Size]) -> Section { Section { ..self, line: numbers[@line] } }

// A case that names a line has to be in Note.renumbered too.
pub type Finding =
  | copied(stanza: Section, model: Section)
  | unmatched(stanza: Section)
  | spare_line(model: Section)
  | conflict(model_line: Size, chords: List<Text>)
  | unclosed_tab
  | title
  | kept(stanza: Section, model: Section)
  | loose_match
  | close_call(other: Section)
  | line_counts(lines: Size, model_lines: Size)
  | run_on
  | bare_run(lines: Size)
  | not_a_chord(Text)
  | stray_bracket
  | unclosed_block
  | unknown_block
  | passed_over(Text)
  | lookalike(Reading)
  | doubt(Doubt)
  | displaced(chord: Text)
  | squeezed(added: Text, own: Text)
  | shifted(chord: Text, columns_right: Int)
  | no_room(chords: List<Text>)
  | no_room_above(chords: List<Text>)

// Says whether something was left without the chords that it may need.
pub fn Finding.is_unfinished(self) -> Bool {
  match self {
    :unmatched(_) | :spare_line(_) | :conflict(_, _) | :unclosed_tab => true
    :no_room(_) | :no_room_above(_) => true
    :copied(_, _) | :kept(_, _) | :doubt(_) | :displaced(_) | :squeezed(_, _) => false
    :loose_match | :close_call(_) | :line_counts(_, _) | :shifted(_, _) => false
    :title | :run_on | :bare_run(_) | :not_a_chord(_) | :stray_bracket => false
    :unclosed_block | :unknown_block | :passed_over(_) | :lookalike(_) => false
  }
}

pub fn Finding.is_about_a_place(self) -> Bool {
  self is :doubt(_) | :displaced(_) | :squeezed(_, _)
}

fn describe(doubt: Doubt) -> Text {
  match doubt {
    :no_syllable(chord) => "{chord} has no syllable of its own in this line"
    :unstressed(chord, syllable) => "{chord} is on {syllable}, which isn't stressed"
    :toss_up(chord, syllable, other) => "{chord} is on {syllable}, but could go on {other}"
    :other_length(ours, theirs) =>
      "this line has {ours.with_noun("syllable", "syllables")}, and its model has {theirs}"
  }
}

fn Finding.text(self) -> Text {
  match self {
    :loose_match => "listen: the rhythm is only roughly alike, so this may be another tune"
    :close_call(other) => "listen: it's about as like {other.as_model()}, which has other chords"
    :line_counts(ours, theirs) =>
      "listen: it has {ours.with_noun("line", "lines")}, and its model has {theirs}"
    :run_on => "check: the chords stop here, so if this is a new stanza, put a blank line before it"
    :bare_run(lines) => "check: {lines} lines in a row have no chords, so if they're a stanza, set them off with blank lines"
    :not_a_chord(text) => "check: {text} doesn't look like a chord, so it isn't copied"
    :stray_bracket => "check: a bracket here has no partner, so a chord may have been missed"
    :unclosed_block => "check: this block is never closed, so only its first stanza takes its label"
    :unknown_block => "check: this kind of block isn't known, so it's read as lyrics with no label"
    :passed_over(text) => "check: {text} isn't a chord or a known heading, so it's passed over"
    :lookalike(reading) =>
      "check: this line is taken for {reading.description}, so it gets no chords"
    :doubt(doubt) => "listen: {describe(doubt)}"
    :displaced(chord) => "listen: {chord} was moved to keep the chords in order"
    :squeezed(added, own) =>
      "listen: {added} is squeezed against your {own}, though the model has them apart"
    :shifted(chord, right) => {
      side = if right > 0 { "right" } else { "left" }
      "listen: {chord} had no room, so it's {right.abs().with_noun("column", "columns")} too far {side}"
    }
    :no_room(chords) => "left as written: your chord line has no room for all of {chords.join(" ")}"
    :no_room_above(chords) =>
      "left as written: there's no room above the words for all of {chords.join(" ")}"
    :copied(stanza, model) => "{stanza.as_subject()} takes its chords from {model.as_model()}"
    :unmatched(stanza) => "left bare: {stanza.as_subject()} resembles no marked section"
    :spare_line(model) => "left bare: {model.as_model()} has no line to match this one"
    :unclosed_tab =>
      "left bare: this tab is never closed, so any lyrics after it were taken for part of it"
    :title => "this line is taken for the title, so it gets no chords"
    :conflict(line, chords) => {
      wanted = if chords.is_empty() { "none" } else { chords.join(" ") }
      "left as written: its chords don't fit line {line + 1}, which has {wanted}"
    }
    :kept(stanza, model) =>
      "listen: {stanza.as_subject()} lacks some chords of {model.as_model()}, "
        + "but has enough of its own to be left as written"
  }
}

pub data Note { line: Size, finding: Finding }

pub fn Note.text(self) -> Text { "line {@line + 1}: {@finding.text()}" }

// `numbers` has the index in the printed sheet of each line that was read.
pub fn Note.renumbered(self, numbers: [Size]) -> Note {
  claim result.finding.is_unfinished() == @finding.is_unfinished()

  finding: Finding = match @finding {
    :copied(stanza, model) => :copied(stanza.renumbered(numbers), model.renumbered(numbers))
    :kept(stanza, model) => :kept(stanza.renumbered(numbers), model.renumbered(numbers))
    :unmatched(stanza) => :unmatched(stanza.renumbered(numbers))
    :spare_line(model) => :spare_line(model.renumbered(numbers))
    :close_call(other) => :close_call(other.renumbered(numbers))
    :conflict(line, chords) => :conflict(numbers[line], chords)
    else => @finding
  }

  Note { line: numbers[@line], finding }
}
