// What the tests of many modules use.
import ./layouts
import ./printout
import ./sheet { Sheet }
import ./song { Outcome, complete }

// This is a plain reader, so it mustn't call the program's code. It drops anything in brackets.
pub fn without_chords(text: Str) -> Text {
  text.split('[').map(part => part.cut(']').1 else part).join("")
}

// Gives the sheet as the command prints it.
pub fn sheet_text(outcome: Outcome) -> Text { printout.in_own_form(outcome.sheet, []).text() }

// Gives what the command prints for this source, with no options.
pub fn printed(source: Str) -> Text { sheet_text(complete(source)) }

// The line numbers are the source's.
pub fn notes_on(source: Str) -> List<Text> { complete(source).notes.map(note => note.text()) }

// Expects that `sung` gets its chords back, when it's written bare under the marked stanzas.
pub fn expect_completed(marked: Str, sung: Str) {
  expect printed("{marked}\n{without_chords(sung)}") == "{marked}\n{sung}"
}

pub fn expect_unchanged(source: Str, notes: [Text]) {
  outcome = complete(source)
  expect sheet_text(outcome) == source
  expect outcome.notes.map(note => note.text()) == notes
}

// Returns these lines of the stanza, which are numbered from 1.
pub fn lines_of(stanza: Str, numbers: [Int]) -> Text {
  numbers.map(number => "{stanza.lines()[number - 1]}\n").join("")
}

// Gives each stanza's role and the numbers of its lines.
pub fn outline(text: Str) -> Text {
  layouts.of_sheet(Sheet(text)).stanzas
    .map(stanza => {
      numbers = stanza.lines.map(line => "{line.line + 1}").join(",")
      if stanza.label is some(label) { "{label.role.name}:{numbers}" } else { numbers }
    })
    .join(" ")
}
