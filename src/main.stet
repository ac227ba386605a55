// chords [--inline | --above] [--syllables] [FILE]
import cli
import io
import ./notes { Note }
import ./printout { Form }
import ./promises
import ./scansion
import ./song

// Copies the chords of a song's marked sections onto its bare stanzas.
data Options {
  file: cli.FileOrDash?,  // lyrics with chords [G]in or above them, or else standard input
  inline: Bool,  // print the chords in brackets among the words, as ChordPro does
  above: Bool,  // print the chords of every sung line on a line above its words
  syllables: Bool,  // only show how each line is heard: ^ stressed, + can take a beat, ~ swallowed
} where not (above and inline), "--above and --inline can't be used together"

Options is cli.Cli { file as "FILE" }

fn Options.form(self) -> Form {
  if @inline { :inline } else if @above { :above } else { :own }
}

const exit_unfinished: u8 = 1
const exit_bad_input: u8 = 2
const exit_output_lost: u8 = 3

fn read_input(file: cli.FileOrDash?) -> List<u8> {
  path = if file is some(named) { named.path() } else { none }
  io.reader_or_stdin(path).read_all()
}

fn print_syllables(source: Str) -> u8 {
  io.with_stdout(add => add(scansion.of_song(source)))
  0
}

// Returns the exit code.
fn print_report(notes: [Note]) -> u8 {
  claim every note in notes { io.print_error(note.text()) called }
  claim result == if promises.has_unfinished(notes) { 1 } else { 0 }

  for note in notes { io.print_error(note.text()) }

  if notes.any(note => note.finding.is_unfinished()) { exit_unfinished } else { 0 }
}

fn print_sheet(source: Str, form: Form) -> u8 {
  // What's printed is the source's own sheet, in the form that was asked for.
  claim if succeeds {
    any song.complete(_) returned outcome {
      any printout.of(sheet, notes, sung, chosen) returned _ {
        outcome.sheet.source == source
          and sheet == outcome.sheet
          and notes == outcome.notes
          and sung == outcome.sung
          and chosen == form
      }
    }
  }

  claim if succeeds {
    any printout.of(_, _, _, _) returned page { io.printed() == page.bytes() }
  }

  // All of that page's notes are reported, and they decide the exit code.
  claim if succeeds {
    any printout.of(_, _, _, _) returned page {
      any print_report(notes) returned code { notes == page.report() and result == code }
    }
  }

  outcome = song.complete(source)
  page = printout.of(outcome.sheet, outcome.notes, outcome.sung, form)
  io.with_stdout(add => add(page.text()))
  print_report(page.report())
}

fn main() -> u8 {
  // The sheet is just what was read, and its exit code is the program's.
  claim before print_sheet(text, _) {
    any read_input(_) returned bytes { text.bytes == bytes }
  }

  claim every print_sheet(_, _) returned code { result == code }
  claim if print_sheet failed _ { result == 3 }

  options = cli.read<Options>("chords") catch e { return cli.report(e) }
  input = read_input(options.file) catch e { return io.report(exit_bad_input, "chords: {e}") }
  source = input.utf8() else return io.report(exit_bad_input, "chords: the sheet isn't UTF-8 text")
  (if options.syllables {
    print_syllables(source)
  } else {
    print_sheet(source, options.form())
  }) catch e {
    io.report(exit_output_lost, "chords: the output is incomplete: {e}")
  }
}
