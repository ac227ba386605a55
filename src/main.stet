// chords [FILE]
import cli
import io
import ./pieces
import ./scansion
import ./song

// Copies the chords of a song's marked sections onto its bare stanzas.
data Options {
  file: cli.FileOrDash?,  // lyrics with [G]bracketed chords, or else standard input
  syllables: Bool,  // only show how each line is heard: ^ stressed, + can take a beat, ~ swallowed
}

Options is cli.Cli { file as "FILE" }

const exit_left_bare: u8 = 1
const exit_bad_input: u8 = 2
const exit_output_lost: u8 = 3

fn read_input(file: cli.FileOrDash?) -> List<u8> {
  path = if file is some(named) { named.path() } else { none }
  io.reader_or_stdin(path).read_all()
}

fn print_syllables(source: Str) -> u8 {
  io.with_stdout(add => add(scansion.of_song(source)))
  0
}

fn print_sheet(source: Str) -> u8 {
  // What's printed is the source's own sheet, with every piece of it in order.
  claim if succeeds {
    any song.complete(_) returned outcome {
      outcome.sheet.source == source
        and io.printed() == outcome.sheet.lines.flat_map(line => pieces.spelled(line))
    }
  }

  outcome = song.complete(source)
  io.with_stdout(add => add(outcome.sheet.text()))
  for note in outcome.notes { io.print_error(note.text()) }
  if outcome.notes.any(note => note.finding.is_unfinished()) { exit_left_bare } else { 0 }
}

fn main() -> u8 {
  options = cli.read<Options>("chords") catch e { return cli.report(e) }
  input = read_input(options.file) catch e { return io.report(exit_bad_input, "chords: {e}") }
  source = input.utf8() else return io.report(exit_bad_input, "chords: the sheet isn't UTF-8 text")
  (if options.syllables { print_syllables(source) } else { print_sheet(source) }) catch e {
    io.report(exit_output_lost, "chords: the output is incomplete: {e}")
  }
}
