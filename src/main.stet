// The command line. This is the only module that reads or prints anything.
import cli
import io
import ./annotate { annotate }
import ./brackets
import ./conventions { Conventions }
import ./listing

// Finds date phrases in dated notes, and works out the dates that they mean.
type Command =
  // print the notes with a bracket after each phrase
  | annotate(file: cli.FileOrDash?, Conventions)
  // list every phrase in date order, with ? before doubtful ones
  | list(files: List<cli.FileOrDash>, Conventions)
  | strip(file: cli.FileOrDash?)  // print the notes without the added brackets

Command is cli.Cli

fn read(file: cli.FileOrDash?) -> List<u8> {
  reader = io.reader_or_stdin(file?.path())
  reader.read_all()
}

fn list(files: [cli.FileOrDash], conventions: Conventions) -> List<u8> {
  var entries = List<listing.Entry>()
  if files.is_empty() { entries = listing.entries("-", read(none), conventions) }
  for file in files {
    entries.append(listing.entries(file.text(), read(file), conventions))
  }

  listing.report(entries).into_bytes()
}

fn run(command: Command) -> List<u8> {
  match command {
    :annotate(file, conventions) => {
      text = read(file)
      if brackets.remove(text).size < text.size {
        io.print_error(
          "datephrases: the notes already have [= brackets]; to replace them, strip them first"
        )
      }

      annotate(text, conventions)
    }
    :list(files, conventions) => list(files, conventions)
    :strip(file) => brackets.remove(read(file))
  }
}

fn main() -> u8 {
  command = cli.read<Command>("datephrases") catch e { return cli.report(e) }
  output = run(command) catch e { return io.report(2, "datephrases: {e}") }
  io.with_stdout(add => add(output)) catch e {
    return io.report(3, "datephrases: the output is incomplete: {e}")
  }

  0
}
