// The command line. This is the only module that reads or prints anything.
import cli
import io
import ./annotate { annotate }
import ./brackets
import ./conventions { Conventions }
import ./listing

// Finds date phrases in dated notes, and works out the dates that they mean.
type Command =
  // print the notes with a bracket after each phrase
  | annotate(file: cli.FileOrDash?, Conventions)
  // list every phrase in date order, with ? before doubtful ones
  | list(files: List<cli.FileOrDash>, Conventions)
  | strip(file: cli.FileOrDash?)  // print the notes without the added brackets

Command is cli.Cli

fn read(file: cli.FileOrDash?) -> List<u8> {
  reader = io.reader_or_stdin(file?.path())
  reader.read_all()
}

fn list(files: [cli.FileOrDash], conventions: Conventions) -> List<u8> {
  // Every file is read once, under the user's conventions, and all its entries are reported.
  claim before listing.entries(_, text, used) {
    used == conventions and last read returned contents and contents == text
  }

  claim before read(file) { file == files.get(listing.entries.calls.size) }
  claim if succeeds { listing.entries.calls.size == max(files.size, 1) }
  claim before listing.report(all) {
    all == listing.entries.calls.flat_map(call => call.result else [])
  }

  claim if succeeds {
    last listing.report returned report and result == report.bytes
  }

  var entries = List<listing.Entry>()
  if files.is_empty() { entries = listing.entries("-", read(none), conventions) }
  for file in files {
    entries.append(listing.entries(file.text(), read(file), conventions))
  }

  listing.report(entries).into_bytes()
}

fn run(command: Command) -> List<u8> {
  claim if succeeds {
    match command {
      :annotate(_, conventions) => last read returned text and result == annotate(text, conventions)
      :list(_, conventions) => any list(_, used) returned report {
        used == conventions and result == report
      }
      :strip(_) => last read returned text and result == brackets.without_brackets(text)
    }
  }

  match command {
    :annotate(file, conventions) => {
      text = read(file)
      if brackets.remove(text).size < text.size {
        io.print_error(
          "datephrases: the notes already have [= brackets]; to replace them, strip them first"
        )
      }

      annotate(text, conventions)
    }
    :list(files, conventions) => list(files, conventions)
    :strip(file) => brackets.remove(read(file))
  }
}

fn main() -> u8 {
  claim if run returned _ and result == 0 { last run returned output and io.printed() == output }

  command = cli.read<Command>("datephrases") catch e { return cli.report(e) }
  output = run(command) catch e { return io.report(2, "datephrases: {e}") }
  io.with_stdout(add => add(output)) catch e {
    return io.report(3, "datephrases: the output is incomplete: {e}")
  }

  0
}
