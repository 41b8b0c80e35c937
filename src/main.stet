// The command line. This is the only module that reads or prints anything.
import cli
import io
import time
import ./agenda { Query }
import ./annotate { annotate }
import ./brackets
import ./calendar { Day, Span }
import ./checklists
import ./conventions { Conventions }
import ./listing

// Finds date phrases in dated notes, and works out the dates that they mean.
type Command =
  // print the notes with a bracket after each phrase; --brief skips dates written in full
  | annotate(file: cli.FileOrDash?, AnnotateOptions, Conventions)
  // list every phrase in date order, with ? before doubtful ones
  | list(files: List<cli.FileOrDash>, Conventions)
  // show what's overdue, what's due and what has to be checked
  | due(files: List<cli.FileOrDash>, DueOptions, Conventions)
  | strip(file: cli.FileOrDash?)  // print the notes without the added brackets

Command is cli.Cli

data AnnotateOptions {
  // leave out the bracket after a date that's written in full, such as 20 January 2027, unless it's
  // doubtful
  brief: Bool,
}

AnnotateOptions is cli.Cli

data DueOptions {
  on: time.Date,      // the first day of the window, as YYYY-MM-DD
  until: time.Date?,  // its last day; without this, seven days after --on
  who: List<Text>,    // show only the tasks of this owner
} where (until else on) >= on, "--until is before --on"

DueOptions is cli.Cli {
  on as "--on DATE", until as "--until DATE", who as "--who NAME"
}

// No phrase means a later day, so a window that would run past this one can stop there.
const last_date = time.Date { year: 9999, month: 12, day: 31 }

fn DueOptions.query(self) -> Query {
  spec on = @on.day_number()
  claim result.window.first == on
  claim every day: Day {
    result.window.has(day) == (on <= day <= (@until?.day_number() else (on + 7)))
  }

  until = @until else @on.plus_days(7) else last_date
  Query {
    window: Span { first: @on.day_number(), last: until.day_number() },
    who: @who.map(name => checklists.owner_key(name)),
  }
}

fn read(file: cli.FileOrDash?) -> List<u8> {
  reader = io.reader_or_stdin(file?.path())
  reader.read_all()
}

fn list(files: [cli.FileOrDash], conventions: Conventions) -> List<u8> {
  // Every file is read once, under the user's conventions, and all its entries are reported.
  claim before listing.entries(_, text, used) {
    used == conventions and last read returned contents and contents == text
  }

  claim before read(file) { file == files.get(listing.entries.calls.size) }
  claim if succeeds { listing.entries.calls.size == max(files.size, 1) }
  claim before listing.report(all) {
    all == listing.entries.calls.flat_map(call => call.result else [])
  }

  claim if succeeds {
    last listing.report returned report and result == report.bytes
  }

  var entries = List<listing.Entry>()
  if files.is_empty() { entries = listing.entries("-", read(none), conventions) }
  for file in files {
    entries.append(listing.entries(file.text(), read(file), conventions))
  }

  listing.report(entries).into_bytes()
}

fn due(files: [cli.FileOrDash], query: Query, conventions: Conventions) -> List<u8> {
  // Every file is read once, under the user's conventions, and all its entries are reported.
  claim before agenda.entries(_, text, used) {
    used == conventions and last read returned contents and contents == text
  }

  claim before read(file) { file == files.get(agenda.entries.calls.size) }
  claim if succeeds { agenda.entries.calls.size == max(files.size, 1) }
  claim before agenda.report(all, asked) {
    asked == query and identical(all, agenda.entries.calls.flat_map(call => call.result else []))
  }

  claim if succeeds {
    last agenda.report returned report and result == report.bytes
  }

  var entries = List<agenda.Entry>()
  if files.is_empty() { entries = agenda.entries("-", read(none), conventions) }
  for file in files {
    entries.append(agenda.entries(file.text(), read(file), conventions))
  }

  agenda.report(entries, query).into_bytes()
}

fn run(command: Command) -> List<u8> {
  claim if succeeds {
    match command {
      :annotate(_, options, conventions) =>
        last read returned text and result == annotate(text, conventions, options.brief)
      :list(_, conventions) => any list(_, used) returned report {
        used == conventions and result == report
      }
      :due(_, options, conventions) => any due(_, query, used) returned report {
        query == options.query() and used == conventions and result == report
      }
      :strip(_) => last read returned text and result == brackets.without_brackets(text)
    }
  }

  match command {
    :annotate(file, options, conventions) => {
      text = read(file)
      if brackets.remove(text).size < text.size {
        io.print_error(
          "datephrases: the notes already have [= brackets]; to replace them, strip them first"
        )
      }

      annotate(text, conventions, options.brief)
    }
    :list(files, conventions) => list(files, conventions)
    :due(files, options, conventions) => due(files, options.query(), conventions)
    :strip(file) => brackets.remove(read(file))
  }
}

fn main() -> u8 {
  claim if run returned _ and result == 0 { last run returned output and io.printed() == output }

  command = cli.read<Command>("datephrases") catch e { return cli.report(e) }
  output = run(command) catch e { return io.report(2, "datephrases: {e}") }
  io.with_stdout(add => add(output)) catch e {
    return io.report(3, "datephrases: the output is incomplete: {e}")
  }

  0
}
