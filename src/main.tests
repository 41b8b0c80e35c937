// These tests run the real main on a simulated machine.
import server/scenarios { CommandResult, run_command }

fn with_files(files: [(Str, Str)], scene: fn()) {
  scenarios.run(main, autostart: false, files: files.map(x => (x.0, x.1.bytes)), scene)
}

test "annotate prints the notes with their dates" with scenarios {
  with_files([("notes", "# 2027-01-06\nShip at the end of next quarter.\n")], () => {
    expect run_command("annotate notes") == CommandResult {
      stdout: "# 2027-01-06\nShip at the end of next quarter [= Wed 2027-06-30].\n",
    }
  })
}

test "list merges its files" with scenarios {
  with_files([("a", "# 2027-01-06\nnext month"), ("b", "# 2027-01-20\n\ntomorrow")], () => {
    expect run_command("list a b") == CommandResult {
      stdout: "  Thu 2027-01-21\n    b:3: «tomorrow»\n  Mon 2027-02-01 to Sun 2027-02-28\n    a:2: «next month»\n",
    }

    expect run_command("list", input: "no dates") == CommandResult {}
    expect run_command("list a x").exit_code == 2
  })
}

// What annotate puts in the brackets of a phrase that was written on Wednesday 6 January 2027.
fn label(options: Str, phrase: Str) -> Text {
  output = run_command("annotate {options}", input: "# 2027-01-06\nby {phrase}").stdout
  output.trim_prefix("# 2027-01-06\nby {phrase} [= ").trim_suffix("]")
}

test "each option settles its convention" with scenarios {
  with_files([], () => {
    expect label("--next calendar", "next Friday") == "Fri 2027-01-15"
    expect label("--week-start sunday", "next week") == "Sun 2027-01-10 to Sat 2027-01-16"
    expect label("--week-edges work", "EOW") == "Fri 2027-01-08"
    expect label("--date-order mdy", "3/4") == "Thu 2027-03-04"
    expect label("--date-order mdy", "13/4") == "! no such date"
    expect label("--same-day week-away", "Wednesday") == "Wed 2027-01-13"
    expect label("--direction behind", "Friday") == "Fri 2027-01-01"
    expect label("--year-start april --year-name end", "end of Q1 2028") == "Wed 2027-06-30"
    expect run_command("list --next sometimes").exit_code == 2
  })
}

test "a repeated option allows both readings" with scenarios {
  with_files([], () => {
    expect label("--year-start january --year-start february", "end of next quarter")
      == "Fri 2027-04-30 or Wed 2027-06-30"
  })
}

test "annotating notes again gives a warning" with scenarios {
  with_files([], () => {
    again = run_command("annotate", input: "a [= b]")
    expect again.exit_code == 0 and again.stderr.contains("strip them first")
  })
}

test "strip reads a file or standard input" with scenarios {
  with_files([("notes", "today [= Wed 2027-01-06].\r\n")], () => {
    expect run_command("strip notes") == CommandResult { stdout: "today.\r\n" }
    expect run_command("strip", input: "a [= b]") == CommandResult { stdout: "a" }
    expect run_command("strip -", input: "") == CommandResult {}
  })
}

test "a missing file or a wrong command exits with 2" with scenarios {
  with_files([], () => {
    expect run_command("strip x")
      == CommandResult { exit_code: 2, stderr: "datephrases: \"x\": no such file or folder\n" }
    expect run_command("resolve").exit_code == 2
  })
}
