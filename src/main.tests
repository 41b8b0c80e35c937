// These tests run the real main on a simulated machine.
import server/scenarios { CommandResult, run_command }

fn with_files(files: [(Str, Str)], scene: fn()) {
  scenarios.run(main, autostart: false, files: files.map(x => (x.0, x.1.bytes)), scene)
}

test "annotate prints the notes with their dates" with scenarios {
  with_files([("notes", "# 2027-01-06\nShip at the end of next quarter.\n")], () => {
    expect run_command("annotate notes") == CommandResult {
      stdout: "# 2027-01-06\nShip at the end of next quarter [= Wed 2027-06-30].\n",
    }
  })
}

test "list merges its files" with scenarios {
  with_files([("a", "# 2027-01-06\nnext month"), ("b", "# 2027-01-20\n\ntomorrow")], () => {
    expect run_command("list a b") == CommandResult {
      stdout: "  Thu 2027-01-21\n    b:3: «tomorrow»\n  Mon 2027-02-01 to Sun 2027-02-28\n    a:2: «next month»\n",
    }

    expect run_command("list", input: "no dates") == CommandResult {}
    expect run_command("list a x").exit_code == 2
  })
}

test "strip reads a file or standard input" with scenarios {
  with_files([("notes", "today [= Wed 2027-01-06].\r\n")], () => {
    expect run_command("strip notes") == CommandResult { stdout: "today.\r\n" }
    expect run_command("strip", input: "a [= b]") == CommandResult { stdout: "a" }
    expect run_command("strip -", input: "") == CommandResult {}
  })
}

test "a missing file or a wrong command exits with 2" with scenarios {
  with_files([], () => {
    expect run_command("strip x")
      == CommandResult { exit_code: 2, stderr: "datephrases: \"x\": no such file or folder\n" }
    expect run_command("resolve").exit_code == 2
  })
}
