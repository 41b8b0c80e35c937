// These tests run the real main on a simulated machine.
import server/scenarios { CommandResult, run_command }

fn with_files(files: [(Str, Str)], scene: fn()) {
  scenarios.run(main, autostart: false, files: files.map(x => (x.0, x.1.bytes)), scene)
}

// What a command that has to be refused says, when it's given a task.
fn refusal(command: Str) -> Text {
  refused = run_command(command, input: "# 2027-01-06\n- [ ] pay by Friday\n")
  expect refused.exit_code == 2 and refused.stdout == "" and refused.stderr.count("\n") == 1
  refused.stderr
}

// Expects the command to give this label to a phrase that was written on Wednesday 6 January 2027.
fn expect_label(options: Str, phrase: Str, label: Str) {
  input = "# 2027-01-06\nby {phrase}"
  expect run_command("annotate {options}", input: input).stdout == "{input} [= {label}]"
}

// annotate and strip

test "annotate prints the notes with their dates" with scenarios {
  with_files([("notes", "# 2027-01-06\nShip at the end of next quarter.\n")], () => {
    expect run_command("annotate notes") == CommandResult {
      stdout: "# 2027-01-06\nShip at the end of next quarter [= Wed 2027-06-30].\n",
    }
  })
}

test "annotating notes again gives a warning" with scenarios {
  with_files([], () => {
    again = run_command("annotate", input: "a [= b]")
    expect again.exit_code == 0 and again.stderr.contains("strip them first")
  })
}

test "a bracket of the writer's own is protected, with a warning, and comes back" with scenarios {
  input = "# 2027-01-06\nSet x [= 3] by tomorrow.\n"
  annotated = "# 2027-01-06\nSet x [ [=]= 3] by tomorrow [= Thu 2027-01-07].\n"
  with_files([("notes.md", annotated)], () => {
    run = run_command("annotate", input: input)
    expect run.exit_code == 0 and run.stdout == annotated and run.stderr.contains("strip")
    expect run_command("strip notes.md") == CommandResult { stdout: input }
  })
}

test "strip reads a file or standard input" with scenarios {
  with_files([("notes", "today [= Wed 2027-01-06].\r\n")], () => {
    expect run_command("strip notes") == CommandResult { stdout: "today.\r\n" }
    expect run_command("strip", input: "a [= b]") == CommandResult { stdout: "a" }
    expect run_command("strip -", input: "") == CommandResult {}
  })
}

test "annotate --brief leaves out the bracket after a full date" with scenarios {
  stdout = """
    # Sync, 6 January 2027
    We sign on 20 January 2027, and pay by March 15, 2028.
    Bob will call next Friday [= Fri 2027-01-08 or Fri 2027-01-15], and Ann will write tomorrow [= Thu 2027-01-07].

    """
  with_files([("notes.md", brackets.remove(stdout).utf8_lossy())], () => {
    expect run_command("annotate --brief notes.md") == CommandResult { stdout }
  })
}

test "--brief works with the conventions" with scenarios {
  input = "# 2027-01-06\nBob will call next Friday about the launch on 1 June 2027.\n"
  with_files([], () => {
    expect run_command("annotate --next calendar --brief", input: input)
      == CommandResult { stdout: input.replace("Friday", "Friday [= Fri 2027-01-15]") }
    expect run_command("annotate --brief --date-order dmy", input: "by 3/4/2027")
      == CommandResult { stdout: "by 3/4/2027" }
    expect_label("--brief --date-order mdy", "15/3/2027", "! no such date")
  })
}

test "only annotate has --brief, which takes no value and is in the help" with scenarios {
  with_files([], () => {
    for command in ["list --brief", "due --on 2027-01-11 --brief", "strip --brief"] {
      expect refusal(command).contains("--brief")
    }

    expect refusal("annotate --brief=yes").contains("--brief")
    expect run_command("--help").stdout.contains("--brief")
    expect run_command("annotate --help").stdout.contains("--brief")
  })
}

// list

test "list merges its files" with scenarios {
  with_files([("a", "# 2027-01-06\nnext month"), ("b", "# 2027-01-20\n\ntomorrow")], () => {
    expect run_command("list a b") == CommandResult {
      stdout: "  Thu 2027-01-21\n    b:3: «tomorrow»\n  Mon 2027-02-01 to Sun 2027-02-28\n    a:2: «next month»\n",
    }

    expect run_command("list", input: "no dates") == CommandResult {}
    expect run_command("list a x").exit_code == 2
  })
}

test "list reads annotated files afresh, and keeps ties in the order of the files" with scenarios {
  b = """
    # 2027-01-13
    - Bob will pay on Friday [= Fri 2027-01-15].
    - Cy will pay on 30 February 2027.

    """
  a = """
    # 2027-01-06
    Ann is away. She will call in two days.
    She left on Monday.

    """
  stdout = """
      Mon 2027-01-04
        a.md:3: She left on «Monday».
      Fri 2027-01-08
        b.md:2: Bob will pay on «Friday».
      Fri 2027-01-08
        a.md:2: She will call «in two days».
    ? ! no such date
        b.md:3: Cy will pay on «30 February 2027».

    """
  with_files([("b.md", b), ("a.md", a)], () => {
    expect run_command("list --direction behind b.md a.md") == CommandResult { stdout }
  })
}

// due

test "due shows its groups in order, and counts the rest" with scenarios {
  notes = """
    # Sync, 6 January 2027
    The demo was yesterday. The board meets on 18 January.
    - [ ] @ann send the draft by Friday
    - [ ] @bob call Acme next Friday
    - [x] @cy book the room tomorrow
    - [ ] @cy renew the domain next week
    - [ ] @bob draft it two weeks before the launch
    - [ ] @ann sign a week from next Tuesday
    Cy will pay by Friday.

    """
  stdout = """
    Overdue:
      Fri 2027-01-08
        notes.md:3: [ ] @ann send the draft by «Friday»

    Maybe overdue:
    ? Fri 2027-01-08 or Fri 2027-01-15
        notes.md:4: [ ] @bob call Acme «next Friday»

    Due:
      Mon 2027-01-11 to Sun 2027-01-17
        notes.md:6: [ ] @cy renew the domain «next week»
      Mon 2027-01-18
        notes.md:2: The board meets on «18 January».

    Check:
    ? ! no date found
        notes.md:7: [ ] @bob draft it two weeks before the launch

    Not shown: 1 done, 0 not yours, 3 on other days.

    """
  with_files([("notes.md", notes)], () => {
    expect run_command("due --on 2027-01-11 notes.md") == CommandResult { stdout }
  })
}

test "due's window includes both of its ends" with scenarios {
  notes = """
    # 2027-01-06
    - [ ] reply within 3 days
    - [ ] pay within 4 days
    - [ ] file by 14 January
    - [ ] sign by 15 January
    - [ ] hire this quarter
    Bob will call next Friday.

    """
  stdout = """
    Overdue:
      Wed 2027-01-06 to Sat 2027-01-09
        -:2: [ ] reply «within 3 days»

    Due:
      Fri 2027-01-01 to Wed 2027-03-31
        -:6: [ ] hire «this quarter»
      Wed 2027-01-06 to Sun 2027-01-10
        -:3: [ ] pay «within 4 days»
      Thu 2027-01-14
        -:4: [ ] file by «14 January»

    Not shown: 0 done, 0 not yours, 2 on other days.

    """
  with_files([], () => {
    expect run_command("due --on 2027-01-10 --until 2027-01-14", input: notes)
      == CommandResult { stdout }
  })
}

test "due always ends with its counts, even at the ends of the calendar" with scenarios {
  with_files([], () => {
    for window in ["0000-01-01", "9999-12-31", "2027-01-11 --until 2027-01-11"] {
      expect run_command("due --on {window}", input: "")
        == CommandResult { stdout: "Not shown: 0 done, 0 not yours, 0 on other days.\n" }
    }

    expect run_command("due --on 9999-12-28", input: "Pay by 9999-12-31.").stdout
      .starts_with("Due:")
  })
}

test "due refuses a missing, bad or backward window, and names the option" with scenarios {
  with_files([], () => {
    expect refusal("due").contains("--on")
    expect refusal("due --until 2027-01-11").contains("--on")
    expect refusal("due --on 2027-01-11 --until 2027-01-10").contains("--until")
    for date in ["2027-02-30", "2027-1-11", "11/01/2027", "today", "2027-01-11T09:00", ""] {
      expect refusal("due --on={date}").contains("--on")
      expect refusal("due --on 2027-01-11 --until={date}").contains("--until")
    }

    expect refusal("due --on 2027-01-11 - x") == refusal("list - x")
  })
}

test "due follows nested tasks, and finds none in a code block" with scenarios {
  notes = """
    # 2027-01-06
    + [X] ship the beta
      - [ ] tell support by Friday
    1. [ ] plan   the offsite
       * [ ] book the venue

    \t\t- pay the deposit by Friday
       * [x] pick a town tomorrow
    Ann will call by Friday.
    ```
    - [ ] a sample task, due tomorrow
    ```

    """
  stdout = """
    Overdue:
      Fri 2027-01-08
        -:7: pay the deposit by «Friday»

    Check:
    ? ! no date found
        -:4: [ ] plan the offsite

    Not shown: 3 done, 0 not yours, 2 on other days.

    """
  with_files([], () => {
    expect run_command("due --on 2027-01-11", input: notes) == CommandResult { stdout }
  })
}

test "a dated task doesn't hide the overdue ones below it" with scenarios {
  notes = """
    # Sync, 6 January 2027
    - [ ] @cy renew the domain
      * [ ] 15 March 2027
      * [ ] ask for a quote tomorrow
    - [ ] @ann pay by Friday

    """
  stdout = """
    Overdue:
      Thu 2027-01-07
        -:4: [ ] ask for a quote «tomorrow»
      Fri 2027-01-08
        -:5: [ ] @ann pay by «Friday»

    Due:
      Mon 2027-03-15
        -:3: [ ] «15 March 2027»

    Check:
    ? ! no date found
        -:2: [ ] @cy renew the domain

    Not shown: 0 done, 0 not yours, 0 on other days.

    """
  with_files([], () => {
    expect run_command("due --on 2027-01-11 --until 2027-03-31", input: notes)
      == CommandResult { stdout }
  })
}

test "a date in a list, or on a task's second line, doesn't hide an overdue task" with scenarios {
  notes = """
    # Sync, 6 January 2027
    - [[2027-04-01]]
    - [ ] @bob sign the lease
      15 March 2027
    - [ ] 20 March 2027

    2027-05-03 Launch party
    - [ ] @ann pay by Friday

    """
  stdout = """
    Overdue:
      Fri 2027-01-08
        -:8: [ ] @ann pay by «Friday»

    Due:
      Mon 2027-03-15
        -:4: «15 March 2027»

    Not shown: 0 done, 0 not yours, 3 on other days.

    """
  with_files([], () => {
    expect run_command("due --on 2027-01-11 --until 2027-03-15", input: notes)
      == CommandResult { stdout }
  })
}

test "due --who shows just those owners' tasks" with scenarios {
  notes = """
    # 2027-01-06
    - [ ] @Ann, @bob: send the pack by Friday
      - [ ] print it tomorrow
      - [ ] @bob check it tomorrow
    - [ ] @anna pay by Monday
    - [ ] mail help@ann by Monday
    - [ ] sign by Tuesday, says @cy.
    - [x] @bob book it today
    The board meets on Monday with @ann.

    """
  stdout = """
    Overdue:
      Thu 2027-01-07
        -:3: [ ] print it «tomorrow»

    Due:
      Fri 2027-01-08
        -:2: [ ] @Ann, @bob: send the pack by «Friday»
      Tue 2027-01-12
        -:7: [ ] sign by «Tuesday», says @cy.

    Not shown: 1 done, 4 not yours, 0 on other days.

    """
  with_files([], () => {
    expect run_command("due --on 2027-01-08 --who ann --who @CY", input: notes)
      == CommandResult { stdout }
  })
}

test "due asks me to check what it can't date" with scenarios {
  notes = """
    # 2027-01-06
    - [ ] tidy the wiki
    - [ ] pay by 30 February
    - [ ] sign by Thursday the 15th
    - [ ] file 48 hours before next Tuesday
    We will meet on Thursday 15 January.
    We will meet on Thursday 22 January.
    We will close on 31 April.
    - [x] pack by 30 February

    """
  stdout = """
    Due:
    ? Fri 2027-01-22 (! not a Thursday)
        -:7: We will meet on «Thursday 22 January».

    Check:
    ? Tue 2027-01-12 (! starting point only)
        -:5: [ ] file 48 hours before «next Tuesday»
    ? Fri 2027-01-15 (! not a Thursday)
        -:4: [ ] sign by «Thursday the 15th»
    ? ! no such date
        -:3: [ ] pay by «30 February»
    ? ! no such date
        -:8: We will close on «31 April».
    ? ! no date found
        -:2: [ ] tidy the wiki

    Not shown: 1 done, 0 not yours, 1 on other days.

    """
  with_files([], () => {
    expect run_command("due --on 2027-01-20", input: notes) == CommandResult { stdout }
  })
}

test "a task that's dated by an event or a rate has to be checked" with scenarios {
  notes = """
    # Sync, 20 January 2027
    - [ ] Send the pack two days before next month's launch
    - [ ] Pay $500 a month from 1 March

    # Week of 4 January 2027
    - [ ] Pay Acme by Friday

    """
  stdout = """
    Overdue:
      Fri 2027-01-08
        -:6: [ ] Pay Acme by «Friday»

    Check:
    ? Mon 2027-02-01 to Sun 2027-02-28 (! starting point only)
        -:2: [ ] Send the pack two days before «next month's» launch
    ? Mon 2027-03-01 (! starting point only)
        -:3: [ ] Pay $500 a month from «1 March»

    Not shown: 0 done, 0 not yours, 0 on other days.

    """
  with_files([], () => {
    expect run_command("due --on 2027-02-01", input: notes) == CommandResult { stdout }
  })
}

test "due takes several files, annotated or not, and conventions" with scenarios {
  b = """
    # 2027-01-06
    - [ ] call Acme next Friday [= Fri 2027-01-08 or Fri 2027-01-15]
    - [ ] order chairs

    """
  a = """
    # 2026-12-30
    - [ ] order desks
    - [ ] call Zenith next Friday

    """
  stdout = """
    Overdue:
      Fri 2027-01-08
        a.md:3: [ ] call Zenith «next Friday»

    Due:
      Fri 2027-01-15
        b.md:2: [ ] call Acme «next Friday»

    Check:
    ? ! no date found
        b.md:3: [ ] order chairs
    ? ! no date found
        a.md:2: [ ] order desks

    Not shown: 0 done, 0 not yours, 0 on other days.

    """
  with_files([("b.md", b), ("a.md", a)], () => {
    expect run_command("due --on 2027-01-11 --next calendar b.md a.md") == CommandResult { stdout }
  })
}

// Any command

test "each option settles its convention" with scenarios {
  with_files([], () => {
    expect_label("--next calendar", "next Friday", "Fri 2027-01-15")
    expect_label("--week-start sunday", "next week", "Sun 2027-01-10 to Sat 2027-01-16")
    expect_label("--week-edges work", "EOW", "Fri 2027-01-08")
    expect_label("--date-order mdy", "3/4", "Thu 2027-03-04")
    expect_label("--date-order mdy", "13/4", "! no such date")
    expect_label("--same-day week-away", "Wednesday", "Wed 2027-01-13")
    expect_label("--direction behind", "Friday", "Fri 2027-01-01")
    expect_label("--year-start april --year-name end", "end of Q1 2028", "Wed 2027-06-30")
    expect run_command("list --next sometimes").exit_code == 2
  })
}

test "a repeated option allows both readings" with scenarios {
  with_files([], () => {
    expect_label(
      "--year-start january --year-start february",
      "end of next quarter",
      "Fri 2027-04-30 or Wed 2027-06-30",
    )
  })
}

test "several conventions can be given at once" with scenarios {
  stdout = """
    # 2027-01-06
    We will ship next week [= Sun 2027-01-10 to Sat 2027-01-16].
    We will close by the end of Q1 2028 [= Wed 2027-06-30].
    We will meet on Wednesday [= Wed 2027-01-13].
    We will pay by 3/4 [= Thu 2027-03-04], or by 13/4 [= ! no such date].

    """
  options = "--week-start sunday --year-start april --year-name end --same-day week-away"
  input = brackets.remove(stdout).utf8_lossy()
  with_files([], () => {
    expect run_command("annotate {options} --date-order mdy", input: input)
      == CommandResult { stdout }
  })
}

test "a missing file or a wrong command exits with 2" with scenarios {
  with_files([], () => {
    expect run_command("strip x")
      == CommandResult { exit_code: 2, stderr: "datephrases: \"x\": no such file or folder\n" }
    expect run_command("resolve").exit_code == 2
  })
}

const readme: [u8] = embed "../README.md"

test "each example in README.md runs as shown" with scenarios {
  blocks = readme.utf8_lossy().split_text("```")
  [notes] =
    blocks.filter_map(block => block.strip_prefix("markdown\n")) else panic("it has one file")
  sessions = blocks.filter_map(block => block.strip_prefix("console\n$ datephrases "))
  expect sessions.size == 3
  with_files([("notes.md", notes)], () => {
    for session in sessions {
      (command, some(stdout)) = session.cut('\n') else panic("a command has its output")
      expect run_command(command) == CommandResult { stdout }
    }
  })
}
