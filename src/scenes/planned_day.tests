// Surveys with --on.
import file_details
import tasks
import time
import server/scenarios { CommandResult, write_file }
import ../dates { moment, set_date }
import ../plan
import ../prices { Prices, million }
import ./lab {
  answered, lab_prices, owners_prices, survey, survey_during, with_lab, with_new_files, write_terms,
}

test "a plan for a later day has that day's odds, and the files' true dates" with scenarios {
  with_lab([("a/x", 5, 900), ("b/x", 10, 1), ("c/x", 5, 900), ("c/n", 0, 0), ("d/n", 0, 0)], () => {
    expect survey("--on 2027-06-08") == CommandResult {
      stdout: """
        Surveyed 5 files in 5 folders.
        Planned for 2027-06-08.

        Send 2 bundles, to save 47.44 over 1 month:
        SAVES    FREES   STORES  FILES  ODDS  LAST ACTIVE  BRANCH
        33.96  41.0 kB  41.0 kB      1   0.5  2027-02-28   lab/b
        13.48  20.5 kB  20.5 kB      1   0.5  2024-09-12   lab/a

        Each of these branches could go whole, and save more, but for one recent file:
        GAINS    FREES  FILE'S DATE  BRANCH  FILE
        13.48  20.5 kB  2027-03-01   lab/c   lab/c/n

        """,
    }

    expect survey("--on 2027-06-08 --show paths0") == CommandResult { stdout: "lab/a\0lab/b\0" }
    expect survey("--on 2027-06-09 --show decisions") == CommandResult {
      stdout: """
        SAVES  IF WHOLE  DECISION  LAST ACTIVE  BRANCH
        74.92     74.92  send      2027-03-01   lab

        """,
    }
  })
}

test "the hour at which a file was changed makes no difference to its age" with scenarios {
  with_lab([("x", 5, 0)], () => {
    write_terms(Prices { ..lab_prices(), bands: [(10, 500_000), (1000, 100_000)] })
    _ = tasks.sleep(24h)
    set_date("lab/x", moment("2027-03-01T{each("00:00:00", "12:00:00", "23:59:59.999999")}Z"))
    expect survey("--on 2027-03-10 --show paths0") == CommandResult {}
    expect survey("--on 2027-03-11 --show paths0") == CommandResult { stdout: "lab\0" }
  })
}

test "a plan can be for today, and then counts to the end of it" with scenarios {
  with_lab([("x", 5, 0)], () => {
    set_date("lab/x", moment("2026-11-21T23:59:59Z"))
    expect survey("--show paths0") == CommandResult {}
    expect survey("--on 2027-03-01 --show paths0") == CommandResult { stdout: "lab\0" }
    expect survey("--on 2027-03-01").stdout.lines()[1] == "Planned for 2027-03-01."
    expect survey("--on 2090-01-01 --on 2027-03-01") == survey("--on 2027-03-01")
  })
}

test "a day that's past, or isn't real, is refused" with scenarios {
  with_lab([("x", 5, 2000)], () => {
    expect survey("--on 2027-02-28") == CommandResult {
      exit_code: 2,
      stderr: "coldsurvey: --on can't be before today, which is 2027-03-01 in UTC\n",
    }

    for day in [
      "2020-01-01",
      "2090-02-30",
      "2100-02-29",
      "2090-1-1",
      "20900101",
      "12090-01-01",
      "2090-01-01T00:00:00Z",
      "'2090-01-01 '",
      "tomorrow",
      "''",
      "",
    ] {
      result = survey("--on {day}")
      expect result.exit_code == 2 and result.stdout == "" and result.stderr.contains("--on")
    }
  })
}

test "a keep is in force up to the planned day, and costs what it would then" with scenarios {
  with_lab([("a/x", 5, 1), ("b/x", 10, 1)], () => {
    lines = "keep 2090-01-01 lab/a\nkeep 2089-12-31 lab/b\nkeep 2089-12-31 lab/gone\n"
    expect answered(lines, "--on 2090-01-01 --show paths0") == CommandResult { stdout: "lab/b\0" }
    expect answered(lines, "--on 2090-01-01").stdout.ends_with("""
      LINE  COSTS  ANSWER           STATE     PATH
         1  20.48  keep 2090-01-01  in force  lab/a
         2      -  keep 2089-12-31  lapsed    lab/b
         3      -  keep 2089-12-31  lapsed    lab/gone

      """)
  })
}

test "a folder can be finished on the planned day, but no later" with scenarios {
  with_lab([("a/x", 5, 0), ("b/x", 5, 0)], () => {
    expect answered("finished 2027-03-05 lab/a\n", "--on 2027-03-05 --show paths0")
      == CommandResult { stdout: "lab/a\0" }
    expect answered("keep always lab/b\nfinished 2027-03-06 lab/a\n", "--on 2027-03-05")
      == CommandResult {
        exit_code: 2,
        stderr: "coldsurvey: line 2 of the answers: "
          + "the day that it was finished is after the day given to --on\n",
      }
  })
}

test "a date that hasn't come yet holds its branch back, whatever day is planned" with scenarios {
  with_lab([("a/x", 5, 2000), ("b/x", 5, 2000), ("b/soon", 1, -1)], () => {
    (lines, day) = (each("\n", "finished 2027-03-02 lab\n"), each("2027-03-02", "9999-12-31"))
    expect answered(lines, "--on {day} --show paths0") == CommandResult { stdout: "lab/a\0" }
    expect answered(lines, "--on {day}").stdout
      .ends_with("dated in the future: 2027-03-02  lab/b/soon\n")
  })
}

test "new files are dormant decades from now, if the terms allow" with scenarios {
  with_new_files(owners_prices(365), ["a/x", "b/y"], () => {
    expect survey("--on 2090-01-01 --show paths0") == CommandResult { stdout: "lab\0" }
  })
}

test "new files aren't dormant decades from now, if the terms ask for centuries" with scenarios {
  with_new_files(owners_prices(100_000), ["a/x", "b/y"], () => {
    expect survey("--on 2090-01-01") == CommandResult {
      stdout: """
        Surveyed 2 files in 3 folders.
        Planned for 2090-01-01.

        No branch is worth sending.

        """,
    }
  })
}

test "the last --on counts, even if it's the later day" with scenarios {
  with_new_files(owners_prices(100_000), ["a/x", "b/x"], () => {
    expect survey("--on 2090-01-01 --on 2400-01-01 --show paths0")
      == CommandResult { stdout: "lab\0" }
  })
}

test "a keep's cost goes by the odds that its branch would have on the planned day" with scenarios {
  prices = Prices {
    ..owners_prices(0),
    recall: 100 * million,
    bands: [(365, 500_000), (100_000, 100_000)],
  }

  with_new_files(prices, ["a/x", "b/y"], () => {
    expect answered("keep always lab\nkeep 2399-12-31 lab/gone\n", "--on 2400-01-01")
      == CommandResult {
        stdout: """
          Surveyed 2 files in 3 folders.
          Planned for 2400-01-01.

          No branch is worth sending.

          The owners' answers:
          LINE   COSTS  ANSWER           STATE     PATH
             1  284.91  keep always      in force  lab
             2       -  keep 2399-12-31  lapsed    lab/gone

          """,
      }

    expect answered("keep 2090-01-01 lab\nfinished 2090-01-01 lab/a\n", "--on 2090-01-01")
      == CommandResult {
        stdout: """
          Surveyed 2 files in 3 folders.
          Planned for 2090-01-01.

          No branch is worth sending.

          The owners' answers:
          LINE   COSTS  ANSWER               STATE     PATH
             1  244.91  keep 2090-01-01      in force  lab
             2       -  finished 2090-01-01  in force  lab/a

          """,
      }
  })
}

test "a survey that outlasts the planned day still keeps to it" with scenarios {
  with_lab([("a/x", 5, 2000), ("b/x", 5, 2000), ("c/x", 5, 2000)], () => {
    _ = tasks.sleep(plan.last_second(time.date(Clock.now())) - Clock.now() - 1s)
    write_file("answers", "keep 2027-03-01 lab/a\nfinished 2027-03-01 lab\n")

    // By then the survey has read the clock and the answers, but hasn't opened lab/c/x. The result
    // shows both, since otherwise the day would be refused as past, or lab/c would be sent.
    operation = 12
    result = survey_during(operation, "--on 2027-03-01 --answers answers --show paths0", () => {
      _ = tasks.sleep(10s)
      file_details.append("lab/c/x", "more", 0o644)
    })

    expect result == CommandResult { stdout: "lab/b\0" }
  })
}
