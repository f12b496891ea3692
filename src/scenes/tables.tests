// What the summary and the decisions say of a disk that holds still.
import file_details
import system { FileTime }
import server/scenarios { CommandResult }
import ./lab { survey, with_lab }

test "bundles are listed with the best first, and then lone files" with scenarios {
  with_lab([("a/x", 5, 2000), ("b/c/y", 10, 200), ("b/z", 10, 300), ("d/new", 50, 1)], () => {
    expect survey() == CommandResult {
      stdout: """
        Surveyed 4 files in 5 folders.

        Send 2 bundles, to save 92.40 over 1 month:
        SAVES    FREES   STORES  FILES  ODDS  LAST ACTIVE  BRANCH
        74.92  81.9 kB  81.9 kB      2   0.5  2026-08-13   lab/b
        17.48  20.5 kB  20.5 kB      1   0.1  2021-09-08   lab/a

        Each of these branches could go whole, and save more, but for one recent file:
        GAINS     FREES  FILE'S DATE  BRANCH  FILE
         3.00  102.4 kB  2027-02-28   lab     lab/d/new

        """,
    }
  })
}

test "the decisions list each level, and paths0 lists just the bundles" with scenarios {
  files: [(Str, Int, Int); 7] = [
    ("a/b/x", 5, 2000),
    ("a/c/y", 1, 200),
    ("a/new", 1, 1),
    ("d/e/z", 5, 2000),
    ("f/.DS_Store", 9, 2000),
    ("g/h/new", 9, 1),
    ("i/soon", 9, -1),
  ]
  with_lab(files, () => {
    expect survey("--show paths0") == CommandResult { stdout: "lab/a/b\0lab/d\0" }
    expect survey("--show decisions") == CommandResult {
      stdout: """
        SAVES    IF WHOLE  DECISION  LAST ACTIVE  BRANCH
        34.96   held back  divide    2027-03-02   lab
        17.48  too recent  divide    2027-02-28   lab/a
        17.48       17.48  send      2021-09-08   lab/a/b
         0.00       -2.91  leave     2026-08-13   lab/a/c
        17.48       17.48  send      2021-09-08   lab/d
         0.00     no date  leave     -            lab/f
         0.00  too recent  leave     2027-02-28   lab/g
         0.00   held back  leave     2027-03-02   lab/i

        """,
    }
  })
}

test "data that's hard-linked outside a bundle saves nothing" with scenarios {
  with_lab([("a/x", 5, 2000), ("a/big", 50, 2000), ("new", 1, 1)], () => {
    file_details.make_hard_link("lab/a/big", "lab/a/again")
    expect survey().stdout.contains("222.28  225.3 kB  225.3 kB      3")

    file_details.make_hard_link("lab/a/big", system.any_path(each("lab/kept", "elsewhere")))
    expect survey().stdout.contains("17.48  20.5 kB  225.3 kB      3")
    expect survey().stdout.contains("204.8 kB stays hard-linked outside them, and saves nothing.\n")
  })
}

test "data that's linked between bundles is reported apart from their savings" with scenarios {
  with_lab([("a/x", 5, 2000), ("a/big", 50, 2000), ("b/y", 5, 2000), ("new", 1, 1)], () => {
    file_details.make_hard_link("lab/a/big", "lab/b/big")
    report = survey().stdout
    expect report.contains("Send 2 bundles, to save 34.96")
    expect report.contains(
      "204.8 kB is hard-linked between these bundles. Sending them all saves 204.80 more.\n"
    )
  })
}

test "dates at the ends of time don't stop the survey" with scenarios {
  with_lab([("early/x", 5, 1), ("late/y", 5, 1)], () => {
    for (path, seconds) in [("lab/early/x", Int.min_value()), ("lab/late/y", Int.max_value())] {
      date = FileTime.from_seconds(seconds)
      file_details.set_times(system.any_path(path), date, date)
    }

    expect survey("--show paths0") == CommandResult { stdout: "lab/early\0" }
    expect survey().stdout.ends_with("dated in the future: 9999-12-31  lab/late/y\n")
  })
}
