// These tests run the real main on a simulated machine.
import file_details
import system { FileTime }
import server/scenarios { CommandResult, run_command, start_command, write_file }
import ./disks { random_lab }

// A kB saves 1.00. A bundle costs 7.00 once it has been idle for 100 days, and 3.00 after 1,000.
const terms_json = `
  {
    "months": 1, "hot_per_gb_month": 1000000, "cold_per_gb_month": 0,
    "store_per_bundle": 2, "recall_per_bundle": 10, "recall_per_gb": 0,
    "recall_odds": [{"idle_days": 100, "odds": 0.5}, {"idle_days": 1000, "odds": 0.1}]
  }
  `

// Runs a scene on a machine with these files below lab. Each has a name, a size in blocks of 4,096
// bytes, and the days since it was changed.
fn with_lab(files: [(Str, Int, Int)], scene: fn()) {
  scenarios.run(main, autostart: false, files: [("terms", terms_json)], () => {
    for (name, blocks, idle_days) in files {
      write_file("lab/{name}", List.filled(blocks * 4096, u8(1)))
      date = FileTime.of(Clock.now() - 24h * idle_days)
      file_details.set_times(system.any_path("lab/{name}"), date, date)
    }

    scene()
  })
}

fn survey(options: Str = "") -> CommandResult { run_command("-t terms lab {options}") }

test "bundles are listed with the best first, and then spoilers" with scenarios {
  with_lab([("a/x", 5, 2000), ("b/c/y", 10, 200), ("b/z", 10, 300), ("d/new", 50, 1)], () => {
    expect survey() == CommandResult {
      stdout: """
        Surveyed 4 files in 5 folders.

        Send 2 bundles, to save 92.40 over 1 month:
        SAVES    FREES   STORES  FILES  ODDS  LAST ACTIVE  BRANCH
        74.92  81.9 kB  81.9 kB      2   0.5  2026-08-13   lab/b
        17.48  20.5 kB  20.5 kB      1   0.1  2021-09-08   lab/a

        Each of these branches could go whole, and save more, but for one recent file:
        GAINS     FREES  FILE'S DATE  BRANCH  FILE
         3.00  102.4 kB  2027-02-28   lab     lab/d/new

        """,
    }
  })
}

test "the decision at each level, and the paths for a program" with scenarios {
  files: [(Str, Int, Int); 7] = [
    ("a/b/x", 5, 2000),
    ("a/c/y", 1, 200),
    ("a/new", 1, 1),
    ("d/e/z", 5, 2000),
    ("f/.DS_Store", 9, 2000),
    ("g/h/new", 9, 1),
    ("i/soon", 9, -1),
  ]
  with_lab(files, () => {
    expect survey("--show paths0") == CommandResult { stdout: "lab/a/b\0lab/d\0" }
    expect survey("--show decisions") == CommandResult {
      stdout: """
        SAVES    IF WHOLE  DECISION  LAST ACTIVE  BRANCH
        34.96   held back  divide    2027-03-02   lab
        17.48  too recent  divide    2027-02-28   lab/a
        17.48       17.48  send      2021-09-08   lab/a/b
         0.00       -2.91  leave     2026-08-13   lab/a/c
        17.48       17.48  send      2021-09-08   lab/d
         0.00     no date  leave     -            lab/f
         0.00  too recent  leave     2027-02-28   lab/g
         0.00   held back  leave     2027-03-02   lab/i

        """,
    }
  })
}

test "the options say what counts as activity" with scenarios {
  with_lab([("x", 5, 2000), (".DS_Store", 0, 1), ("x.pek", 0, 1)], () => {
    expect survey().stdout.contains("No branch is worth sending")
    expect survey("--litter *.pek").stdout.contains("Send 1 bundle, to save 17.48")
    expect survey("--litter *.pek --ctime").stdout.contains("No branch is worth sending")

    file_details.set_times("lab/x", FileTime.from_seconds(0), FileTime.of(Clock.now()))
    expect survey("--litter *.pek").stdout.contains("Send 1 bundle")
    expect survey("--litter *.pek --atime").stdout.contains("No branch is worth sending")
  })
}

test "data that's hard-linked outside a bundle saves nothing" with scenarios {
  with_lab([("a/x", 5, 2000), ("a/big", 50, 2000), ("new", 1, 1)], () => {
    file_details.make_hard_link("lab/a/big", "lab/a/again")
    expect survey().stdout.contains("222.28  225.3 kB  225.3 kB      3")

    file_details.make_hard_link("lab/a/big", system.any_path(each("lab/kept", "elsewhere")))
    expect survey().stdout.contains("17.48  20.5 kB  225.3 kB      3")
    expect survey().stdout.contains("204.8 kB stays hard-linked outside them, and saves nothing.\n")
  })
}

test "data that's linked between bundles is reported apart from their savings" with scenarios {
  with_lab([("a/x", 5, 2000), ("a/big", 50, 2000), ("b/y", 5, 2000), ("new", 1, 1)], () => {
    file_details.make_hard_link("lab/a/big", "lab/b/big")
    report = survey().stdout
    expect report.contains("Send 2 bundles, to save 34.96")
    expect report.contains(
      "204.8 kB is hard-linked between these bundles. Sending them all saves 204.80 more.\n"
    )
  })
}

test "an unreadable part is listed, and the exit code is 1" with scenarios {
  with_lab([("a/x", 5, 2000), ("a/secret/y", 5, 2000), ("b/z", 5, 2000), ("b/soon", 0, -3)], () => {
    file_details.chmod("lab/a/secret", 0)
    expect survey() == CommandResult {
      exit_code: 1,
      stderr: "coldsurvey: 1 entry couldn't be read\n",
      stdout: """
        Surveyed 3 files in 3 folders.

        No branch is worth sending.

        No branch that holds one of these is sent:
        WHY                              PATH
        unreadable: access is denied     lab/a/secret
        dated in the future: 2027-03-04  lab/b/soon

        """,
    }
  })
}

test "a survey that can't start exits with 2" with scenarios {
  with_lab([("x", 1, 1)], () => {
    write_file("bad", `{"months": 0}`)
    for (arguments, message) in [
      ("-t x lab", `"x": no such file or folder`),
      ("-t bad lab", `bad: "months": must be 1 to 1200`),
      ("-t terms x", `"x": no such file or folder`),
      ("-t terms lab/x", `"lab/x": it isn't a folder`),
    ] {
      expect run_command(arguments)
        == CommandResult { exit_code: 2, stderr: "coldsurvey: {message}\n" }
    }

    expect run_command("lab").exit_code == 2
  })
}

test "a reader that goes away ends the tool with 141" with scenarios {
  with_lab([("x", 1, 1)], () => {
    process = start_command("-t terms lab")
    process.close_output()
    expect process.wait_for_exit(1m) == 141
  })
}

fn compare_with_model(seed: Int) {
  lab = random_lab(seed)
  seen = lab.seen()
  bundles = seen.world.bundles()
  scenarios.run(main, autostart: false, () => {
    lab.write()
    found = run_command("{lab.arguments()} --show paths0")
    expect found.stdout == bundles.map(bundle => bundle.trim_suffix("/") + "\0").join("")
    expect found.exit_code == if seen.troubles.any(trouble => trouble.1 is :denied) { 1 } else { 0 }
  })
}

test "300 random disks agree with the model" with scenarios { compare_with_model(each(0..300)) }

test "any other disk agrees with the model" (seed: u32) with scenarios { compare_with_model(seed) }
