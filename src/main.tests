// The command's options and exit codes. Its other subjects each have a file in scenes/.
import file_details
import server/scenarios { CommandResult, run_command, start_command, write_file }
import ./dates { set_date }
import ./prices { Prices }
import ./scenes/lab { answered, owners_prices, survey, with_lab, with_new_files }

test "the options say what counts as activity" with scenarios {
  with_lab([("x", 5, 2000), (".DS_Store", 0, 1), ("x.pek", 0, 1)], () => {
    expect survey().stdout.contains("No branch is worth sending")
    expect survey("--litter *.pek").stdout.contains("Send 1 bundle, to save 17.48")
    expect survey("--litter *.pek --ctime").stdout.contains("No branch is worth sending")

    set_date("lab/x", Moment.epoch(), accessed: Clock.now())
    expect survey("--litter *.pek").stdout.contains("Send 1 bundle")
    expect survey("--litter *.pek --atime").stdout.contains("No branch is worth sending")
  })
}

test "a branch has no date if it holds only litter, whether that's known or named" with scenarios {
  names = ["THUMBS.DB", "a/x.pek", "b/@eaDir/small.jpg", "c/y.xmp", "c/._y"]
  with_new_files(owners_prices(0), names, () => {
    expect survey("--litter *.pek --litter *.xmp --show decisions") == CommandResult {
      stdout: """
        SAVES  IF WHOLE  DECISION  LAST ACTIVE  BRANCH
         0.00   no date  leave     -            lab

        """,
    }
  })
}

test "a litter pattern matches no folder, and no name in another case" with scenarios {
  with_new_files(owners_prices(0), ["a.pek/x", "b/X.PEK", "c/x.pek", "d/x"], () => {
    expect answered("keep always lab/d\n", "--litter *.pek --show paths0")
      == CommandResult { stdout: "lab/a.pek\0lab/b\0" }
  })
}

test "an unreadable part is listed, and the exit code is 1" with scenarios {
  with_lab([("a/x", 5, 2000), ("a/secret/y", 5, 2000), ("b/z", 5, 2000), ("b/soon", 0, -3)], () => {
    file_details.chmod("lab/a/secret", 0)
    expect survey() == CommandResult {
      exit_code: 1,
      stderr: "coldsurvey: 1 entry couldn't be read\n",
      stdout: """
        Surveyed 3 files in 3 folders.

        No branch is worth sending.

        No branch that holds one of these is sent:
        WHY                              PATH
        unreadable: access is denied     lab/a/secret
        dated in the future: 2027-03-04  lab/b/soon

        """,
    }
  })
}

test "a survey that can't start exits with 2" with scenarios {
  with_lab([("x", 1, 1)], () => {
    write_file("bad", `{"months": 0}`)
    for (arguments, message) in [
      ("-t x lab", `"x": no such file or folder`),
      ("-t bad lab", `bad: "months": must be 1 to 1200`),
      ("-t terms x", `"x": no such file or folder`),
      ("-t terms lab/x", `"lab/x": it isn't a folder`),
    ] {
      expect run_command(arguments)
        == CommandResult { exit_code: 2, stderr: "coldsurvey: {message}\n" }
    }

    expect run_command("lab").exit_code == 2
  })
}

test "odds that aren't listed by rising age are refused" with scenarios {
  prices = Prices { ..owners_prices(0), bands: [(1095, 100_000), (365, 500_000)] }
  with_new_files(prices, ["a/x", "b/x"], () => {
    expect survey("--show paths0") == CommandResult {
      exit_code: 2,
      stderr: "coldsurvey: terms: \"recall_odds\": idle_days has to rise\n",
    }
  })
}

test "a reader that goes away ends the tool with 141" with scenarios {
  with_lab([("x", 1, 1)], () => {
    process = start_command("-t terms lab")
    process.close_output()
    expect process.wait_for_exit(1m) == 141
  })
}
