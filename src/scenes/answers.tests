// Surveys with --answers.
import file_details
import server/scenarios { CommandResult, run_command, write_file }
import ../dates { set_date }
import ../main { Show }
import ./lab { answered, owners_prices, survey, with_lab, with_new_files, write_terms }

fn sent_with(lines: Str) -> List<Text> {
  result = answered(lines, "--show paths0")
  expect result.exit_code == 0 and result.stderr == ""
  result.stdout.split('\0').filter(path => path != "").map(path => copy path)
}

test "nothing in a kept folder is sent, whatever else is said of it" with scenarios {
  with_lab(
    [("a/ref/x", 1, 2000), ("a/ref/sub/x", 1, 2000), ("a/ref2/x", 1, 2000), ("b/x", 1, 2000)],
    () => {
      expect sent_with("keep always lab/a/ref\nfinished 2027-03-01 lab/a/ref/sub\n")
        == ["lab/a/ref2", "lab/b"]
    },
  )
}

test "a keep is in force to the end of its day, and then does nothing" with scenarios {
  with_lab([("a/x", 1, 2000), ("b/x", 1, 2000)], () => {
    expect sent_with("keep 2027-03-01 lab/a\n") == ["lab/b"]
    expect sent_with("keep 2027-02-28 lab/a\n") == ["lab"]
    expect sent_with(
      "# from the spring round\r\n\r\nkeep 2020-02-29 lab/a\r\nkeep 2020-02-29 lab/gone\r\n"
    ) == ["lab"]
  })
}

test "a kept folder is named as the tables show it" with scenarios {
  with_lab([("old data/x", 1, 2000), ("old data /x", 1, 2000)], () => {
    expect sent_with("  keep\t2999-12-31   lab/old data\\x20/ \n") == ["lab/old data"]
  })
}

test "a final slash on the top makes no difference to a keep" with scenarios {
  with_new_files(owners_prices(0), ["a/x", "b/x"], () => {
    write_file("lab/c/empty", "")
    write_file("answers", "keep always lab/a\n")
    expect run_command("-t terms lab/ --answers answers --show paths0")
      == CommandResult { stdout: "lab/b\0" }
  })
}

test "the decisions say that a branch is kept, even if it has no date" with scenarios {
  with_lab([("a/.DS_Store", 1, 0)], () => {
    expect answered("keep always lab/a\n", "--show decisions") == CommandResult {
      stdout: """
        SAVES  IF WHOLE  DECISION  LAST ACTIVE  BRANCH
         0.00      kept  leave     -            lab

        """,
    }
  })
}

test "a finished folder is sent with its true date, and later work is a lone file" with scenarios {
  with_lab(
    [("a/x", 5, 1), ("a/b/y", 5, 200), ("c/x", 10, 1), ("c/later", 1, 0), ("new", 1, 1)],
    () => {
      expect answered("finished 2027-02-28 lab/a\nfinished 2027-02-28 lab/c\n").stdout
        .starts_with("""
          Surveyed 5 files in 4 folders.

          Send 1 bundle, to save 37.96 over 1 month:
          SAVES    FREES   STORES  FILES  ODDS  LAST ACTIVE  BRANCH
          37.96  41.0 kB  41.0 kB      2   0.1  2027-02-28   lab/a

          Each of these branches could go whole, and save more, but for one recent file:
          GAINS    FREES  FILE'S DATE  BRANCH  FILE
          37.96  41.0 kB  2027-03-01   lab/c   lab/c/later

          """)
    },
  )
}

test "only files up to the finished day are finished, by the date that the options choose"
    with scenarios {
  with_lab([("a/x", 1, 5)], () => {
    expect sent_with("finished 2020-01-01 lab\n").is_empty()
    expect sent_with("finished 2027-02-28 lab\n") == ["lab"]
    expect answered("finished 2027-02-28 lab\n", "--ctime --show paths0") == CommandResult {}
  })
}

test "a file that's dated later today holds back a folder that was finished today" with scenarios {
  with_lab([("a/x", 5, 0), ("b/x", 5, 0)], () => {
    set_date("lab/a/x", Clock.now() + 1m)
    expect sent_with("finished 2027-03-01 lab\n") == ["lab/b"]
  })
}

test "the summary says what came of each answer" with scenarios {
  with_lab([("a/x", 1, 0), ("b/x", 1, 0), ("c/.DS_Store", 1, 0)], () => {
    write_terms(owners_prices(0))
    lines = """
      keep always lab/a
      keep always lab/b
      # asked twice
      keep 2999-12-31 lab/b/
      keep 2020-02-29 lab/gone
      finished 2020-01-01 lab/a
      finished 2020-01-01 lab/sent
      finished 2020-01-01 lab/c

      """
    expect answered(lines) == CommandResult {
      stdout: """
        Surveyed 3 files in 4 folders.

        No branch is worth sending.

        The owners' answers:
        LINE   COSTS  ANSWER               STATE       PATH
           1  147.45  keep always          in force    lab/a
           2    0.00  keep always          in force    lab/b
           4    0.00  keep 2999-12-31      in force    lab/b
           5       -  keep 2020-02-29      lapsed      lab/gone
           6       -  finished 2020-01-01  newer work  lab/a
           7       -  finished 2020-01-01  not found   lab/sent
           8       -  finished 2020-01-01  in force    lab/c

        """,
    }
  })
}

test "the answers come before the warnings, and count as found beneath one" with scenarios {
  with_lab([("secret/x", 5, 2000)], () => {
    file_details.chmod("lab/secret", 0)
    result = answered("keep always lab/secret/any\\x20\nfinished 2027-03-01 lab/secret\n")
    expect result.exit_code == 1 and result.stdout.ends_with("""
      The owners' answers:
      LINE  COSTS  ANSWER               STATE     PATH
         1   0.00  keep always          in force  lab/secret/any\\x20
         2      -  finished 2027-03-01  in force  lab/secret

      No branch that holds one of these is sent:
      WHY                           PATH
      unreadable: access is denied  lab/secret

      """)
  })
}

test "a file with no answers in it changes nothing" with scenarios {
  with_lab([("a/x", 5, 2000), ("new", 1, 1)], () => {
    expect answered(each("# none yet\n", "# no answers yet\n\n", "\n")) == survey()
  })
}

test "each keep of a typo, a file or a link is refused, whatever was to be shown" with scenarios {
  with_lab([("a/x", 1, 2000), ("ref/x", 1, 2000)], () => {
    file_details.make_symlink("/here/lab/a", "lab/link")
    lines =
      "keep always lab/a\nkeep always lab/refs\nkeep always lab/a/x\nkeep 2027-03-01 lab/link\n"
    expect answered(lines, "--show {each(Show.all).name}") == CommandResult {
      exit_code: 2,
      stderr: """
        coldsurvey: line 2 of the answers: the survey found no folder to keep at lab/refs
        coldsurvey: line 3 of the answers: the survey found no folder to keep at lab/a/x
        coldsurvey: line 4 of the answers: the survey found no folder to keep at lab/link

        """,
    }
  })
}

test "a keep whose path has .. in it is refused" with scenarios {
  with_new_files(owners_prices(0), ["a/x", "b/x"], () => {
    expect answered("keep always lab/a\nkeep always lab/a/../b\n", "--show paths0")
      == CommandResult {
        exit_code: 2,
        stderr: "coldsurvey: line 2 of the answers: "
          + "the survey found no folder to keep at lab/a/../b\n",
      }
  })
}

test "answers that can't be read or understood stop the survey" with scenarios {
  with_lab([("a/x", 1, 2000)], () => {
    write_file("early", "# too early to say\n\nfinished 2999-12-31 lab/a\n")
    write_file("bad", "keep lab/a\n")
    write_file("good", "keep always lab/a\n")
    for (files, message) in [
      ("x", `"x": no such file or folder`),
      ("early", "line 3 of the answers: the day that it was finished is after today"),
      ("bad", "line 1 of the answers: expected keep or finished, then a day, and then a path"),
      ("good --answers good", "--answers can only be given once"),
      ("good --answers=good", "--answers can only be given once"),
    ] {
      expect survey("--answers {files}")
        == CommandResult { exit_code: 2, stderr: "coldsurvey: {message}\n" }
    }
  })
}

test "a line that a keep was joined to is refused, whatever was to be shown" with scenarios {
  (lines, line) = each(
    ("finished 2020-01-01 lab/akeep always lab/b\n", 1),
    ("# spring round\nkeep 2020-02-29 lab/a keep\t2999-12-31  lab/b\n", 2),
    ("keep always lab/a\n\n# that is all from mekeep always lab/b\n", 3),
    ("# keep always lab/a\u{2028}keep always lab/b\n", 1),
  )

  with_lab([("a/x", 1, 2000), ("b/x", 1, 2000)], () => {
    expect answered(lines, "--show {each(Show.all).name}") == CommandResult {
      exit_code: 2,
      stderr: "coldsurvey: line {line} of the answers: a keep has to start its own line. "
        + "If this is part of a folder's name, spell it \\x6beep\n",
    }
  })
}

test "a keep can still be commented out, or be part of a folder's name" with scenarios {
  with_lab([("a/x", 1, 2000), ("keep always this/x", 1, 2000), ("keep always/x", 1, 2000)], () => {
    expect sent_with(
      "# keep always lab/a\n ## keep 2999-12-31 lab/a\n# please keep these\n"
        + "keep always lab/\\x6beep always this\nkeep always lab/keep always\r\n"
    ) == ["lab/a"]
  })
}

test "a keep that follows nothing but # is a comment" with scenarios {
  with_new_files(owners_prices(0), ["a/x", "b/x"], () => {
    expect sent_with("keep always lab/a\n####keep always lab/b\n") == ["lab/b"]
  })
}

test "answers that were cut short are refused" with scenarios {
  unended = "the last line has no newline, so the file may have been cut short"
  (lines, message) = each(
    ("finished 2027-02-28 lab/", "line 1 of the answers: {unended}"),
    ("keep always lab/a\nfinished 2020-01-01 lab/", "line 2 of the answers: {unended}"),
    ("", "the answers file is empty, so it may have been cut short"),
  )

  with_lab([("a/x", 1, 4), ("old/x", 1, 4)], () => {
    expect answered(lines, "--show {each(Show.all).name}")
      == CommandResult { exit_code: 2, stderr: "coldsurvey: {message}\n" }
  })
}
