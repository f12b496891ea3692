// How each report names a folder or a file.
import file_details
import server/scenarios { CommandResult, run_command, write_file }
import ./lab { survey, with_lab }

test "a dormant folder isn't shown with an active folder's name" with scenarios {
  (name, spelled) = each(("data ", `data\x20`), ("da\u{200b}ta", `da\xe2\x80\x8bta`))
  with_lab([("data/new", 1, 1), ("data/newer", 1, 0), ("{name}/x", 5, 2000)], () => {
    expect survey().stdout.ends_with("  2021-09-08   lab/{spelled}\n")
    expect survey("--show paths0") == CommandResult { stdout: "lab/{name}\0" }
  })
}

test "every table spells out invisible characters, and white space at a name's ends"
    with scenarios {
  files: [(Str, Int, Int); 4] = [
    (" a/x", 5, 2000),
    (" b/x", 5, 2000),
    (" b/n ", 1, 1),
    (" c/soon\u{ad}", 1, -1),
  ]
  with_lab(files, () => {
    file_details.make_hard_link("lab/ b/n ", "lab/ b/o ")
    tables = survey().stdout + survey("--show decisions").stdout
    expect tables.words().filter(word => word.starts_with("lab/")) == [
      `lab/\x20a`,
      `lab/\x20b`,
      `lab/\x20b/n\x20`,
      `lab/\x20b/o\x20`,
      `lab/\x20c/soon\xc2\xad`,
      `lab/\x20a`,
      `lab/\x20b`,
      `lab/\x20c`,
    ]
  })
}

test "white space at the ends of the top's names is spelled out" with scenarios {
  (top, spelled) = each(
    ("data ", `data\x20`),
    ("my lab / old data", `my lab\x20/\x20old data`),
    ("lab/da\u{200b}ta", `lab/da\xe2\x80\x8bta`),
    ("lab/data\u{a0} ", `lab/data\xc2\xa0\x20`),
    ("lab/  /data", `lab/\x20\x20/data`),
    ("lab/café  au\u{a0}lait", "lab/café  au\u{a0}lait"),
  )

  with_lab([], () => {
    write_file("{top}/.DS_Store", "x")
    expect run_command("-t terms '{top}' --show decisions") == CommandResult {
      stdout: """
        SAVES  IF WHOLE  DECISION  LAST ACTIVE  BRANCH
         0.00   no date  leave     -            {spelled}

        """,
    }
  })
}

test "the paths for a program keep the top's exact bytes" with scenarios {
  with_lab([("a /da\u{200b}ta /results.csv", 5, 2000)], () => {
    top = "lab/a /da\u{200b}ta "
    expect run_command("-t terms '{top}' --show paths0") == CommandResult { stdout: "{top}\0" }
  })
}

test "a bundle isn't named by a symbolic link that leads to it" with scenarios {
  with_lab([("x", 5, 2000)], () => {
    file_details.make_symlink("/here/lab", "alias")
    expect run_command("-t terms alias --show paths0") == CommandResult { stdout: "/here/lab\0" }
  })
}
