// These tests run the real main on a simulated machine.
import file_details
import io
import random
import sim
import system { FileTime }
import tasks
import server/scenarios { CommandResult, run_command, start_command, write_file }
import ./dates { moment, set_age, set_date }
import ./scenes/random_files { change_at_random, write_random_files }
import ./scenes/lab {
  answered, cents_in, lab_prices, owners_prices, survey, with_lab, write_blocks, write_terms,
}

test "the options say what counts as activity" with scenarios {
  with_lab([("x", 5, 2000), (".DS_Store", 0, 1), ("x.pek", 0, 1)], () => {
    expect survey().stdout.contains("No branch is worth sending")
    expect survey("--litter *.pek").stdout.contains("Send 1 bundle, to save 17.48")
    expect survey("--litter *.pek --ctime").stdout.contains("No branch is worth sending")

    set_date("lab/x", Moment.epoch(), accessed: Clock.now())
    expect survey("--litter *.pek").stdout.contains("Send 1 bundle")
    expect survey("--litter *.pek --atime").stdout.contains("No branch is worth sending")
  })
}

test "an unreadable part is listed, and the exit code is 1" with scenarios {
  with_lab([("a/x", 5, 2000), ("a/secret/y", 5, 2000), ("b/z", 5, 2000), ("b/soon", 0, -3)], () => {
    file_details.chmod("lab/a/secret", 0)
    expect survey() == CommandResult {
      exit_code: 1,
      stderr: "coldsurvey: 1 entry couldn't be read\n",
      stdout: """
        Surveyed 3 files in 3 folders.

        No branch is worth sending.

        No branch that holds one of these is sent:
        WHY                              PATH
        unreadable: access is denied     lab/a/secret
        dated in the future: 2027-03-04  lab/b/soon

        """,
    }
  })
}

test "a survey that can't start exits with 2" with scenarios {
  with_lab([("x", 1, 1)], () => {
    write_file("bad", `{"months": 0}`)
    for (arguments, message) in [
      ("-t x lab", `"x": no such file or folder`),
      ("-t bad lab", `bad: "months": must be 1 to 1200`),
      ("-t terms x", `"x": no such file or folder`),
      ("-t terms lab/x", `"lab/x": it isn't a folder`),
    ] {
      expect run_command(arguments)
        == CommandResult { exit_code: 2, stderr: "coldsurvey: {message}\n" }
    }

    expect run_command("lab").exit_code == 2
  })
}

test "a reader that goes away ends the tool with 141" with scenarios {
  with_lab([("x", 1, 1)], () => {
    process = start_command("-t terms lab")
    process.close_output()
    expect process.wait_for_exit(1m) == 141
  })
}

// Surveys lab, and makes the change just before the survey's `operation`th file operation. Returns
// none if it didn't have that many.
fn survey_during(operation: Int, options: Str, change: fn()) -> CommandResult? {
  (result, changed) = sim.pause_at_file_operation(
    operation,
    1m,
    () => survey(options),
    _ => {
      change()
      true
    },
  )

  if changed is none { none } else { result }
}

const most_operations = 120

// Makes the change at each point of a survey in turn, and checks the summary.
fn whenever(files: [(Str, Int, Int)], change: fn(), is_right: fn(Str) -> Bool) {
  operation = each(1..=most_operations)
  with_lab(files, () => {
    result = survey_during(operation, "", change) else return
    expect operation < most_operations  // So no operation is left out.
    expect is_right(result.stdout)
  })
}

fn sends_all(summary: Str) -> Bool {
  summary.lines().any(line => line.ends_with("  lab") and line.contains("  0.1  "))
}

test "a folder that's renamed during the survey doesn't hide its recent file" with scenarios {
  whenever(
    [("a/x", 5, 2000), ("work/new", 1, 1)],
    () => io.rename("lab/work", "lab/work2"),
    summary => not sends_all(summary),
  )
}

test "nor does a folder that takes a file's place" with scenarios {
  whenever(
    [("a/x", 5, 2000), ("work", 1, 1)],
    () => {
      io.remove("lab/work")
      write_file("lab/work/new", "")
    },
    summary => not sends_all(summary),
  )
}

test "nor does moving it over an old file of the same size" with scenarios {
  whenever(
    [("a/x", 5, 2000), ("z/x", 5, 1)],
    () => io.rename("lab/z/x", "lab/a/x"),
    summary => not sends_all(summary),
  )
}

test "a folder that's moved during the survey isn't counted twice" with scenarios {
  whenever(
    [("a/moved/x", 10, 2000), ("z/y", 1, 2000)],
    () => io.rename("lab/a/moved", "lab/z/moved"),
    summary => not summary.contains("86.0 kB"),
  )
}

// What each branch would save, and the whole plan, on a disk that's holding still.
data Truth { savings: Map<Text, Int>, total: Int }

fn truth() -> Truth {
  tree = scan.read_tree("lab", "lab")
  chosen = plan.make(tree, terms.parse(lab_prices().json()), Clock.now())
  var savings = Map<Text, Int>()
  for folder, standing in chosen.standings {
    if standing is :quoted(quote) { savings[tree.path(folder)] = Int(quote.saving) }
  }

  Truth { savings, total: Int(chosen.saving_within(0)) }
}

// Returns the path and the saving of each bundle in a report of decisions.
fn bundles_in(decisions: Str) -> List<(Text, Int)> {
  var bundles = List<(Text, Int)>()
  for line in decisions.lines() {
    [money, _, "send", _, path] = line.words().list() else continue
    bundles.push((path, cents_in(money) else panic("it's money")))
  }

  bundles
}

fn check_changing_disk(seed: Int) {
  var rng = random.new(seed)
  with_lab([], () => {
    write_random_files(edit rng)
    before = truth()
    operation = 1 + rng.below(most_operations)
    result = survey_during(operation, "--show decisions", () => change_at_random(seed)) else return
    after = truth()

    expect result.exit_code is 0 | 1
    bundles = bundles_in(result.stdout)
    for (path, cents) in bundles {
      expect [before, after].any(disk => disk.savings.get(path) is some(real) and cents <= real)
    }

    expect bundles.sum(bundle => bundle.1) <= max(before.total, after.total)
  })
}

test "a disk that changes is promised only what was true before or after" with scenarios {
  check_changing_disk(each(0..1500))
}

test "and so is any other" (seed: u32) with scenarios { check_changing_disk(seed) }

// Returns the paths in a summary's rows of "changed during the survey".
fn changed_in(summary: Str) -> List<Text> {
  summary.lines()
    .filter_map(line => copy (try line.strip_prefix("changed during the survey")).trim())
}

// Returns the inode of each folder below lab, by its path.
fn folder_inodes() -> Map<Text, Int> {
  var inodes = Map<Text, Int>()
  for entry in io.walk("lab", _ => true) {
    details = file_details.metadata(entry.path, false) else panic("it was just listed")
    if details.kind is :folder { inodes["lab/{entry.name}"] = details.inode }
  }

  inodes
}

fn check_rows_of_change(operation: Int, change: fn()) {
  before = folder_inodes()
  result = survey_during(operation, "", change) else return
  after = folder_inodes()
  for folder, inode in before {
    if after.get(folder) == inode { continue }
    expect changed_in(result.stdout).filter(path => path.starts_with("{folder}/")) == []
  }
}

fn check_rows_of_random_change(seed: Int) {
  var rng = random.new(seed)
  with_lab([], () => {
    write_random_files(edit rng)
    check_rows_of_change(1 + rng.below(most_operations), () => change_at_random(seed))
  })
}

test "no folder beneath one that has moved or gone is listed as changed" with scenarios {
  check_rows_of_random_change(each(0..1000))
}

test "nor is it on any other disk" (seed: u32) with scenarios { check_rows_of_random_change(seed) }

type Departure = renamed | removed | replaced | swapped

test "nor at whatever point it leaves, and whatever takes its place" with scenarios {
  (departure, operation) = (each(Departure.all), each(1..=most_operations))
  with_lab([("a/b/x", 1, 2000), ("a/c/x", 2, 2000), ("z/b/x", 3, 2000)], () => {
    check_rows_of_change(operation, () => match departure {
      :renamed => io.rename("lab/a", "lab/e")
      :removed => io.remove_tree("lab/a")
      :replaced => {
        io.rename("lab/a", "lab/e")
        io.make_folders("lab/a/b/new")
      }
      :swapped => { _ = io.swap("lab/a", "lab/z") }
    })
  })
}

// The second listing treats each of these differently. The keep is of `folder` and then `below`.
table Kept | folder: Str      | below: Str {
  plain    | "lab/m/k"        | ""
  future   | "lab/m/k"        | ""
  litter   | "lab/m/@eaDir"   | ""
  inside   | "lab/m/@eaDir/k" | ""
  unlisted | "lab/m/k"        | ""
  unseen   | "lab/m/k"        | "/sub"
}

fn Kept.path(self) -> Path { system.any_path(@folder) }

// Makes the folder, always with the same names, sizes and files' dates.
fn Kept.make(self) {
  file = "{@folder}/sub/x"
  write_file(file, "12345")
  set_date(file, moment("{if self is :future { 2090 } else { 2020 }}-01-01T00:00:00Z"))
  if self is :unlisted | :unseen { file_details.chmod(@path(), 0o300) }
}

const most_operations_with_keep = 190

// Passes a survey's options to the scene, and each point of that survey in turn.
fn with_kept(kept: Kept, scene: fn(Str, Int)) {
  operation = each(1..=most_operations_with_keep)
  with_lab([("a/x", 2, 2000), ("z/x", 3, 2000)], () => {
    kept.make()
    write_file("answers", "keep always {kept.folder}{kept.below}\n")
    _ = tasks.sleep(1s)
    scene("--answers answers", operation)
  })
}

type Exit = moved_back | moved_ahead | carried | removed | copied | shut_out | parent_copied

fn Exit.happen_to(self, kept: Kept) {
  if self is :removed {
    file_details.chmod(kept.path(), 0o700)
    io.remove_tree(kept.path())
  } else if self is :carried | :parent_copied {
    io.rename("lab/m", "lab/z/moved")
  } else {
    io.rename(
      kept.path(),
      system.any_path(if self is :moved_back { "lab/a/moved" } else { "lab/z/moved" }),
    )
  }

  if self is :copied | :shut_out | :parent_copied { kept.make() }
  if self is :shut_out { file_details.chmod(kept.path(), 0) }
}

test "a keep is refused if its folder leaves at any point of the survey" with scenarios {
  (kept, exit) = (each(Kept.all), each(Exit.all))
  with_kept(kept, (options, operation) => {
    before = survey(options)
    result = survey_during(operation, options, () => {
      exit.happen_to(kept)

      // These change the first folder to be listed and the last. So a report can only be that of a
      // still disk if the change came before both listings, or after them.
      for name in ["lab/late", "lab/z/late"] { write_file(name, "") }
    }) else return

    expect operation < most_operations_with_keep  // So no operation is left out.

    path = "{kept.folder}{kept.below}"
    refusals = [
      "the folder to keep at {path} moved or went during the survey",
      "the survey found no folder to keep at {path}",  // It left before the walk got there.
    ].map(why => CommandResult {
      exit_code: 2,
      stderr: "coldsurvey: line 1 of the answers: {why}\n",
    })

    expect refusals.has(result) or result == before or result == survey(options)
  })
}

type Stir = filled | emptied | shut | parent_shut | parent_filled | neighbor_moved

test "but not for any change that leaves its folder in place" with scenarios {
  (kept, stir) = (each(Kept.plain, Kept.litter, Kept.unlisted), each(Stir.all))
  with_kept(kept, (options, operation) => {
    result = survey_during(operation, options, () => match stir {
      :filled => write_file("{kept.folder}/new/x", "")
      :emptied => io.rename(system.any_path("{kept.folder}/sub"), "lab/z/sub")
      :shut => file_details.chmod(kept.path(), 0)
      :parent_shut => file_details.chmod("lab/m", 0)
      :parent_filled => write_file("lab/m/new", "")
      :neighbor_moved => io.rename("lab/a", "lab/z/a")
    }) else return

    expect result.exit_code is 0 | 1 and result.stdout.contains("keep always  in force")
  })
}

// At this depth the walk closes the folders near the top, and gives up on one that has changed.
test "nor for a change above a very deep folder" with scenarios {
  operation = 1 + 20 * each(0..60)
  with_lab([("m/k/{"d/".repeat(80)}x", 1, 2000)], () => {
    write_file("answers", "keep always lab/m/k\n")
    _ = tasks.sleep(1s)
    result =
      survey_during(operation, "--answers answers", () => write_file("lab/m/new", "")) else return
    expect result.exit_code is 0 | 1 and result.stdout.contains("keep always  in force")
  })
}

test "nor is a lapsed keep, or a finished folder, that leaves" with scenarios {
  with_kept(:plain, (options, operation) => {
    write_file("answers", "keep 2027-03-01 lab/m/k\nfinished 2027-03-01 lab/m/k\n")
    result = survey_during(operation, "{options} --on 2027-03-02", () => {
      Exit.moved_ahead.happen_to(:plain)
    }) else return

    expect result.exit_code is 0 | 1 and result.stdout.contains("  lapsed  ")
  })
}

test "two like folders that trade places still free nothing that's linked outside" with scenarios {
  operation = each(1..=most_operations)
  with_lab([("a/x", 5, 2000), ("z/x", 5, 2000)], () => {
    file_details.make_hard_link("lab/a/x", "one")
    file_details.make_hard_link("lab/z/x", "other")
    result =
      survey_during(operation, "--show paths0", () => { _ = io.swap("lab/a", "lab/z") }) else return
    expect result.stdout == ""
  })
}

test "browsing during the survey holds nothing back" with scenarios {
  whenever(
    [("a/x", 5, 2000), ("b/c/y", 5, 2000)],
    () => {
      for name in [".DS_Store", "a/Thumbs.db", "b/c/._y", "b/@eaDir/c/small.jpg"] {
        write_file("lab/{name}", "")
      }
    },
    summary => sends_all(summary) and not summary.contains("WHY"),
  )
}

test "a change holds back only the folders that it touched, and lists where it was" with scenarios {
  with_lab([("a/b/c/x", 5, 2000), ("a/d/x", 5, 2000), ("z/x", 5, 2000)], () => {
    result = survey_during(45, "", () => io.rename("lab/a/b", "lab/a/e"))
    expect result == CommandResult {
      stdout: """
        Surveyed 3 files in 6 folders.

        Send 2 bundles, to save 34.96 over 1 month:
        SAVES    FREES   STORES  FILES  ODDS  LAST ACTIVE  BRANCH
        17.48  20.5 kB  20.5 kB      1   0.1  2021-09-08   lab/a/d
        17.48  20.5 kB  20.5 kB      1   0.1  2021-09-08   lab/z

        No branch that holds one of these is sent:
        WHY                        PATH
        changed during the survey  lab/a
        changed during the survey  lab/a/b

        """,
    }
  })
}

test "a file that's being written during the survey is still a lone recent file" with scenarios {
  whenever(
    [("x", 5, 2000), ("log", 1, 1)],
    () => file_details.append("lab/log", "more", 0o644),
    summary => summary.ends_with("  lab/log\n") and not summary.contains("WHY"),
  )
}

type Save = appended | truncated | touched | postdated | linked_outside

test "whatever is done to a file before the survey has it open is in the report" with scenarios {
  (path, save) = (each("lab/a/x", "lab/a/b/y", "lab/z"), each(Save.all))
  (file, operation) = (system.any_path(path), each(1..=most_operations))
  with_lab([("a/x", 5, 2000), ("a/b/y", 5, 2000), ("z", 5, 2000)], () => {
    // If taking its permission away at this point is noticed, the file isn't open yet.
    locked = survey_during(operation, "", () => file_details.chmod(file, 0)) else return
    expect operation < most_operations  // So no operation is left out.
    if locked.exit_code == 0 { return }

    file_details.chmod(file, 0o644)
    during = survey_during(operation, "", () => match save {
      :appended => file_details.append(file, "more", 0o644)
      :truncated => io.open_to_write(file).resize(0)
      :touched => set_date(path, moment("2027-02-28T00:00:00Z"))
      :postdated => set_date(path, moment("2090-01-01T00:00:00Z"))
      :linked_outside => file_details.make_hard_link(file, "elsewhere")
    })

    expect during == survey()
  })
}

test "a survey that outlasts the planned day still keeps to it" with scenarios {
  with_lab([("a/x", 5, 2000), ("b/x", 5, 2000), ("c/x", 5, 2000)], () => {
    _ = tasks.sleep(plan.last_second(time.date(Clock.now())) - Clock.now() - 1s)
    write_file("answers", "keep 2027-03-01 lab/a\nfinished 2027-03-01 lab\n")
    result = survey_during(12, "--on 2027-03-01 --answers answers --show paths0", () => {
      _ = tasks.sleep(10s)
      file_details.append("lab/c/x", "more", 0o644)
    })

    expect result == CommandResult { stdout: "lab/b\0" }
  })
}
