// These tests run the real main on a simulated machine.
import file_details
import io
import random
import sim
import system { FileTime }
import tasks
import server/scenarios { CommandResult, run_command, start_command, write_file }
import ./dates { moment, set_age, set_date }
import ./disks { Seen, random_lab }
import ./expected { lines_of }
import ./model
import ./prices { Prices, million }
import ./scenes/lab {
  answered, lab_prices, owners_prices, survey, with_lab, write_blocks, write_terms,
}

test "the options say what counts as activity" with scenarios {
  with_lab([("x", 5, 2000), (".DS_Store", 0, 1), ("x.pek", 0, 1)], () => {
    expect survey().stdout.contains("No branch is worth sending")
    expect survey("--litter *.pek").stdout.contains("Send 1 bundle, to save 17.48")
    expect survey("--litter *.pek --ctime").stdout.contains("No branch is worth sending")

    set_date("lab/x", Moment.epoch(), accessed: Clock.now())
    expect survey("--litter *.pek").stdout.contains("Send 1 bundle")
    expect survey("--litter *.pek --atime").stdout.contains("No branch is worth sending")
  })
}

test "a hard-linked recent file gets one row, with all its names in the branch" with scenarios {
  with_lab([("a/x", 10, 2000), ("b/x", 10, 2000), ("a/n", 1, 0)], () => {
    file_details.make_hard_link("lab/a/n", "lab/b/n")
    expect survey() == CommandResult {
      stdout: """
        Surveyed 4 files in 3 folders.

        No branch is worth sending.

        Each of these branches could go whole, and save more, but for one recent file:
        GAINS    FREES  FILE'S DATE  BRANCH  FILE
        78.92  81.9 kB  2027-03-01   lab     lab/a/n
                                             lab/b/n

        """,
    }
  })
}

// Gives the folder a dormant file, and a lone recent one.
fn write_spoiled(folder: Str, blocks: Int) {
  write_blocks("{folder}/x", blocks, 2000)
  write_file("{folder}/n", "")
}

test "a very long path doesn't widen the other rows of lone files" with scenarios {
  long = "lab/{"w".repeat(197)}"
  with_lab([], () => {
    write_spoiled("lab/short", 5)
    write_spoiled(long, 10)
    file_details.make_hard_link(system.any_path("{long}/n"), system.any_path("{long}/o"))
    expect survey().stdout.ends_with("""
      GAINS    FREES  FILE'S DATE  BRANCH     FILE
      37.96  41.0 kB  2027-03-01   {long}  {long}/n
                                              {long}/o
      17.48  20.5 kB  2027-03-01   lab/short  lab/short/n

      """)
  })
}

// The limit is on the characters that are shown, which aren't bytes or a terminal's columns.
test "a path widens other lines of a report only if it's shown as 200 characters or fewer"
    with scenarios {
  (piece, count, is_short) = each(
    ("w", 194, true),
    ("w", 195, false),
    ("\u{1}", 48, true),
    ("\u{1}", 49, false),
    ("é", 120, true),
    ("語", 80, true),
    ("aaaa\u{301}", 39, false),
  )

  // Each table has a row for a plain path, and one for a path that's at least this long.
  folder = "lab/a{piece.repeat(count)}a"
  with_lab([("b/x", 5, 2000), ("c/x", 5, 2000), ("c/n", 0, 0), ("d/soon", 0, -1)], () => {
    write_spoiled(folder, 10)
    other = folder.replace("lab/a", "lab/e")
    write_spoiled("{other}/sent", 1)
    io.remove(system.any_path("{other}/sent/n"))
    write_file("{other}/soon", "")
    set_date("{other}/soon", moment("2090-01-01T00:00:00Z"))

    lines = "keep always lab/d\nkeep 2020-01-01 {report.shown(other)}\n"
    tables = answered(lines).stdout + answered(lines, "--show decisions").stdout
    widest = tables.lines()
        .filter(line => not line.contains("lab/a") and not line.contains("lab/e"))
        .map(line => line.size)
        .max()
      else panic("it has headings")
    expect (widest > 100) == is_short
    expect tables.contains("  {report.shown(folder)}/n\n")
  })
}

test "an unreadable part is listed, and the exit code is 1" with scenarios {
  with_lab([("a/x", 5, 2000), ("a/secret/y", 5, 2000), ("b/z", 5, 2000), ("b/soon", 0, -3)], () => {
    file_details.chmod("lab/a/secret", 0)
    expect survey() == CommandResult {
      exit_code: 1,
      stderr: "coldsurvey: 1 entry couldn't be read\n",
      stdout: """
        Surveyed 3 files in 3 folders.

        No branch is worth sending.

        No branch that holds one of these is sent:
        WHY                              PATH
        unreadable: access is denied     lab/a/secret
        dated in the future: 2027-03-04  lab/b/soon

        """,
    }
  })
}

test "a survey that can't start exits with 2" with scenarios {
  with_lab([("x", 1, 1)], () => {
    write_file("bad", `{"months": 0}`)
    for (arguments, message) in [
      ("-t x lab", `"x": no such file or folder`),
      ("-t bad lab", `bad: "months": must be 1 to 1200`),
      ("-t terms x", `"x": no such file or folder`),
      ("-t terms lab/x", `"lab/x": it isn't a folder`),
    ] {
      expect run_command(arguments)
        == CommandResult { exit_code: 2, stderr: "coldsurvey: {message}\n" }
    }

    expect run_command("lab").exit_code == 2
  })
}

test "a reader that goes away ends the tool with 141" with scenarios {
  with_lab([("x", 1, 1)], () => {
    process = start_command("-t terms lab")
    process.close_output()
    expect process.wait_for_exit(1m) == 141
  })
}

test "a plan for a later day has that day's odds, and the files' true dates" with scenarios {
  with_lab([("a/x", 5, 900), ("b/x", 10, 1), ("c/x", 5, 900), ("c/n", 0, 0), ("d/n", 0, 0)], () => {
    expect survey("--on 2027-06-08") == CommandResult {
      stdout: """
        Surveyed 5 files in 5 folders.
        Planned for 2027-06-08.

        Send 2 bundles, to save 47.44 over 1 month:
        SAVES    FREES   STORES  FILES  ODDS  LAST ACTIVE  BRANCH
        33.96  41.0 kB  41.0 kB      1   0.5  2027-02-28   lab/b
        13.48  20.5 kB  20.5 kB      1   0.5  2024-09-12   lab/a

        Each of these branches could go whole, and save more, but for one recent file:
        GAINS    FREES  FILE'S DATE  BRANCH  FILE
        13.48  20.5 kB  2027-03-01   lab/c   lab/c/n

        """,
    }

    expect survey("--on 2027-06-08 --show paths0") == CommandResult { stdout: "lab/a\0lab/b\0" }
    expect survey("--on 2027-06-09 --show decisions") == CommandResult {
      stdout: """
        SAVES  IF WHOLE  DECISION  LAST ACTIVE  BRANCH
        74.92     74.92  send      2027-03-01   lab

        """,
    }
  })
}

test "the hour at which a file was changed makes no difference to its age" with scenarios {
  with_lab([("x", 5, 0)], () => {
    write_terms(Prices { ..lab_prices(), bands: [(10, 500_000), (1000, 100_000)] })
    _ = tasks.sleep(24h)
    set_date("lab/x", moment("2027-03-01T{each("00:00:00", "12:00:00", "23:59:59.999999")}Z"))
    expect survey("--on 2027-03-10 --show paths0") == CommandResult {}
    expect survey("--on 2027-03-11 --show paths0") == CommandResult { stdout: "lab\0" }
  })
}

test "a plan can be for today, and then counts to the end of it" with scenarios {
  with_lab([("x", 5, 0)], () => {
    set_date("lab/x", moment("2026-11-21T23:59:59Z"))
    expect survey("--show paths0") == CommandResult {}
    expect survey("--on 2027-03-01 --show paths0") == CommandResult { stdout: "lab\0" }
    expect survey("--on 2027-03-01").stdout.lines()[1] == "Planned for 2027-03-01."
    expect survey("--on 2090-01-01 --on 2027-03-01") == survey("--on 2027-03-01")
  })
}

test "a day that's past, or isn't real, is refused" with scenarios {
  with_lab([("x", 5, 2000)], () => {
    expect survey("--on 2027-02-28") == CommandResult {
      exit_code: 2,
      stderr: "coldsurvey: --on can't be before today, which is 2027-03-01 in UTC\n",
    }

    for day in [
      "2020-01-01",
      "2090-02-30",
      "2100-02-29",
      "2090-1-1",
      "20900101",
      "12090-01-01",
      "2090-01-01T00:00:00Z",
      "'2090-01-01 '",
      "tomorrow",
      "''",
      "",
    ] {
      result = survey("--on {day}")
      expect result.exit_code == 2 and result.stdout == "" and result.stderr.contains("--on")
    }
  })
}

test "a keep is in force up to the planned day, and costs what it would then" with scenarios {
  with_lab([("a/x", 5, 1), ("b/x", 10, 1)], () => {
    lines = "keep 2090-01-01 lab/a\nkeep 2089-12-31 lab/b\nkeep 2089-12-31 lab/gone\n"
    expect answered(lines, "--on 2090-01-01 --show paths0") == CommandResult { stdout: "lab/b\0" }
    expect answered(lines, "--on 2090-01-01").stdout.ends_with("""
      LINE  COSTS  ANSWER           STATE     PATH
         1  20.48  keep 2090-01-01  in force  lab/a
         2      -  keep 2089-12-31  lapsed    lab/b
         3      -  keep 2089-12-31  lapsed    lab/gone

      """)
  })
}

test "a folder can be finished on the planned day, but no later" with scenarios {
  with_lab([("a/x", 5, 0), ("b/x", 5, 0)], () => {
    expect answered("finished 2027-03-05 lab/a\n", "--on 2027-03-05 --show paths0")
      == CommandResult { stdout: "lab/a\0" }
    expect answered("keep always lab/b\nfinished 2027-03-06 lab/a\n", "--on 2027-03-05")
      == CommandResult {
        exit_code: 2,
        stderr: "coldsurvey: line 2 of the answers: "
          + "the day that it was finished is after the day given to --on\n",
      }
  })
}

test "a date that hasn't come yet holds its branch back, whatever day is planned" with scenarios {
  with_lab([("a/x", 5, 2000), ("b/x", 5, 2000), ("b/soon", 1, -1)], () => {
    (lines, day) = (each("\n", "finished 2027-03-02 lab\n"), each("2027-03-02", "9999-12-31"))
    expect answered(lines, "--on {day} --show paths0") == CommandResult { stdout: "lab/a\0" }
    expect answered(lines, "--on {day}").stdout
      .ends_with("dated in the future: 2027-03-02  lab/b/soon\n")
  })
}

// The owner's cases have two new files.
fn with_new_files(prices: Prices, scene: fn()) {
  with_lab([("a/x", 1, 0), ("b/y", 1, 0)], () => {
    write_terms(prices)
    scene()
  })
}

test "new files are dormant decades from now, if the terms allow" with scenarios {
  with_new_files(owners_prices(365), () => {
    expect survey("--on 2090-01-01 --show paths0") == CommandResult { stdout: "lab\0" }
  })
}

test "and not if they ask for centuries" with scenarios {
  with_new_files(owners_prices(100_000), () => {
    expect survey("--on 2090-01-01") == CommandResult {
      stdout: """
        Surveyed 2 files in 3 folders.
        Planned for 2090-01-01.

        No branch is worth sending.

        """,
    }
  })
}

test "a keep's cost goes by the odds that its branch would have on the planned day" with scenarios {
  prices = Prices {
    ..owners_prices(0),
    recall: 100 * million,
    bands: [(365, 500_000), (100_000, 100_000)],
  }

  with_new_files(prices, () => {
    expect answered("keep always lab\nkeep 2399-12-31 lab/gone\n", "--on 2400-01-01")
      == CommandResult {
        stdout: """
          Surveyed 2 files in 3 folders.
          Planned for 2400-01-01.

          No branch is worth sending.

          The owners' answers:
          LINE   COSTS  ANSWER           STATE     PATH
             1  284.91  keep always      in force  lab
             2       -  keep 2399-12-31  lapsed    lab/gone

          """,
      }

    expect answered("keep 2090-01-01 lab\nfinished 2090-01-01 lab/a\n", "--on 2090-01-01")
      == CommandResult {
        stdout: """
          Surveyed 2 files in 3 folders.
          Planned for 2090-01-01.

          No branch is worth sending.

          The owners' answers:
          LINE   COSTS  ANSWER               STATE     PATH
             1  244.91  keep 2090-01-01      in force  lab
             2       -  finished 2090-01-01  in force  lab/a

          """,
      }
  })
}

fn check_summary(seen: Seen, has_day: Bool, report: Str) {
  var sections = report.split_text("\n\n").map(section => lines_of(section))
  expect sections.remove(0) == expected.heading_lines(seen.world, has_day)
  expect sections.remove(0) == expected.bundle_lines(seen.world)

  lone_files = expected.lone_file_lines(seen)
  if lone_files.size > 0 { expect sections.remove(0)[2..] == lone_files }

  if seen.answers.size > 0 {
    expect sections.remove(0)[2..] == expected.answer_lines(seen)
  }

  if seen.troubles.size > 0 {
    expect sections.remove(0)[2..].sorted() == expected.trouble_lines(seen)
  }

  expect sections.is_empty()
}

fn compare_with_model(seed: Int, has_answers: Bool = false, has_day: Bool = false) {
  lab = random_lab(seed, has_answers, has_day)
  seen = lab.seen()
  scenarios.run(main, autostart: false, () => {
    lab.write()
    runs = Show.all.map(show => run_command("{lab.arguments()} --show {show.name}"))
    refusals = expected.refusals(seen)
    if refusals != "" {
      expect runs.all(run => run == CommandResult { exit_code: 2, stderr: refusals })
      return
    }

    [summary, decisions, paths] = runs else panic("each way to show a plan is checked below")
    check_summary(seen, has_day, summary.stdout)
    expect lines_of(decisions.stdout) == expected.decision_lines(seen.world)
    expect paths.stdout
      == seen.world.bundles().map(bundle => expected.shown(bundle) + "\0").join("")

    denied = seen.troubles.count(trouble => trouble.1 is :denied)
    complaint = "coldsurvey: {denied.with_noun("entry", "entries")} couldn't be read\n"
    for run in runs {
      expect (run.exit_code, run.stderr) == if denied > 0 { (1, complaint) } else { (0, "") }
    }
  })
}

const disk_count = 500

test "500 random disks agree with the model" with scenarios {
  compare_with_model(each(0..disk_count))
}

test "those disks have enough of everything for that to mean something" {
  all_seen = List.filled_by(disk_count, seed => random_lab(seed).seen())
  sending = all_seen.filter(seen => seen.world.bundles().size > 0)
  expect sending.count(seen => seen.world.bundles().size > 1) > 20
  expect sending.count(seen => seen.world.lone_files().size > 0) > 20
  expect sending.count(seen => seen.troubles.any(trouble => trouble.1 is :denied)) > 20
  expect sending.count(seen => seen.troubles.any(trouble => trouble.1 is :future(_))) > 20
  expect sending.count(seen => seen.troubles.any(trouble => trouble.1 is :mount)) > 10
  expect sending.count(seen => seen.world.after_sending(seen.world.bundles()).1 > 0) > 20
}

test "any other disk agrees with the model" (seed: u32) with scenarios { compare_with_model(seed) }

test "so do those 500 with random answers" with scenarios {
  compare_with_model(each(0..disk_count), has_answers: true)
}

test "those answers have enough of everything too" {
  all_seen = List.filled_by(disk_count, seed => random_lab(seed, has_answers: true).seen())
  accepted = all_seen.filter(seen => expected.refusals(seen) == "")
  expect all_seen.size - accepted.size > 20
  for state in ["in force", "lapsed", "not found", "newer work"] {
    expect accepted.count(seen => seen.answers.any(said => expected.state(seen, said) == state))
      > 20
  }

  worlds = accepted.map(seen => seen.world)
  expect worlds.count(world => world.kept.any(folder => world.cost(folder) > 0)) > 20
  expect worlds.count(world => world.kept.any(folder => not world.folders.has(folder))) > 20
  expect worlds.count(world => world.bundles() != model.World { ..world, finished: [] }.bundles())
    > 20
}

test "and so does any other disk with answers" (seed: u32) with scenarios {
  compare_with_model(seed, has_answers: true)
}

test "so do 500 that are planned for a random day" with scenarios {
  compare_with_model(each(0..disk_count), has_answers: each(false, true), has_day: true)
}

test "those days make enough of a difference" {
  all_seen =
    List.filled_by(disk_count, seed => random_lab(seed, has_answers: true, has_day: true).seen())
  expect all_seen.count(seen => {
    seen.world.bundles() != model.World { ..seen.world, days_ahead: 0 }.bundles()
  }) > 20

  expect all_seen.count(seen => seen.answers.any(said => {
    said.is_keeping(model.World { ..seen.world, days_ahead: 0 }) and not said.is_keeping(seen.world)
  })) > 20

  expect all_seen.count(seen => seen.troubles.any(trouble => {
    trouble.1 is :future(idle_days) and idle_days + seen.world.days_ahead >= 0
  })) > 20
}

test "and so does any other disk on any such day" (seed: u32, has_answers: Bool) with scenarios {
  compare_with_model(seed, has_answers, has_day: true)
}

test "a plan for a later day is the one that waiting for it gives" with scenarios {
  lab = random_lab(each(0..disk_count), has_answers: true, has_day: true)

  // Waiting makes a date from the future look right, so those are left to the model.
  if lab.seen().troubles.any(trouble => trouble.1 is :future(-1)) { return }

  scenarios.run(main, autostart: false, () => {
    lab.write()
    day = lab.planned_day() else panic("it has a day")
    planned = Show.all.map(show => run_command("{lab.arguments()} --show {show.name}"))
    plain = lab.arguments().replace(" --on {day}", "")
    evening = time.parse("{day}T23:59:00Z") else panic("it's a real time")
    _ = tasks.sleep(evening - Clock.now())

    expect Show.all.map(show => run_command("{plain} --show {show.name}"))
      == planned.map(run => CommandResult {
        ..run,
        stdout: run.stdout.replace("Planned for {day}.\n", ""),
      })
  })
}

// Surveys lab, and makes the change just before the survey's `operation`th file operation. Returns
// none if it didn't have that many.
fn survey_during(operation: Int, options: Str, change: fn()) -> CommandResult? {
  (result, changed) = sim.pause_at_file_operation(
    operation,
    1m,
    () => survey(options),
    _ => {
      change()
      true
    },
  )

  if changed is none { none } else { result }
}

const most_operations = 120

// Makes the change at each point of a survey in turn, and checks the summary.
fn whenever(files: [(Str, Int, Int)], change: fn(), is_right: fn(Str) -> Bool) {
  operation = each(1..=most_operations)
  with_lab(files, () => {
    result = survey_during(operation, "", change) else return
    expect operation < most_operations  // So no operation is left out.
    expect is_right(result.stdout)
  })
}

fn sends_all(summary: Str) -> Bool {
  summary.lines().any(line => line.ends_with("  lab") and line.contains("  0.1  "))
}

test "a folder that's renamed during the survey doesn't hide its recent file" with scenarios {
  whenever(
    [("a/x", 5, 2000), ("work/new", 1, 1)],
    () => io.rename("lab/work", "lab/work2"),
    summary => not sends_all(summary),
  )
}

test "nor does a folder that takes a file's place" with scenarios {
  whenever(
    [("a/x", 5, 2000), ("work", 1, 1)],
    () => {
      io.remove("lab/work")
      write_file("lab/work/new", "")
    },
    summary => not sends_all(summary),
  )
}

test "nor does moving it over an old file of the same size" with scenarios {
  whenever(
    [("a/x", 5, 2000), ("z/x", 5, 1)],
    () => io.rename("lab/z/x", "lab/a/x"),
    summary => not sends_all(summary),
  )
}

test "a folder that's moved during the survey isn't counted twice" with scenarios {
  whenever(
    [("a/moved/x", 10, 2000), ("z/y", 1, 2000)],
    () => io.rename("lab/a/moved", "lab/z/moved"),
    summary => not summary.contains("86.0 kB"),
  )
}

// Names are few, so that a move often replaces something, or two folders look alike.
fn random_path(edit rng: random.Rng, depth: Int) -> Text {
  List.filled_by(depth, _ => ["a", "b", "c"][rng.below(3)]).join("/")
}

// Writes files of many sizes below lab, of which some are recent or are also linked elsewhere.
fn write_random_files(edit rng: random.Rng) {
  io.make_folders("elsewhere")
  for number in 0..2 + rng.below(5) {
    name = "lab/{random_path(edit rng, 1 + rng.below(2))}/{["x", "y"][rng.below(2)]}"
    write_blocks(name, 1 + rng.below(9), if rng.below(5) == 0 { 1 } else { 2000 })
    if rng.below(5) == 0 {
      file_details.make_hard_link(system.any_path(name), "elsewhere/{number}")
    }
  }
}

// Moves, swaps, removes or replaces some file or folder below lab.
fn change_at_random(seed: Int) {
  var rng = random.new(seed)
  entries = io.walk("lab", _ => true)
  [one, other] = List.filled_by(2, _ => entries[rng.below(entries.size)]) else panic("it has two")
  {
    match rng.below(6) {
      0 => io.rename(one.path, system.any_path("lab/{random_path(edit rng, 1 + rng.below(3))}"))
      1 => io.rename(one.path, system.any_path("lab/{other.name}/moved"))
      2 => io.rename(one.path, other.path)
      3 => { _ = io.swap(one.path, other.path) }
      4 => io.remove_tree(one.path)
      else => {
        io.remove_tree(one.path)
        write_file("lab/{one.name}{["", "/x"][rng.below(2)]}", "")
      }
    }
  } catch io.Error(_) {
    // The disk refuses some of these, such as moving a folder into itself.
  }
}

// What each branch would save, and the whole plan, on a disk that's holding still.
data Truth { savings: Map<Text, Int>, total: Int }

fn truth() -> Truth {
  tree = scan.read_tree("lab", "lab")
  chosen = plan.make(tree, terms.parse(lab_prices().json()), Clock.now())
  var savings = Map<Text, Int>()
  for folder, standing in chosen.standings {
    if standing is :quoted(quote) { savings[tree.path(folder)] = Int(quote.saving) }
  }

  Truth { savings, total: Int(chosen.saving_within(0)) }
}

fn cents_in(money: Str) -> Int? { money.replace(".", "").to_int() }

// Returns the path and the saving of each bundle in a report of decisions.
fn bundles_in(decisions: Str) -> List<(Text, Int)> {
  var bundles = List<(Text, Int)>()
  for line in decisions.lines() {
    [money, _, "send", _, path] = line.words().list() else continue
    bundles.push((path, cents_in(money) else panic("it's money")))
  }

  bundles
}

fn check_changing_disk(seed: Int) {
  var rng = random.new(seed)
  with_lab([], () => {
    write_random_files(edit rng)
    before = truth()
    operation = 1 + rng.below(most_operations)
    result = survey_during(operation, "--show decisions", () => change_at_random(seed)) else return
    after = truth()

    expect result.exit_code is 0 | 1
    bundles = bundles_in(result.stdout)
    for (path, cents) in bundles {
      expect [before, after].any(disk => disk.savings.get(path) is some(real) and cents <= real)
    }

    expect bundles.sum(bundle => bundle.1) <= max(before.total, after.total)
  })
}

test "a disk that changes is promised only what was true before or after" with scenarios {
  check_changing_disk(each(0..1500))
}

test "and so is any other" (seed: u32) with scenarios { check_changing_disk(seed) }

// Returns the paths in a summary's rows of "changed during the survey".
fn changed_in(summary: Str) -> List<Text> {
  summary.lines()
    .filter_map(line => copy (try line.strip_prefix("changed during the survey")).trim())
}

// Returns the inode of each folder below lab, by its path.
fn folder_inodes() -> Map<Text, Int> {
  var inodes = Map<Text, Int>()
  for entry in io.walk("lab", _ => true) {
    details = file_details.metadata(entry.path, false) else panic("it was just listed")
    if details.kind is :folder { inodes["lab/{entry.name}"] = details.inode }
  }

  inodes
}

fn check_rows_of_change(operation: Int, change: fn()) {
  before = folder_inodes()
  result = survey_during(operation, "", change) else return
  after = folder_inodes()
  for folder, inode in before {
    if after.get(folder) == inode { continue }
    expect changed_in(result.stdout).filter(path => path.starts_with("{folder}/")) == []
  }
}

fn check_rows_of_random_change(seed: Int) {
  var rng = random.new(seed)
  with_lab([], () => {
    write_random_files(edit rng)
    check_rows_of_change(1 + rng.below(most_operations), () => change_at_random(seed))
  })
}

test "no folder beneath one that has moved or gone is listed as changed" with scenarios {
  check_rows_of_random_change(each(0..1000))
}

test "nor is it on any other disk" (seed: u32) with scenarios { check_rows_of_random_change(seed) }

type Departure = renamed | removed | replaced | swapped

test "nor at whatever point it leaves, and whatever takes its place" with scenarios {
  (departure, operation) = (each(Departure.all), each(1..=most_operations))
  with_lab([("a/b/x", 1, 2000), ("a/c/x", 2, 2000), ("z/b/x", 3, 2000)], () => {
    check_rows_of_change(operation, () => match departure {
      :renamed => io.rename("lab/a", "lab/e")
      :removed => io.remove_tree("lab/a")
      :replaced => {
        io.rename("lab/a", "lab/e")
        io.make_folders("lab/a/b/new")
      }
      :swapped => { _ = io.swap("lab/a", "lab/z") }
    })
  })
}

// The second listing treats each of these differently. The keep is of `folder` and then `below`.
table Kept | folder: Str      | below: Str {
  plain    | "lab/m/k"        | ""
  future   | "lab/m/k"        | ""
  litter   | "lab/m/@eaDir"   | ""
  inside   | "lab/m/@eaDir/k" | ""
  unlisted | "lab/m/k"        | ""
  unseen   | "lab/m/k"        | "/sub"
}

fn Kept.path(self) -> Path { system.any_path(@folder) }

// Makes the folder, always with the same names, sizes and files' dates.
fn Kept.make(self) {
  file = "{@folder}/sub/x"
  write_file(file, "12345")
  set_date(file, moment("{if self is :future { 2090 } else { 2020 }}-01-01T00:00:00Z"))
  if self is :unlisted | :unseen { file_details.chmod(@path(), 0o300) }
}

const most_operations_with_keep = 190

// Passes a survey's options to the scene, and each point of that survey in turn.
fn with_kept(kept: Kept, scene: fn(Str, Int)) {
  operation = each(1..=most_operations_with_keep)
  with_lab([("a/x", 2, 2000), ("z/x", 3, 2000)], () => {
    kept.make()
    write_file("answers", "keep always {kept.folder}{kept.below}\n")
    _ = tasks.sleep(1s)
    scene("--answers answers", operation)
  })
}

type Exit = moved_back | moved_ahead | carried | removed | copied | shut_out | parent_copied

fn Exit.happen_to(self, kept: Kept) {
  if self is :removed {
    file_details.chmod(kept.path(), 0o700)
    io.remove_tree(kept.path())
  } else if self is :carried | :parent_copied {
    io.rename("lab/m", "lab/z/moved")
  } else {
    io.rename(
      kept.path(),
      system.any_path(if self is :moved_back { "lab/a/moved" } else { "lab/z/moved" }),
    )
  }

  if self is :copied | :shut_out | :parent_copied { kept.make() }
  if self is :shut_out { file_details.chmod(kept.path(), 0) }
}

test "a keep is refused if its folder leaves at any point of the survey" with scenarios {
  (kept, exit) = (each(Kept.all), each(Exit.all))
  with_kept(kept, (options, operation) => {
    before = survey(options)
    result = survey_during(operation, options, () => {
      exit.happen_to(kept)

      // These change the first folder to be listed and the last. So a report can only be that of a
      // still disk if the change came before both listings, or after them.
      for name in ["lab/late", "lab/z/late"] { write_file(name, "") }
    }) else return

    expect operation < most_operations_with_keep  // So no operation is left out.

    path = "{kept.folder}{kept.below}"
    refusals = [
      "the folder to keep at {path} moved or went during the survey",
      "the survey found no folder to keep at {path}",  // It left before the walk got there.
    ].map(why => CommandResult {
      exit_code: 2,
      stderr: "coldsurvey: line 1 of the answers: {why}\n",
    })

    expect refusals.has(result) or result == before or result == survey(options)
  })
}

type Stir = filled | emptied | shut | parent_shut | parent_filled | neighbor_moved

test "but not for any change that leaves its folder in place" with scenarios {
  (kept, stir) = (each(Kept.plain, Kept.litter, Kept.unlisted), each(Stir.all))
  with_kept(kept, (options, operation) => {
    result = survey_during(operation, options, () => match stir {
      :filled => write_file("{kept.folder}/new/x", "")
      :emptied => io.rename(system.any_path("{kept.folder}/sub"), "lab/z/sub")
      :shut => file_details.chmod(kept.path(), 0)
      :parent_shut => file_details.chmod("lab/m", 0)
      :parent_filled => write_file("lab/m/new", "")
      :neighbor_moved => io.rename("lab/a", "lab/z/a")
    }) else return

    expect result.exit_code is 0 | 1 and result.stdout.contains("keep always  in force")
  })
}

// At this depth the walk closes the folders near the top, and gives up on one that has changed.
test "nor for a change above a very deep folder" with scenarios {
  operation = 1 + 20 * each(0..60)
  with_lab([("m/k/{"d/".repeat(80)}x", 1, 2000)], () => {
    write_file("answers", "keep always lab/m/k\n")
    _ = tasks.sleep(1s)
    result =
      survey_during(operation, "--answers answers", () => write_file("lab/m/new", "")) else return
    expect result.exit_code is 0 | 1 and result.stdout.contains("keep always  in force")
  })
}

test "nor is a lapsed keep, or a finished folder, that leaves" with scenarios {
  with_kept(:plain, (options, operation) => {
    write_file("answers", "keep 2027-03-01 lab/m/k\nfinished 2027-03-01 lab/m/k\n")
    result = survey_during(operation, "{options} --on 2027-03-02", () => {
      Exit.moved_ahead.happen_to(:plain)
    }) else return

    expect result.exit_code is 0 | 1 and result.stdout.contains("  lapsed  ")
  })
}

test "two like folders that trade places still free nothing that's linked outside" with scenarios {
  operation = each(1..=most_operations)
  with_lab([("a/x", 5, 2000), ("z/x", 5, 2000)], () => {
    file_details.make_hard_link("lab/a/x", "one")
    file_details.make_hard_link("lab/z/x", "other")
    result =
      survey_during(operation, "--show paths0", () => { _ = io.swap("lab/a", "lab/z") }) else return
    expect result.stdout == ""
  })
}

test "browsing during the survey holds nothing back" with scenarios {
  whenever(
    [("a/x", 5, 2000), ("b/c/y", 5, 2000)],
    () => {
      for name in [".DS_Store", "a/Thumbs.db", "b/c/._y", "b/@eaDir/c/small.jpg"] {
        write_file("lab/{name}", "")
      }
    },
    summary => sends_all(summary) and not summary.contains("WHY"),
  )
}

test "a change holds back only the folders that it touched, and lists where it was" with scenarios {
  with_lab([("a/b/c/x", 5, 2000), ("a/d/x", 5, 2000), ("z/x", 5, 2000)], () => {
    result = survey_during(45, "", () => io.rename("lab/a/b", "lab/a/e"))
    expect result == CommandResult {
      stdout: """
        Surveyed 3 files in 6 folders.

        Send 2 bundles, to save 34.96 over 1 month:
        SAVES    FREES   STORES  FILES  ODDS  LAST ACTIVE  BRANCH
        17.48  20.5 kB  20.5 kB      1   0.1  2021-09-08   lab/a/d
        17.48  20.5 kB  20.5 kB      1   0.1  2021-09-08   lab/z

        No branch that holds one of these is sent:
        WHY                        PATH
        changed during the survey  lab/a
        changed during the survey  lab/a/b

        """,
    }
  })
}

test "a file that's being written during the survey is still a lone recent file" with scenarios {
  whenever(
    [("x", 5, 2000), ("log", 1, 1)],
    () => file_details.append("lab/log", "more", 0o644),
    summary => summary.ends_with("  lab/log\n") and not summary.contains("WHY"),
  )
}

type Save = appended | truncated | touched | postdated | linked_outside

test "whatever is done to a file before the survey has it open is in the report" with scenarios {
  (path, save) = (each("lab/a/x", "lab/a/b/y", "lab/z"), each(Save.all))
  (file, operation) = (system.any_path(path), each(1..=most_operations))
  with_lab([("a/x", 5, 2000), ("a/b/y", 5, 2000), ("z", 5, 2000)], () => {
    // If taking its permission away at this point is noticed, the file isn't open yet.
    locked = survey_during(operation, "", () => file_details.chmod(file, 0)) else return
    expect operation < most_operations  // So no operation is left out.
    if locked.exit_code == 0 { return }

    file_details.chmod(file, 0o644)
    during = survey_during(operation, "", () => match save {
      :appended => file_details.append(file, "more", 0o644)
      :truncated => io.open_to_write(file).resize(0)
      :touched => set_date(path, moment("2027-02-28T00:00:00Z"))
      :postdated => set_date(path, moment("2090-01-01T00:00:00Z"))
      :linked_outside => file_details.make_hard_link(file, "elsewhere")
    })

    expect during == survey()
  })
}

test "a survey that outlasts the planned day still keeps to it" with scenarios {
  with_lab([("a/x", 5, 2000), ("b/x", 5, 2000), ("c/x", 5, 2000)], () => {
    _ = tasks.sleep(plan.last_second(time.date(Clock.now())) - Clock.now() - 1s)
    write_file("answers", "keep 2027-03-01 lab/a\nfinished 2027-03-01 lab\n")
    result = survey_during(12, "--on 2027-03-01 --answers answers --show paths0", () => {
      _ = tasks.sleep(10s)
      file_details.append("lab/c/x", "more", 0o644)
    })

    expect result == CommandResult { stdout: "lab/b\0" }
  })
}

// Gives lab a recent file with up to four names, which can be litter or be outside it.
fn write_recent_file(edit rng: random.Rng, name: Str) {
  source = system.any_path("elsewhere/{name}")
  io.save(source, List.filled(4096 * rng.below(3), u8(1)))
  set_age("elsewhere/{name}", [1, 200][rng.below(2)])
  for number in 0..1 + rng.below(4) {
    folder = "lab/{random_path(edit rng, 1 + rng.below(2))}"
    io.make_folders(system.any_path(folder))
    prefix = if rng.below(4) == 0 { "._" } else { "" }
    file_details.make_hard_link(source, system.any_path("{folder}/{prefix}{name}{number}"))
  }

  if rng.below(4) > 0 { io.remove(source) }
}

data Advice { gain: Int, branch: Text, paths: List<Text> }

fn advice_in(summary: Str) -> List<Advice> {
  section = summary.cut_text("FILE\n").1 else return []
  var rows = List<Advice>()
  for line in section.lines() {
    match line.words().list() {
      [path] => rows[rows.size - 1].paths.push(path)
      [gain, _, _, _, branch, path] => {
        rows.push(Advice { gain: cents_in(gain) else panic("it's money"), branch, paths: [path] })
      }
      else => panic("a line has a whole row, or just a name")
    }
  }

  rows
}

// Returns what a survey of just this branch saves, and what it would by sending it whole.
fn savings_of(branch: Str) -> (Int, Int?) {
  row = run_command("-t terms {branch} --show decisions").stdout.lines()[1].words().list()
  (cents_in(row[0]) else panic("it's money"), cents_in(row[1]))
}

fn follow_advice(seed: Int) {
  var rng = random.new(seed)
  with_lab([], () => {
    write_random_files(edit rng)
    for number in 0..1 + rng.below(2) { write_recent_file(edit rng, "n{number}-") }
    for row in advice_in(survey().stdout) {
      (planned, _) = savings_of(row.branch)
      for i, path in row.paths { io.rename(system.any_path(path), "elsewhere/moved{i}") }
      expect savings_of(row.branch).1 is some(whole) and whole >= planned + row.gain
      for i, path in row.paths { io.rename("elsewhere/moved{i}", system.any_path(path)) }
    }
  })
}

test "moving out the names in a row gains what the row says" with scenarios {
  follow_advice(each(0..300))
}

test "and so it does on any other disk" (seed: u32) with scenarios { follow_advice(seed) }
