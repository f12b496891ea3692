// What a survey promises of a disk that changes while it runs.
import file_details
import io
import random
import system
import server/scenarios { CommandResult, write_file }
import ../dates { moment, set_date }
import ../plan
import ../scan
import ../terms
import ./lab { cents_in, lab_prices, most_operations, survey, survey_during, with_lab }
import ./random_files { change_at_random, write_random_files }

// Makes the change at each point of a survey in turn, and checks the summary.
fn whenever(files: [(Str, Int, Int)], change: fn(), is_right: fn(Str) -> Bool) {
  operation = each(1..=most_operations)
  with_lab(files, () => {
    result = survey_during(operation, "", change) else return
    expect operation < most_operations  // So no operation is left out.
    expect is_right(result.stdout)
  })
}

fn sends_all(summary: Str) -> Bool {
  summary.lines().any(line => line.ends_with("  lab") and line.contains("  0.1  "))
}

test "a folder that's renamed during the survey doesn't hide its recent file" with scenarios {
  whenever(
    [("a/x", 5, 2000), ("work/new", 1, 1)],
    () => io.rename("lab/work", "lab/work2"),
    summary => not sends_all(summary),
  )
}

test "a folder that takes a file's place during the survey doesn't hide its recent file"
    with scenarios {
  whenever(
    [("a/x", 5, 2000), ("work", 1, 1)],
    () => {
      io.remove("lab/work")
      write_file("lab/work/new", "")
    },
    summary => not sends_all(summary),
  )
}

test "a recent file isn't hidden by moving it over an old one of the same size" with scenarios {
  whenever(
    [("a/x", 5, 2000), ("z/x", 5, 1)],
    () => io.rename("lab/z/x", "lab/a/x"),
    summary => not sends_all(summary),
  )
}

test "a folder that's moved during the survey isn't counted twice" with scenarios {
  whenever(
    [("a/moved/x", 10, 2000), ("z/y", 1, 2000)],
    () => io.rename("lab/a/moved", "lab/z/moved"),
    summary => not summary.contains("86.0 kB"),
  )
}

test "two like folders that trade places still free nothing that's linked outside" with scenarios {
  operation = each(1..=most_operations)
  with_lab([("a/x", 5, 2000), ("z/x", 5, 2000)], () => {
    file_details.make_hard_link("lab/a/x", "one")
    file_details.make_hard_link("lab/z/x", "other")
    result =
      survey_during(operation, "--show paths0", () => { _ = io.swap("lab/a", "lab/z") }) else return
    expect result.stdout == ""
  })
}

test "browsing during the survey holds nothing back" with scenarios {
  whenever(
    [("a/x", 5, 2000), ("b/c/y", 5, 2000)],
    () => {
      for name in [".DS_Store", "a/Thumbs.db", "b/c/._y", "b/@eaDir/c/small.jpg"] {
        write_file("lab/{name}", "")
      }
    },
    summary => sends_all(summary) and not summary.contains("WHY"),
  )
}

// Whether a survey has opened this file by that operation. If it hasn't, it notices that the file's
// permission is taken away.
fn has_opened(path: Path, operation: Int) -> Bool {
  locked = survey_during(operation, "", () => file_details.chmod(path, 0)) else return true
  expect operation < most_operations  // So no operation is left out.
  file_details.chmod(path, 0o644)
  locked.exit_code == 0
}

test "a change holds back only the folders that it touched, and lists where it was" with scenarios {
  with_lab([("a/b/c/x", 5, 2000), ("a/d/x", 5, 2000), ("z/x", 5, 2000)], () => {
    // By then the first walk has opened all the files in lab/a, but not the one in lab/z.
    operation = 45
    expect has_opened("lab/a/d/x", operation) and not has_opened("lab/z/x", operation)

    result = survey_during(operation, "", () => io.rename("lab/a/b", "lab/a/e"))
    expect result == CommandResult {
      stdout: """
        Surveyed 3 files in 6 folders.

        Send 2 bundles, to save 34.96 over 1 month:
        SAVES    FREES   STORES  FILES  ODDS  LAST ACTIVE  BRANCH
        17.48  20.5 kB  20.5 kB      1   0.1  2021-09-08   lab/a/d
        17.48  20.5 kB  20.5 kB      1   0.1  2021-09-08   lab/z

        No branch that holds one of these is sent:
        WHY                        PATH
        changed during the survey  lab/a
        changed during the survey  lab/a/b

        """,
    }
  })
}

test "a file that's being written during the survey is still a lone recent file" with scenarios {
  whenever(
    [("x", 5, 2000), ("log", 1, 1)],
    () => file_details.append("lab/log", "more", 0o644),
    summary => summary.ends_with("  lab/log\n") and not summary.contains("WHY"),
  )
}

type Save = appended | truncated | touched | postdated | linked_outside

test "whatever is done to a file before the survey has it open is in the report" with scenarios {
  (path, save) = (each("lab/a/x", "lab/a/b/y", "lab/z"), each(Save.all))
  (file, operation) = (system.any_path(path), each(1..=most_operations))
  with_lab([("a/x", 5, 2000), ("a/b/y", 5, 2000), ("z", 5, 2000)], () => {
    if has_opened(file, operation) { return }

    during = survey_during(operation, "", () => match save {
      :appended => file_details.append(file, "more", 0o644)
      :truncated => io.open_to_write(file).resize(0)
      :touched => set_date(path, moment("2027-02-28T00:00:00Z"))
      :postdated => set_date(path, moment("2090-01-01T00:00:00Z"))
      :linked_outside => file_details.make_hard_link(file, "elsewhere")
    })

    expect during == survey()
  })
}

// What each branch would save, and the whole plan, on a disk that's holding still.
data Truth { savings: Map<Text, Int>, total: Int }

fn truth() -> Truth {
  tree = scan.walk("lab", "lab").tree
  chosen = plan.make(tree, terms.parse(lab_prices().json()), Clock.now())
  var savings = Map<Text, Int>()
  for folder, standing in chosen.standings {
    if standing is :quoted(quote) { savings[tree.path(folder)] = Int(quote.saving) }
  }

  Truth { savings, total: Int(chosen.saving_within(0)) }
}

// Returns the path and the saving of each bundle in a report of decisions.
fn bundles_in(decisions: Str) -> List<(Text, Int)> {
  var bundles = List<(Text, Int)>()
  for line in decisions.lines() {
    [money, _, "send", _, path] = line.words().list() else continue
    bundles.push((path, cents_in(money) else panic("it's money")))
  }

  bundles
}

fn check_changing_disk(seed: Int) {
  var rng = random.new(seed)
  with_lab([], () => {
    write_random_files(edit rng)
    before = truth()
    operation = 1 + rng.below(most_operations)
    result = survey_during(operation, "--show decisions", () => change_at_random(seed)) else return
    after = truth()

    expect result.exit_code is 0 | 1
    bundles = bundles_in(result.stdout)
    for (path, cents) in bundles {
      expect [before, after].any(disk => disk.savings.get(path) is some(real) and cents <= real)
    }

    expect bundles.sum(bundle => bundle.1) <= max(before.total, after.total)
  })
}

test "1,500 disks that change are promised only what was true before or after" with scenarios {
  check_changing_disk(each(0..1500))
}

test "any disk that changes is promised only what was true before or after" (seed: u32)
    with scenarios {
  check_changing_disk(seed)
}
