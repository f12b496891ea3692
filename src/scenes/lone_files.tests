// The summary's table of lone recent files.
import file_details
import io
import random
import system
import server/scenarios { CommandResult, run_command, write_file }
import ../dates { moment, set_age, set_date }
import ../spelling
import ./lab { answered, cents_in, survey, with_lab, write_blocks }
import ./random_files { random_path, write_random_files }

test "a hard-linked recent file gets one row, with all its names in the branch" with scenarios {
  with_lab([("a/x", 10, 2000), ("b/x", 10, 2000), ("a/n", 1, 0)], () => {
    file_details.make_hard_link("lab/a/n", "lab/b/n")
    expect survey() == CommandResult {
      stdout: """
        Surveyed 4 files in 3 folders.

        No branch is worth sending.

        Each of these branches could go whole, and save more, but for one recent file:
        GAINS    FREES  FILE'S DATE  BRANCH  FILE
        78.92  81.9 kB  2027-03-01   lab     lab/a/n
                                             lab/b/n

        """,
    }
  })
}

// Gives the folder a dormant file, and a lone recent one.
fn write_spoiled(folder: Str, blocks: Int) {
  write_blocks("{folder}/x", blocks, 2000)
  write_file("{folder}/n", "")
}

test "a very long path doesn't widen the other rows of lone files" with scenarios {
  long = "lab/{"w".repeat(197)}"
  with_lab([], () => {
    write_spoiled("lab/short", 5)
    write_spoiled(long, 10)
    file_details.make_hard_link(system.any_path("{long}/n"), system.any_path("{long}/o"))
    expect survey().stdout.ends_with("""
      GAINS    FREES  FILE'S DATE  BRANCH     FILE
      37.96  41.0 kB  2027-03-01   {long}  {long}/n
                                              {long}/o
      17.48  20.5 kB  2027-03-01   lab/short  lab/short/n

      """)
  })
}

// The limit is on the characters that are shown, which aren't bytes or a terminal's columns.
test "a path widens other lines of a report only if it's shown as 200 characters or fewer"
    with scenarios {
  (piece, count, is_short) = each(
    ("w", 194, true),
    ("w", 195, false),
    ("\u{1}", 48, true),
    ("\u{1}", 49, false),
    ("é", 120, true),
    ("語", 80, true),
    ("aaaa\u{301}", 39, false),
  )

  // Each table has a row for a plain path, and one for a path that's at least this long.
  folder = "lab/a{piece.repeat(count)}a"
  with_lab([("b/x", 5, 2000), ("c/x", 5, 2000), ("c/n", 0, 0), ("d/soon", 0, -1)], () => {
    write_spoiled(folder, 10)
    other = folder.replace("lab/a", "lab/e")
    write_spoiled("{other}/sent", 1)
    io.remove(system.any_path("{other}/sent/n"))
    write_file("{other}/soon", "")
    set_date("{other}/soon", moment("2090-01-01T00:00:00Z"))

    lines = "keep always lab/d\nkeep 2020-01-01 {spelling.shown(other)}\n"
    tables = answered(lines).stdout + answered(lines, "--show decisions").stdout
    widest = tables.lines()
        .filter(line => not line.contains("lab/a") and not line.contains("lab/e"))
        .map(line => line.size)
        .max()
      else panic("it has headings")
    expect (widest > 100) == is_short
    expect tables.contains("  {spelling.shown(folder)}/n\n")
  })
}

// Gives lab a recent file with up to four names, which can be litter or be outside it.
fn write_recent_file(edit rng: random.Rng, name: Str) {
  source = system.any_path("elsewhere/{name}")
  io.save(source, List.filled(4096 * rng.below(3), u8(1)))
  set_age("elsewhere/{name}", [1, 200][rng.below(2)])
  for number in 0..1 + rng.below(4) {
    folder = "lab/{random_path(edit rng, 1 + rng.below(2))}"
    io.make_folders(system.any_path(folder))
    prefix = if rng.below(4) == 0 { "._" } else { "" }
    file_details.make_hard_link(source, system.any_path("{folder}/{prefix}{name}{number}"))
  }

  if rng.below(4) > 0 { io.remove(source) }
}

data Advice { gain: Int, branch: Text, paths: List<Text> }

fn advice_in(summary: Str) -> List<Advice> {
  section = summary.cut_text("FILE\n").1 else return []
  var rows = List<Advice>()
  for line in section.lines() {
    match line.words().list() {
      [path] => rows[rows.size - 1].paths.push(path)
      [gain, _, _, _, branch, path] => {
        rows.push(Advice { gain: cents_in(gain) else panic("it's money"), branch, paths: [path] })
      }
      else => panic("a line has a whole row, or just a name")
    }
  }

  rows
}

// Returns what a survey of just this branch saves, and what it would by sending it whole.
fn savings_of(branch: Str) -> (Int, Int?) {
  row = run_command("-t terms {branch} --show decisions").stdout.lines()[1].words().list()
  (cents_in(row[0]) else panic("it's money"), cents_in(row[1]))
}

fn follow_advice(seed: Int) {
  var rng = random.new(seed)
  with_lab([], () => {
    write_random_files(edit rng)
    for number in 0..1 + rng.below(2) { write_recent_file(edit rng, "n{number}-") }
    for row in advice_in(survey().stdout) {
      (planned, _) = savings_of(row.branch)
      for i, path in row.paths { io.rename(system.any_path(path), "elsewhere/moved{i}") }
      expect savings_of(row.branch).1 is some(whole) and whole >= planned + row.gain
      for i, path in row.paths { io.rename("elsewhere/moved{i}", system.any_path(path)) }
    }
  })
}

test "on 300 disks, moving out a lone file's names gains what its row says" with scenarios {
  follow_advice(each(0..300))
}

test "on any disk, moving out a lone file's names gains what its row says" (seed: u32)
    with scenarios {
  follow_advice(seed)
}
