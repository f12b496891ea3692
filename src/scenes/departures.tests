// Surveys during which a folder departs, which is to say that it moves or goes: the rows that it
// gets, and what becomes of a keep of it.
import file_details
import io
import random
import system
import tasks
import server/scenarios { CommandResult, write_file }
import ../dates { moment, set_date }
import ./lab { most_operations, survey, survey_during, with_lab, write_blocks }
import ./random_files { change_at_random, write_random_files }

// The ways for lab/m, or a folder in it, to leave its place. The walk reaches lab/a before it, and
// lab/z after it.
type Departure =
  | renamed
  | moved_back
  | moved_ahead
  | removed
  | swapped
  | replaced        // by a folder that holds something else
  | copied          // so that its place is taken by a folder that looks the same
  | shut_out        // the same, but that folder is unreadable
  | carried         // away with lab/m
  | carried_copied  // the same, and then a folder that looks the same takes its place

// `make` makes the folder again as it first was, with a subfolder called sub.
fn Departure.happen_to(self, folder: Str, make: fn()) {
  path = system.any_path(folder)
  match self {
    :renamed | :replaced => io.rename(path, system.any_path("{folder}2"))
    :moved_back => io.rename(path, "lab/a/moved")
    :moved_ahead | :copied | :shut_out => io.rename(path, "lab/z/moved")
    :carried | :carried_copied => io.rename("lab/m", "lab/z/moved")
    :swapped => { _ = io.swap(path, "lab/z") }
    :removed => {
      file_details.chmod(path, 0o700)
      io.remove_tree(path)
    }
  }

  if self is :replaced { io.make_folders(system.any_path("{folder}/sub/new")) }
  if self is :copied | :shut_out | :carried_copied { make() }
  if self is :shut_out { file_details.chmod(path, 0) }
}

// Returns the paths in a summary's rows of "changed during the survey".
fn changed_in(summary: Str) -> List<Text> {
  summary.lines()
    .filter_map(line => copy (try line.strip_prefix("changed during the survey")).trim())
}

// Returns the inode of each folder below lab, by its path. An unreadable one isn't entered.
fn folder_inodes() -> Map<Text, Int> {
  var inodes = Map<Text, Int>()
  for entry in io.walk("lab", _ => true, on_failure: (_, e) => { expect e.reason is :denied }) {
    details = file_details.metadata(entry.path, false) else panic("it was just listed")
    if details.kind is :folder { inodes["lab/{entry.name}"] = details.inode }
  }

  inodes
}

fn check_rows_of_change(operation: Int, change: fn()) {
  before = folder_inodes()
  result = survey_during(operation, "", change) else return
  after = folder_inodes()
  for folder, inode in before {
    if after.get(folder) == inode { continue }
    expect changed_in(result.stdout).filter(path => path.starts_with("{folder}/")) == []
  }
}

fn check_rows_of_random_change(seed: Int) {
  var rng = random.new(seed)
  with_lab([], () => {
    write_random_files(edit rng)
    check_rows_of_change(1 + rng.below(most_operations), () => change_at_random(seed))
  })
}

test "on 1,000 changing disks, no folder beneath a departed one is listed as changed"
    with scenarios {
  check_rows_of_random_change(each(0..1000))
}

test "on any changing disk, no folder beneath a departed one is listed as changed" (seed: u32)
    with scenarios {
  check_rows_of_random_change(seed)
}

fn write_two_subfolders(folder: Str) {
  write_blocks("{folder}/sub/x", 1, 2000)
  write_blocks("{folder}/sub2/x", 2, 2000)
}

test "however and whenever a folder departs, none beneath it is listed as changed" with scenarios {
  (folder, departure) = (each("lab/m", "lab/m/k"), each(Departure.all))
  operation = each(1..=most_operations)
  with_lab([("z/sub/x", 3, 2000)], () => {
    io.make_folders("lab/a")
    write_two_subfolders(folder)
    check_rows_of_change(operation, () => {
      expect operation < most_operations  // So no operation is left out.
      departure.happen_to(folder, () => write_two_subfolders(folder))
    })
  })
}

// The second listing treats each of these differently. The keep is of `folder` and then `below`.
table Kept | folder: Str      | below: Str {
  plain    | "lab/m/k"        | ""
  future   | "lab/m/k"        | ""
  litter   | "lab/m/@eaDir"   | ""
  inside   | "lab/m/@eaDir/k" | ""
  unlisted | "lab/m/k"        | ""
  unseen   | "lab/m/k"        | "/sub"
}

fn Kept.path(self) -> Path { system.any_path(@folder) }

// Makes the folder, always with the same names, sizes and files' dates.
fn Kept.make(self) {
  file = "{@folder}/sub/x"
  write_file(file, "12345")
  set_date(file, moment("{if self is :future { 2090 } else { 2020 }}-01-01T00:00:00Z"))
  if self is :unlisted | :unseen { file_details.chmod(@path(), 0o300) }
}

const most_operations_with_keep = 190

// Passes a survey's options to the scene, and each point of that survey in turn.
fn with_kept(kept: Kept, scene: fn(Str, Int)) {
  operation = each(1..=most_operations_with_keep)
  with_lab([("a/x", 2, 2000), ("z/x", 3, 2000)], () => {
    kept.make()
    write_file("answers", "keep always {kept.folder}{kept.below}\n")
    _ = tasks.sleep(1s)
    scene("--answers answers", operation)
  })
}

test "a keep is refused if its folder leaves at any point of the survey" with scenarios {
  (kept, departure) = (each(Kept.all), each(Departure.all))
  with_kept(kept, (options, operation) => {
    before = survey(options)
    result = survey_during(operation, options, () => {
      departure.happen_to(kept.folder, () => kept.make())

      // These change the first folder to be listed and the last. So a report can only be that of a
      // still disk if the change came before both listings, or after them.
      for name in ["lab/late", "lab/z/late"] { write_file(name, "") }
    }) else return

    expect operation < most_operations_with_keep  // So no operation is left out.

    path = "{kept.folder}{kept.below}"
    refusals = [
      "the folder to keep at {path} moved or went during the survey",
      "the survey found no folder to keep at {path}",  // It left before the walk got there.
    ].map(why => CommandResult {
      exit_code: 2,
      stderr: "coldsurvey: line 1 of the answers: {why}\n",
    })

    expect refusals.has(result) or result == before or result == survey(options)
  })
}

type Stir = filled | emptied | shut | parent_shut | parent_filled | neighbor_moved

test "a keep isn't refused for any change that leaves its folder in place" with scenarios {
  (kept, stir) = (each(Kept.plain, Kept.litter, Kept.unlisted), each(Stir.all))
  with_kept(kept, (options, operation) => {
    result = survey_during(operation, options, () => match stir {
      :filled => write_file("{kept.folder}/new/x", "")
      :emptied => io.rename(system.any_path("{kept.folder}/sub"), "lab/z/sub")
      :shut => file_details.chmod(kept.path(), 0)
      :parent_shut => file_details.chmod("lab/m", 0)
      :parent_filled => write_file("lab/m/new", "")
      :neighbor_moved => io.rename("lab/a", "lab/z/a")
    }) else return

    expect result.exit_code is 0 | 1 and result.stdout.contains("keep always  in force")
  })
}

// At this depth the walk closes the folders near the top, and gives up on one that has changed.
test "a keep isn't refused for a change above a very deep folder" with scenarios {
  operation = 1 + 20 * each(0..60)
  with_lab([("m/k/{"d/".repeat(80)}x", 1, 2000)], () => {
    write_file("answers", "keep always lab/m/k\n")
    _ = tasks.sleep(1s)
    result =
      survey_during(operation, "--answers answers", () => write_file("lab/m/new", "")) else return
    expect result.exit_code is 0 | 1 and result.stdout.contains("keep always  in force")
  })
}

test "a lapsed keep or a finished answer isn't refused when its folder departs" with scenarios {
  with_kept(:plain, (options, operation) => {
    write_file("answers", "keep 2027-03-01 lab/m/k\nfinished 2027-03-01 lab/m/k\n")
    result = survey_during(operation, "{options} --on 2027-03-02", () => {
      io.rename("lab/m/k", "lab/z/moved")
    }) else return

    expect result.exit_code is 0 | 1 and result.stdout.contains("  lapsed  ")
  })
}
