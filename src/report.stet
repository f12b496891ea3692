// Puts a plan into words.
import printf
import system
import time
import unicode
import ./answers { Wish }
import ./lone_files { LoneFile }
import ./outcomes { Outcome, State }
import ./plan { Plan, Standing }
import ./planned { PlannedDay }
import ./spelling { shown }
import ./terms { Cents, Terms }
import ./tree { Reason, Tree }

fn money(cents: Cents) -> Text {
  sign = if cents < 0 { "-" } else { "" }
  "{sign}{cents.abs() / 100}.{Int(cents.abs() % 100).zero_pad(2)}"
}

fn size(bytes: i128) -> Text {
  printf.format_size(Int.of(bytes) else return "{bytes} B", :decimal)
}

// Lines up a table whose first `numbers` columns hold numbers.
fn lined_up(header: [Text], numbers: Size, take rows: List<List<Text>>) -> Text {
  rows.insert(0, copy header)
  unicode.format_table(rows, List.filled(numbers, unicode.Align.right))
}

fn bundles(tree: Tree, plan: Plan, terms: Terms) -> Text {
  if plan.bundles.is_empty() { return "No branch is worth sending.\n" }

  rows: List<List<Text>> = plan.bundles.sorted_by(bundle => -bundle.quote.saving).map(bundle => [
    money(bundle.quote.saving),
    size(bundle.quote.freed),
    size(bundle.quote.stored),
    "{plan.branches[bundle.folder].files}",
    "{bundle.quote.odds.text().without_trailing_zeros()}",
    "{time.date(bundle.quote.last_active)}",
    shown(tree.path(bundle.folder)),
  ])
  count = plan.bundles.size.with_noun("bundle", "bundles")
  total = money(plan.bundles.sum(bundle => bundle.quote.saving))

  "Send {count}, to save {total} over {terms.months.with_noun("month", "months")}:\n"
    + lined_up(["SAVES", "FREES", "STORES", "FILES", "ODDS", "LAST ACTIVE", "BRANCH"], 5, rows)
    + linked_data(tree, plan, terms)
}

fn linked_data(tree: Tree, plan: Plan, terms: Terms) -> Text {
  uncounted = plan.uncounted(tree)
  var text = ""
  if uncounted.between_bundles > 0 {
    text.add("{size(uncounted.between_bundles)} is hard-linked between these bundles. ")
    text.add("Sending them all saves {money(terms.hot_rent(uncounted.between_bundles))} more.\n")
  }

  if uncounted.kept_outside > 0 {
    text.add("{size(uncounted.kept_outside)} stays hard-linked outside them, and saves nothing.\n")
  }

  text
}

// A path with more characters doesn't count toward its column's width, or it would pad every row.
const longest_lined_up = 200

// Pads a column's cells to one width, but leaves any that's too long as it is.
fn padded(take cells: List<Text>) -> List<Text> {
  var short = List<Size>(), width = 0
  for at, cell in cells {
    if cell.char_count() > longest_lined_up { continue }
    short.push(at)
    width = max(width, unicode.display_width(cell))
  }

  for at in short { cells[at] = unicode.pad_end(cells[at], width) }
  cells
}

// BRANCH and FILE share the table's last cell, which is the only one that `lined_up` never pads.
fn lone_file_table(tree: Tree, lone: [LoneFile]) -> Text {
  var cells: List<Text> = ["BRANCH", ""]
  for file in lone { cells.push(shown(tree.path(file.folder))) }
  column = padded(cells)
  (heading, blank, branches) = (column[0], column[1], column[2..])

  var rows = List<List<Text>>()
  for at, LoneFile { date, freed, gain, places, .. } in lone {
    var paths = places.map(place => tree.path(place.folder, place.name))
    paths.sort_by(path => system.raw_name_bytes(path))
    rows.push([money(gain), size(freed), "{time.date(date)}", "{branches[at]}  {shown(paths[0])}"])
    for path in paths[1..] { rows.push(["", "", "", "{blank}  {shown(path)}"]) }
  }

  "Each of these branches could go whole, and save more, but for one recent file:\n"
    + lined_up(["GAINS", "FREES", "FILE'S DATE", "{heading}  FILE"], 2, rows)
}

fn wish_text(wish: Wish) -> Text {
  match wish {
    :keep_always => "keep always"
    :keep_until(day) => "keep {day}"
    :finished(day) => "finished {day}"
  }
}

table state_text(state: State) -> Str {
  :in_force   => "in force"
  :lapsed     => "lapsed"
  :not_found  => "not found"
  :newer_work => "newer work"
}

fn owners_answers(tree: Tree, answered: [Outcome]) -> Text {
  rows: List<List<Text>> = answered.map(Outcome { located, state, cost } => [
    "{located.answer.line}",
    if cost is some(cents) { money(cents) } else { "-" },
    wish_text(located.answer.wish),
    state_text(state),
    shown(if located.site is :folder(at) { tree.path(at) } else { located.answer.path }),
  ])

  "The owners' answers:\n" + lined_up(["LINE", "COSTS", "ANSWER", "STATE", "PATH"], 2, rows)
}

// Returns none for a doubt that another row stands for.
fn explain(reason: Reason) -> Text? {
  match reason {
    :unreadable(:missing) => "vanished during the survey"
    :unreadable(error) => "unreadable: {error}"
    :future_date(date) => "dated in the future: {time.date(date)}"
    :mount_point => "mount point"
    :changed => "changed during the survey"
    :beneath_departed => none
  }
}

fn doubts(tree: Tree) -> Text {
  rows: List<List<Text>> = tree.doubts.filter_map(doubt => {
    [try explain(doubt.reason), shown(tree.path(doubt.folder, doubt.name))]
  })

  "No branch that holds one of these is sent:\n" + lined_up(["WHY", "PATH"], 0, rows)
}

// Says what sending a branch whole would do.
fn if_whole(standing: Standing) -> Text {
  match standing {
    :quoted(quote) => money(quote.saving)
    :doubtful => "held back"
    :kept => "kept"
    :undated => "no date"
    :recent => "too recent"
    :too_large => "too large"
  }
}

// Lists the decision for the top folder, and for each subfolder of a branch that's divided.
pub fn decisions(tree: Tree, plan: Plan) -> Text {
  var rows = List<List<Text>>(), at: Size = 0
  while at < plan.branches.size {
    branch = plan.branches[at]
    saving = plan.saving_within(at)
    is_sent = plan.bundle_around(at) is not none
    is_divided = not is_sent and saving > 0
    rows.push([
      money(saving),
      if_whole(plan.standings[at]),
      if is_sent { "send" } else if is_divided { "divide" } else { "leave" },
      if branch.activity is some(activity) { "{time.date(activity.last)}" } else { "-" },
      shown(tree.path(at)),
    ])
    at = if is_divided { at + 1 } else { branch.end }
  }

  lined_up(["SAVES", "IF WHOLE", "DECISION", "LAST ACTIVE", "BRANCH"], 2, rows)
}

// Returns the bundles' paths as the disk spells them, each ended by a zero byte.
pub fn raw_paths(tree: Tree, plan: Plan) -> List<u8> {
  plan.bundles.flat_map(bundle => system.raw_name_bytes(tree.path(bundle.folder) + "\0"))
}

pub fn summary(
  tree: Tree,
  plan: Plan,
  terms: Terms,
  lone: [LoneFile],
  answered: [Outcome],
  planned_day: PlannedDay,
) -> Text {
  files = plan.branches[0].files.with_noun("file", "files")
  folders = tree.folders.size.with_noun("folder", "folders")
  var heading = "Surveyed {files} in {folders}.\n"
  if planned_day is :given(day) { heading.add("Planned for {day}.\n") }

  var sections: List<Text> = [heading, bundles(tree, plan, terms)]
  if lone.size > 0 { sections.push(lone_file_table(tree, lone)) }
  if answered.size > 0 { sections.push(owners_answers(tree, answered)) }
  if tree.doubts.size > 0 { sections.push(doubts(tree)) }

  sections.join("\n")
}

expect money(5) == "0.05" and money(123_400) == "1234.00" and money(-5) == "-0.05"
expect if_whole(:too_large) == "too large" and size(1 << 63) == "9223372036854775808 B"
expect explain(:unreadable(:missing)) == "vanished during the survey"

test "a cell that's too long to line up isn't padded, even if it's narrower than another" {
  (wide, accented) = ("w".repeat(200), "a\u{301}".repeat(101))
  expect padded(["", wide, accented]) == [" ".repeat(200), wide, accented]
}
