// What the program should print for a simulated disk, worked out from the model alone.
import printf
import time
import ./disks { Said, Seen, parent_of }
import ./model { LoneFile, World }
import ./prices { Prices, decimal }

// Returns the lines of a report, with one space between columns.
pub fn lines_of(report: Str) -> List<Text> {
  report.lines().map(line => line.words().list().join(" "))
}

pub fn shown(folder: Str) -> Text { folder.trim_suffix("/") }

fn money(cents: Int) -> Text { (F64(cents) / 100).to_fixed(2) }

fn size(bytes: Int) -> Text { printf.format_size(bytes, :decimal) }

fn date(idle_days: Int?) -> Text {
  "{time.date(Clock.now() - 24h * (idle_days else return "-"))}"
}

fn World.if_whole(self, branch: Str) -> Text {
  if @saving(branch) is some(cents) { return money(cents) }
  if @doubtful.any(folder => folder.starts_with(branch)) { return "held back" }
  if @is_kept(branch) { return "kept" }
  if @idle_days(branch) is none { "no date" } else { "too recent" }
}

pub fn decision_lines(world: World) -> List<Text> {
  bundles = world.bundles()
  var lines: List<Text> = ["SAVES IF WHOLE DECISION LAST ACTIVE BRANCH"], divided = List<Text>()
  for folder in world.folders {
    if folder != "lab/" and not divided.has(parent_of(folder)) { continue }
    inside = bundles.filter(bundle => bundle.starts_with(folder))
    decision = if inside.has(folder) {
      "send"
    } else if inside.is_empty() {
      "leave"
    } else {
      "divide"
    }

    if decision == "divide" { divided.push(folder) }

    (best, last) = (money(world.best_within(folder)), date(world.idle_days(folder)))
    lines.push("{best} {world.if_whole(folder)} {decision} {last} {shown(folder)}")
  }

  lines
}

pub fn heading_lines(world: World, has_day: Bool) -> List<Text> {
  files = world.names.size.with_noun("file", "files")
  counts = "Surveyed {files} in {world.folders.size.with_noun("folder", "folders")}."
  if has_day { [counts, "Planned for {date(-world.days_ahead)}."] } else { [counts] }
}

pub fn bundle_lines(world: World) -> List<Text> {
  bundles = world.bundles()
  if bundles.is_empty() { return ["No branch is worth sending."] }

  count = bundles.size.with_noun("bundle", "bundles")
  months = world.prices.months.with_noun("month", "months")
  var lines: List<Text> = [
    "Send {count}, to save {money(world.best_within("lab/"))} over {months}:",
    "SAVES FREES STORES FILES ODDS LAST ACTIVE BRANCH",
  ]
  for bundle in bundles.sorted_by(each_one => -world.best_within(each_one)) {
    (freed, stored) = world.bytes(bundle)
    odds = world.odds(bundle) else panic("a bundle is dormant")
    lines.push(
      [
        world.if_whole(bundle),
        size(freed),
        size(stored),
        "{world.names_in(bundle).size}",
        decimal(odds),
        date(world.idle_days(bundle)),
        shown(bundle),
      ].join(" ")
    )
  }

  lines + linked_lines(world, bundles)
}

fn linked_lines(world: World, bundles: [Text]) -> List<Text> {
  (released, kept) = world.after_sending(bundles)
  between = released - bundles.sum(bundle => world.bytes(bundle).0)
  rent = Prices { ..world.prices, store: 0 }.cents(between, 0, 0)
  var lines = List<Text>()
  if between > 0 {
    lines.push(
      "{size(between)} is hard-linked between these bundles. Sending them all saves {money(rent)} more."
    )
  }

  if kept > 0 {
    lines.push("{size(kept)} stays hard-linked outside them, and saves nothing.")
  }

  lines
}

pub fn lone_file_lines(seen: Seen) -> List<Text> {
  world = seen.world
  var lines = List<Text>()
  for LoneFile { contents, branch, gain } in world.lone_files() {
    var paths = List<Text>()
    for i, name in world.names {
      if name.contents == contents and name.folder.starts_with(branch) { paths.push(seen.paths[i]) }
    }

    paths.sort()
    freed = world.without(contents).bytes(branch).0
    last = date(world.contents[contents].idle_days)
    lines.push("{money(gain)} {size(freed)} {last} {shown(branch)} {paths[0]}")
    lines.extend(paths[1..])
  }

  lines
}

pub fn state(seen: Seen, said: Said) -> Text {
  if said.is_keep {
    return if said.is_keeping(seen.world) { "in force" } else { "lapsed" }
  }

  if not seen.is_found(said.path) { return "not found" }
  is_newer = seen.world.idle_days("{said.path}/") is some(idle)
    and said.days_ago is some(days)
    and idle < days
  if is_newer { "newer work" } else { "in force" }
}

pub fn answer_lines(seen: Seen) -> List<Text> {
  List.filled_by(seen.answers.size, i => {
    said = seen.answers[i]
    cost = if said.is_keeping(seen.world) { money(seen.world.cost("{said.path}/")) } else { "-" }
    "{i + 1} {cost} {said.wish()} {state(seen, said)} {said.path}"
  })
}

// Returns the errors for the keeps that aren't found.
pub fn refusals(seen: Seen) -> Text {
  var errors = ""
  for i, said in seen.answers {
    if said.is_keeping(seen.world) and not seen.is_found(said.path) {
      errors.add("coldsurvey: line {i + 1} of the answers: ")
      errors.add("the survey found no folder to keep at {said.path}\n")
    }
  }

  errors
}

// They're sorted, since no order is promised.
pub fn trouble_lines(seen: Seen) -> List<Text> {
  lines: List<Text> = seen.troubles.map(((path, trouble)) => match trouble {
    :denied => "unreadable: access is denied {path}"
    :mount => "mount point {path}"
    :future(idle_days) => "dated in the future: {date(idle_days)} {path}"
  })

  lines.sorted()
}
