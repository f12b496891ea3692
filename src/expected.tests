// What the program should print for a simulated disk, worked out from the model alone.
import printf
import time
import ./disks { Seen, parent_of }
import ./model { World }
import ./prices { Prices, decimal }

// Returns the lines of a report, with one space between columns.
pub fn lines_of(report: Str) -> List<Text> {
  report.lines().map(line => line.words().list().join(" "))
}

pub fn shown(folder: Str) -> Text { folder.trim_suffix("/") }

fn money(cents: Int) -> Text { (F64(cents) / 100).to_fixed(2) }

fn size(bytes: Int) -> Text { printf.format_size(bytes, :decimal) }

fn date(idle_days: Int?) -> Text {
  "{time.date(Clock.now() - 24h * (idle_days else return "-"))}"
}

fn World.if_whole(self, branch: Str) -> Text {
  if @saving(branch) is some(cents) { return money(cents) }
  if @doubtful.any(folder => folder.starts_with(branch)) { return "held back" }
  if @idle_days(branch) is none { "no date" } else { "too recent" }
}

pub fn decision_lines(world: World) -> List<Text> {
  bundles = world.bundles()
  var lines: List<Text> = ["SAVES IF WHOLE DECISION LAST ACTIVE BRANCH"], divided = List<Text>()
  for folder in world.folders {
    if folder != "lab/" and not divided.has(parent_of(folder)) { continue }
    inside = bundles.filter(bundle => bundle.starts_with(folder))
    decision = if inside.has(folder) {
      "send"
    } else if inside.is_empty() {
      "leave"
    } else {
      "divide"
    }

    if decision == "divide" { divided.push(folder) }

    (best, last) = (money(world.best_within(folder)), date(world.idle_days(folder)))
    lines.push("{best} {world.if_whole(folder)} {decision} {last} {shown(folder)}")
  }

  lines
}

pub fn count_line(world: World) -> Text {
  files = world.names.size.with_noun("file", "files")
  "Surveyed {files} in {world.folders.size.with_noun("folder", "folders")}."
}

pub fn bundle_lines(world: World) -> List<Text> {
  bundles = world.bundles()
  if bundles.is_empty() { return ["No branch is worth sending."] }

  count = bundles.size.with_noun("bundle", "bundles")
  months = world.prices.months.with_noun("month", "months")
  var lines: List<Text> = [
    "Send {count}, to save {money(world.best_within("lab/"))} over {months}:",
    "SAVES FREES STORES FILES ODDS LAST ACTIVE BRANCH",
  ]
  for bundle in bundles.sorted_by(each_one => -world.best_within(each_one)) {
    (freed, stored) = world.bytes(bundle)
    odds = world.odds(bundle) else panic("a bundle is dormant")
    lines.push(
      [
        world.if_whole(bundle),
        size(freed),
        size(stored),
        "{world.names_in(bundle).size}",
        decimal(odds),
        date(world.idle_days(bundle)),
        shown(bundle),
      ].join(" ")
    )
  }

  lines + linked_lines(world, bundles)
}

fn linked_lines(world: World, bundles: [Text]) -> List<Text> {
  (released, kept) = world.after_sending(bundles)
  between = released - bundles.sum(bundle => world.bytes(bundle).0)
  rent = Prices { ..world.prices, store: 0 }.cents(between, 0, 0)
  var lines = List<Text>()
  if between > 0 {
    lines.push(
      "{size(between)} is hard-linked between these bundles. Sending them all saves {money(rent)} more."
    )
  }

  if kept > 0 {
    lines.push("{size(kept)} stays hard-linked outside them, and saves nothing.")
  }

  lines
}

// A row that's true of a lone recent file, under one of its names.
pub data LoneFile { line: Text, path: Text, contents: Size, gain: Int }

// Returns every true row. The report has only the best for each file.
pub fn lone_files(seen: Seen) -> List<LoneFile> {
  world = seen.world
  bundles = world.bundles()
  var rows = List<LoneFile>()
  for branch in world.folders.filter(
    folder => not bundles.any(bundle => folder.starts_with(bundle))
  ) {
    for i, name in world.names {
      if name.is_litter or not name.folder.starts_with(branch) { continue }
      gain = world.gain(name.contents, branch) else continue
      freed = world.without(name.contents).bytes(branch).0
      last = date(world.contents[name.contents].idle_days)
      line = "{money(gain)} {size(freed)} {last} {shown(branch)} {seen.paths[i]}"
      rows.push(LoneFile { line, path: seen.paths[i], contents: name.contents, gain })
    }
  }

  rows
}

// They're sorted, since no order is promised.
pub fn trouble_lines(seen: Seen) -> List<Text> {
  lines: List<Text> = seen.troubles.map(((path, trouble)) => match trouble {
    :denied => "unreadable: access is denied {path}"
    :mount => "mount point {path}"
    :future(idle_days) => "dated in the future: {date(idle_days)} {path}"
  })

  lines.sorted()
}
