// Random folders on a simulated disk, and what the model should know of each.
import file_details
import io
import random
import system
import time
import server/scenarios { main_host, write_file }
import ./dates { set_age }
import ./model { Contents, Name, World }
import ./prices { Prices, random_prices }

const block = 4096

// `unlisted` has mode 000, `unsearchable` has mode 400, and another disk is on `mounted`.
type Access = open | unlisted | unsearchable | mounted

// Its path ends in a slash. A date from the future has negative `idle_days`.
data Directory { path: Text, access: Access, idle_days: Int }

// A file with all its paths.
data Data {
  paths: List<Text>,
  size: Int,
  idle_days: Int,
  unread_days: Int,
  is_readable: Bool,
  is_symlink: Bool,
}

// An owner's answer. A day that's still to come has negative `days_ago`, and "always" has none.
pub data Said { is_keep: Bool, days_ago: Int?, path: Text }

pub fn Said.is_keeping(self, world: World) -> Bool {
  @is_keep and not (@days_ago is some(days) and days + world.days_ahead > 0)
}

pub fn Said.wish(self) -> Text {
  day = if @days_ago is some(days) { "{time.date(Clock.now() - 24h * days)}" } else { "always" }
  "{if @is_keep { "keep" } else { "finished" }} {day}"
}

pub type Lab {
  prices: Prices,
  directories: List<Directory>,
  files: List<Data>,
  counts_atime: Bool,
  ignores_pek: Bool,
  answers: List<Said> = [],
  days_ahead: Int? = none,  // for --on
}

// No path is made twice, so a folder can be named like a litter file, and a file like a litter
// folder.
const folder_names: List<Text> = ["a", "ab", "b", "c", "d", "e", "@eaDir", "__MACOSX", "Thumbs.db"]
const litter_names: List<Text> = [".DS_Store", "Thumbs.db", "DESKTOP.INI", "._x"]
const other_names: List<Text> = ["x", "y", "z", "data", "x.pek", "my.DS_Store", "@eaDir", "~$x"]

fn one_in(edit rng: random.Rng, count: Int) -> Bool { rng.below(count) == 0 }

fn pick<T: Copy>(edit rng: random.Rng, options: [T]) -> T { options[rng.below(options.size)] }

fn random_age(edit rng: random.Rng) -> Int {
  if one_in(edit rng, 40) { return pick(edit rng, [-1, -40_000]) }
  if one_in(edit rng, 3) { return pick(edit rng, [0, 1, 99, 100, 999, 1000, 1001]) }
  3000 + rng.below(2000)
}

pub fn random_lab(seed: Int, has_answers: Bool = false, has_day: Bool = false) -> Lab {
  var rng = random.new(seed)
  var lab = Lab {
    prices: random_prices(edit rng, block),
    directories: [Directory { path: "lab/", access: :open, idle_days: random_age(edit rng) }],
    files: [],
    counts_atime: one_in(edit rng, 4),
    ignores_pek: one_in(edit rng, 2),
  }

  for _ in 0..rng.below(11) { lab.add_directory(edit rng) }
  for _ in 0..rng.below(36) { lab.add_file(edit rng) }
  lab.directories.sort_by(directory => directory.path[..])
  if has_day { lab.add_day(edit rng) }
  if has_answers {
    for _ in 0..2 + rng.below(6) { lab.add_answer(edit rng) }
  }

  lab
}

fn Lab.is_taken(self, path: Str) -> Bool {
  @directories.any(directory => directory.path == "{path}/")
    or @files.any(file => file.paths.has(path))
}

// No hard link can cross a mount, so those are left empty.
fn Lab.random_parent(self, edit rng: random.Rng) -> Text {
  pick(edit rng, @directories.filter(directory => directory.access is not :mounted)).path
}

fn Lab.add_directory(edit self, edit rng: random.Rng) {
  parent = if one_in(edit rng, 3) { @directories[0].path } else { @random_parent(edit rng) }
  path = parent + pick(edit rng, folder_names)
  if @is_taken(path) { return }
  access = if one_in(edit rng, 12) { pick(edit rng, Access.all[1..]) } else { :open }
  @directories.push(Directory { path: "{path}/", access, idle_days: random_age(edit rng) })
}

fn Lab.add_file(edit self, edit rng: random.Rng) {
  var paths = List<Text>()
  for _ in 0..pick(edit rng, [1, 1, 1, 1, 1, 2, 2, 4]) {
    names = if one_in(edit rng, 4) { litter_names } else { other_names }
    path = @random_parent(edit rng) + pick(edit rng, names)
    if not @is_taken(path) { paths.push_unique(path) }
  }

  if paths.is_empty() { return }
  if one_in(edit rng, 8) { paths.push("elsewhere/{@files.size}") }
  is_symlink = one_in(edit rng, 12)
  @files.push(Data {
    paths,
    size: if is_symlink { link_target.size } else { max(rng.below(9 * block) - block, 0) },
    idle_days: random_age(edit rng),
    unread_days: random_age(edit rng),
    is_readable: is_symlink or not one_in(edit rng, 40),
    is_symlink,
  })
}

// Half of the files that are old enough are made younger, to reach their age only on that day.
fn Lab.add_day(edit self, edit rng: random.Rng) {
  ahead = pick(edit rng, [0, 1, 2, 99, 100, 900, 1000, 3000])
  @days_ahead = ahead
  for edit file in @files {
    if file.idle_days >= ahead and one_in(edit rng, 2) { file.idle_days -= ahead }
  }
}

// Most are about a folder, though the walk may not reach it. The rest name a file or a link, or a
// guess.
fn Lab.add_answer(edit self, edit rng: random.Rng) {
  folder = pick(edit rng, @directories).path
  path = if not one_in(edit rng, 8) {
    copy folder.trim_suffix("/")
  } else if @files.size > 0 and one_in(edit rng, 2) {
    pick(edit rng, @files).paths[0]
  } else {
    folder + pick(edit rng, folder_names)
  }

  is_keep = one_in(edit rng, 3)
  ago: List<Int?> = if is_keep { [none, -1, 0, 1] } else { [0, 0, 1, 99, 100, 1000] }
  var said = Said { is_keep, days_ago: pick(edit rng, ago), path }

  // Half are dated from the planned day, and not from today.
  if @days_ahead is some(ahead) and one_in(edit rng, 2) {
    said.days_ago = said.days_ago.map(days => days - ahead)
  }

  @answers.push(said)
}

pub fn Lab.planned_day(self) -> time.Date? { time.date(Clock.now() + 24h * (try @days_ahead)) }

pub fn Lab.arguments(self) -> Text {
  "-t terms lab"
    + (if @counts_atime { " --atime" } else { "" })
    + (if @ignores_pek { " --litter *.pek" } else { "" })
    + (if @answers.size > 0 { " --answers answers" } else { "" })
    + (if @planned_day() is some(day) { " --on {day}" } else { "" })
}

// Every symbolic link leads here, so a walk that followed one would count too much.
const link_target = "/here/lab"

fn Data.write(self) {
  first = system.any_path(@paths[0])
  if @is_symlink {
    file_details.make_symlink("/here/lab", first)
  } else {
    io.save(first, List.filled(@size, u8(1)), durable: false)
  }

  for path in @paths[1..] { file_details.make_hard_link(first, system.any_path(path)) }
  set_age(@paths[0], @idle_days, @unread_days)
  if not @is_readable { file_details.chmod(first, 0) }
}

// Puts it on the scenario's disk, with its terms and its answers.
pub fn Lab.write(self) {
  write_file("terms", @prices.json())
  write_file("answers", @answers.map(said => "{said.wish()} {said.path}\n").join(""))
  io.make_folders("elsewhere")
  for directory in @directories { io.make_folders(system.any_path(directory.path)) }
  for file in @files { file.write() }
  for directory in @directories.reversed() {
    name = directory.path.trim_suffix("/")
    path = system.any_path(name)
    set_age(name, directory.idle_days, unread_days: 0)
    match directory.access {
      :open => {}
      :unlisted => file_details.chmod(path, 0)
      :unsearchable => file_details.chmod(path, 0o400)
      :mounted => main_host().edit_disk(disk => disk.mount(name))
    }
  }
}

// Something that holds back the branches around `folder`. `idle_days` is for a future date.
pub type Trouble = denied | mount | future(idle_days: Int)

// All that a walk can know. `paths` has the path of each of the world's names.
pub data Seen {
  world: World,
  paths: List<Text>,
  troubles: List<(Text, Trouble)>,
  answers: List<Said>,
}

pub fn Seen.is_found(self, path: Str) -> Bool {
  @world.folders.has("{path}/") or @troubles.any(((troubled, trouble)) => {
    trouble is :denied | :mount and "{path}/".starts_with("{troubled}/")
  })
}

pub fn parent_of(path: Str) -> Text { path.trim_suffix("/").cut_last('/').0 + "/" }

fn Lab.is_litter(self, path: Str) -> Bool {
  path.contains("/@eaDir/")
    or path.contains("/__MACOSX/")
    or litter_names.any(name => path.ends_with("/{name}"))
    or (@ignores_pek and path.ends_with(".pek"))
}

fn Seen.hold_back(edit self, folder: Str, path: Str, trouble: Trouble) {
  @world.doubtful.push(folder)
  @troubles.push((path.trim_suffix("/"), trouble))
}

pub fn Lab.seen(self) -> Seen {
  world = World {
    prices: @prices,
    folders: [],
    contents: [],
    names: [],
    doubtful: [],
    days_ahead: @days_ahead else 0,
  }

  var seen = Seen { world, paths: [], troubles: [], answers: @answers }
  unsearchable =
    @directories.filter(each_one => each_one.access is :unsearchable).map(each_one => each_one.path)

  for Directory { path, access, idle_days } in @directories {
    parent = parent_of(path)
    if path != "lab/" and not seen.world.folders.has(parent) { continue }
    if access is :unlisted or unsearchable.has(parent) {
      seen.hold_back(parent, path, :denied)
    } else if access is :mounted {
      seen.hold_back(parent, path, :mount)
    } else {
      seen.world.folders.push(path)
      if idle_days < 0 { seen.hold_back(path, path, :future(idle_days)) }
    }
  }

  for contents, file in @files {
    counts_atime = @counts_atime and not file.is_symlink
    idle_days = if counts_atime { min(file.idle_days, file.unread_days) } else { file.idle_days }
    var outside = file.paths.size
    for path in file.paths {
      folder = parent_of(path)
      if not seen.world.folders.has(folder) { continue }
      if not file.is_readable or unsearchable.has(folder) {
        seen.hold_back(folder, path, :denied)
        continue
      }

      if idle_days < 0 { seen.hold_back(folder, path, :future(idle_days)) }
      seen.world.names.push(Name { folder, contents, is_litter: @is_litter(path) })
      seen.paths.push(path)
      outside -= 1
    }

    // This disk has no holes, so those are left to the scripts.
    allocated = file.size.round_up(512)
    seen.world.contents.push(Contents { size: file.size, allocated, idle_days, outside })
  }

  for said in @answers {
    if said.is_keeping(world) { seen.world.kept.push("{said.path}/") }
    if not said.is_keep and said.days_ago is some(days) {
      seen.world.finished.push(("{said.path}/", days))
    }
  }

  seen
}
