// Compares whole surveys of small random trees with a slow model, which knows folders only by their
// paths, tries every set of bundles, and calls none of the survey's code.
import random
import ./costs
import ./lone_files
import ./plan
import ./prices { Prices, random_prices, simple_prices }
import ./samples { days_ago, gb, linked, now }
import ./terms
import ./tree { Doubt, File, Tree }

// A file's contents, in bytes. `outside` counts its names beyond the survey.
pub data Contents { size: Int, allocated: Int, idle_days: Int, outside: Int }
pub data Name { folder: Text, contents: Size, is_litter: Bool }

// Each folder's path ends in a slash, and they're in the order of a walk.
pub data World {
  prices: Prices,
  folders: List<Text>,
  contents: List<Contents>,
  names: List<Name>,
  doubtful: List<Text>,
  kept: List<Text> = [],
  finished: List<(Text, Int)> = [],  // each folder, and how many days ago it was finished
  days_ahead: Int = 0,               // from today to the day that's planned for
}

pub fn World.names_in(self, branch: Str) -> List<Name> {
  @names.filter(name => name.folder.starts_with(branch))
}

pub fn World.name_count(self, contents: Size) -> Int {
  @names.count(name => name.contents == contents) + @contents[contents].outside
}

pub fn World.idle_days(self, branch: Str) -> Int? {
  @names_in(branch).filter(n => not n.is_litter).map(n => @contents[n.contents].idle_days).min()
}

fn World.is_finished(self, name: Name) -> Bool {
  @finished.any(((folder, days)) => {
    name.folder.starts_with(folder) and @contents[name.contents].idle_days >= days
  })
}

pub fn World.odds(self, branch: Str) -> Int? {
  last_band = try @prices.bands.map(band => band.0).max()
  ages = @names_in(branch).filter(name => not name.is_litter).map(name => {
    if @is_finished(name) { last_band } else { @contents[name.contents].idle_days + @days_ahead }
  })

  @prices.odds(try ages.min())
}

// Returns the bytes that sending the branch would free, and those that it would store.
pub fn World.bytes(self, branch: Str) -> (Int, Int) {
  var freed = 0, stored = 0
  names = @names_in(branch)
  for id, contents in @contents {
    inside = names.count(name => name.contents == id)
    if inside > 0 { stored += contents.size }
    if inside > 0 and inside == @name_count(id) { freed += contents.allocated }
  }

  (freed, stored)
}

pub fn World.is_kept(self, branch: Str) -> Bool {
  @kept.any(folder => folder.starts_with(branch) or branch.starts_with(folder))
}

pub fn World.saving(self, branch: Str) -> Int? {
  if @doubtful.any(folder => folder.starts_with(branch)) or @is_kept(branch) { return none }
  (freed, stored) = @bytes(branch)
  @prices.cents(freed, stored, try @odds(branch))
}

fn overlap(bundles: [Text]) -> Bool { bundles.any(a => bundles.count(b => a.starts_with(b)) > 1) }

pub fn World.best_within(self, branch: Str) -> Int {
  var choices: List<(List<Text>, Int)> = [([], 0)]
  for folder in @folders.filter(folder => folder.starts_with(branch)) {
    cents = @saving(folder) else continue
    choices += choices.map(((bundles, total)) => (bundles + [folder], total + cents))
  }

  choices.filter(choice => not overlap(choice.0)).map(choice => choice.1).max() else 0
}

// The branches to send, in the order of a walk. On a tie, the whole is preferred to its parts.
pub fn World.bundles(self) -> List<Text> {
  var bundles = List<Text>()
  for folder in @folders {
    if bundles.any(bundle => folder.starts_with(bundle)) { continue }
    if @saving(folder) is some(cents) and 0 < cents == @best_within(folder) { bundles.push(folder) }
  }

  bundles
}

// Returns the bytes that sending all these would free, and those in them that it wouldn't.
pub fn World.after_sending(self, sent: [Text]) -> (Int, Int) {
  var freed = 0, kept = 0
  for id, contents in @contents {
    gone = sent.sum(branch => @names_in(branch).count(name => name.contents == id))
    if gone == @name_count(id) {
      freed += contents.allocated
    } else if gone > 0 {
      kept += contents.allocated
    }
  }

  (freed, kept)
}

pub fn World.without(self, contents: Size) -> World {
  World { ..self, names: @names.filter(name => name.contents != contents) }
}

// Returns how much more would be saved without one keep of this folder.
pub fn World.cost(self, folder: Str) -> Int {
  var freer = copy self
  _ = freer.kept.remove(@kept.find_where(other => other == folder) else panic("it's kept"))
  freer.best_within(@folders[0]) - @best_within(@folders[0])
}

// Returns what's gained by moving this file out and sending the branch, if it's lone there.
pub fn World.gain(self, contents: Size, branch: Str) -> Int? {
  if not @names_in(branch).any(n => n.contents == contents and not n.is_litter) { return none }
  rest = @without(contents)
  rest_odds = try rest.odds(branch)
  if @odds(branch) is some(odds) and odds <= rest_odds { return none }

  gain = (try rest.saving(branch)) - @best_within(branch)
  if gain > 0 { gain } else { none }
}

pub data LoneFile { contents: Size, branch: Text, gain: Int }

// The rows of lone recent files, with the greatest gain first, and then in the order of a walk.
pub fn World.lone_files(self) -> List<LoneFile> {
  bundles = @bundles()
  var spoiled = List<LoneFile>()
  for branch in @folders.filter(folder => not bundles.any(bundle => folder.starts_with(bundle))) {
    for contents in 0..@contents.size {
      gain = @gain(contents, branch) else continue
      spoiled.push(LoneFile { contents, branch, gain })
    }
  }

  var taken = List<LoneFile>()
  for row in spoiled.sorted_by(row => (-row.gain, row.branch.size)) {
    if not taken.any(
      other => other.contents == row.contents and overlap([other.branch, row.branch])
    ) {
      taken.push(row)
    }
  }

  spoiled.filter(row => taken.has(row)).sorted_by(row => -row.gain)
}

fn random_world(edit rng: random.Rng) -> World {
  var world = World {
    prices: simple_prices(),
    folders: ["/"],
    contents: [],
    names: [],
    doubtful: [],
  }

  var trail: List<Text> = ["/"]
  for i in 0..rng.below(10) {
    trail.truncate(1 + rng.below(trail.size))
    trail.push("{trail[trail.size - 1]}{i}/")
    world.folders.push(trail[trail.size - 1])
  }

  for contents in 0..rng.below(20) {
    size = rng.below(12) * gb
    world.contents.push(Contents {
      size,
      allocated: if rng.below(5) == 0 { rng.below(12) * gb } else { size },
      idle_days: [0, 99, 100, 999, 1000, 1000, 2000, 3000, 3000, 4000][rng.below(10)],
      outside: if rng.below(8) == 0 { 1 } else { 0 },
    })

    for _ in 0..[1, 1, 1, 2, 2, 4][rng.below(6)] {
      folder = world.folders[rng.below(world.folders.size)]
      world.names.push(Name { folder, contents, is_litter: rng.below(6) == 0 })
    }
  }

  if rng.below(4) == 0 {
    world.doubtful.push(world.folders[rng.below(world.folders.size)])
  }

  world
}

fn World.add_answers(edit self, edit rng: random.Rng) {
  // A keep on the top leaves nothing to choose, so those are rare.
  for _ in 0..rng.below(1 + @folders.size / 3) {
    @kept.push(@folders[max(rng.below(@folders.size), rng.below(@folders.size))])
  }

  for _ in 0..rng.below(4) {
    @finished.push((@folders[rng.below(@folders.size)], [0, 1, 99, 100, 1000][rng.below(5)]))
  }
}

// A file's name in the tree is the number of its contents, and then its own.
fn tree_of(world: World) -> Tree {
  var found = Tree.new("/")
  for path in world.folders[1..] {
    parent = world.folders.find_last_where(other => other != path and path.starts_with(other))
    _ = found.add_folder(parent else panic("the top holds everything"), path)
  }

  for at, path in world.folders {
    if world.doubtful.has(path) {
      found.add_doubt(Doubt { folder: at, name: "", reason: :mount_point })
    }

    for i, name in world.names {
      if name.folder != path { continue }
      contents = world.contents[name.contents]
      var entry = File {
        size: contents.size,
        allocated: contents.allocated,
        active: days_ago(contents.idle_days),
        is_finished: world.is_finished(name),
      }

      if name.is_litter { entry.active = none }
      count = world.name_count(name.contents)
      if count > 1 { entry = linked(entry, name.contents, count) }
      found.add_file(at, "{name.contents}.{i}", entry)
    }
  }

  found
}

// Returns how many bundles and lone files there were.
fn compare(seed: Int, has_random_terms: Bool, has_answers: Bool) -> (Int, Int) {
  var rng = random.new(seed)
  var world = random_world(edit rng)
  if has_random_terms { world.prices = random_prices(edit rng, gb) }
  if has_answers { world.add_answers(edit rng) }

  figures = terms.parse(world.prices.json())
  found = tree_of(world)
  kept_folders: List<Size> =
    world.kept.map(path => world.folders.find(path) else panic("it's in the world"))
  chosen = plan.make(found, figures, now, kept_folders)

  sent = chosen.bundles.map(bundle => world.folders[bundle.folder])
  expect not overlap(sent) and sent == world.bundles()
  for i, bundle in chosen.bundles {
    expect world.saving(sent[i]) == Int(bundle.quote.saving) and bundle.quote.saving > 0
    expect world.idle_days(sent[i]).map(days => days_ago(days)) == bundle.quote.last_active
  }

  expect chosen.bundles.sum(bundle => bundle.quote.saving) == world.best_within("/")

  // Each byte in the bundles is counted once, and as freed only if it has no name left behind.
  (freed, kept) = world.after_sending(sent)
  uncounted = chosen.uncounted(found)
  expect chosen.bundles.sum(bundle => bundle.quote.freed) + uncounted.between_bundles == freed
  expect uncounted.kept_outside == kept

  cost_of = costs.of_keeps(found, chosen, figures, now, kept_folders)
  expect kept_folders.map(at => Int(cost_of[at])) == world.kept.map(path => world.cost(path))

  listed = lone_files.find(found, chosen, figures, now)
  expect listed.map(lone => LoneFile {
    contents: lone.places[0].name.cut('.').0.to_int() else panic("tree_of named it"),
    branch: world.folders[lone.folder],
    gain: Int(lone.gain),
  }) == world.lone_files()

  (sent.size, listed.size)
}

test "4,000 trees agree with the model" {
  // The simple terms make many ties, and the random ones many fractions of a cent.
  (has_random_terms, has_answers) = (each(false, true), each(false, true))
  counts = List.filled_by(4000, seed => compare(seed, has_random_terms, has_answers))

  // Enough of them have several bundles, or a lone file, for that to mean something.
  expect counts.count(count => count.0 > 1) > 150 and counts.count(count => count.1 > 0) > 150
}

test "any random tree agrees with the model" (
  seed: u32,
  has_random_terms: Bool,
  has_answers: Bool,
) {
  _ = compare(seed, has_random_terms, has_answers)
}
