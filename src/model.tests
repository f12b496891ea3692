// Compares whole surveys of small random trees with a slow model, which knows folders only by their
// paths, tries every set of bundles, and calls none of the survey's code.
import random
import ./plan
import ./samples { file, gb, linked, now, simple_terms }
import ./spoilers
import ./tree { Doubt, File, Tree }

// A file's contents, in GB. `outside` counts its names beyond the survey.
data Contents { size: Int, allocated: Int, idle_days: Int, outside: Int }
data Name { folder: Text, contents: Size, is_litter: Bool }

// Each folder's path ends in a slash, and they're in the order of a walk.
data World {
  folders: List<Text>,
  contents: List<Contents>,
  names: List<Name>,
  doubtful: List<Text>,
}

fn World.names_in(self, branch: Str) -> List<Name> {
  @names.filter(name => name.folder.starts_with(branch))
}

fn World.name_count(self, contents: Size) -> Int {
  @names.count(name => name.contents == contents) + @contents[contents].outside
}

// What a bundle costs under `simple_terms`, in cents, or none if it's too recent.
fn fees(idle_days: Int) -> Int? {
  if idle_days >= 1000 { 300 } else if idle_days >= 100 { 700 } else { none }
}

fn World.idle_days(self, branch: Str) -> Int? {
  @names_in(branch).filter(n => not n.is_litter).map(n => @contents[n.contents].idle_days).min()
}

fn World.saving(self, branch: Str) -> Int? {
  if @doubtful.any(folder => folder.starts_with(branch)) { return none }
  var cents = -(try fees(try @idle_days(branch)))
  for id, contents in @contents {
    inside = @names_in(branch).count(name => name.contents == id)
    if inside > 0 { cents -= 10 * contents.size }
    if inside > 0 and inside == @name_count(id) { cents += 110 * contents.allocated }
  }

  cents
}

fn overlap(bundles: [Text]) -> Bool { bundles.any(a => bundles.count(b => a.starts_with(b)) > 1) }

fn World.best_within(self, branch: Str) -> Int {
  var choices: List<(List<Text>, Int)> = [([], 0)]
  for folder in @folders.filter(folder => folder.starts_with(branch)) {
    cents = @saving(folder) else continue
    choices += choices.map(((bundles, total)) => (bundles + [folder], total + cents))
  }

  choices.filter(choice => not overlap(choice.0)).map(choice => choice.1).max() else 0
}

// Returns what's gained by moving this file out and sending the branch, if it's a spoiler there.
fn World.gain(self, contents: Size, branch: Str) -> Int? {
  if not @names_in(branch).any(n => n.contents == contents and not n.is_litter) { return none }
  rest = World { ..self, names: @names.filter(name => name.contents != contents) }
  rest_fees = try fees(try rest.idle_days(branch))
  if fees(@contents[contents].idle_days) is some(own) and own <= rest_fees { return none }

  gain = (try rest.saving(branch)) - @best_within(branch)
  if gain > 0 { gain } else { none }
}

fn random_world(seed: Int) -> World {
  var rng = random.new(seed)
  var world = World { folders: ["/"], contents: [], names: [], doubtful: [] }
  var trail: List<Text> = ["/"]
  for i in 0..rng.below(10) {
    trail.truncate(1 + rng.below(trail.size))
    trail.push("{trail[trail.size - 1]}{i}/")
    world.folders.push(trail[trail.size - 1])
  }

  for contents in 0..rng.below(20) {
    size = rng.below(12)
    world.contents.push(Contents {
      size,
      allocated: if rng.below(5) == 0 { rng.below(12) } else { size },
      idle_days: [0, 99, 100, 999, 1000, 1000, 2000, 3000, 3000, 4000][rng.below(10)],
      outside: if rng.below(8) == 0 { 1 } else { 0 },
    })

    for _ in 0..[1, 1, 1, 2, 2, 4][rng.below(6)] {
      folder = world.folders[rng.below(world.folders.size)]
      world.names.push(Name { folder, contents, is_litter: rng.below(6) == 0 })
    }
  }

  if rng.below(4) == 0 {
    world.doubtful.push(world.folders[rng.below(world.folders.size)])
  }

  world
}

// A file's name in the tree is the number of its contents, and then its own.
fn tree_of(world: World) -> Tree {
  var found = Tree.new("/")
  for path in world.folders[1..] {
    parent = world.folders.find_last_where(other => other != path and path.starts_with(other))
    _ = found.add_folder(parent else panic("the top holds everything"), path)
  }

  for at, path in world.folders {
    if world.doubtful.has(path) {
      found.add_doubt(Doubt { folder: at, name: "", reason: :mount_point })
    }

    for i, name in world.names {
      if name.folder != path { continue }
      contents = world.contents[name.contents]
      var entry = File {
        ..file(contents.size, contents.idle_days),
        allocated: contents.allocated * gb,
      }

      if name.is_litter { entry.active = none }
      count = world.name_count(name.contents)
      if count > 1 { entry = linked(entry, name.contents, count) }
      found.add_file(at, "{name.contents}.{i}", entry)
    }
  }

  found
}

// Returns how many bundles and spoilers there were.
fn compare(seed: Int) -> (Int, Int) {
  world = random_world(seed)
  found = tree_of(world)
  chosen = plan.make(found, simple_terms(), now)

  sent = chosen.bundles.map(bundle => world.folders[bundle.folder])
  expect not overlap(sent)
  for i, bundle in chosen.bundles {
    expect world.saving(sent[i]) == Int(bundle.quote.saving) and bundle.quote.saving > 0
  }

  expect chosen.bundles.sum(bundle => bundle.quote.saving) == world.best_within("/")

  // Each byte in the bundles is counted once, and as freed only if it has no name left behind.
  var freed = 0, kept = 0
  for id, contents in world.contents {
    gone = sent.sum(branch => world.names_in(branch).count(name => name.contents == id))
    if gone == world.name_count(id) {
      freed += contents.allocated
    } else if gone > 0 {
      kept += contents.allocated
    }
  }

  uncounted = chosen.uncounted(found)
  expect chosen.bundles.sum(bundle => bundle.quote.freed) + uncounted.between_bundles == freed * gb
  expect uncounted.kept_outside == kept * gb

  listed = spoilers.find(found, chosen, simple_terms(), now)
  for spoiler in listed {
    contents = spoiler.culprit.name.cut('.').0.to_int() else panic("tree_of named it")
    expect world.gain(contents, world.folders[spoiler.folder]) == Int(spoiler.gain)
  }

  for branch in world.folders.filter(folder => not sent.any(bundle => folder.starts_with(bundle))) {
    for contents in 0..world.contents.size {
      gain = world.gain(contents, branch) else continue
      expect listed.any(s => s.culprit.name.starts_with("{contents}.") and s.gain >= gain)
    }
  }

  (sent.size, listed.size)
}

test "3,000 trees agree with the model" {
  counts = List.filled_by(3000, seed => compare(seed))

  // Enough of them have several bundles, or a spoiler, for that to mean something.
  expect counts.count(count => count.0 > 1) > 150 and counts.count(count => count.1 > 0) > 150
}

test "any other tree agrees with the model" (seed: u32) { _ = compare(seed) }
