import ./samples { file, now, simple_terms }

// Returns the cost of each keep, where top, top/a, top/a/b, top/a/c and top/d hold 0, 1, 10, 20 and
// 40 GB.
fn costs_of(kept: [Size]) -> List<Cents> {
  var found = Tree.new("top")
  for (parent, name, gigabytes) in [(0, "a", 1), (1, "b", 10), (1, "c", 20), (0, "d", 40)] {
    found.add_file(found.add_folder(parent, name), "f", file(gigabytes, 2000))
  }

  costs = of_keeps(found, plan.make(found, simple_terms(), now, kept), simple_terms(), now, kept)
  kept.map(folder => costs[folder])
}

test "a keep costs its own folder, and the fees for dividing the branches around it" {
  expect costs_of([0]) == [6800] and costs_of([4]) == [4000] and costs_of([2]) == [1400]
}

test "a branch that holds another keep stays divided" {
  expect costs_of([2, 3]) == [700, 1700] and costs_of([2, 4]) == [1100, 3700]
}

test "a keep that's repeated, or is within another, costs nothing" {
  expect costs_of([2, 2]) == [0, 0] and costs_of([2, 1]) == [0, 1700]
  expect costs_of([0, 1, 2]) == [3700, 0, 0]
}
