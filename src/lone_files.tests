import ./samples { file, finished, linked, now, simple_terms }
import ./tree { Doubt, File }

// Makes top, top/a, top/a/b and top/c, with each file in the folder at its position.
fn tree_of(files: [(Size, File)]) -> Tree {
  var found = Tree.new("top")
  for (parent, name) in [(0, "a"), (1, "b"), (0, "c")] { _ = found.add_folder(parent, name) }
  for i, (folder, each_file) in files { found.add_file(folder, "{i}", each_file) }
  found
}

fn listed(found: Tree, kept: [Size] = []) -> List<Text> {
  find(found, plan.make(found, simple_terms(), now, kept), simple_terms(), now).map(lone => {
    paths = lone.places.map(place => found.path(place.folder, place.name)).join(" ")
    "{paths} spoils {found.path(lone.folder)} by {lone.gain}"
  })
}

test "a file is listed once, with the branch where it costs most" {
  files: List<(Size, File)> = [(2, file(1, 5)), (2, file(10, 2000)), (1, file(20, 2000))]
  expect listed(tree_of(files + [(3, file(1, 7))])) == ["top/a/b/0 spoils top/a by 2700"]

  // top/c is sent already, so taking it along only spares its fee.
  expect listed(tree_of(files + [(3, file(40, 2000))])) == ["top/a/b/0 spoils top by 3000"]
}

test "each branch can have its own lone file, and the costliest comes first" {
  found = tree_of([(1, file(1, 5)), (1, file(10, 2000)), (3, file(1, 5)), (3, file(20, 2000))])
  expect listed(found) == ["top/c/2 spoils top/c by 1700", "top/a/0 spoils top/a by 700"]
}

test "a recent file isn't listed unless moving it alone would pay" {
  expect listed(tree_of([(1, file(1, 5)), (1, file(1, 6)), (1, file(10, 2000))])).is_empty()
  expect listed(tree_of([(1, file(900, 5)), (1, file(1, 2000))])).is_empty()
  expect listed(tree_of([(1, file(900, 5))])).is_empty()

  var found = tree_of([(1, file(1, 5)), (1, file(10, 2000))])
  found.add_doubt(Doubt { folder: 2, name: "", reason: :mount_point })
  expect listed(found).is_empty()
}

test "a branch that is, holds or lies within a kept folder isn't listed" {
  found = tree_of([(1, file(1, 5)), (1, file(10, 2000)), (3, file(20, 2000))])
  expect listed(found, [3]) == ["top/a/0 spoils top/a by 700"]
  expect listed(found, [each(0, 1, 2)]).is_empty()
}

test "a finished file isn't recent, so an older one can be lone" {
  expect listed(tree_of([(0, finished(file(10, 1))), (0, file(1, 5))]))
    == ["top/1 spoils top by 700"]
}

test "a file that's finished under one name is still recent under another" {
  twin = linked(file(1, 5), 1, 2)
  files: List<(Size, File)> = [(1, finished(twin)), (3, twin)]
  expect listed(tree_of(files + [(0, file(10, 2000))])) == ["top/a/0 top/c/1 spoils top by 700"]

  // Moving both names out would leave nothing with a date.
  expect listed(tree_of(files + [(0, File { ..file(10, 2000), active: none })])).is_empty()
}

test "a file that only makes the odds worse can spoil a branch" {
  expect listed(tree_of([(0, file(0, 200)), (0, file(5, 2000))])) == ["top/0 spoils top by 200"]
}

test "a file that's costly but not recent isn't listed" {
  sparse = File { ..file(900, 1500), allocated: 0 }
  expect listed(tree_of([(0, sparse), (0, file(10, 2000))])).is_empty()
}

test "a file with two names is still lone" {
  twin = linked(file(50, 5), 1, each(2, 3))
  expect listed(tree_of([(0, twin), (1, twin), (0, file(10, 2000))]))
    == ["top/0 top/a/1 spoils top by 700"]
}

test "a file that's linked into two projects has a row for each, unless the top gains more" {
  twin = linked(file(0, 5), 1, 2)
  files: List<(Size, File)> = [(2, twin), (3, twin), (1, file(10, 2000)), (3, file(20, 2000))]
  expect listed(tree_of(files)) == ["top/a/b/0 top/c/1 spoils top by 2700"]
  expect listed(tree_of(files + [(0, file(1, 6))]))
    == ["top/c/1 spoils top/c by 1700", "top/a/b/0 spoils top/a by 700"]
}

test "the outer branch wins a tie, and is skipped if an inner one gains more" {
  twin = linked(file(0, 5), 1, 2)
  files: List<(Size, File)> = [(2, twin), (3, twin), (2, file(10, 2000))]
  expect listed(tree_of(files)) == ["top/a/b/0 top/c/1 spoils top by 700"]

  // Now the top would gain just 2.00. Skipping it leaves room for top/c, which gains less still.
  expect listed(
    tree_of(files + [(0, File { ..file(900, 2000), allocated: 0 }), (3, file(4, 2000))])
  ) == ["top/a/b/0 spoils top/a by 700", "top/c/1 spoils top/c by 100"]
}
