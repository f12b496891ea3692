import ./branches
import ./samples { file, gb, linked }

// Returns the GB that top, top/a, top/a/x, top/a/y and top/b store and free, if a file of 1 GB has
// `name_count` names, and these folders hold those that were found.
fn spaces(name_count: Int, folders: [Size]) -> List<(Int, Int)> {
  var found = Tree.new("top")
  for (parent, name) in [(0, "a"), (1, "x"), (1, "y"), (0, "b")] {
    _ = found.add_folder(parent, name)
  }

  for i, folder in folders {
    found.add_file(folder, "{i}", linked(file(1, 2000), 7, name_count))
  }

  branches.summarize(found).map(b => (Int(b.space.stored / gb), Int(b.space.freed / gb)))
}

test "a file is freed by the branches that hold all its names" {
  expect spaces(2, [2, 2]) == [(1, 1), (1, 1), (1, 1), (0, 0), (0, 0)]
  expect spaces(2, [2, 3]) == [(1, 1), (1, 1), (1, 0), (1, 0), (0, 0)]
  expect spaces(4, [2, 3, 1, 4]) == [(1, 1), (1, 0), (1, 0), (1, 0), (1, 0)]
}

test "a file with a name outside the survey is stored, but never freed" {
  expect spaces(3, [2, 3]) == [(1, 0), (1, 0), (1, 0), (1, 0), (0, 0)]
}

test "a file that's seen more often than it has names is never freed" {
  expect spaces(2, [2, 2, 2]) == [(1, 0), (1, 0), (1, 0), (0, 0), (0, 0)]
}
