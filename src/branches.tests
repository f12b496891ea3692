import ./tree { Doubt, File }

fn file(size: Int, second: Int) -> File {
  File { size, allocated: size + 1, active: Moment.from_seconds(second) }
}

test "a branch has the totals, the latest date and the doubts of all that's below it" {
  var found = Tree.new("top")
  a = found.add_folder(0, "a")
  deep = found.add_folder(a, "deep")
  b = found.add_folder(0, "b")
  _ = found.add_folder(0, "empty")
  found.add_file(a, "f", file(10, 5))
  found.add_file(deep, "f", file(200, 9))
  found.add_file(deep, "g", file(3000, 2))
  found.add_file(b, "f", file(40_000, 7))
  found.add_doubt(Doubt { folder: deep, name: "x", reason: :unreadable(:denied) })

  branches = summarize(found)
  expect branches.map(branch => branch.end) == [5, 3, 3, 4, 5]
  expect branches.map(branch => branch.files) == [4, 3, 2, 1, 0]
  expect branches[a].space == Space { stored: 3210, freed: 3213 }
  expect branches.map(branch => branch.activity?.last.seconds()) == [9, 9, 9, 7, none]
  expect branches.map(branch => branch.is_doubtful) == [true, true, true, false, false]
}
