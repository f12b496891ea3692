import ./samples { days_ago, file, finished, now, simple_terms }
import ./tree { Doubt, File }

// The top folder, with a subfolder for each of these files.
fn tree_of(files: [File]) -> Tree {
  var found = Tree.new("top")
  for i, each_file in files { found.add_file(found.add_folder(0, "{i}"), "f", each_file) }
  found
}

fn sent(found: Tree, kept: [Size] = []) -> List<Text> {
  make(found, simple_terms(), now, kept).bundles.map(b => "{found.path(b.folder)} {b.quote.saving}")
}

test "branches of one age go together, which pays one fee" {
  expect sent(tree_of([file(10, 2000), file(20, 2000)])) == ["top 2700"]
}

test "a branch is divided around what's recent, and what's too small is left" {
  expect sent(tree_of([file(10, 2000), file(20, 5), file(3, 2000)])) == ["top/0 700"]
}

test "a newer part is taken along only if that saves more" {
  expect sent(tree_of([file(10, 2000), file(5, 200)])) == ["top 800"]
  expect sent(tree_of([file(10, 2000), file(3, 200)])) == ["top/0 700"]
}

test "a doubt holds back the branches around it, and no others" {
  var found = tree_of([file(10, 2000), file(20, 2000)])
  found.add_doubt(Doubt { folder: 1, name: "x", reason: :unreadable(:denied) })
  expect sent(found) == ["top/1 1700"]
}

test "a keep stops the branches that are, hold or lie within its folder, and no others" {
  found = tree_of([file(10, 2000), file(20, 2000)])
  expect sent(found, [1]) == ["top/1 1700"] and sent(found, [2, 2]) == ["top/0 700"]
  expect sent(found, [0]).is_empty() and sent(found, [2, 1]).is_empty()
}

test "being kept is given before any other reason but a doubt" {
  var found = tree_of([file(10, 2000), file(10, 5), File { ..file(10, 5), active: none }])
  found.add_doubt(Doubt { folder: 1, name: "x", reason: :mount_point })
  expect make(found, simple_terms(), now, [0]).standings == [:doubtful, :doubtful, :kept, :kept]
}

test "a finished file has the last odds in every branch that holds it, and keeps its date" {
  found = tree_of([finished(file(10, 5)), file(20, 2000)])
  expect sent(found) == ["top 2700"]
  expect make(found, simple_terms(), now).bundles[0].quote.last_active == days_ago(5)

  patient = Terms { ..simple_terms(), recall_odds: [terms.Band { idle_days: 1_000_000, odds: 0 }] }
  expect make(found, patient, now).bundles.map(bundle => bundle.folder) == [1]
}

test "the files beside a finished one count as usual, and finished litter gives no date" {
  expect sent(tree_of([finished(file(10, 5)), file(5, 200)])) == ["top 800"]
  expect sent(tree_of([finished(file(10, 5)), file(20, 7)])) == ["top/0 700"]
  expect sent(tree_of([File { ..finished(file(10, 5)), active: none }])).is_empty()
}

test "being finished lifts no keep, and no future date" {
  found = tree_of([finished(file(10, 0))])
  expect sent(found, [1]).is_empty() and make(found, simple_terms(), now - 1s).bundles.is_empty()
}

test "a future date isn't dormant, even where any age will do" {
  any_age = Terms { ..simple_terms(), recall_odds: [terms.Band { idle_days: 0, odds: 0 }] }
  expect make(tree_of([file(10, 0)]), any_age, now).bundles.size == 1
  expect make(tree_of([file(10, 0)]), any_age, now - 1s).bundles.is_empty()
}

test "an empty tree has no date" {
  expect make(tree_of([]), simple_terms(), now).standings == [:undated]
}

test "sparse files that are too long to add up don't stop the survey" {
  huge = File { size: Int.max_value(), allocated: 0, active: days_ago(2000) }
  found = tree_of([huge, huge, file(10, 2000)])
  expect make(found, simple_terms(), now).standings[0] is :too_large
  expect sent(found) == ["top/2 700"]
}
