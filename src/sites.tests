import ./answers { parse }
import ./dates { day }
import ./tree { Doubt }

const today = PlannedDay.today(day("2027-03-01"))

// Makes a, a/b and c below the top, which also has a mount point, an unreadable file and a file
// from the future. The listing of `a` failed partway, and `c` has changed.
fn site_of(path: Str, top: Str = "lab", departed_keeps: Set<List<Text>> = Set()) -> Site {
  var found = Tree.new(top)
  for (parent, name) in [(0, "a"), (1, "b"), (0, "c")] { _ = found.add_folder(parent, name) }
  found.add_doubt(Doubt { folder: 0, name: "disk", reason: :mount_point })
  found.add_doubt(Doubt { folder: 0, name: "secret", reason: :unreadable(:denied) })
  found.add_doubt(Doubt { folder: 0, name: "soon", reason: :future_date(Moment.epoch()) })
  found.add_doubt(Doubt { folder: 1, name: "", reason: :unreadable(:other) })
  found.add_doubt(Doubt { folder: 3, name: "", reason: :changed })
  locate(found, departed_keeps, parse("keep always {path}\n", today))[0].site
}

test "a path starts with the top as the tables show it" {
  (top, inner) = each(
    ("lab", "lab/a/b"),
    ("lab/", "lab/a/b"),
    ("./lab//", "./lab//a/b"),
    ("/", "/a/b"),
    (".", "./a/b"),
  )
  slash = each("", "/")
  expect site_of(top + slash, top) == :folder(0) and site_of(inner + slash, top) == :folder(2)
}

test "a path at or beneath something unreadable, or a mount point, counts as found" {
  expect site_of(each("lab/disk", "lab/disk/x/y", "lab/secret", "lab/a/x", "lab/a/x/y")) == :unseen
  expect site_of("lab/a") == :folder(1)
}

test "a path that isn't a folder, and isn't beneath anything unseen, is missing" {
  expect site_of(each("lab/b", "lab/soon", "lab/c/x", "lab/disk2", "labc", "c", "/", "./lab/c"))
    == :lost(:missing)
  expect site_of("lab", "lab/x") == :lost(:missing)
}

test "a typo in a folder that was read in full is missing, though the one above it wasn't read" {
  expect site_of("lab/a/b/x") == :lost(:missing)
}

test "a path can't count as found by leaving something unreadable again" {
  expect site_of(each("lab/disk/../c", "lab/a/./b", "lab/a//b", "lab/a//")) == :lost(:missing)
}

test "a kept folder that departed is lost, and is missing if the walk never found it" {
  (name, loss) = each(("a", Loss.departed), ("secret", Loss.departed), ("b", Loss.missing))
  names: List<Text> = [name]
  expect site_of("lab/{name}", departed_keeps: Set.of([names])) == :lost(loss)
}

test "only a keep in force has to be found" {
  source = "keep 2027-02-28 lab/x\nfinished 2027-02-28 lab/x\nkeep 2027-03-01 lab\n"
  expect kept_folders(locate(Tree.new("lab"), Set(), parse(source, today)), today) == [0]

  typo = parse("{source}keep 2027-03-01 lab/x\n", today)
  expect kept_folders(locate(Tree.new("lab"), Set(), typo), today) fails LostKeeps {
    keeps: [LostKeep { answer: Answer { line: 4, .. }, loss: :missing }],
  }
}
