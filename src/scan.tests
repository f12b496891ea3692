import system { FakeDisk, FileTime }
import tasks
import time
import unix { FileControl }
import ./branches
import ./dates { set_age, set_date }
import ./links
import ./plan
import ./report
import ./samples { simple_terms }

with Fs, Disk, FileInfo, FileControl = FakeDisk.new()

// Makes top/a/deep/x, top/a/y and top/b/z, which were last changed 10, 20 and 30 days ago.
fn make_sample() {
  Fs.time = Clock.now().micros() * 1000
  for (name, days) in [("a/deep/x", 10), ("a/y", 20), ("b/z", 30)] {
    Fs.write_file("top/{name}", "12345")
    set_age("top/{name}", days)
  }
}

fn new_scan() -> Scan { Scan.new(io.Folder.open_to_read("top"), "top", Policy {}) }

fn read_top(policy: Policy = Policy {}) -> Tree { walk("top", "top", policy).tree }

fn doubts() -> List<(Text, Reason)> {
  found = read_top()
  found.doubts.map(doubt => (found.path(doubt.folder, doubt.name), doubt.reason))
}

test "files are counted in their own folders, whose dates are ignored" {
  make_sample()
  found = read_top()
  expect found.folders.map(folder => folder.name) == ["top", "a", "deep", "b"]
  expect found.folders.map(folder => folder.parent) == [0, 0, 1, 0]
  expect found.folders.map(folder => folder.space.stored) == [0, 5, 5, 5]
  expect found.folders[0].activity?.last is none
  expect found.folders[1].activity?.last == Clock.now() - 24h * 20
  expect found.doubts.is_empty()
}

test "litter takes up space, but isn't activity" {
  make_sample()
  Fs.write_file("top/b/{each(".DS_Store", "@eaDir/z/small.jpg", "z.pek")}", "123")
  found = read_top(Policy { litter_patterns: ["*.pek"] })
  expect found.folders.sum(folder => folder.space.stored) == 18
  expect found.folders[3..].filter_map(folder => folder.activity?.last) == [Clock.now() - 24h * 30]
}

test "a folder that's named like a litter file isn't litter" {
  make_sample()
  Fs.write_file("top/b/Thumbs.db/paper", "123")
  expect read_top().folders[4].activity?.last == Clock.now()
}

test "litter from the future is still a doubt" {
  make_sample()
  Fs.write_file("top/b/.DS_Store", "")
  set_date("top/b/.DS_Store", Clock.now() + 1h)
  expect doubts() == [("top/b/.DS_Store", :future_date(Clock.now() + 1h))]
}

test "a file's other dates count only if they're asked for" {
  make_sample()
  now = Clock.now()
  set_date("top/b/z", now - 9h, accessed: now - 5h)
  (policy, expected) = each(
    (Policy {}, now - 9h),
    (Policy { counts_atime: true }, now - 5h),
    (Policy { counts_ctime: true }, now),
  )
  expect read_top(policy).folders[3].activity?.last == expected
}

test "a symbolic link isn't followed" {
  make_sample()
  file_details.make_symlink("../a", "top/b/link")
  found = read_top()
  expect found.folders.size == 4 and found.folders[3].files == 2
}

test "an unreadable file or folder is a doubt" {
  make_sample()
  name = each("top/a/deep", "top/a/y")
  file_details.chmod(system.any_path(name), 0)
  expect doubts() == [(name, :unreadable(:denied))]
}

test "a folder that can be listed but not entered is a doubt" {
  make_sample()
  file_details.chmod("top/b", 0o400)
  expect doubts() == [("top/b/z", :unreadable(:denied))]
}

test "a folder whose listing fails is a doubt itself" {
  make_sample()
  io.remove_tree("top/a")
  FileInfo.read_folder.answer_next(:ok([unix.Entry { name: "b".bytes, kind: :folder }]))

  // The walk tries a second way to list a subfolder if the first fails.
  FileInfo.read_names.answer_next(:failed(:other))
  FileInfo.read_folder.answer_next(:failed(:other))
  expect read_top().doubts == [Doubt { folder: 1, name: "", reason: :unreadable(:other) }]
}

test "a folder that can't be looked up isn't confused with the one before it" {
  make_sample()
  Fs.denied = ["top/b"]
  expect doubts() == [("top/b", :unreadable(:denied))]
}

test "files on two devices aren't one file, even if their numbers match" {
  make_sample()
  file_details.make_hard_link("top/b/z", "top/a/z")
  details = file_details.metadata("top/b/z", false) else panic("the sample has it")
  expect inode_of(details) != inode_of(Metadata { ..details, device: details.device + 1 })
}

test "whichever call fails, nothing is left out without a doubt" {
  make_sample()
  call = each(0..=100)
  Fs.failing_calls = [call]
  found = read_top() catch _ { return }
  if call == 100 { expect found.doubts.is_empty() }  // It doesn't make that many.
  expect found.folders.sum(folder => folder.files) == 3 or found.doubts.size > 0

  // The doubt has to be in every branch that lost a file.
  for at, branch in branches.summarize(found) {
    files =
      ["top/a/deep/x", "top/a/y", "top/b/z"].count(path => path.starts_with("{found.path(at)}/"))
    expect branch.files == files or branch.is_doubtful
  }

  for doubt in found.doubts { expect doubt.reason is :unreadable(_) }
}

test "a file that vanishes during the walk is a doubt" {
  make_sample()
  FileInfo.read_folder.answer_next(:ok([unix.Entry { name: "gone".bytes, kind: :file }]))
  expect doubts() == [("top/gone", :unreadable(:missing))]
}

test "a folder that vanishes before it's reached is left out, since it holds nothing now" {
  io.make_folders("top")
  FileInfo.read_folder.answer_next(:ok([unix.Entry { name: "gone".bytes, kind: :folder }]))
  found = read_top()
  expect found.folders.size == 1 and found.doubts.is_empty()
}

test "a folder that the first listing missed holds back the one around it" {
  make_sample()
  FileInfo.read_folder.answer_next(:ok([unix.Entry { name: "b".bytes, kind: :folder }]))
  expect doubts() == [("top", :changed)]
}

test "a disk whose listings don't give kinds hasn't changed" {
  make_sample()
  for _ in 0..2 {
    FileInfo.read_folder.answer_next(:ok(["a", "b"].map(name => unix.Entry {
      name: name.bytes,
      kind: :unknown,
    })))
  }

  expect doubts().is_empty() and read_top().folders.size == 4
}

test "an entry whose mount can't be told is a doubt" {
  make_sample()
  same_mount = unix.FileIdentity { mount: 1, created: none }
  FileInfo.id_of.answer_next(:ok(same_mount))
  FileInfo.id_of.answer_next(:failed(:other))
  for _ in 0..2 { FileInfo.id_of.answer_next(:ok(same_mount)) }
  expect doubts() == [("top/a", :unreadable(:other))]
}

test "a linked file whose name is moved out during the walk isn't freed" {
  make_sample()
  file_details.make_hard_link("top/b/z", "top/a/z")
  top = io.Folder.open_to_read("top")
  var scan = new_scan()
  file_trees.walk_in(top, entry => {
    // By now, the name in top/a has been counted.
    if entry.event is :found(_) and entry.name == "b".bytes {
      _ = tasks.sleep(1s)
      io.rename("top/a/z", "elsewhere")
    }

    scan.visit(entry)
  })

  expect scan.tree.linked.size == 2
  expect scan.tree.linked.all((_, file) => links.home(scan.tree, file) is none)
}

test "a future date on a file or a folder is a doubt" {
  make_sample()
  name = each("top", "top/a/deep", "top/a/y")
  date = Clock.now() + each(1s, 24h * 70_000)
  set_date(name, date)
  expect doubts() == [(name, :future_date(date))]
}

test "a file that's saved during the walk isn't from the future" {
  make_sample()
  var scan = new_scan()
  _ = tasks.sleep(1h)
  scan.check_date(0, "x", Clock.now())
  expect scan.tree.doubts.is_empty()
}

test "another disk isn't entered" {
  make_sample()
  Fs.mount("top/a")
  expect doubts() == [("top/a", :mount_point)]
  expect read_top().folders.size == 2
}

test "a bind mount isn't entered" {
  make_sample()
  for mount in [1, 2, 1, 1] {
    FileInfo.id_of.answer_next(:ok(unix.FileIdentity { mount, created: none }))
  }

  expect doubts() == [("top/a", :mount_point)]
}

// Makes the change between the two walks. Returns the rows of doubts, and the folders that no doubt
// holds back.
fn after_change(change: fn()) -> (List<Text>, List<Text>) {
  top = io.Folder.open_to_read("top")
  var scan = new_scan()
  file_trees.walk_in(top, entry => scan.visit(entry))
  Fs.time += 1_000_000_000
  change()
  _ = scan.recheck(top)

  chosen = plan.make(scan.tree, simple_terms(), Clock.now())
  summary =
    report.summary(scan.tree, chosen, simple_terms(), [], [], :today(time.date(Clock.now())))
  rows = (summary.cut_text("PATH\n").1 else "").lines().map(row => row.words().list().join(" "))
  var clear = List<Text>()
  for at, branch in chosen.branches {
    if not branch.is_doubtful { clear.push(scan.tree.path(at)) }
  }

  (rows, clear)
}

fn changed(paths: [Str]) -> List<Text> { paths.map(path => "changed during the survey {path}") }

test "all that was in a moved folder is held back, though it has no rows" {
  make_sample()
  io.make_folders("top/a/deep/er/still")
  expect after_change(() => io.rename("top/a", "top/e")) == (changed(["top", "top/a"]), ["top/b"])
}

test "a change beneath a folder that has only changed keeps its own row" {
  make_sample()
  (rows, _) = after_change(() => {
    io.remove("top/a/y")
    io.remove("top/a/deep/x")
  })

  expect rows == changed(["top/a", "top/a/deep"])
}

test "a moved folder's rows for other reasons stay, and don't hide the move" {
  make_sample()
  for name in ["top/a/y", "top/a/deep/x"] { file_details.chmod(system.any_path(name), 0) }
  io.make_folders("top/a/other")
  unreadable = ["top/a/deep/x", "top/a/y"].map(path => "unreadable: access is denied {path}")
  expect after_change(() => io.rename("top/a", "top/e"))
    == (unreadable + changed(["top", "top/a"]), ["top/b"])
}

test "folders that trade places are listed, even if they differ only further down" {
  for name in ["a/1/x", "a/2/x", "b/1/y", "b/2/y"] { Fs.write_file("top/{name}", "") }
  expect after_change(() => { _ = io.swap("top/a", "top/b") }) == (changed(["top/a", "top/b"]), [])
}

test "a folder that can't be looked up again isn't taken to have moved" {
  make_sample()
  (rows, _) = after_change(() => {
    io.remove("top/a/deep/x")
    for _ in 0..2 { FileInfo.id_of.answer_next(:failed(:other)) }
  })

  expect rows == changed(["top/a/deep"])
}

test "a folder that can't be listed again isn't taken to have moved" {
  make_sample()
  (rows, _) = after_change(() => file_details.chmod("top/a", 0))
  expect rows == ["top/a", "top/a/deep"].map(path => "unreadable: access is denied {path}")
}

test "a kept folder that the second listing misses has departed, though it came after the start" {
  make_sample()
  top = io.Folder.open_to_read("top")
  var scan = new_scan()
  names: List<Text> = ["a", "late"]
  scan.routes[names] = scan.route_to(top, names)
  io.make_folders("top/a/late")
  file_trees.walk_in(top, entry => scan.visit(entry))

  has_left = each(false, true)
  if has_left { io.rename("top/a/late", "top/b/late") }
  expect scan.recheck(top).has(names) == has_left
}

test "a disk that renumbers its folders hasn't replaced them, but one that reuses a number has" {
  (then, later) = (FileTime.from_seconds(1), FileTime.from_seconds(2))
  mark = Mark { inode: 7, changed: then, created: 1 }
  expect mark.is_same(Mark { ..mark, inode: 8 }) and mark.is_same(Mark { ..mark, changed: later })
  expect not mark.is_same(Mark { ..mark, changed: later, created: 2 })
}

test "a folder is untouched only if it has the same number, and hasn't changed" {
  mark = Mark { inode: 7, changed: FileTime.from_seconds(1), created: 1 }
  expect mark.is_untouched(Mark { ..mark, created: none })
  expect not mark.is_untouched(Mark { ..mark, inode: 8 })
  expect not mark.is_untouched(Mark { ..mark, changed: FileTime.from_seconds(2) })
}

test "a keep beneath a mount point isn't looked up there" {
  make_sample()
  Fs.mount("top/a")
  route = new_scan().route_to(io.Folder.open_to_read("top"), ["a", "deep"])
  expect route == Route { is_rest_unseen: true }
}
