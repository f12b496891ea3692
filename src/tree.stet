// What a walk found: each folder, with a total of the files directly in it.
import system
import ./activity { Activity, combined, is_no_later }
import ./terms { ByteCount }

// Identifies a file that has several names. Linking or renaming one changes `name_count` or
// `changed`. So if that happens during the walk, it's taken for two files that each have a name
// missing, and neither is counted as freed.
pub data Inode { device: Int, number: Int, name_count: Int, changed: Moment }

// Anything that isn't a folder. `allocated` is its space on this disk, and `size` is its length,
// which is what a bundle has to hold. `active` is none for litter.
pub data File {
  size: ByteCount,
  allocated: ByteCount,
  active: Moment?,
  inode: Inode? = none,
  is_finished: Bool = false,  // whether an owner's answer covers its date, under this name
}

// This is over 1,000,000 days before 1970, so it's old enough for any entry of `recall_odds`.
const long_ago = Moment.from_seconds(-100_000_000_000)

// Returns the date that its age is counted from, or none for litter.
pub fn File.idle_since(self) -> Moment? {
  date = try @active
  if @is_finished { long_ago } else { date }
}

// One name of a file, and the folder that it's in.
pub data Place { folder: Size, name: Text }

// `places` has each name that was found.
pub data LinkedFile {
  size: ByteCount,
  allocated: ByteCount,
  name_count: Int,
  places: List<Place> = [],
}

// These are i128s because a few sparse files can be longer, together, than an Int can count.
pub data Space { stored: i128 = 0, freed: i128 = 0 }

pub fn Space.plus(self, other: Space) -> Space {
  Space { stored: @stored + other.stored, freed: @freed + other.freed }
}

pub type Measure = stored | freed

pub spec fn Space.of(self, measure: Measure) -> Int {
  match measure {
    :stored => @stored
    :freed => @freed
  }
}

pub data Folder {
  parent: Size,  // The top folder is its own parent.
  name: Text,
  files: Int = 0,
  space: Space = Space {},  // of the files that have only one name
  activity: Activity? = none,
}

pub type Reason =
  | unreadable(system.FsError)
  | future_date(Moment)
  | mount_point
  | changed
  | beneath_departed  // changed too, but beneath a folder that has moved or gone, whose row will do

// Something that stops every branch around it from being called dormant. `name` is an entry of
// `folder`, or is empty for the folder itself.
pub data Doubt { folder: Size, name: Text, reason: Reason }

// One name of a file, as the walk found it.
pub data Entry { folder: Size, name: Text, file: File }

// The bytes that it stores or frees, if it's its file's only name.
pub spec fn Entry.alone(self, measure: Measure) -> Int {
  if @file.inode is not none { return 0 }
  match measure {
    :stored => @file.size
    :freed => @file.allocated
  }
}

// Whether it lists exactly this inode's names, and has the sizes that the first of them had.
pub spec fn LinkedFile.has_the_names(self, inode: Inode, entries: [Entry]) -> Bool {
  names = entries.filter(entry => entry.file.inode == inode)
  first = names.first() else return false
  @places == names.map(entry => Place { folder: entry.folder, name: entry.name })
    and @name_count == inode.name_count
    and @size == first.file.size
    and @allocated == first.file.allocated
}

// The top folder is at position 0.
pub type Tree {
  pub readonly folders: List<Folder>,
  pub readonly linked: Map<Inode, LinkedFile> = Map(),
  pub readonly doubts: List<Doubt> = [],
  // Every name that was added. Only the totals above are stored, and claims tie them to this.
  pub readonly entries: ProofOnly<List<Entry>> = proof_only([]),
}
  claim @folders.size > 0
  claim every at in 1..@folders.size { @folders[at].parent < at }
  claim every doubt in @doubts { doubt.folder < @folders.size }
  claim every _, file in @linked {
    every place in file.places { place.folder < @folders.size }
  }
  claim every entry in @entries { entry.folder < @folders.size }

  // A folder's activity is that of its newest file, litter aside.
  claim every entry in @entries {
    is_no_later(entry.file.active, @folders[entry.folder].activity?.last)
      and is_no_later(entry.file.idle_since(), @folders[entry.folder].activity?.idle_since)
  }

  claim every at, folder in @folders {
    if folder.activity is some(activity) { activity.folder == at and activity.is_among(@entries) }
  }

  claim every at, folder in @folders {
    if folder.activity is some(activity) {
      any entry in @entries { entry.folder == at and entry.file.active == activity.last }
    }
  }

  // A folder's totals are those of the names in it.
  claim every at, folder in @folders {
    folder.files == @entries.count(entry => entry.folder == at) and every measure: Measure {
      folder.space.of(measure)
        == @entries.sum(entry => if entry.folder == at { entry.alone(measure) } else { 0 })
    }
  }

  // Each file with several names is listed once, with exactly the names that were found.
  claim every entry in @entries {
    if entry.file.inode is some(inode) { @linked.has(inode) }
  }
  claim every inode, file in @linked { file.has_the_names(inode, @entries) }

  // The folders are in the order of a depth-first walk.
  claim every at in 1..@folders.size { stays_below(@folders, @folders[at].parent, at) }

// Whether the walk went from the folder `outer` to the position `end` without leaving it.
pub spec fn stays_below(folders: [Folder], outer: Int, end: Int) -> Bool {
  0 <= outer < end <= folders.size and every at in outer + 1..end { outer <= folders[at].parent }
}

// Whether the walk is still in this folder, so that it can be given a subfolder.
pub spec fn Tree.is_open(self, folder: Int) -> Bool { stays_below(@folders, folder, @folders.size) }

// Whether the folder `inner` is `outer`, or is anywhere below it.
pub spec fn Tree.is_within(self, inner: Int, outer: Int) -> Bool {
  claim if result { outer <= inner }
  decreases inner

  inner == outer or (0 < inner < @folders.size and @is_within(@folders[inner].parent, outer))
}

// Whether the newest file in the branch, litter aside, has this date.
pub spec fn Tree.was_last_active(self, branch: Int, date: Moment) -> Bool {
  (any entry in @entries {
    @is_within(entry.folder, branch) and entry.file.active == date
  })
    and every entry in @entries {
      if @is_within(entry.folder, branch) { is_no_later(entry.file.active, date) }
    }
}

// The same, for the dates that the files' ages are counted from.
pub spec fn Tree.is_idle_since(self, branch: Int, date: Moment) -> Bool {
  (any entry in @entries {
    @is_within(entry.folder, branch) and entry.file.idle_since() == date
  })
    and every entry in @entries {
      if @is_within(entry.folder, branch) { is_no_later(entry.file.idle_since(), date) }
    }
}

// A branch has to store a linked file once, if it has any name of it.
pub spec fn Tree.stores_of(self, file: LinkedFile, branch: Int) -> Int {
  if any place in file.places { @is_within(place.folder, branch) } { file.size } else { 0 }
}

// It frees the file only if every name was found, and all of them are in the branch.
pub spec fn Tree.frees_of(self, file: LinkedFile, branch: Int) -> Int {
  has_all = 0 < file.places.size == file.name_count
    and every place in file.places { @is_within(place.folder, branch) }
  if has_all { file.allocated } else { 0 }
}

// The bytes that a branch would store, or free. A file with one name counts where that is.
pub spec fn Tree.bytes_in(self, branch: Int, measure: Measure) -> Int {
  @entries.sum(entry => if @is_within(entry.folder, branch) { entry.alone(measure) } else { 0 })
    + match measure {
      :stored => @linked.values().sum(file => @stores_of(file, branch))
      :freed => @linked.values().sum(file => @frees_of(file, branch))
    }
}

// Adds up the spaces of the folders in a branch. The list can stop short of the last folder.
pub spec fn Tree.total(self, spaces: [Space], measure: Measure, branch: Int) -> Int {
  range_list(0, spaces.size).sum(at => {
    if @is_within(at, branch) and spaces.get(at) is some(space) { space.of(measure) } else { 0 }
  })
}

pub proof fn nests(tree: Tree, inner: Int, middle: Int, outer: Int) {
  claim if tree.is_within(inner, middle) and tree.is_within(middle, outer) {
    tree.is_within(inner, outer)
  }

  decreases inner

  if inner != middle and 0 < inner < tree.folders.size {
    nests(tree, tree.folders[inner].parent, middle, outer)
  }
}

pub proof fn within_parent(tree: Tree, at: Int) {
  require 0 < at < tree.folders.size
  claim every inner: Int {
    if tree.is_within(inner, at) { tree.is_within(inner, tree.folders[at].parent) }
  } by {
    nests(tree, inner, at, tree.folders[at].parent)
  }
}

// A branch is an unbroken run of positions, which starts at its own.
pub proof fn has_no_gaps(tree: Tree, outer: Int, middle: Int, inner: Int) {
  require 0 <= outer, 0 <= middle <= inner < tree.folders.size
  claim if outer <= middle and tree.is_within(inner, outer) { tree.is_within(middle, outer) }
}

pub fn Tree.new(top_name: Str) -> Tree {
  claim result.entries.is_empty() and result.doubts.is_empty()

  Tree { folders: [Folder { parent: 0, name: top_name }] }
}

// Returns the new folder's position.
pub fn Tree.add_folder(edit self, parent: Size, name: Str) -> Size {
  require parent < @folders.size
  proved require @is_open(parent)
  claim @entries == old @entries and @doubts == old @doubts
  claim result == old @folders.size and @folders == old @folders + [Folder { parent, name }]

  @folders.push(Folder { parent, name })
  @folders.size - 1
}

pub fn Tree.add_file(edit self, at: Size, name: Str, file: File) {
  require at < @folders.size
  claim is_no_later(file.active, @folders[at].activity?.last)
  claim @entries == old @entries + [Entry { folder: at, name, file }] and @doubts == old @doubts
  claim @folders.size == old @folders.size and every i, folder in old @folders {
    @folders[i].parent == folder.parent and @folders[i].name == folder.name
  }

  @entries = proof_only(@entries + [Entry { folder: at, name, file }])
  edit folder = @folders[at]
  folder.files += 1
  if file.active is some(last) and file.idle_since() is some(idle_since) {
    folder.activity =
      combined(folder.activity, Activity { last, idle_since, file, folder: at, name })
  }

  if file.inode is some(inode) {
    unseen = LinkedFile { size: file.size, allocated: file.allocated, name_count: inode.name_count }
    @linked.get_or_insert(inode, unseen).places.push(Place { folder: at, name })
  } else {
    folder.space = folder.space.plus(Space { stored: file.size, freed: file.allocated })
  }
}

pub fn Tree.add_doubt(edit self, take doubt: Doubt) {
  require doubt.folder < @folders.size
  claim @doubts == old @doubts + [old doubt] and @entries == old @entries
  claim @folders == old @folders

  @doubts.push(doubt)
}

// Returns each folder's position, by its parent and its name.
pub fn Tree.subfolders(self) -> Map<(Size, Text), Size> {
  var positions = Map<(Size, Text), Size>()
  for at in 1..@folders.size { positions[(@folders[at].parent, @folders[at].name)] = at }
  positions
}

// Returns the path of a folder, or of the entry `name` in it, starting with the top's name.
pub fn Tree.path(self, folder: Size, name: Str = "") -> Text {
  var names = List<Str>(), at = folder
  if not name.is_empty() { names.push(name) }
  while at > 0 {
    names.push(@folders[at].name)
    at = @folders[at].parent
  }

  var path = copy @folders[0].name
  for each_name in names.reversed() {
    if not path.ends_with("/") { path.push('/') }
    path.add(each_name)
  }

  path
}

test "a path starts with the top as it was given" {
  (top, expected) = each(("lab", "lab/a/b"), ("lab/", "lab/a/b"), ("/", "/a/b"))
  var tree = Tree.new(top)
  a = tree.add_folder(0, "a")
  b = tree.add_folder(a, "b")
  expect tree.path(0) == top
  expect tree.path(b) == expected and tree.path(a, "b") == expected
}
