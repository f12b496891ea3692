// Walks a folder on the disk. Whatever is there but can't be examined is recorded as a doubt.
part marks, recheck, routes

import file_details
import file_trees { WalkAction, WalkEntry }
import io
import system
import unix { FileIdentity, FileInfo, Metadata }
import xxh
import ./finished { Cover, Finished }
import ./litter
import ./terms { ByteCount }
import ./tree { Doubt, File, Inode, Reason, Tree }

const bytes_per_block = 512  // the unit of st_blocks, on every file system

// What counts as activity, beyond changes to the contents of files that aren't known litter.
pub data Policy {
  litter_patterns: List<Text> = [],
  counts_atime: Bool = false,
  counts_ctime: Bool = false,
  finished: Finished = Finished.new(),
}

fn Policy.date_of(self, details: Metadata) -> Moment {
  var date = details.modified.moment()
  if @counts_ctime { date = max(date, details.changed.moment()) }

  // Listing a folder reads its symbolic links, so only a regular file's access time means anything.
  if @counts_atime and details.kind is :file { date = max(date, details.accessed.moment()) }

  date
}

fn Policy.is_litter(self, name: Str, is_folder: Bool) -> Bool {
  if is_folder {
    litter.is_litter_folder(name)
  } else {
    litter.is_litter_file(name, @litter_patterns)
  }
}

data Level { folder: Size, is_litter: Bool, cover: Cover }

type Scan {
  policy: Policy,
  tree: Tree,
  // The folders that lead down to the current entry, by depth.
  trail: List<Level>,
  listings: Map<Size, Listing>,            // for each folder that isn't litter
  routes: Map<List<Text>, Route> = Map(),  // to each kept folder, as they were before the walk
  volume: Volume,
  now: Moment,
}
  claim every level in @trail { @tree.is_open(level.folder) }
  claim every i in 0..@trail.size {
    every j in i..@trail.size { @trail[i].folder <= @trail[j].folder }
  }

// A bind mount can have the same device as its surroundings, and a new folder the inode of one that
// was removed, so only this gives them away. It's none before Linux 5.8.
fn identity_of(handle: system.OpenFile, name: Str) -> FileIdentity? {
  match FileInfo.id_of(handle) {
    :ok(identity) => identity
    :unsupported => none
    :failed(reason) => fail io.Error { path: name, reason }
  }
}

// Where the top folder is. An entry that's anywhere else is a mount point. The test for that has
// two halves, so that another device is known for what it is even if it can't be opened.
data Volume { device: Int, mount: Int? }

fn Volume.check_before_opening(self, details: Metadata) {
  // On an overlay, files have other devices than their folders, so only folders are compared.
  if details.kind is :folder and details.device != @device { fail Reason.mount_point }
}

// Returns the entry's identity, unless it's a mount point.
fn Volume.check_opened(self, handle: system.OpenFile, name: Str) -> FileIdentity? {
  identity = identity_of(handle, name)
  if identity?.mount != @mount { fail Reason.mount_point }
  identity
}

// A walk can take hours, and a file that's saved meanwhile isn't from the future. So the clock is
// read again before a date is doubted.
fn Scan.check_date(edit self, folder: Size, name: Str, date: Moment) {
  if date.seconds() <= @now.seconds() { return }
  @now = Clock.now()
  if date.seconds() > @now.seconds() {
    @tree.add_doubt(Doubt { folder, name, reason: :future_date(date) })
  }
}

// Returns an entry's metadata and identity, or fails with the reason that it can't be in a bundle.
fn Scan.examine(self, entry: WalkEntry) -> (Metadata, FileIdentity?) {
  {
    details = file_trees.metadata_of(entry) else fail Reason.unreadable(:missing)
    @volume.check_before_opening(details)
    if not (details.kind is :file | :folder) { return (details, none) }

    // Opening is the one sure test of permission. Nothing is read, so no file's dates change.
    opened = file_trees.open_entry(entry) else fail Reason.unreadable(:missing)
    identity = @volume.check_opened(opened.handle, opened.name)

    // Opening a file waits for the holder of any lease, who may save its changes before letting go.
    (if details.kind is :file { file_details.metadata_of(opened) } else { details }, identity)
  } catch io.Error(e) {
    fail Reason.unreadable(e.reason)
  }
}

fn inode_of(details: Metadata) -> Inode? {
  if details.links <= 1 { return none }

  Inode {
    device: details.device,
    number: details.inode,
    name_count: details.links,
    changed: details.changed.moment(),
  }
}

// Returns none if the file system reports sizes that no file could have.
fn file_of(details: Metadata, active: Moment?, is_finished: Bool) -> File? {
  File {
    size: try ByteCount.of(details.size),
    allocated: try ByteCount.of(try details.blocks.checked_mul(bytes_per_block)),
    active,
    inode: inode_of(details),
    is_finished,
  }
}

fn Scan.add_entry(edit self, entry: WalkEntry, parent: Level, name: Str) -> WalkAction {
  proved require @trail.last() == parent

  (details, identity) = @examine(entry)
  is_folder = details.kind is :folder
  is_litter = parent.is_litter or @policy.is_litter(name, is_folder)
  if not is_litter { @listings[parent.folder].add_name(name, is_folder) }
  if is_folder {
    folder = @tree.add_folder(parent.folder, name)
    @trail.push(Level { folder, is_litter, cover: @policy.finished.enter(parent.cover, name) })
    if not is_litter {
      @listings[folder] = Listing { mark: Mark.new(details, identity?.created) }
    }

    @check_date(folder, "", details.modified.moment())
    return :enter
  }

  date = @policy.date_of(details)
  active: Moment? = if is_litter { none } else { date }
  file = file_of(details, active, parent.cover.includes(date)) else fail Reason.unreadable(:invalid)
  @check_date(parent.folder, name, date)
  @tree.add_file(parent.folder, name, file)
  if not is_litter { @listings[parent.folder].add_file(details, date) }
  :skip
}

// The walk failed either on a folder that's been added, or on an entry that it never reported.
fn Scan.add_failure(edit self, depth: Int, name: Str, reason: Reason) {
  if @trail.get(depth)?.folder is some(folder)
      and (depth == 0 or @tree.folders[folder].name == name) {
    @tree.add_doubt(Doubt { folder, name: "", reason })
  } else {
    @tree.add_doubt(Doubt { folder: @trail[depth - 1].folder, name, reason })
  }
}

fn Scan.visit(edit self, entry: WalkEntry) -> WalkAction {
  name = system.decode_file_name(entry.name)
  match entry.event {
    :found(_) => {
      @trail.truncate(entry.depth)
      parent = @trail[entry.depth - 1]
      @add_entry(entry, parent, name) catch reason {
        @tree.add_doubt(Doubt { folder: parent.folder, name, reason })
        :skip
      }
    }
    :failed(error) => {
      @add_failure(entry.depth, name, :unreadable(error))
      :skip
    }
    :leaving(_) => :skip
  }
}

fn Scan.new(top: io.Folder, name: Str, policy: Policy) -> Scan {
  details = file_details.metadata_of(top)
  var scan = Scan {
    policy,
    tree: Tree.new(name),
    trail: [Level { folder: 0, is_litter: false, cover: policy.finished.top() }],
    listings: Map.of_pairs([(0, Listing { mark: Mark.new(details) })]),
    volume: Volume { device: details.device, mount: identity_of(top.handle, top.name)?.mount },
    now: Clock.now(),
  }

  scan.check_date(0, "", details.modified.moment())
  scan
}

// `departed_keeps` has each of the kept paths whose folder moved or went during the survey.
pub data Walk { tree: Tree, departed_keeps: Set<List<Text>> }

// Walks the folder at `path`, which the tree calls `name`. It follows no link below it, and stays
// on its file system. It fails only if that folder itself can't be listed. `kept` has the folders
// that mustn't move meanwhile, each as the names that lead down to it.
pub fn walk(path: Path, name: Str, policy: Policy = Policy {}, kept: [List<Text>] = []) -> Walk {
  top = io.Folder.open_to_read(path)
  var scan = Scan.new(top, name, policy)
  scan.routes = Map.of(kept, names => (names, scan.route_to(top, names)))
  file_trees.walk_in(top, entry => scan.visit(entry))
  departed_keeps = scan.recheck(top)
  Walk { tree: take scan.tree, departed_keeps }
}
