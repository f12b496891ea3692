// Tells whether a folder is still the same one.
//
// There are three ways to compare, and they differ because some network disks keep renumbering
// their folders, and because a folder that's unreadable doesn't say when it was created.
part of scan

// What tells a folder from another that takes its name. A folder gets a new `changed` when it's
// moved, or when any of its entries is added, moved or removed.
data Mark { inode: Int, changed: system.FileTime, created: Int? = none }

fn Mark.new(folder: Metadata, created: Int? = none) -> Mark {
  Mark { inode: folder.inode, changed: folder.changed, created }
}

// Whether it's the same folder, and no entry of it can have been replaced. This is the strictest,
// since a wrong "no" only means that the second listing examines the folder's files again.
fn Mark.is_untouched(self, later: Mark) -> Bool {
  @inode == later.inode and @changed == later.changed
}

// Whether a kept path still leads through the same folder. This is the most lenient, since every
// survey asks it even if nothing has changed, and a wrong "no" refuses the keep. So the same
// `changed` is enough, whatever the inode, and a folder that's unreadable needn't have `created`.
fn Mark.is_same(self, later: Mark) -> Bool {
  if @changed == later.changed { return true }

  @inode == later.inode and (@created is none or later.created is none or @created == later.created)
}

// Whether an entry of the second listing is the same folder. Unlike `is_same`, this is only asked
// once a change has been seen in or beneath the folder, so the same `changed` isn't enough: another
// folder can have it by chance. It opens the folder, as the walk did, so `created` has to match.
fn Mark.is_found_at(self, entry: WalkEntry) -> Bool {
  opened = file_trees.open_entry(entry) else return false
  file_details.metadata_of(opened).inode == @inode
    and identity_of(opened.handle, opened.name)?.created == @created
}
