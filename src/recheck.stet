// Lists the folders a second time, to find those that changed while they were being surveyed.
//
// One walk can miss something that's moved, or meet it twice, and a folder's date can't tell that
// from browsing. But a folder that holds the same things both times held them between the walks.
//
// A folder has departed if it has moved or gone, whether or not it's kept.
part of scan

// What a folder held, litter aside. It's kept as checksums, since there can be millions of files.
data Listing { mark: Mark, names: u64 = 0, files: u64 = 0 }

fn Listing.add_name(edit self, name: Str, is_folder: Bool) {
  @names = xxh.xxh64(if is_folder { "{name}/" } else { name }, @names)
}

fn Listing.add_file(edit self, details: Metadata, date: Moment) {
  // Only a linked file is known by its inode, since some network disks keep renumbering the rest.
  inode = inode_of(details)?.number else 0
  for number in [details.size, details.blocks, details.links, inode, date.micros()] {
    @files = xxh.xxh64(u64.wrap(number).le_bytes(), @files)
  }
}

// The files of a folder that's untouched aren't examined again, so those aren't compared.
fn Listing.matches(self, later: Listing) -> Bool {
  @names == later.names and (@mark.is_untouched(later.mark) or @files == later.files)
}

type Recheck {
  first: read Scan,
  subfolders: Map<(Size, Text), Size>,  // each folder's position, by its parent and its name
  trail: List<Size> = [0],
  listings: Map<Size, Listing> = Map(),
  failures: Map<Size, system.FsError> = Map(),
  // For each folder, how many of its subfolders were entered, and haven't been left unchanged.
  unsettled: List<Int>,
  is_in_place: List<Bool>,  // for each folder, whether it's known not to have departed
}

fn Recheck.add_entry(edit self, entry: WalkEntry, is_folder: Bool, name: Str) -> WalkAction {
  if @first.policy.is_litter(name, is_folder) { return :skip }

  parent = @trail[entry.depth - 1]
  @listings[parent].add_name(name, is_folder)
  if is_folder {
    folder = @subfolders.get((parent, name)) else return :skip
    details = file_trees.metadata_of(entry) else return :skip
    @listings[folder] = Listing { mark: Mark.new(details) }
    @trail.push(folder)
    @unsettled[parent] += 1
    return :enter
  }

  if not @first.listings[parent].mark.is_untouched(@listings[parent].mark) {
    details = file_trees.metadata_of(entry) else return :skip
    @listings[parent].add_file(details, @first.policy.date_of(details))
  }

  :skip
}

// The walk failed either on a folder that it has found again, or on an entry of the one above.
fn Recheck.add_failure(edit self, depth: Int, name: Str, error: system.FsError) {
  parent = @trail[max(depth - 1, 0)]
  if @subfolders.get((parent, name)) is some(folder) and @listings.has(folder) {
    @failures[folder] = error
  } else {
    @failures[parent] = error
  }
}

// This waits until the walk leaves a folder, since it can be removed while the walk is in it. To
// save time, it only looks the folder up again if there was some change in or beneath it.
fn Recheck.check_place(edit self, entry: WalkEntry) {
  folder = @trail[entry.depth]
  (before, again) = (@first.listings[folder], @listings[folder])
  if @unsettled[folder] == 0
      and before.mark.changed == again.mark.changed
      and before.matches(again) {
    @unsettled[@first.tree.folders[folder].parent] -= 1
    @is_in_place[folder] = true
  } else {
    // If there's no telling, the folders beneath it keep their own rows.
    @is_in_place[folder] = before.mark.is_found_at(entry) catch _ { true }
  }
}

fn Recheck.visit(edit self, entry: WalkEntry) -> WalkAction {
  name = system.decode_file_name(entry.name)
  match entry.event {
    :found(kind) => {
      @trail.truncate(entry.depth)
      @add_entry(entry, kind is :folder, name) catch e {
        @add_failure(entry.depth, name, e.reason)
        :skip
      }
    }
    :failed(error) => {
      @add_failure(entry.depth, name, error)
      :skip
    }
    :leaving(_) => {
      @check_place(entry)
      :skip
    }
  }
}

// Returns the outermost folder that has departed, for each folder that's beneath one.
fn Recheck.departed_above(self) -> Map<Size, Size> {
  var departed = Map<Size, Size>()
  for folder, _ in @first.listings {
    parent = @first.tree.folders[folder].parent
    if departed.get(parent) is some(outermost) {
      departed[folder] = outermost
    } else if not @is_in_place[parent] and not @failures.has(parent) {
      departed[folder] = parent
    }
  }

  departed
}

// A folder can't be said to have changed if a failure kept the walk from it, so it shares that
// failure.
fn Recheck.pass_failures_down(edit self) {
  for folder, _ in @first.listings {
    if not @listings.has(folder) and @failures.get(@first.tree.folders[folder].parent) is some(e) {
      @failures[folder] = e
    }
  }
}

// Returns a doubt for each folder that has none yet, and wasn't found again as it was recorded.
fn Recheck.doubts(self) -> List<Doubt> {
  doubtful = Set.of(@first.tree.doubts.map(doubt => doubt.folder))
  var doubts = List<Doubt>()
  for folder, listing in @first.listings {
    if doubtful.has(folder) { continue }
    if @failures.get(folder) is some(error) {
      doubts.push(Doubt { folder, name: "", reason: :unreadable(error) })
    } else if not (@listings.get(folder) is some(again) and listing.matches(again)) {
      doubts.push(Doubt { folder, name: "", reason: :changed })
    }
  }

  doubts
}

// Chooses which changed folders get a row. One that has departed is `changed` on behalf of those
// beneath it, even if it has another doubt. Those are still held back, as `beneath_departed`.
fn Recheck.choose_rows(self, doubts: [Doubt]) -> List<Doubt> {
  departed = @departed_above()
  var chosen = List<Doubt>(), has_row = Set<Size>()
  for doubt in doubts {
    if doubt.reason is not :changed {
      chosen.push(doubt)
      continue
    }

    named = departed.get(doubt.folder) else doubt.folder
    if has_row.add(named) { chosen.push(Doubt { ..doubt, folder: named }) }
    if named != doubt.folder { chosen.push(Doubt { ..doubt, reason: :beneath_departed }) }
  }

  chosen
}

// Records a doubt for each folder that changed, and returns the kept paths that have departed.
fn Scan.recheck(edit self, top: io.Folder) -> Set<List<Text>> {
  count = @tree.folders.size
  var second = Recheck {
    first: self,
    subfolders: @tree.subfolders(),
    unsettled: List.filled(count, 0),
    is_in_place: List.filled_by(count, at => at == 0),
  }

  second.listings[0] = Listing { mark: Mark.new(file_details.metadata_of(top)) }
  file_trees.walk_in(top, entry => second.visit(entry))
  second.pass_failures_down()
  doubts = second.choose_rows(second.doubts())
  departed_keeps = second.departed_keeps(top)
  for doubt in doubts { @tree.add_doubt(doubt) }
  departed_keeps
}
