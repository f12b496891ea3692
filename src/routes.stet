// Tells whether each kept folder stayed in its place. Its path is looked up before the walk and
// after it, and is also followed through the two listings.
part of scan

// The folders that lead down a path. They stop short if the next isn't there, or can't be seen.
data Route { marks: List<Mark> = [], is_rest_unseen: Bool = false }

// Like the walk, this follows no link and enters no mount point.
fn Scan.route_to(self, top: io.Folder, names: [Text]) -> Route {
  var route = Route {}
  {
    var reached: io.Folder? = none
    for name in names {
      parent = reached else top
      details = file_details.metadata_in(parent, name) else break
      if details.kind is not :folder { break }
      @volume.check_before_opening(details)

      route.marks.push(Mark.new(details))
      folder = parent.subfolder(name)
      identity = @volume.check_opened(folder.handle, folder.name)
      route.marks[route.marks.size - 1].created = identity?.created
      reached = folder
    }
  } catch _ {
    route.is_rest_unseen = true
  }

  route
}

// Whether any folder on this route is missing from a later one, or has been replaced.
fn Route.is_broken_in(self, later: Route) -> Bool {
  for depth, mark in @marks {
    again = later.marks.get(depth) else return not later.is_rest_unseen
    if not mark.is_same(again) { return true }
  }

  false
}

// Whether any folder that the first walk recorded on this path was found to have departed.
fn Recheck.has_lost(self, names: [Text]) -> Bool {
  var at: Size = 0
  for name in names {
    at = @subfolders.get((at, name)) else return false

    // There's no telling in litter, or at or beneath a folder where the walk failed.
    if not @first.listings.has(at) or @failures.has(at) { return false }
    if not @is_in_place[at] { return true }
  }

  false
}

// Returns the kept paths on which some folder has departed. Each of the two tests misses something:
// - The listings don't compare litter or anything unreadable, and they never meet a folder that's
//   replaced before the walk gets to it.
// - The lookups agree about a folder that came and went between them, or that went and came back,
//   though the walk may have recorded it somewhere else too.
fn Recheck.departed_keeps(self, top: io.Folder) -> Set<List<Text>> {
  Set.of(@first.routes.keys().filter(names => {
    @has_lost(names) or @first.routes[names].is_broken_in(@first.route_to(top, names))
  }))
}
