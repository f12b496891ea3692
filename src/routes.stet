// Looks a kept folder up before the walk and after it, to tell whether it stayed in its place.
//
// The listings alone can't tell. They don't compare litter or anything unreadable, and they never
// meet a folder that's replaced before the walk gets to it.
part of scan

// The folders that lead down a path. They stop short if the next isn't there, or can't be seen.
data Route { marks: List<Mark> = [], is_rest_unseen: Bool = false }

// Like the walk, this follows no link and enters no mount point.
fn Scan.route_to(self, top: io.Folder, names: [Text]) -> Route {
  var route = Route {}
  {
    var reached: io.Folder? = none
    for name in names {
      parent = reached else top
      details = file_details.metadata_in(parent, name) else break
      if details.kind is not :folder { break }
      @volume.check_before_opening(details)

      route.marks.push(Mark.new(details))
      folder = parent.subfolder(name)
      identity = @volume.check_opened(folder.handle, folder.name)
      route.marks[route.marks.size - 1].created = identity?.created
      reached = folder
    }
  } catch _ {
    route.is_rest_unseen = true
  }

  route
}

// Whether any folder on this route is missing from a later one, or has been replaced.
fn Route.is_broken_in(self, later: Route) -> Bool {
  for depth, mark in @marks {
    again = later.marks.get(depth) else return not later.is_rest_unseen
    if not mark.is_same(again) { return true }
  }

  false
}
