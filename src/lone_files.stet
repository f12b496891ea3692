// Finds the lone recent files that keep a larger branch from being sent whole.
import sorted { SortedMap }
import ./activity { Activity }
import ./branches { Branch }
import ./links
import ./plan { Plan, assess, idle_days }
import ./terms { ByteCount, Cents, Terms }
import ./tree { Inode, Place, Space, Tree }

// Without this file, which has this `date`, the branch at `folder` could be sent whole. That would
// free `freed`, and save `gain` more than the plan does there. `places` has every name that the
// file has in the branch, since they all have to be moved out.
pub data LoneFile { folder: Size, date: Moment, freed: ByteCount, gain: Cents, places: List<Place> }

// A branch where a file is lone, before it's been weighed against that file's other branches.
data Candidate { folder: Size, date: Moment, freed: ByteCount, gain: Cents }

// A file is the same under all of its names.
type FileId = single(Place) | linked(Inode)

fn id_of(newest: Activity) -> FileId {
  if newest.file.inode is some(inode) { return :linked(inode) }
  :single(Place { folder: newest.folder, name: newest.name })
}

fn FileId.places(self, tree: Tree) -> List<Place> {
  match self {
    :single(place) => [place]
    :linked(inode) => tree.linked[inode].places
  }
}

// Returns the branch as it would be without its newest file, under any of its names. The true date
// of the rest isn't known, or shown, so the date that counts stands in for it.
fn without_newest(branch: Branch, newest: Activity, is_freed: Bool) -> Branch {
  lost = Space {
    stored: -newest.file.size,
    freed: if is_freed { -newest.file.allocated } else { 0 },
  }

  Branch {
    ..branch,
    space: branch.space.plus(lost),
    activity: newest.runner_up.map(last => Activity { ..newest, last, idle_since: last }),
  }
}

// Returns all the branches where each file is lone.
fn candidates_by_file(
  tree: Tree,
  plan: Plan,
  terms: Terms,
  planned_at: Moment,
) -> Map<FileId, List<Candidate>> {
  var by_file = Map<FileId, List<Candidate>>(), homes = Map<Inode, Size?>()
  for folder, branch in plan.branches {
    if plan.bundle_around(folder) is not none { continue }
    newest = branch.activity else continue

    is_freed = if newest.file.inode is some(inode) {
      home = homes.get_or_insert_by(inode, () => links.home(tree, tree.linked[inode]))
      home is some(at) and folder <= at < branch.end
    } else {
      true
    }

    rest = without_newest(branch, newest, is_freed)
    :quoted(quote) = assess(rest, plan.standings[folder] is :kept, terms, planned_at) else continue

    // A file whose date doesn't make the odds any worse isn't recent.
    if terms.odds_after(idle_days(newest.idle_since, planned_at)) is some(odds)
        and odds <= quote.odds {
      continue
    }

    gain = quote.saving - plan.saving_within(folder)
    if gain > 0 {
      candidate = Candidate { folder, date: newest.idle_since, freed: quote.freed, gain }
      by_file.get_or_insert(id_of(newest), []).push(candidate)
    }
  }

  by_file
}

// The greatest gain comes first. On a tie, so does the outer branch, whose position is earlier.
fn rank(gain: Cents, folder: Size) -> (Cents, Size) { (-gain, folder) }

// Takes one file's candidates by rank, and skips any that holds or lies within one already taken.
fn best_apart(plan: Plan, candidates: [Candidate]) -> List<Candidate> {
  var taken = List<Candidate>(), ends: SortedMap<Size, Size> = SortedMap.new()
  for candidate in candidates.sorted_by(each_one => rank(each_one.gain, each_one.folder)) {
    // Those taken are apart, so of the ones that start before this ends, the last reaches furthest.
    end = plan.branches[candidate.folder].end
    if ends.iter().less_than(end).descending().first() is some(last)
        and last.value > candidate.folder {
      continue
    }

    _ = ends.put(candidate.folder, end)
    taken.push(candidate)
  }

  taken
}

// Lists each file with the separate branches where it costs the most, and the costliest first.
pub fn find(tree: Tree, plan: Plan, terms: Terms, planned_at: Moment) -> List<LoneFile> {
  var lone_files = List<LoneFile>()
  for file, candidates in candidates_by_file(tree, plan, terms, planned_at) {
    places = file.places(tree).sorted_by(place => place.folder)
    for Candidate { folder, date, freed, gain } in best_apart(plan, candidates) {
      start = places.partition_point(place => place.folder < folder)
      end = places.partition_point(place => place.folder < plan.branches[folder].end)
      lone_files.push(LoneFile { folder, date, freed, gain, places: copy places[start..end] })
    }
  }

  lone_files.sort_by(lone => rank(lone.gain, lone.folder))
  lone_files
}
