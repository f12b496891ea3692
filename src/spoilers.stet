// Finds the lone recent files that keep a larger branch from being sent whole.
import sorted { SortedMap }
import ./activity { Activity }
import ./branches { Branch }
import ./links
import ./plan { Plan, Quote, assess, idle_days }
import ./terms { Cents, Terms }
import ./tree { Inode, Place, Space, Tree }

// Without its newest file, which has this `date`, the branch at `folder` could be sent whole as
// `quote` says, which would save `gain` more than the plan does there.
pub data Spoiled { folder: Size, date: Moment, quote: Quote, gain: Cents }

// `places` has every name that the file has in the branch, since they all have to be moved out.
pub data Spoiler { branch: Spoiled, places: List<Place> }

// A file is the same under all of its names.
type Culprit = single(Place) | linked(Inode)

fn culprit_of(newest: Activity) -> Culprit {
  if newest.file.inode is some(inode) { return :linked(inode) }
  :single(Place { folder: newest.folder, name: newest.name })
}

fn Culprit.places(self, tree: Tree) -> List<Place> {
  match self {
    :single(place) => [place]
    :linked(inode) => tree.linked[inode].places
  }
}

// Returns the branch as it would be without its newest file, under any of its names. The true date
// of the rest isn't known, or shown, so the date that counts stands in for it.
fn without_newest(branch: Branch, newest: Activity, is_freed: Bool) -> Branch {
  lost = Space {
    stored: -newest.file.size,
    freed: if is_freed { -newest.file.allocated } else { 0 },
  }

  Branch {
    ..branch,
    space: branch.space.plus(lost),
    activity: newest.runner_up.map(last => Activity { ..newest, last, idle_since: last }),
  }
}

// Returns all the branches that each file spoils.
fn spoiled_branches(
  tree: Tree,
  plan: Plan,
  terms: Terms,
  now: Moment,
) -> Map<Culprit, List<Spoiled>> {
  var found = Map<Culprit, List<Spoiled>>(), homes = Map<Inode, Size?>()
  for folder, branch in plan.branches {
    if plan.bundle_around(folder) is not none { continue }
    newest = branch.activity else continue

    is_freed = if newest.file.inode is some(inode) {
      home = homes.get_or_insert_by(inode, () => links.home(tree, tree.linked[inode]))
      home is some(at) and folder <= at < branch.end
    } else {
      true
    }

    rest = without_newest(branch, newest, is_freed)
    :quoted(quote) = assess(rest, plan.standings[folder] is :kept, terms, now) else continue

    // A file whose date doesn't make the odds any worse isn't recent.
    if terms.odds_after(idle_days(newest.idle_since, now)) is some(odds) and odds <= quote.odds {
      continue
    }

    gain = quote.saving - plan.saving_within(folder)
    if gain > 0 {
      spoiled = Spoiled { folder, date: newest.idle_since, quote, gain }
      found.get_or_insert(culprit_of(newest), []).push(spoiled)
    }
  }

  found
}

// The greatest gain comes first. On a tie, so does the outer branch, whose position is earlier.
fn Spoiled.rank(self) -> (Cents, Size) { (-@gain, @folder) }

// Takes one file's branches by rank, and skips any that holds or lies within one already taken.
fn best_apart(plan: Plan, branches: [Spoiled]) -> List<Spoiled> {
  var taken = List<Spoiled>(), ends: SortedMap<Size, Size> = SortedMap.new()
  for branch in branches.sorted_by(each_one => each_one.rank()) {
    // Those taken are apart, so of the ones that start before this ends, the last reaches furthest.
    end = plan.branches[branch.folder].end
    if ends.iter().less_than(end).descending().first() is some(last)
        and last.value > branch.folder {
      continue
    }

    _ = ends.put(branch.folder, end)
    taken.push(branch)
  }

  taken
}

// Lists each file with the separate branches where it costs the most, and the costliest first.
pub fn find(tree: Tree, plan: Plan, terms: Terms, now: Moment) -> List<Spoiler> {
  var found = List<Spoiler>()
  for culprit, branches in spoiled_branches(tree, plan, terms, now) {
    places = culprit.places(tree).sorted_by(place => place.folder)
    for branch in best_apart(plan, branches) {
      start = places.partition_point(place => place.folder < branch.folder)
      end = places.partition_point(place => place.folder < plan.branches[branch.folder].end)
      found.push(Spoiler { branch, places: copy places[start..end] })
    }
  }

  found.sort_by(spoiler => spoiler.branch.rank())
  found
}
