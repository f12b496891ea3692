// Finds the lone recent files that keep a larger branch from being sent whole.
import ./activity { Activity }
import ./branches { Branch }
import ./links
import ./plan { Plan, Quote, assess, idle_days }
import ./terms { Cents, Terms }
import ./tree { Inode, Space, Tree }

// If `culprit`'s file were moved out, the branch at `folder` could be sent whole as `quote` says,
// which would save `gain` more than the plan does there.
pub data Spoiler { culprit: Activity, folder: Size, quote: Quote, gain: Cents }

// Returns the branch as it would be without its newest file, under any of its names.
fn without_newest(branch: Branch, newest: Activity, is_freed: Bool) -> Branch {
  lost = Space {
    stored: -newest.file.size,
    freed: if is_freed { -newest.file.allocated } else { 0 },
  }

  Branch {
    ..branch,
    space: branch.space.plus(lost),
    activity: newest.runner_up.map(last => Activity { ..newest, last }),
  }
}

// Lists each file once, with the branch where it costs the most, and the costliest file first.
pub fn find(tree: Tree, plan: Plan, terms: Terms, now: Moment) -> List<Spoiler> {
  var found = Map<(Size, Text), Spoiler>(), homes = Map<Inode, Size?>()
  for folder, branch in plan.branches {
    if plan.bundle_around(folder) is not none { continue }
    newest = branch.activity else continue

    is_freed = if newest.file.inode is some(inode) {
      home = homes.get_or_insert_by(inode, () => links.home(tree, tree.linked[inode]))
      home is some(at) and folder <= at < branch.end
    } else {
      true
    }

    :quoted(quote) = assess(without_newest(branch, newest, is_freed), terms, now) else continue

    // A file whose date doesn't make the odds any worse isn't recent.
    if terms.odds_after(idle_days(newest.last, now)) is some(odds) and odds <= quote.odds {
      continue
    }

    gain = quote.saving - plan.saving_within(folder)
    key = (newest.folder, newest.name)
    if gain > (found.get(key)?.gain else 0) {
      found[key] = Spoiler { culprit: newest, folder, quote, gain }
    }
  }

  found.values().sorted_by(spoiler => (-spoiler.gain, spoiler.folder))
}
