// Prices every branch of a tree, and decides which to send.
part proofs/plan

import time { Date }
import ./branches { Branch, date_is_exact, reaches_any_depth, run_is_exact, summarize, summarizes }
import ./choose { Choice, Offer }
import ./keeps { respects }
import ./terms { ByteCount, Cents, Odds, Terms }
import ./tree { Inode, Space, Tree }

// What sending a branch whole would do.
pub data Quote {
  stored: ByteCount,
  freed: ByteCount,
  last_active: Moment,
  idle_since: Moment,
  odds: Odds,
  saving: Cents,
}

// Whether a branch can be sent whole, and if not, why.
pub type Standing = quoted(Quote) | doubtful | kept | undated | recent | too_large

pub fn idle_days(last_active: Moment, planned_at: Moment) -> Int {
  claim result * 86_400 <= planned_at.seconds() - last_active.seconds() < (result + 1) * 86_400

  (planned_at.seconds() - last_active.seconds()).floor_div(86_400)
}

pub fn last_second(day: Date) -> Moment {
  // An age that's counted to it goes by the calendar, at whatever hour the file was changed.
  claim every changed_on: Date {
    every hour: time.TimeOfDay {
      idle_days(changed_on.at(hour), result) == time.days_between(changed_on, day)
    }
  }

  day.start_of_day() + 24h - 1s
}

// Whether the quote has the branch's own figures, and the saving that the terms give for them.
pub spec fn Quote.is_right(self, branch: Branch, terms: Terms, planned_at: Moment) -> Bool {
  not branch.is_doubtful
    and branch.activity?.last == @last_active
    and @last_active.seconds() <= planned_at.seconds()
    and branch.activity?.idle_since == @idle_since
    and @stored == branch.space.stored
    and @freed == branch.space.freed
    and terms.odds_after(idle_days(@idle_since, planned_at)) == @odds
    and @saving == terms.saving(@freed, @stored, @odds)
}

pub fn assess(branch: Branch, is_kept: Bool, terms: Terms, planned_at: Moment) -> Standing {
  claim if result is :quoted(quote) { not is_kept and quote.is_right(branch, terms, planned_at) }

  // A branch is passed over only for one of these reasons.
  claim match result {
    :quoted(_) => true
    :doubtful => branch.is_doubtful
    :kept => is_kept
    :undated => branch.activity is none
    :recent => branch.activity is some(activity)
      and (activity.last.seconds() > planned_at.seconds() or every band in terms.recall_odds {
        idle_days(activity.idle_since, planned_at) < band.idle_days
      })
    :too_large => max(branch.space.stored, branch.space.freed) > Int.max_value()
  }

  if branch.is_doubtful { return :doubtful }
  if is_kept { return :kept }
  activity = branch.activity else return :undated
  (last_active, idle_since) = (activity.last, activity.idle_since)

  // even if that file is finished
  if last_active.seconds() > planned_at.seconds() { return :recent }
  odds = terms.odds_after(idle_days(idle_since, planned_at)) else return :recent
  if max(branch.space.stored, branch.space.freed) > Int.max_value() { return :too_large }

  (stored, freed) = (Int(branch.space.stored), Int(branch.space.freed))
  saving = terms.saving(freed, stored, odds)
  :quoted(Quote { stored, freed, last_active, idle_since, odds, saving })
}

// A branch with no quote is offered at no saving, so it's never chosen.
pub fn Standing.saving(self) -> Cents {
  if self is :quoted(quote) { quote.saving } else { 0 }
}

pub data Bundle { folder: Size, quote: Quote }

// Whether the branch can be sent, and the quote says truly what that would do. This reads only the
// files and doubts that the walk found, and none of the totals that the plan works out.
pub spec fn Bundle.is_honest(self, tree: Tree, terms: Terms, planned_at: Moment) -> Bool {
  @folder < tree.folders.size
    and (every doubt in tree.doubts { not tree.is_within(doubt.folder, @folder) })
    and tree.was_last_active(@folder, @quote.last_active)
    and @quote.last_active.seconds() <= planned_at.seconds()
    and tree.is_idle_since(@folder, @quote.idle_since)
    and @quote.stored == tree.bytes_in(@folder, :stored)
    and @quote.freed == tree.bytes_in(@folder, :freed)
    and terms.odds_after(idle_days(@quote.idle_since, planned_at)) == @quote.odds
    and @quote.saving == terms.saving(@quote.freed, @quote.stored, @quote.odds)
}

// Whether no bundle is listed twice, or is inside another.
pub spec fn are_apart(tree: Tree, bundles: [Bundle]) -> Bool {
  every i, inner in bundles {
    every j, outer in bundles { i == j or not tree.is_within(inner.folder, outer.folder) }
  }
}

// Whether these bundles could all be sent, as they're quoted.
pub spec fn is_allowed(
  tree: Tree,
  kept: [Size],
  terms: Terms,
  planned_at: Moment,
  bundles: [Bundle],
) -> Bool {
  are_apart(tree, bundles) and every bundle in bundles {
    bundle.is_honest(tree, terms, planned_at) and respects(tree, kept, bundle.folder)
  }
}

pub spec fn total_saving(bundles: [Bundle]) -> Int { bundles.sum(bundle => bundle.quote.saving) }

pub spec fn is_sent(tree: Tree, bundles: [Bundle], folder: Int) -> Bool {
  any bundle in bundles { tree.is_within(folder, bundle.folder) }
}

// The space that the disk gets back once all these bundles are gone, as the kernel would count it:
// a file's blocks are released when as many names have been removed as it had.
pub spec fn released(tree: Tree, bundles: [Bundle]) -> Int {
  released_alone(tree, bundles) + released_linked(tree, bundles)
}

pub spec fn released_alone(tree: Tree, bundles: [Bundle]) -> Int {
  tree.entries.sum(entry => {
    is_gone = entry.file.inode is none and is_sent(tree, bundles, entry.folder)
    if is_gone { entry.file.allocated } else { 0 }
  })
}

pub spec fn released_linked(tree: Tree, bundles: [Bundle]) -> Int {
  tree.linked.entry_list().sum(linked => {
    is_gone = names_sent(tree, bundles, linked.key) >= linked.key.name_count
    if is_gone { linked.value.allocated } else { 0 }
  })
}

pub spec fn names_sent(tree: Tree, bundles: [Bundle], inode: Inode) -> Int {
  tree.entries.count(entry => entry.file.inode == inode and is_sent(tree, bundles, entry.folder))
}

pub data Plan {
  branches: List<Branch>,
  standings: List<Standing>,  // one for each branch
  bundles: List<Bundle>,      // in the order of the walk
  choice: Choice,
}

// `kept` has the folder of each keep that's in force.
pub fn make(tree: Tree, terms: Terms, planned_at: Moment, kept: [Size] = []) -> Plan {
  require every folder in kept { folder < tree.folders.size }
  claim result.branches.size == tree.folders.size

  // No folder is in two bundles.
  claim every i in 0..result.bundles.size {
    every j in i + 1..result.bundles.size {
      every folder in 0..tree.folders.size {
        not (tree.is_within(folder, result.bundles[i].folder)
          and tree.is_within(folder, result.bundles[j].folder))
      }
    }
  }

  // Every bundle saves at least a cent, under the terms.
  claim every bundle in result.bundles {
    bundle.folder < tree.folders.size
      and bundle.quote.is_right(result.branches[bundle.folder], terms, planned_at)
      and bundle.quote.saving > 0
  }

  // Sending a bundle never loses money or frees nothing, with nothing rounded.
  claim every bundle in result.bundles {
    bundle.quote.freed > 0
      and terms.exact_saving(bundle.quote.freed, bundle.quote.stored, bundle.quote.odds) > 0
  }

  // No bundle has a doubt anywhere in it.
  claim every bundle in result.bundles {
    every doubt in tree.doubts { not tree.is_within(doubt.folder, bundle.folder) }
  }

  // Nothing in a kept folder is sent, however deep it is.
  claim every keep in kept {
    every folder in 0..tree.folders.size {
      if tree.is_within(folder, keep) { not is_sent(tree, result.bundles, folder) }
    }
  }

  // Nothing in a bundle was active after the date that's shown for it, or after the planned moment.
  claim every bundle in result.bundles {
    every at, folder in tree.folders {
      if tree.is_within(at, bundle.folder) and folder.activity?.last is some(active) {
        active <= bundle.quote.last_active and active.seconds() <= planned_at.seconds()
      }
    }
  }

  // Only a finished file can be newer than the date that its bundle is priced by.
  claim every bundle in result.bundles {
    every entry in tree.entries {
      if tree.is_within(entry.folder, bundle.folder) and entry.file.active is some(active) {
        entry.file.is_finished or active <= bundle.quote.idle_since
      }
    }
  }

  // A bundle whose real files are all finished has the last odds, if the clock is past 1970.
  claim every bundle in result.bundles {
    is_finished = every entry in tree.entries {
      not tree.is_within(entry.folder, bundle.folder)
        or entry.file.active is none
        or entry.file.is_finished
    }

    if is_finished and planned_at.seconds() >= 0 {
      terms.recall_odds.last()?.odds == bundle.quote.odds
    }
  }

  // Each bundle's date and sizes are those of its own files.
  claim every bundle in result.bundles { bundle.is_honest(tree, terms, planned_at) }

  // The plan never promises more space than the disk will get back.
  claim result.bundles.sum(bundle => bundle.quote.freed) <= released(tree, result.bundles)

  // No other choice of whole branches that respects the keeps saves more, and this is such a
  // choice.
  claim is_allowed(tree, kept, terms, planned_at, result.bundles)
  claim every other: List<Bundle> {
    if is_allowed(tree, kept, terms, planned_at, other) {
      total_saving(other) <= total_saving(result.bundles)
    }
  }

  branches = summarize(tree)
  is_kept = keeps.blocked(tree, branches, kept)
  standings =
    List.filled_by(branches.size, at => assess(branches[at], is_kept[at], terms, planned_at))
  offers = List.filled_by(branches.size, at => {
    Offer { end: branches[at].end, saving: standings[at].saving() }
  })

  choice = choose.choose(offers)
  bundles = choice.picks.map(folder => {
    :quoted(quote) = standings[folder] else panic("only a branch with a quote saves anything")
    Bundle { folder, quote }
  })

  prove every bundle in bundles {
    every at in 0..tree.folders.size {
      if tree.is_within(at, bundle.folder) {
        bundle.folder <= at < branches[bundle.folder].end
          and branches[bundle.folder].covers(branches[at])
      }
    }
  } by {
    reaches_any_depth(tree, branches, at, bundle.folder)
  }

  prove every bundle in bundles {
    tree.was_last_active(bundle.folder, bundle.quote.last_active)
      and tree.is_idle_since(bundle.folder, bundle.quote.idle_since)
  } by {
    date_is_exact(tree, branches, bundle.folder, bundle.quote.last_active)
    date_is_exact(tree, branches, bundle.folder, bundle.quote.idle_since)
  }

  proof kept_folders_stay(tree, kept, bundles)

  prove total_saving(bundles) == choose.total(offers, choice.picks)
  prove every other: List<Bundle> {
    if is_allowed(tree, kept, terms, planned_at, other) {
      total_saving(other) <= choose.total(offers, choice.picks)
    }
  } by {
    is_on_offer(tree, branches, kept, terms, planned_at, offers, other)
  }

  proof nothing_is_freed_twice(tree, bundles)

  Plan { branches, standings, bundles, choice }
}

// Returns what the bundles in this branch save, if it isn't part of a larger bundle.
pub fn Plan.saving_within(self, folder: Size) -> Cents {
  @choice.saving_within(folder, @branches[folder].end)
}

// Returns the folder of the bundle that holds this folder, if any does.
pub fn Plan.bundle_around(self, folder: Size) -> Size? {
  started = @bundles.partition_point(bundle => bundle.folder <= folder)
  latest = (try @bundles.get(started - 1)).folder
  if folder < @branches[latest].end { latest } else { none }
}

// The bytes of hard-linked data that bundles hold, but that none of them counts as freed.
pub data Uncounted {
  between_bundles: i128 = 0,  // freed once all the bundles are sent
  kept_outside: i128 = 0,     // never freed
}

pub fn Plan.uncounted(self, tree: Tree) -> Uncounted {
  var uncounted = Uncounted {}
  for _, file in tree.linked {
    holders = file.places.filter_map(place => @bundle_around(place.folder))
    first = holders.first() else continue
    if holders.size != file.name_count or holders.size != file.places.size {
      uncounted.kept_outside += file.allocated
    } else if holders.any(holder => holder != first) {
      uncounted.between_bundles += file.allocated
    }
  }

  uncounted
}
