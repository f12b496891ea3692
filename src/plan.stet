// Prices every branch of a tree, and decides which to send.
part rules, consequences, proofs/plan

import time { Date }
import ./branches { Branch, date_is_exact, reaches_any_depth, run_is_exact, summarize, summarizes }
import ./choose { Choice, Offer }
import ./keeps { respects }
import ./terms { ByteCount, Cents, Odds, Terms }
import ./tree { Inode, Space, Tree }

// What sending a branch whole would do.
pub data Quote {
  stored: ByteCount,
  freed: ByteCount,
  last_active: Moment,
  idle_since: Moment,
  odds: Odds,
  saving: Cents,
}

// Whether a branch can be sent whole, and if not, why.
pub type Standing = quoted(Quote) | doubtful | kept | undated | recent | too_large

pub fn idle_days(last_active: Moment, planned_at: Moment) -> Int {
  claim result * 86_400 <= planned_at.seconds() - last_active.seconds() < (result + 1) * 86_400

  (planned_at.seconds() - last_active.seconds()).floor_div(86_400)
}

pub fn last_second(day: Date) -> Moment {
  // An age that's counted to it goes by the calendar, at whatever hour the file was changed.
  claim every changed_on: Date {
    every hour: time.TimeOfDay {
      idle_days(changed_on.at(hour), result) == time.days_between(changed_on, day)
    }
  }

  day.start_of_day() + 24h - 1s
}

// Whether the quote has the branch's own figures, and the saving that the terms give for them.
pub spec fn Quote.is_right(self, branch: Branch, terms: Terms, planned_at: Moment) -> Bool {
  not branch.is_doubtful
    and branch.activity?.last == @last_active
    and @last_active.seconds() <= planned_at.seconds()
    and branch.activity?.idle_since == @idle_since
    and @stored == branch.space.stored
    and @freed == branch.space.freed
    and terms.odds_after(idle_days(@idle_since, planned_at)) == @odds
    and @saving == terms.saving(@freed, @stored, @odds)
}

pub fn assess(branch: Branch, is_kept: Bool, terms: Terms, planned_at: Moment) -> Standing {
  claim if result is :quoted(quote) { not is_kept and quote.is_right(branch, terms, planned_at) }

  // A branch is passed over only for one of these reasons.
  claim match result {
    :quoted(_) => true
    :doubtful => branch.is_doubtful
    :kept => is_kept
    :undated => branch.activity is none
    :recent => branch.activity is some(activity)
      and (activity.last.seconds() > planned_at.seconds() or every band in terms.recall_odds {
        idle_days(activity.idle_since, planned_at) < band.idle_days
      })
    :too_large => max(branch.space.stored, branch.space.freed) > Int.max_value()
  }

  if branch.is_doubtful { return :doubtful }
  if is_kept { return :kept }
  activity = branch.activity else return :undated
  (last_active, idle_since) = (activity.last, activity.idle_since)

  // even if that file is finished
  if last_active.seconds() > planned_at.seconds() { return :recent }
  odds = terms.odds_after(idle_days(idle_since, planned_at)) else return :recent
  if max(branch.space.stored, branch.space.freed) > Int.max_value() { return :too_large }

  (stored, freed) = (Int(branch.space.stored), Int(branch.space.freed))
  saving = terms.saving(freed, stored, odds)
  :quoted(Quote { stored, freed, last_active, idle_since, odds, saving })
}

// A branch with no quote is offered at no saving, so it's never chosen.
pub fn Standing.saving(self) -> Cents {
  if self is :quoted(quote) { quote.saving } else { 0 }
}

pub data Bundle { folder: Size, quote: Quote }

pub data Plan {
  branches: List<Branch>,
  standings: List<Standing>,  // one for each branch
  bundles: List<Bundle>,      // in the order of the walk
  choice: Choice,
}

// `kept` has the folder of each keep that's in force.
pub fn make(tree: Tree, terms: Terms, planned_at: Moment, kept: [Size] = []) -> Plan {
  require every folder in kept { folder < tree.folders.size }

  // The bundles follow every rule in rules.stet. consequences.stet has the harm that this rules
  // out.
  claim is_allowed(tree, kept, terms, planned_at, result.bundles)

  // Each of them saves at least a cent.
  claim every bundle in result.bundles { bundle.quote.saving > 0 }

  // No other choice that follows those rules saves more.
  claim every other: List<Bundle> {
    if is_allowed(tree, kept, terms, planned_at, other) {
      total_saving(other) <= total_saving(result.bundles)
    }
  }

  // The totals that are kept for the reports are those of the tree.
  claim summarizes(tree, result.branches)

  branches = summarize(tree)
  is_kept = keeps.blocked(tree, branches, kept)
  standings =
    List.filled_by(branches.size, at => assess(branches[at], is_kept[at], terms, planned_at))
  offers = List.filled_by(branches.size, at => {
    Offer { end: branches[at].end, saving: standings[at].saving() }
  })

  choice = choose.choose(offers)
  bundles = choice.picks.map(folder => {
    :quoted(quote) = standings[folder] else panic("only a branch with a quote saves anything")
    Bundle { folder, quote }
  })

  prove every bundle in bundles {
    every at in 0..tree.folders.size {
      if tree.is_within(at, bundle.folder) {
        bundle.folder <= at < branches[bundle.folder].end
          and branches[bundle.folder].covers(branches[at])
      }
    }
  } by {
    reaches_any_depth(tree, branches, at, bundle.folder)
  }

  prove every bundle in bundles {
    tree.was_last_active(bundle.folder, bundle.quote.last_active)
      and tree.is_idle_since(bundle.folder, bundle.quote.idle_since)
  } by {
    date_is_exact(tree, branches, bundle.folder, bundle.quote.last_active)
    date_is_exact(tree, branches, bundle.folder, bundle.quote.idle_since)
  }

  prove total_saving(bundles) == choose.total(offers, choice.picks)
  prove every other: List<Bundle> {
    if is_allowed(tree, kept, terms, planned_at, other) {
      total_saving(other) <= choose.total(offers, choice.picks)
    }
  } by {
    is_on_offer(tree, branches, kept, terms, planned_at, offers, other)
  }

  Plan { branches, standings, bundles, choice }
}

// Returns what the bundles in this branch save, if it isn't part of a larger bundle.
pub fn Plan.saving_within(self, folder: Size) -> Cents {
  @choice.saving_within(folder, @branches[folder].end)
}

// Returns the folder of the bundle that holds this folder, if any does.
pub fn Plan.bundle_around(self, folder: Size) -> Size? {
  started = @bundles.partition_point(bundle => bundle.folder <= folder)
  latest = (try @bundles.get(started - 1)).folder
  if folder < @branches[latest].end { latest } else { none }
}

// The bytes of hard-linked data that bundles hold, but that none of them counts as freed.
pub data Uncounted {
  between_bundles: i128 = 0,  // freed once all the bundles are sent
  kept_outside: i128 = 0,     // never freed
}

pub fn Plan.uncounted(self, tree: Tree) -> Uncounted {
  var uncounted = Uncounted {}
  for _, file in tree.linked {
    holders = file.places.filter_map(place => @bundle_around(place.folder))
    first = holders.first() else continue
    if holders.size != file.name_count or holders.size != file.places.size {
      uncounted.kept_outside += file.allocated
    } else if holders.any(holder => holder != first) {
      uncounted.between_bundles += file.allocated
    }
  }

  uncounted
}
