// The rules that a choice of bundles has to follow, which `make` claims of its own.
//
// They read only the files and doubts that the walk found, and none of the totals that the plan
// works out.
part of plan

// Whether these bundles could all be sent, as they're quoted.
pub spec fn is_allowed(
  tree: Tree,
  kept: [Size],
  terms: Terms,
  planned_at: Moment,
  bundles: [Bundle],
) -> Bool {
  are_apart(tree, bundles) and every bundle in bundles {
    bundle.is_honest(tree, terms, planned_at) and respects(tree, kept, bundle.folder)
  }
}

// Whether no bundle is listed twice, or is inside another.
pub spec fn are_apart(tree: Tree, bundles: [Bundle]) -> Bool {
  every i, inner in bundles {
    every j, outer in bundles { i == j or not tree.is_within(inner.folder, outer.folder) }
  }
}

// Whether the branch can be sent, and the quote says truly what that would do.
pub spec fn Bundle.is_honest(self, tree: Tree, terms: Terms, planned_at: Moment) -> Bool {
  @folder < tree.folders.size
    // It has no doubt anywhere in it.
    and (every doubt in tree.doubts { not tree.is_within(doubt.folder, @folder) })
    // Its date is that of its newest real file, and is no later than the planned moment.
    and tree.was_last_active(@folder, @quote.last_active)
    and @quote.last_active.seconds() <= planned_at.seconds()
    // Its sizes are those of its own files.
    and @quote.stored == tree.bytes_in(@folder, :stored)
    and @quote.freed == tree.bytes_in(@folder, :freed)
    // Its odds and its saving are what the terms give for its age.
    and tree.is_idle_since(@folder, @quote.idle_since)
    and terms.odds_after(idle_days(@quote.idle_since, planned_at)) == @quote.odds
    and @quote.saving == terms.saving(@quote.freed, @quote.stored, @quote.odds)
}

pub spec fn total_saving(bundles: [Bundle]) -> Int { bundles.sum(bundle => bundle.quote.saving) }
