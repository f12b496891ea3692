// Lemmas about the plan as a whole.
part of plan

proof fn honest_quote_is_found(
  tree: Tree,
  branches: [Branch],
  terms: Terms,
  now: Moment,
  bundle: Bundle,
) {
  require summarizes(tree, branches), bundle.is_honest(tree, terms, now)
  claim assess(branches[bundle.folder], terms, now) == :quoted(bundle.quote)

  date_is_exact(tree, branches, bundle.folder, bundle.quote.last_active)
}

// Any honest bundles that don't overlap are a choice that the chooser had, at the same savings.
proof fn is_on_offer(
  tree: Tree,
  branches: [Branch],
  terms: Terms,
  now: Moment,
  offers: [Offer],
  bundles: [Bundle],
) {
  require summarizes(tree, branches), offers.size == branches.size
  require every at, offer in offers {
    offer.end == branches[at].end and offer.saving == assess(branches[at], terms, now).saving()
  }

  require are_apart(tree, bundles), every bundle in bundles { bundle.is_honest(tree, terms, now) }
  claim choose.is_choice(offers, bundles.map(bundle => bundle.folder))
  claim total_saving(bundles) == choose.total(offers, bundles.map(bundle => bundle.folder))

  prove every bundle in bundles { bundle.quote.saving == offers[bundle.folder].saving } by {
    honest_quote_is_found(tree, branches, terms, now, bundle)
  }

  prove every inner in bundles {
    every outer in bundles {
      tree.is_within(inner.folder, outer.folder)
        == (outer.folder <= inner.folder < offers[outer.folder].end)
    }
  } by {
    run_is_exact(tree, branches, inner.folder, outer.folder)
  }
}
