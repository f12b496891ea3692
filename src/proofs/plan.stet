// Lemmas about the plan as a whole.
part of plan

proof fn honest_quote_is_found(
  tree: Tree,
  branches: [Branch],
  terms: Terms,
  planned_at: Moment,
  bundle: Bundle,
) {
  require summarizes(tree, branches), bundle.is_honest(tree, terms, planned_at)
  claim assess(branches[bundle.folder], false, terms, planned_at) == :quoted(bundle.quote)

  date_is_exact(tree, branches, bundle.folder, bundle.quote.last_active)
  date_is_exact(tree, branches, bundle.folder, bundle.quote.idle_since)
}

// Any bundles that could be sent together are a choice that the chooser had, at the same savings.
proof fn is_on_offer(
  tree: Tree,
  branches: [Branch],
  kept: [Size],
  terms: Terms,
  planned_at: Moment,
  offers: [Offer],
  bundles: [Bundle],
) {
  require summarizes(tree, branches), offers.size == branches.size
  require every at, offer in offers {
    offer.end == branches[at].end
      and if respects(tree, kept, at) {
        offer.saving == assess(branches[at], false, terms, planned_at).saving()
      }
  }

  require is_allowed(tree, kept, terms, planned_at, bundles)
  claim choose.is_choice(offers, bundles.map(bundle => bundle.folder))
  claim total_saving(bundles) == choose.total(offers, bundles.map(bundle => bundle.folder))

  prove every bundle in bundles { bundle.quote.saving == offers[bundle.folder].saving } by {
    honest_quote_is_found(tree, branches, terms, planned_at, bundle)
  }

  prove every inner in bundles {
    every outer in bundles {
      tree.is_within(inner.folder, outer.folder)
        == (outer.folder <= inner.folder < offers[outer.folder].end)
    }
  } by {
    run_is_exact(tree, branches, inner.folder, outer.folder)
  }
}

proof fn nothing_is_freed_twice(tree: Tree, bundles: [Bundle]) {
  require every bundle in bundles { bundle.quote.freed == tree.bytes_in(bundle.folder, :freed) }
  require every i in 0..bundles.size {
    every j in i + 1..bundles.size {
      every folder in 0..tree.folders.size {
        not (tree.is_within(folder, bundles[i].folder)
          and tree.is_within(folder, bundles[j].folder))
      }
    }
  }

  claim bundles.sum(bundle => bundle.quote.freed) <= released(tree, bundles)
  decreases bundles.size

  if bundles.last() is some(last) {
    earlier = bundles[..bundles.size - 1]
    nothing_is_freed_twice(tree, earlier)
    one_more_bundle(tree, earlier, bundles, last.folder)
  }
}

// `later` sends all that `earlier` does, and one more branch.
proof fn one_more_bundle(tree: Tree, earlier: [Bundle], later: [Bundle], branch: Int) {
  require every folder in 0..tree.folders.size {
    is_sent(tree, later, folder)
        == (is_sent(tree, earlier, folder) or tree.is_within(folder, branch))
      and not (is_sent(tree, earlier, folder) and tree.is_within(folder, branch))
  }

  claim released(tree, earlier) + tree.bytes_in(branch, :freed) <= released(tree, later)

  prove every inode, file in tree.linked {
    names_sent(tree, earlier, inode) <= names_sent(tree, later, inode)
      and if tree.frees_of(file, branch) > 0 {
        names_sent(tree, earlier, inode) == 0 < inode.name_count == names_sent(tree, later, inode)
      }
  } by {
    names = tree.entries.filter(entry => entry.file.inode == inode)
    prove if tree.frees_of(file, branch) > 0 {
      every name in names { tree.is_within(name.folder, branch) }
    }
  }

  // No file with several names is counted twice.
  prove released_linked(tree, earlier)
      + tree.linked.entry_list().sum(linked => tree.frees_of(linked.value, branch))
    <= released_linked(tree, later)

  // Nor is one with a single name.
  prove released_alone(tree, later)
    == released_alone(tree, earlier)
      + tree.entries.sum(entry => if tree.is_within(entry.folder, branch) {
        entry.alone(:freed)
      } else {
        0
      })
}
