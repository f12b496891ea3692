// What a user relies on, in the user's own terms. None of this is a further rule for `make`: each
// is proved of any bundles that follow rules.stet, so a slip in those rules would show up here.
part of plan

pub proof fn no_folder_is_in_two_bundles(
  tree: Tree,
  kept: [Size],
  terms: Terms,
  planned_at: Moment,
  bundles: [Bundle],
) {
  require is_allowed(tree, kept, terms, planned_at, bundles)
  claim every i in 0..bundles.size {
    every j in i + 1..bundles.size {
      every folder in 0..tree.folders.size {
        not (tree.is_within(folder, bundles[i].folder)
          and tree.is_within(folder, bundles[j].folder))
      }
    }
  }
}

pub proof fn nothing_in_a_kept_folder_is_sent(
  tree: Tree,
  kept: [Size],
  terms: Terms,
  planned_at: Moment,
  bundles: [Bundle],
) {
  require is_allowed(tree, kept, terms, planned_at, bundles)
  claim every keep in kept {
    every folder in 0..tree.folders.size {
      if tree.is_within(folder, keep) { not is_sent(tree, bundles, folder) }
    }
  } by {
    prove every bundle in bundles { not tree.is_within(folder, bundle.folder) }
  }
}

// A bundle that's said to save a cent frees some space, and loses no money with nothing rounded.
pub proof fn no_saving_is_a_loss(
  tree: Tree,
  kept: [Size],
  terms: Terms,
  planned_at: Moment,
  bundles: [Bundle],
) {
  require is_allowed(tree, kept, terms, planned_at, bundles)
  claim every bundle in bundles {
    if bundle.quote.saving > 0 {
      bundle.quote.freed > 0
        and terms.exact_saving(bundle.quote.freed, bundle.quote.stored, bundle.quote.odds) > 0
    }
  }
}

pub proof fn no_newer_work_is_hidden(
  tree: Tree,
  kept: [Size],
  terms: Terms,
  planned_at: Moment,
  bundles: [Bundle],
) {
  require is_allowed(tree, kept, terms, planned_at, bundles)

  // No folder in a bundle was active after the date that's shown for it, or the planned moment.
  claim every bundle in bundles {
    every at, folder in tree.folders {
      if tree.is_within(at, bundle.folder) and folder.activity?.last is some(active) {
        active <= bundle.quote.last_active and active.seconds() <= planned_at.seconds()
      }
    }
  }

  // Only a finished file can be newer than the date that its bundle is priced by.
  claim every bundle in bundles {
    every entry in tree.entries {
      if tree.is_within(entry.folder, bundle.folder) and entry.file.active is some(active) {
        entry.file.is_finished or active <= bundle.quote.idle_since
      }
    }
  }
}

// A bundle whose real files are all finished has the last odds, if the clock is past 1970.
pub proof fn finished_work_has_the_last_odds(
  tree: Tree,
  kept: [Size],
  terms: Terms,
  planned_at: Moment,
  bundles: [Bundle],
) {
  require is_allowed(tree, kept, terms, planned_at, bundles)
  claim every bundle in bundles {
    is_finished = every entry in tree.entries {
      not tree.is_within(entry.folder, bundle.folder)
        or entry.file.active is none
        or entry.file.is_finished
    }

    if is_finished and planned_at.seconds() >= 0 {
      terms.recall_odds.last()?.odds == bundle.quote.odds
    }
  }
}

pub proof fn no_more_space_is_promised_than_is_released(
  tree: Tree,
  kept: [Size],
  terms: Terms,
  planned_at: Moment,
  bundles: [Bundle],
) {
  require is_allowed(tree, kept, terms, planned_at, bundles)
  claim bundles.sum(bundle => bundle.quote.freed) <= released(tree, bundles)

  nothing_is_freed_twice(tree, bundles)
}

pub spec fn is_sent(tree: Tree, bundles: [Bundle], folder: Int) -> Bool {
  any bundle in bundles { tree.is_within(folder, bundle.folder) }
}

// The space that the disk gets back once all these bundles are gone, as the kernel would count it:
// a file's blocks are released when as many names have been removed as it had.
pub spec fn released(tree: Tree, bundles: [Bundle]) -> Int {
  released_alone(tree, bundles) + released_linked(tree, bundles)
}

pub spec fn released_alone(tree: Tree, bundles: [Bundle]) -> Int {
  tree.entries.sum(entry => {
    is_gone = entry.file.inode is none and is_sent(tree, bundles, entry.folder)
    if is_gone { entry.file.allocated } else { 0 }
  })
}

pub spec fn released_linked(tree: Tree, bundles: [Bundle]) -> Int {
  tree.linked.entry_list().sum(linked => {
    is_gone = names_sent(tree, bundles, linked.key) >= linked.key.name_count
    if is_gone { linked.value.allocated } else { 0 }
  })
}

pub spec fn names_sent(tree: Tree, bundles: [Bundle], inode: Inode) -> Int {
  tree.entries.count(entry => entry.file.inode == inode and is_sent(tree, bundles, entry.folder))
}
