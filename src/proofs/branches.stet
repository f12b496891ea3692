// Lemmas about adding up a branch's sizes.
part of branches

// Adding up folder by folder counts each name once.
proof fn own_totals(tree: Tree, measure: Measure, branch: Int) {
  claim tree.total(tree.folders.map(folder => folder.space), measure, branch)
    == tree.entries.sum(entry => if tree.is_within(entry.folder, branch) {
      entry.alone(measure)
    } else {
      0
    })

  spec all = tree.folders.map(folder => folder.space)
  prove every entry in tree.entries {
    range_list(0, all.size).sum(at => if tree.is_within(at, branch) and entry.folder == at {
      entry.alone(measure)
    } else {
      0
    }) == if tree.is_within(entry.folder, branch) { entry.alone(measure) } else { 0 }
  } by {
    sum_differs_at(
      range_list(0, all.size),
      entry.folder,
      at => if tree.is_within(at, branch) and entry.folder == at {
        entry.alone(measure)
      } else {
        0
      },
      _ => 0,
    )
  }

  sum_by_rows_or_columns(
    range_list(0, all.size),
    tree.entries,
    (at, entry) => if tree.is_within(at, branch) and entry.folder == at {
      entry.alone(measure)
    } else {
      0
    },
    at => if tree.is_within(at, branch) and all.get(at) is some(space) {
      space.of(measure)
    } else {
      0
    },
    entry => if tree.is_within(entry.folder, branch) { entry.alone(measure) } else { 0 },
  )
}

// Moving the last folder's space to its parent changes the total of no earlier branch.
proof fn moves_up(tree: Tree, before: [Space], after: [Space], measure: Measure, branch: Int) {
  require 0 <= branch <= after.size,
    0 < after.size < tree.folders.size,
    before.size == after.size + 1
  require every at, space in after {
    space.of(measure)
      == before[at].of(measure)
        + if at == tree.folders[after.size].parent { before[after.size].of(measure) } else { 0 }
  }

  claim tree.total(before, measure, branch)
    == if branch == after.size {
      before[branch].of(measure)
    } else {
      tree.total(after, measure, branch)
    }

  sum_differs_at(
    range_list(0, after.size),
    tree.folders[after.size].parent,
    at => if tree.is_within(at, branch) and before.get(at) is some(space) {
      space.of(measure)
    } else {
      0
    },
    at => if tree.is_within(at, branch) and after.get(at) is some(space) {
      space.of(measure)
    } else {
      0
    },
  )
}
