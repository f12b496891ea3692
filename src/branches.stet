// Adds up each branch, which is a folder with everything below it.
part proofs/branches

import ./activity { Activity, combined, is_no_later }
import ./links
import ./tree { Entry, Measure, Space, Tree, has_no_gaps, within_parent }

pub data Branch {
  end: Size,  // the position after its last folder
  files: Int,
  space: Space,
  activity: Activity?,
  is_doubtful: Bool,
}

pub spec fn Branch.covers(self, inner: Branch) -> Bool {
  inner.end <= @end
    and is_no_later(inner.activity?.last, @activity?.last)
    and is_no_later(inner.activity?.idle_since, @activity?.idle_since)
    and (@is_doubtful or not inner.is_doubtful)
}

fn Branch.joined(self, inner: Branch) -> Branch {
  Branch {
    end: max(@end, inner.end),
    files: @files + inner.files,
    space: @space.plus(inner.space),
    activity: combined(@activity, inner.activity),
    is_doubtful: @is_doubtful or inner.is_doubtful,
  }
}

// Whether each branch allows for what's directly in its own folder.
spec fn cover_own_folders(tree: Tree, branches: [Branch]) -> Bool {
  branches.size == tree.folders.size
    and every at in 0..branches.size {
      at < branches[at].end <= branches.size
        and is_no_later(tree.folders[at].activity?.last, branches[at].activity?.last)
        and is_no_later(tree.folders[at].activity?.idle_since, branches[at].activity?.idle_since)
    }
    and every doubt in tree.doubts { branches[doubt.folder].is_doubtful }
}

// Whether the branch of the folder `at` takes in nothing from outside it.
spec fn Branch.stays_inside(self, tree: Tree, at: Int) -> Bool {
  tree.is_within(@end - 1, at)
    and if @activity is some(activity) {
      tree.is_within(activity.folder, at)
        and activity.is_among(tree.entries)
        and any entry in tree.entries {
          tree.is_within(entry.folder, at) and entry.file.active == activity.last
        }
    }
    and if @is_doubtful {
      any doubt in tree.doubts { tree.is_within(doubt.folder, at) }
    }
}

// Whether each branch allows for everything in it, however deep, and for nothing else.
pub spec fn summarizes(tree: Tree, branches: [Branch]) -> Bool {
  cover_own_folders(tree, branches)
    and every at, branch in branches { branch.stays_inside(tree, at) }
    and every at, branch in branches {
      every measure: Measure { branch.space.of(measure) == tree.bytes_in(at, measure) }
    }
    and every at in 1..branches.size { branches[tree.folders[at].parent].covers(branches[at]) }
}

spec fn spaces(branches: [Branch]) -> [Space] { branches.map(branch => branch.space) }

fn own_folders(tree: Tree) -> List<Branch> {
  claim every at in 0..result.size {
    every measure: Measure {
      tree.total(spaces(result), measure, at) == tree.bytes_in(at, measure)
    }
  }

  claim cover_own_folders(tree, result)
  claim every at, branch in result { branch.stays_inside(tree, at) }

  shares = links.shares(tree)
  doubtful = Set.of(tree.doubts.map(doubt => doubt.folder))
  branches = List.filled_by(tree.folders.size, at => {
    folder = tree.folders[at]
    Branch {
      end: at + 1,
      files: folder.files,
      space: folder.space.plus(shares[at]),
      activity: folder.activity,
      is_doubtful: doubtful.has(at),
    }
  })

  prove every at in 0..branches.size {
    every measure: Measure {
      tree.total(spaces(branches), measure, at) == tree.bytes_in(at, measure)
    }
  } by {
    own_totals(tree, measure, at)
    prove tree.total(spaces(branches), measure, at)
      == tree.total(tree.folders.map(folder => folder.space), measure, at)
        + tree.total(shares, measure, at)
  }

  branches
}

// Returns the branch of each folder. It doesn't recurse, since a tree can be of any depth.
pub fn summarize(tree: Tree) -> List<Branch> {
  claim summarizes(tree, result)

  var branches = own_folders(tree)
  for at in reverse 1..branches.size {
    invariant cover_own_folders(tree, branches)
    invariant every i, branch in branches { branch.stays_inside(tree, i) }

    // A finished branch has its total. Another has it once the rest of its folders are added.
    invariant every i in 0..branches.size {
      every measure: Measure {
        tree.bytes_in(i, measure)
          == if i >= at {
            branches[i].space.of(measure)
          } else {
            tree.total(spaces(branches[..at]), measure, i)
          }
      }
    }

    // A folder comes after its parent, so each branch is complete before it's added.
    invariant every done in at..branches.size {
      branches[tree.folders[done].parent].covers(branches[done])
    }

    parent = tree.folders[at].parent
    proof within_parent(tree, at)
    spec before = branches
    branches[parent] = branches[parent].joined(branches[at])
    prove every i in 0..=at {
      every measure: Measure {
        tree.total(spaces(before[..at + 1]), measure, i)
          == if i == at {
            before[at].space.of(measure)
          } else {
            tree.total(spaces(branches[..at]), measure, i)
          }
      }
    } by {
      moves_up(tree, spaces(before[..at + 1]), spaces(branches[..at]), measure, i)
    }
  }

  branches
}

pub proof fn reaches_any_depth(tree: Tree, branches: [Branch], inner: Int, outer: Int) {
  require summarizes(tree, branches), 0 <= outer < branches.size
  claim if tree.is_within(inner, outer) {
    outer <= inner < branches[outer].end and branches[outer].covers(branches[inner])
  }

  decreases inner

  if inner != outer and 0 < inner < branches.size {
    reaches_any_depth(tree, branches, tree.folders[inner].parent, outer)
  }
}

// A branch's run of positions holds its own folders, and no others.
pub proof fn run_is_exact(tree: Tree, branches: [Branch], inner: Int, outer: Int) {
  require summarizes(tree, branches), 0 <= outer < branches.size
  claim tree.is_within(inner, outer) == (outer <= inner < branches[outer].end)

  reaches_any_depth(tree, branches, inner, outer)
  if outer <= inner < branches[outer].end {
    has_no_gaps(tree, outer, inner, branches[outer].end - 1)
  }
}

// A branch's date is that of its newest real file, and it has one if it has any such file.
pub proof fn date_is_exact(tree: Tree, branches: [Branch], at: Int, date: Moment) {
  require summarizes(tree, branches), 0 <= at < branches.size
  claim tree.was_last_active(at, date) == (branches[at].activity?.last == date)
  claim tree.is_idle_since(at, date) == (branches[at].activity?.idle_since == date)

  prove every entry in tree.entries {
    if tree.is_within(entry.folder, at) {
      is_no_later(entry.file.active, branches[at].activity?.last)
        and is_no_later(entry.file.idle_since(), branches[at].activity?.idle_since)
    }
  } by {
    reaches_any_depth(tree, branches, entry.folder, at)
  }
}
