// Works out which branches the owners' keeps stop from being sent.
import ./branches { Branch, run_is_exact, summarizes }
import ./tree { Tree }

// Whether the branch neither is, holds nor lies within any of the `kept` folders.
pub spec fn respects(tree: Tree, kept: [Size], branch: Int) -> Bool {
  every folder in kept {
    not tree.is_within(branch, folder) and not tree.is_within(folder, branch)
  }
}

// Says of each branch whether it is, holds or lies within a kept folder.
pub fn blocked(tree: Tree, branches: [Branch], kept: [Size]) -> List<Bool> {
  proved require summarizes(tree, branches)
  require every folder in kept { folder < tree.folders.size }
  claim result.size == branches.size
  claim every at in 0..result.size { result[at] == not respects(tree, kept, at) }

  is_inside = within_any(tree, kept)
  holds = holding_any(branches, kept)
  prove every at in 0..branches.size {
    every folder in kept {
      tree.is_within(folder, at) == (at <= folder < branches[at].end)
    }
  } by {
    run_is_exact(tree, branches, folder, at)
  }

  List.filled_by(branches.size, at => is_inside[at] or holds[at])
}

fn within_any(tree: Tree, kept: [Size]) -> List<Bool> {
  claim result.size == tree.folders.size
  claim every at in 0..result.size {
    result[at] == any folder in kept { tree.is_within(at, folder) }
  }

  named = Set.of(kept)
  var is_inside = List<Bool>()
  for at, folder in tree.folders {
    is_inside.push(named.has(at) or (at > 0 and is_inside[folder.parent]))
  }

  is_inside
}

fn holding_any(branches: [Branch], kept: [Size]) -> List<Bool> {
  claim result.size == branches.size
  claim every at in 0..result.size {
    result[at] == any folder in kept { at <= folder < branches[at].end }
  }

  // A branch holds a kept folder if the first one from there on comes before its end.
  in_order = kept.sorted()
  List.filled_by(branches.size, at => {
    next = in_order.get(in_order.partition_point(folder => folder < at))
    next is some(folder) and folder < branches[at].end
  })
}
