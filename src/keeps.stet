// Works out which branches the owners' keeps stop from being sent.
import ./branches { Branch, run_is_exact, summarizes }
import ./tree { Tree }

// Whether the branch neither is, holds nor lies within any of the `kept` folders.
pub spec fn respects(tree: Tree, kept: [Size], branch: Int) -> Bool {
  every folder in kept {
    not tree.is_within(branch, folder) and not tree.is_within(folder, branch)
  }
}

// Says of each branch whether it is, holds or lies within a kept folder.
pub fn blocked(tree: Tree, branches: [Branch], kept: [Size]) -> List<Bool> {
  proved require summarizes(tree, branches)
  require every folder in kept { folder < tree.folders.size }
  claim result.size == branches.size
  claim every at in 0..result.size { result[at] == not respects(tree, kept, at) }

  named = Set.of(kept)
  var is_inside = List<Bool>()
  for at, folder in tree.folders {
    is_inside.push(named.has(at) or (at > 0 and is_inside[folder.parent]))
  }

  // A branch holds a kept folder if the first one from there on comes before its end.
  in_order = kept.sorted()
  List.filled_by(branches.size, at => {
    next = in_order.get(in_order.partition_point(folder => folder < at))
    is_inside[at] or (next is some(folder) and folder < branches[at].end)
  })
}
