// Works out which branches store a file that has several names, and which of them free it.
import ./tree { LinkedFile, Space, Tree, nests }

// Returns the smallest branch that holds both folders.
fn common_branch(tree: Tree, first: Size, second: Size) -> Size {
  claim tree.is_within(first, result) and tree.is_within(second, result)

  var a = first, b = second
  while a != b {
    invariant tree.is_within(first, a) and tree.is_within(second, b)

    // The first folder stays inside when `a` moves up.
    proof nests(tree, first, a, tree.folders.get(a)?.parent else 0)

    // So does the second, when `b` does.
    proof nests(tree, second, b, tree.folders.get(b)?.parent else 0)
    if a > b { a = tree.folders[a].parent } else { b = tree.folders[b].parent }
  }

  a
}

// Returns the smallest branch whose removal frees the file, or none if it has a name that the walk
// didn't find.
pub fn home(tree: Tree, file: LinkedFile) -> Size? {
  claim (result is not none) == (0 < file.folders.size == file.name_count)
  claim if result is some(branch) {
    every folder in file.folders { tree.is_within(folder, branch) }
  }

  if file.folders.size != file.name_count { return none }
  var branch = try file.folders.first()
  for i, folder in file.folders {
    wider = common_branch(tree, branch, folder)
    prove every done in file.folders[..i] { tree.is_within(done, wider) } by {
      nests(tree, done, branch, wider)
    }

    branch = wider
  }

  branch
}

// Returns what to add to each folder's own space, so that in the total of any branch a linked file
// is stored once if it has a name there, and is freed only if all its names are there.
pub fn shares(tree: Tree) -> List<Space> {
  claim result.size == tree.folders.size

  var spaces = List.filled(tree.folders.size, Space {})
  for _, file in tree.linked {
    // A branch's names are neighbors in this order. So it gains the size once for each of its
    // names, and loses it once for each but the first.
    folders = file.folders.sorted()
    for i, folder in folders {
      spaces[folder].stored += file.size
      if i > 0 {
        spaces[common_branch(tree, folders[i - 1], folder)].stored -= file.size
      }
    }

    if home(tree, file) is some(branch) { spaces[branch].freed += file.allocated }
  }

  spaces
}
