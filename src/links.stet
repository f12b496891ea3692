// Works out which branches store a file that has several names, and which of them free it.
import ./tree { LinkedFile, Measure, Space, Tree, has_no_gaps }

// Returns the smallest branch that holds both folders.
fn common_branch(tree: Tree, first: Size, second: Size) -> Size {
  proved require first < tree.folders.size and second < tree.folders.size
  claim result < tree.folders.size
  claim every branch: Int {
    tree.is_within(result, branch)
      == (tree.is_within(first, branch) and tree.is_within(second, branch))
  }

  var a = first, b = second
  while a != b {
    invariant every branch: Int {
      (tree.is_within(a, branch) and tree.is_within(b, branch))
        == (tree.is_within(first, branch) and tree.is_within(second, branch))
    }

    if a > b { a = tree.folders[a].parent } else { b = tree.folders[b].parent }
  }

  a
}

// Returns the smallest branch whose removal frees the file, or none if it has a name that the walk
// didn't find.
pub fn home(tree: Tree, file: LinkedFile) -> Size? {
  proved require every place in file.places { place.folder < tree.folders.size }
  claim (result is not none) == (0 < file.places.size == file.name_count)
  claim if result is some(smallest) {
    smallest < tree.folders.size and every branch: Int {
      tree.is_within(smallest, branch)
        == every place in file.places { tree.is_within(place.folder, branch) }
    }
  }

  if file.places.size != file.name_count { return none }
  var smallest = (try file.places.first()).folder
  for place in file.places { smallest = common_branch(tree, smallest, place.folder) }

  smallest
}

// Returns what to add to each folder's own space, so that in the total of any branch a linked file
// is stored once if it has a name there, and is freed only if all its names are there.
pub fn shares(tree: Tree) -> List<Space> {
  claim result.size == tree.folders.size
  claim every branch in 0..result.size {
    tree.total(result, :stored, branch)
        == tree.linked.values().sum(file => tree.stores_of(file, branch))
      and tree.total(result, :freed, branch)
        == tree.linked.values().sum(file => tree.frees_of(file, branch))
  }

  var spaces = List.filled(tree.folders.size, Space {})
  for _, file in tree.linked { add_shares(edit spaces, tree, file) }
  spaces
}

fn add_shares(edit spaces: List<Space>, tree: Tree, file: LinkedFile) {
  proved require spaces.size == tree.folders.size
  proved require every place in file.places { place.folder < tree.folders.size }
  claim spaces.size == old spaces.size
  claim every branch in 0..spaces.size {
    tree.total(spaces, :stored, branch)
        == tree.total(old spaces, :stored, branch) + tree.stores_of(file, branch)
      and tree.total(spaces, :freed, branch)
        == tree.total(old spaces, :freed, branch) + tree.frees_of(file, branch)
  }

  // A branch's names are neighbors in this order. So it gains the size once for each of its
  // names, and loses it once for each but the first.
  folders = file.places.map(place => place.folder).sorted()
  for i, folder in folders {
    invariant every branch in 0..spaces.size {
      tree.total(spaces, :stored, branch)
        == tree.total(old spaces, :stored, branch)
          + if any done in folders[..i] { tree.is_within(done, branch) } { file.size } else { 0 }
    }

    invariant every branch in 0..spaces.size {
      tree.total(spaces, :freed, branch) == tree.total(old spaces, :freed, branch)
    }

    add_share(edit spaces, tree, folder, Space { stored: file.size })
    if i > 0 {
      // A branch that holds this name and any earlier one also holds the one just before.
      prove every branch in 0..spaces.size {
        every j in 0..i {
          if tree.is_within(folders[j], branch) and tree.is_within(folder, branch) {
            tree.is_within(folders[i - 1], branch)
          }
        }
      } by {
        has_no_gaps(tree, branch, folders[i - 1], folder)
      }

      add_share(edit spaces, tree, common_branch(tree, folders[i - 1], folder), Space {
        stored: -file.size,
      })
    }
  }

  if home(tree, file) is some(branch) {
    add_share(edit spaces, tree, branch, Space { freed: file.allocated })
  }
}

// A folder's share counts in every branch around it, and in no other.
fn add_share(edit spaces: List<Space>, tree: Tree, folder: Size, share: Space) {
  claim spaces.size == old spaces.size
  claim every branch in 0..spaces.size {
    every measure: Measure {
      tree.total(spaces, measure, branch)
        == tree.total(old spaces, measure, branch)
          + if tree.is_within(folder, branch) { share.of(measure) } else { 0 }
    }
  }

  spaces[folder] = spaces[folder].plus(share)
}
