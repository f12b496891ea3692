// Finds the folders that the owners' answers are about.
import time { Date }
import ./answers { Answer }
import ./tree { Tree }

// Returns the names that lead from the top folder down to an answer's path, or none if no table of
// this survey could show that path.
pub fn names_below(top: Str, path: Str) -> List<Text>? {
  if path == top or "{path}/" == top { return [] }
  below = try path.strip_prefix(if top.ends_with("/") { top } else { "{top}/" })
  names: List<Text> = below.split('/').map(name => copy name)
  if names.any(name => name is "" | "." | "..") { none } else { names }
}

// Returns the names that lead down to the folder of each keep in force.
pub fn kept_paths(answers: [Answer], top: Str, today: Date) -> List<List<Text>> {
  answers
    .filter(answer => answer.wish.is_keep_in_force(today))
    .filter_map(answer => names_below(top, answer.path))
}

// What the survey found at an answer's path. It's `unseen` if it's at or beneath something
// unreadable or a mount point, which already holds back every branch around it.
pub type Site = folder(Size) | unseen | missing

pub data Located { answer: Answer, site: Site, has_departed: Bool = false }

pub fn locate(tree: Tree, answers: [Answer]) -> List<Located> {
  if answers.is_empty() { return [] }

  subfolders = tree.subfolders()
  var unseen = Set<(Size, Text)>()
  for doubt in tree.doubts {
    if doubt.reason is :unreadable(_) | :mount_point { _ = unseen.add((doubt.folder, doubt.name)) }
  }

  answers.map(answer => {
    names = names_below(tree.folders[0].name, answer.path)
      else return Located { answer, site: :missing }
    Located {
      answer,
      site: follow(names, subfolders, unseen),
      has_departed: tree.departed.has(names),
    }
  })
}

fn follow(names: [Text], subfolders: Map<(Size, Text), Size>, unseen: Set<(Size, Text)>) -> Site {
  var at: Size = 0
  for name in names {
    // Only the last folder that's found matters. If that was read in full, it could be sent.
    is_unseen = unseen.has((at, "")) or unseen.has((at, name))
    at = subfolders.get((at, name)) else return if is_unseen { :unseen } else { :missing }
  }

  :folder(at)
}

// The keeps in force whose folders weren't found, or didn't stay in place.
pub data LostKeeps { keeps: List<Located> }

// Returns the folder of each keep that's in force.
pub fn kept_folders(located: [Located], today: Date) -> List<Size> {
  // No keep is dropped in silence, and nothing else is kept or refused.
  claim fails == any one in located {
    one.answer.wish.is_keep_in_force(today) and (one.site is :missing or one.has_departed)
  }

  claim if succeeds {
    every folder: Size {
      result.has(folder) == any one in located {
        one.answer.wish.is_keep_in_force(today) and one.site == :folder(folder)
      }
    }
  }

  keeps = located.filter(one => one.answer.wish.is_keep_in_force(today))
  lost = keeps.filter(keep => keep.site is :missing or keep.has_departed)
  if lost.size > 0 { fail LostKeeps { keeps: lost } }
  keeps.filter_map(keep => if keep.site is :folder(at) { at } else { none })
}
