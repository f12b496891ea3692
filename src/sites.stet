// Finds the folders that the owners' answers are about.
import ./answers { Answer }
import ./planned { PlannedDay }
import ./tree { Tree }

// Returns the names that lead from the top folder down to an answer's path, or none if no table of
// this survey could show that path.
pub fn names_below(top: Str, path: Str) -> List<Text>? {
  if path == top or "{path}/" == top { return [] }
  below = try path.strip_prefix(if top.ends_with("/") { top } else { "{top}/" })
  names: List<Text> = below.split('/').map(name => copy name)
  if names.any(name => name is "" | "." | "..") { none } else { names }
}

// Returns the names that lead down to the folder of each keep in force.
pub fn kept_paths(answers: [Answer], top: Str, planned_day: PlannedDay) -> List<List<Text>> {
  answers
    .filter(answer => answer.wish.is_keep_in_force(planned_day))
    .filter_map(answer => names_below(top, answer.path))
}

// Why the survey has no folder at an answer's path: it found none, or else the path is kept and its
// folder moved or went meanwhile.
pub type Loss = missing | departed

// What the survey found at an answer's path. It's `unseen` if it's at or beneath something
// unreadable or a mount point, which already holds back every branch around it.
pub type Site = folder(Size) | unseen | lost(Loss)

pub data Located { answer: Answer, site: Site }

pub fn locate(tree: Tree, departed_keeps: Set<List<Text>>, answers: [Answer]) -> List<Located> {
  if answers.is_empty() { return [] }

  subfolders = tree.subfolders()
  var unseen = Set<(Size, Text)>()
  for doubt in tree.doubts {
    if doubt.reason is :unreadable(_) | :mount_point { _ = unseen.add((doubt.folder, doubt.name)) }
  }

  answers.map(answer => {
    names = names_below(tree.folders[0].name, answer.path)
      else return Located { answer, site: :lost(:missing) }
    site = follow(names, subfolders, unseen)

    // A folder that left before the walk got there is simply missing.
    has_departed = site is not :lost(_) and departed_keeps.has(names)
    Located { answer, site: if has_departed { :lost(:departed) } else { site } }
  })
}

fn follow(names: [Text], subfolders: Map<(Size, Text), Size>, unseen: Set<(Size, Text)>) -> Site {
  var at: Size = 0
  for name in names {
    // Only the last folder that's found matters. If that was read in full, it could be sent.
    is_unseen = unseen.has((at, "")) or unseen.has((at, name))
    at = subfolders.get((at, name)) else return if is_unseen { :unseen } else { :lost(:missing) }
  }

  :folder(at)
}

pub data LostKeep { answer: Answer, loss: Loss }
pub data LostKeeps { keeps: List<LostKeep> }

// Returns the folder of each keep that's in force.
pub fn kept_folders(located: [Located], planned_day: PlannedDay) -> List<Size> {
  // No keep is dropped in silence, and nothing else is kept or refused.
  claim fails == any one in located {
    one.answer.wish.is_keep_in_force(planned_day) and one.site is :lost(_)
  }

  claim if succeeds {
    every folder: Size {
      result.has(folder) == any one in located {
        one.answer.wish.is_keep_in_force(planned_day) and one.site == :folder(folder)
      }
    }
  }

  keeps = located.filter(one => one.answer.wish.is_keep_in_force(planned_day))
  lost = keeps.filter_map(keep => {
    if keep.site is :lost(loss) { LostKeep { answer: keep.answer, loss } } else { none }
  })

  if lost.size > 0 { fail LostKeeps { keeps: lost } }
  keeps.filter_map(keep => if keep.site is :folder(at) { at } else { none })
}
