// Fills lab with a few random files, and changes them at random.
import file_details
import io
import random
import system
import server/scenarios { write_file }
import ./lab { write_blocks }

// Names are few, so that a move often replaces something, or two folders look alike.
pub fn random_path(edit rng: random.Rng, depth: Int) -> Text {
  List.filled_by(depth, _ => ["a", "b", "c"][rng.below(3)]).join("/")
}

// Writes files of many sizes below lab, of which some are recent or are also linked elsewhere.
pub fn write_random_files(edit rng: random.Rng) {
  io.make_folders("elsewhere")
  for number in 0..2 + rng.below(5) {
    name = "lab/{random_path(edit rng, 1 + rng.below(2))}/{["x", "y"][rng.below(2)]}"
    write_blocks(name, 1 + rng.below(9), if rng.below(5) == 0 { 1 } else { 2000 })
    if rng.below(5) == 0 {
      file_details.make_hard_link(system.any_path(name), "elsewhere/{number}")
    }
  }
}

// Moves, swaps, removes or replaces some file or folder below lab.
pub fn change_at_random(seed: Int) {
  var rng = random.new(seed)
  entries = io.walk("lab", _ => true)
  [one, other] = List.filled_by(2, _ => entries[rng.below(entries.size)]) else panic("it has two")
  {
    match rng.below(6) {
      0 => io.rename(one.path, system.any_path("lab/{random_path(edit rng, 1 + rng.below(3))}"))
      1 => io.rename(one.path, system.any_path("lab/{other.name}/moved"))
      2 => io.rename(one.path, other.path)
      3 => { _ = io.swap(one.path, other.path) }
      4 => io.remove_tree(one.path)
      else => {
        io.remove_tree(one.path)
        write_file("lab/{one.name}{["", "/x"][rng.below(2)]}", "")
      }
    }
  } catch io.Error(_) {
    // The disk refuses some of these, such as moving a folder into itself.
  }
}
