// Tracks the newest of a group of files, and how old the group would be without it.
import ./tree { Entry, File }

pub data Activity {
  last: Moment,
  // The file that has that date, and where it is.
  file: File,
  folder: Size,
  name: Text,
  runner_up: Moment? = none,  // the last activity of any other file
}

// Whether it names one of these files, which isn't litter, and has that file's date.
pub spec fn Activity.is_among(self, entries: [Entry]) -> Bool {
  @file.active == @last and any entry in entries {
    entry.folder == @folder and entry.name == @name and entry.file == @file
  }
}

pub spec fn is_no_later(date: Moment?, limit: Moment?) -> Bool {
  if date is some(moment) { limit is some(last) and moment <= last } else { true }
}

fn later(a: Moment?, b: Moment?) -> Moment? {
  if a is some(first) and b is some(second) { max(first, second) } else { a else b }
}

// Returns the activity of two groups together, where none is a group with nothing but litter.
pub fn combined(first: Activity?, second: Activity?) -> Activity? {
  claim is_no_later(first?.last, result?.last) and is_no_later(second?.last, result?.last)
  claim result?.last == first?.last or result?.last == second?.last

  a = first else return second
  b = second else return first

  // A tie goes to the earlier folder, whichever group came first.
  (newer, older) = if b.last > a.last or (b.last == a.last and b.folder < a.folder) {
    (b, a)
  } else {
    (a, b)
  }

  is_one_file = newer.file.inode is not none and newer.file.inode == older.file.inode
  rival: Moment? = if is_one_file { older.runner_up } else { older.last }
  Activity { ..newer, runner_up: later(newer.runner_up, rival) }
}
