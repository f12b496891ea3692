// Tracks the newest of a group of files, and how old the group would be without it.
import ./tree { Entry, File }

pub data Activity {
  last: Moment,        // the latest true date, which is what's shown
  idle_since: Moment,  // the latest date that counts, which is what sets the odds
  // The file that counts as the newest, and where it is.
  file: File,
  folder: Size,
  name: Text,
  runner_up: Moment? = none,  // the latest date that counts, of any other file
}

// Whether it names one of these files, which isn't litter, and is idle since that file is.
pub spec fn Activity.is_among(self, entries: [Entry]) -> Bool {
  @file.idle_since() == @idle_since and any entry in entries {
    entry.folder == @folder and entry.name == @name and entry.file == @file
  }
}

pub spec fn is_no_later(date: Moment?, limit: Moment?) -> Bool {
  if date is some(moment) { limit is some(last) and moment <= last } else { true }
}

fn later(a: Moment?, b: Moment?) -> Moment? {
  if a is some(first) and b is some(second) { max(first, second) } else { a else b }
}

// Returns the activity of two groups together, where none is a group with nothing but litter.
pub fn combined(first: Activity?, second: Activity?) -> Activity? {
  claim is_no_later(first?.last, result?.last) and is_no_later(second?.last, result?.last)
  claim result?.last == first?.last or result?.last == second?.last
  claim is_no_later(first?.idle_since, result?.idle_since)
    and is_no_later(second?.idle_since, result?.idle_since)

  a = first else return second
  b = second else return first

  // A tie goes to the earlier folder, whichever group came first.
  is_b_newer = b.idle_since > a.idle_since or (b.idle_since == a.idle_since and b.folder < a.folder)
  (newer, older) = if is_b_newer { (b, a) } else { (a, b) }

  is_one_file = newer.file.inode is not none and newer.file.inode == older.file.inode
  rival: Moment? = if is_one_file { older.runner_up } else { older.idle_since }
  Activity { ..newer, last: max(a.last, b.last), runner_up: later(newer.runner_up, rival) }
}
