// Tells the walk which files their owners have finished with. It has to know as it goes, since the
// tree keeps only each folder's totals.
import time { Date }
import ./answers { Answer }
import ./sites

// The finished folders' paths, as a tree of names in which node 0 is the top.
pub type Finished {
  children: Map<(Size, Text), Size> = Map(),  // by their parents and their names
  days: List<Date?> = [none],                 // for each node, the latest day that's given for it
}

// What's known of one folder. `node` is none if no answer is about it, or about anything in it.
// `day` is the latest that's given for it, or for any folder around it.
pub type Cover { node: Size?, day: Date? }

fn later(a: Date?, b: Date?) -> Date? {
  if a is some(first) and b is some(second) and first.is_before(second) { b } else { a else b }
}

pub fn Finished.new(answers: [Answer] = [], top: Str = "") -> Finished {
  var finished = Finished {}
  for answer in answers {
    :finished(day) = answer.wish else continue
    var node: Size = 0
    for name in sites.names_below(top, answer.path) else continue {
      node = finished.children.get_or_insert((node, name), finished.days.size)
      if node == finished.days.size { finished.days.push(none) }
    }

    finished.days[node] = later(finished.days[node], day)
  }

  finished
}

pub fn Finished.top(self) -> Cover { Cover { node: 0, day: @days[0] } }

pub fn Finished.enter(self, parent: Cover, name: Str) -> Cover {
  above = parent.node else return parent
  node = @children.get((above, name)) else return Cover { ..parent, node: none }
  Cover { node, day: later(parent.day, @days[node]) }
}

// Whether a file of this date comes after the end of that day.
pub fn is_newer(date: Moment, day: Date) -> Bool { date >= day.start_of_day() + 24h }

// Whether a file of this date is finished, if it's directly in this folder.
pub fn Cover.includes(self, date: Moment) -> Bool { @day is some(day) and not is_newer(date, day) }
