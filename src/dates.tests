// Reads the tests' dates, and sets them on a simulated disk.
import file_details
import system { FileTime }
import time { Date }

pub fn day(text: Str) -> Date { Date.parse(text) else panic("the tests' days are real") }

pub fn moment(text: Str) -> Moment { time.parse(text) else panic("the tests' times are real") }

// Sets when a file was last changed, and when it was last read, which is then too unless it's
// given.
pub fn set_date(path: Str, changed: Moment, accessed: Moment? = none) {
  file_details.set_times(
    system.any_path(path),
    FileTime.of(changed),
    FileTime.of(accessed else changed),
  )
}

// The same, in days before the clock's time. A date from the future has negative days.
pub fn set_age(path: Str, idle_days: Int, unread_days: Int? = none) {
  now = Clock.now()
  set_date(path, now - 24h * idle_days, unread_days.map(days => now - 24h * days))
}
