// The day and the moment that a plan is for, which are `planned_day` and `planned_at` wherever
// they're passed. `today` and `now` are always the real clock's.
//
// The walk is given neither, since a date that hasn't come yet is wrong on any day's plan.
import time { Date }
import ./plan

// It's `given` by --on, even if that's today.
pub type PlannedDay = today(Date) | given(Date)

pub data PastDay { today: Date }

pub fn PlannedDay.new(on: Date?, today: Date) -> PlannedDay {
  day = on else return :today(today)
  if day.is_before(today) { fail PastDay { today } }
  :given(day)
}

pub fn PlannedDay.date(self) -> Date {
  match self {
    :today(day) | :given(day) => day
  }
}

// Returns the moment that ages are counted to.
pub fn PlannedDay.moment(self, now: Moment) -> Moment {
  match self {
    :today(_) => now
    :given(day) => plan.last_second(day)
  }
}
