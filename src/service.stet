// Counts the days that a hire has served toward a guarantee. Leave stops the count.
import time { Date }
import ./terms { Count }

pub type Service {
  // The days that were served before the latest leave.
  banked: Count,
  // The number of the day from which the count runs. It's none after a leave with no end.
  runs_from: Int?,
}

pub fn Service.new(started: Date) -> Service {
  Service { banked: 0, runs_from: started.day_number() }
}

// Leaves have to be added in the order of their first days. They may overlap.
pub fn Service.pause(edit self, first_day: Date, last_day: Date?) {
  from = @runs_from else return
  @banked = @days_before(first_day)
  @runs_from = last_day.map(last => max(from, last.day_number() + 1))
}

// The day can't be before the first day of the latest leave.
pub fn Service.days_before(self, day: Date) -> Count {
  from = @runs_from else return @banked
  @banked + max(0, day.day_number() - from)
}

// Returns the day on which the hire will have served this many days, if there's no more leave.
// Returns none if that came before the latest leave, or won't come in any year up to 9999.
pub fn Service.day_of_completing(self, days: Count) -> Date? {
  if days <= @banked { return none }
  day_before = try @runs_from - 1
  Date.from_day_number(try time.DayNumber.of(try day_before.checked_add(days - @banked)))
}
