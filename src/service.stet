// Counts the days that a hire has served toward a guarantee. Leave stops the count.
import time { Date }
import ./attendance { Attendance }
import ./terms { Count }

pub type Service {
  // The days that were served before the latest leave.
  banked: Count,
  // The number of the day from which the count runs. It's none after a leave with no end.
  runs_from: Int?,
  // The start and each leave, of which the other fields are a summary.
  pub readonly given: ProofOnly<Attendance>,
}
  claim if @given.is_in_order { summarizes(@banked, @runs_from, @given) }

spec fn summarizes(banked: Int, runs_from: Int?, given: Attendance) -> Bool {
  since = given.last_change
  given.started <= since and banked == given.days_before(since) and match runs_from {
    some(from) => since <= from
      and every day in since..from { given.is_away(day) }
      and every absence in given.absences { absence.last_day is some(last) and last < from }
    none => any absence in given.absences {
      absence.first_day <= since and absence.last_day is none
    }
  }
}

pub fn Service.new(started: Date) -> Service {
  claim result.given == Attendance.from(started)

  from = started.day_number()
  Service { banked: 0, runs_from: from, given: proof_only(Attendance.from(started)) }
}

// Leaves have to be added in the order of their first days. They may overlap.
pub fn Service.pause(edit self, first_day: Date, last_day: Date?) {
  proved require not (last_day is some(last) and last < first_day)
  claim @given == (old @given).with_leave(first_day, last_day)

  proof attendance.leave_keeps_earlier_days(@given, first_day, last_day, first_day.day_number())
  @banked = @days_before(first_day)
  if @runs_from is some(from) {
    @runs_from = last_day.map(last => max(from, last.day_number() + 1))
  }

  @given = proof_only(@given.with_leave(first_day, last_day))
}

// The day can't be before the first day of the latest leave.
pub fn Service.days_before(self, day: Date) -> Count {
  claim if @given.leads_up_to(day) { result == @given.days_before(day.day_number()) }

  // Since the latest leave began, the hire has been away for a while, and then at work.
  proof if @given.leads_up_to(day) {
    back = min(@runs_from else day.day_number(), day.day_number())
    attendance.skips_days_away(@given, @given.last_change, back)
    attendance.counts_days_at_work(@given, back, day.day_number())
  }

  from = @runs_from else return @banked
  @banked + max(0, day.day_number() - from)
}

// Returns the day on which the hire will have served this many days, if there's no more leave.
// Returns none if that came before the latest leave, or won't come in any year up to 9999.
pub fn Service.day_of_completing(self, days: Count) -> Date? {
  // It's the last day on which fewer than that many days have been served.
  claim if result is some(end) {
    every day: Date {
      (@days_before(day) < days) == (day.day_number() <= end.day_number())
    }
  }

  if days <= @banked { return none }
  day_before = try @runs_from - 1
  Date.from_day_number(try time.DayNumber.of(try day_before.checked_add(days - @banked)))
}
