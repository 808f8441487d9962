// Counts the days that a hire has served toward a guarantee. Leave stops the count.
import time { Date }
import ./attendance { Attendance }
import ./terms { Count }

pub type Service {
  // The days that were served before the latest leave or return.
  banked: Count,
  // The number of the day from which the count runs, unless a leave with no end holds it up.
  runs_from: Int,
  has_open_leave: Bool,
  // The start and each leave and return, of which the other fields are a summary.
  pub readonly given: ProofOnly<Attendance>,
}
  claim if @given.is_in_order { summarizes(@banked, @runs_from, @has_open_leave, @given) }

spec fn summarizes(banked: Int, runs_from: Int, has_open_leave: Bool, given: Attendance) -> Bool {
  since = given.last_change
  given.started <= since <= runs_from
    and banked == given.days_before(since)
    and has_open_leave == (any absence in given.absences { absence.last_day is none })
    and (runs_from == since or any absence in given.absences { absence.last_day == runs_from - 1 })
    and every absence in given.absences {
      absence.first_day <= since and not (absence.last_day is some(last) and last >= runs_from)
    }
}

pub fn Service.new(started: Date) -> Service {
  claim result.given == Attendance.from(started)

  Service {
    banked: 0,
    runs_from: started.day_number(),
    has_open_leave: false,
    given: proof_only(Attendance.from(started)),
  }
}

// Leaves have to be added in the order of their first days. They may overlap. One that has a
// last day also ends the open-ended ones before it.
pub fn Service.pause(edit self, first_day: Date, last_day: Date?) {
  proved require not (last_day is some(last) and last < first_day)
  claim @given == (old @given).with_leave(first_day, last_day)

  proof attendance.keeps_earlier_days(
    @given,
    @given.with_leave(first_day, last_day),
    first_day.day_number(),
  )
  @banked = @days_before(first_day)
  @runs_from =
    max(@runs_from, last_day.map(last => last.day_number() + 1) else first_day.day_number())
  @has_open_leave = last_day is none
  @given = proof_only(@given.with_leave(first_day, last_day))
}

// Ends every leave that still runs. Returns and leaves have to be added in date order.
pub fn Service.resume(edit self, first_day_back: Date) {
  claim @given == (old @given).with_return(first_day_back)

  // Every day from then on counts.
  claim every day: Date {
    days_back = day.day_number() - first_day_back.day_number()
    if days_back >= 0 {
      @days_before(day) == (old self).days_before(first_day_back) + days_back
    }
  }

  @banked = @days_before(first_day_back)
  @runs_from = first_day_back.day_number()
  @has_open_leave = false
  @given = proof_only(@given.with_return(first_day_back))
}

// The day can't be before the latest leave's first day, or the latest return.
pub fn Service.days_before(self, day: Date) -> Count {
  claim if @given.leads_up_to(day) { result == @given.days_before(day.day_number()) }

  // Since the latest change, the hire has been away for a while, and then at work.
  proof if @given.leads_up_to(day) {
    back = if @has_open_leave { day.day_number() } else { min(@runs_from, day.day_number()) }
    attendance.skips_days_away(@given, @given.last_change, back)
    attendance.counts_days_at_work(@given, back, day.day_number())
  }

  if @has_open_leave { return @banked }
  @banked + max(0, day.day_number() - @runs_from)
}

// Returns the day on which the hire will have served this many days, if there's no more leave.
// Returns none if that came before the latest leave or return, or won't come by the year 9999.
pub fn Service.day_of_completing(self, days: Count) -> Date? {
  // It's the last day on which fewer than that many days have been served.
  claim if result is some(end) {
    every day: Date {
      (@days_before(day) < days) == (day.day_number() <= end.day_number())
    }
  }

  if @has_open_leave or days <= @banked { return none }
  day_before = @runs_from - 1
  Date.from_day_number(try time.DayNumber.of(try day_before.checked_add(days - @banked)))
}
