// What "days served" means, counted one day at a time. Only claims use this module.
// Days are given by their numbers, as from Date.day_number.
import time { Date }

// An absence with no last day goes on until something ends it.
pub spec data Absence { first_day: Int, last_day: Int? }

pub spec data Attendance {
  started: Int,
  absences: List<Absence>,
  last_change: Int,   // the day of the start, or of the latest event that changed the absences
  is_in_order: Bool,  // whether those events came in date order
}

pub spec fn Attendance.from(start: Date) -> Attendance {
  started = start.day_number()
  Attendance { started, absences: [], last_change: started, is_in_order: true }
}

pub spec fn Absence.covers(self, day: Int) -> Bool {
  @first_day <= day and not (@last_day is some(last) and last < day)
}

pub spec fn Attendance.is_away(self, day: Int) -> Bool {
  any absence in @absences { absence.covers(day) }
}

pub spec fn Attendance.days_before(self, day: Int) -> Int {
  decreases day - @started

  if day <= @started { return 0 }
  @days_before(day - 1) + if @is_away(day - 1) { 0 } else { 1 }
}

// A leave that has a last day also gives it to the earlier absences that have none.
pub spec fn Attendance.with_leave(self, first_day: Date, last_day: Date?) -> Attendance {
  absence = Absence {
    first_day: first_day.day_number(),
    last_day: if last_day is some(last) { last.day_number() } else { none },
  }

  earlier = @absences.map(each => Absence { ..each, last_day: each.last_day else absence.last_day })
  @changed_on(first_day, earlier + [absence])
}

// A return ends each absence that still runs, on the day before.
pub spec fn Attendance.with_return(self, first_day_back: Date) -> Attendance {
  back = first_day_back.day_number()
  absences = @absences.map(each => if each.covers(back) {
    Absence { ..each, last_day: back - 1 }
  } else {
    each
  })

  @changed_on(first_day_back, absences)
}

spec fn Attendance.changed_on(self, day: Date, absences: [Absence]) -> Attendance {
  Attendance { ..self, absences, last_change: day.day_number(), is_in_order: @leads_up_to(day) }
}

// Whether the start, the changes to the absences and this day come in that order.
pub spec fn Attendance.leads_up_to(self, day: Date) -> Bool {
  @is_in_order and @last_change <= day.day_number()
}

pub proof fn counts_days_at_work(attendance: Attendance, from: Int, to: Int) {
  require attendance.started <= from <= to, every day in from..to { not attendance.is_away(day) }
  decreases to - from
  claim attendance.days_before(to) == attendance.days_before(from) + to - from

  if from < to { counts_days_at_work(attendance, from, to - 1) }
}

pub proof fn skips_days_away(attendance: Attendance, from: Int, to: Int) {
  require from <= to, every day in from..to { attendance.is_away(day) }
  decreases to - from
  claim attendance.days_before(to) == attendance.days_before(from)

  if from < to { skips_days_away(attendance, from, to - 1) }
}

pub proof fn keeps_earlier_days(was: Attendance, now: Attendance, day: Int) {
  require now.started == was.started
  require every earlier in was.started..day { now.is_away(earlier) == was.is_away(earlier) }
  decreases day - was.started
  claim now.days_before(day) == was.days_before(day)

  if day > was.started { keeps_earlier_days(was, now, day - 1) }
}
