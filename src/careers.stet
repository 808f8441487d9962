// What's known of one hire, and how each event changes it. Only claims use this module, so it calls
// none of the code that they check.
import time { Date }
import ./attendance { Attendance }
import ./guarantee { Remedy, covers, is_on_offer }
import ./history { Event, Fact }
import ./money { Amount }
import ./terms { Name, Reason, Terms }

pub spec data Exit { last_day: Date, reason: Reason, days_served: Int, was_void: Bool }

// What a departure has yielded so far.
pub spec type Outcome = nothing | searching(last_day: Date?) | replaced | refunded

pub spec type Phase =
  | offered(planned_start: Date, replaces: Name?)
  | withdrawn
  | working(Attendance, waiting_claims: List<Remedy>)
  | left(Exit, Outcome)

pub spec data Career {
  id: Name,
  terms: Terms,
  first_hire: Name,   // of their chain
  predecessors: Int,  // how many were hired before them in it
  salary: Amount,
  phase: Phase,
  candidate: Name? = none,  // who has an open offer to replace them
}

pub spec fn Career.first(id: Name, terms: Terms, salary: Amount, planned_start: Date) -> Career {
  phase = Phase.offered(planned_start, none)
  Career { id, terms, first_hire: id, predecessors: 0, salary, phase }
}

pub spec fn Career.successor(self, id: Name, salary: Amount, planned_start: Date) -> Career {
  phase = Phase.offered(planned_start, @id)
  Career { ..self, id, predecessors: @predecessors + 1, salary, phase, candidate: none }
}

// A replacement whose offer is withdrawn is no longer part of their chain.
pub spec fn Career.if_listed(self) -> Career? {
  if @phase is :withdrawn and @predecessors > 0 { none } else { self }
}

// Returns the hire whose career says whether the event can happen, and which chain it belongs to.
pub spec fn subject_of(event: Event) -> Name {
  if event.fact is :replacement_offer(offer) { offer.replaces } else { event.hire }
}

// Whether an event can have this hire as its subject. `career_of` gives the others on its day.
pub spec fn Career.allows(self, event: Event, career_of: fn(Name) -> Career?) -> Bool {
  match event.fact {
    :offer(_) => false
    :replacement_offer(_) => @candidate is none and @on(event.date).seeks_replacement()
    :withdrawal => @phase is :offered(_, _)
    :start(_) => @phase is :offered(_, replaces)
      and if replaces is some(leaver) { career_of(leaver)?.is_searching() == true } else { true }
    :correction(_) => @phase is not :withdrawn
    :leave(leave) => @has_started() and not (leave.last_day is some(last) and last < event.date)
    :back_at_work | :guarantee_claim(_) => @has_started()
    :departure(_) => @phase is :working(_, _)
    :payment(_) | :receipt(_) => @has_started() and @terms.invoicing is not none
  }
}

spec fn Career.has_started(self) -> Bool { @phase is :working(_, _) | :left(_, _) }

pub spec fn Career.is_searching(self) -> Bool { @phase is :left(_, :searching(_)) }

pub spec fn Career.has_left_with_no_search(self) -> Bool {
  @phase is :left(_, _) and not @is_searching()
}

spec fn Career.seeks_replacement(self) -> Bool {
  @is_searching() or (@phase is :working(_, waiting) and waiting.has(:replacement))
}

// Lets time pass. A search that has no candidate after its last day yields the refund.
pub spec fn Career.on(self, day: Date) -> Career {
  if @candidate is none and @phase is :left(exit, :searching(some(last_day))) and day > last_day {
    Career { ..self, phase: :left(exit, :refunded) }
  } else {
    self
  }
}

// Returns the career after an event, which may be about anyone. A career has no money in it, so it
// has to be told whether the event found a fee late in its chain.
pub spec fn Career.then(self, event: Event, is_late: Bool) -> Career {
  if event.hire == @id { @then_own(event.date, event.fact, is_late) } else { @then_another(event) }
}

// A late fee matters only if the terms say so.
pub spec fn Career.is_void(self, is_late: Bool) -> Bool {
  is_late and @terms.invoicing is some(invoicing) and invoicing.late_payment_voids
}

spec fn Career.then_own(self, date: Date, fact: Fact, is_late: Bool) -> Career {
  salary = match fact {
    :start(start) => start.salary else @salary
    :correction(correction) => correction.salary
    else => @salary
  }

  phase: Phase = match (fact, @phase) {
    (:withdrawal, :offered(_, _)) => :withdrawn
    (:start(_), :offered(_, _)) => :working(Attendance.from(date), [])
    (:leave(leave), :working(so_far, waiting)) if @terms.leave_pauses_guarantee =>
      :working(so_far.with_leave(date, leave.last_day), waiting)
    (:back_at_work, :working(so_far, waiting)) => :working(so_far.with_return(date), waiting)
    (:guarantee_claim(made), :working(so_far, waiting)) => :working(so_far, waiting + [made.remedy])
    (:departure(departure), :working(so_far, waiting)) => {
      days_served = so_far.days_before(date.day_number())
      exit = Exit {
        last_day: date,
        reason: departure.reason,
        days_served,
        was_void: @is_void(is_late),
      }

      :left(exit, @outcome_on_last_day(exit, waiting))
    }
    (:guarantee_claim(made), :left(exit, :nothing)) if @may_claim(exit, made.remedy, date) =>
      :left(exit, @outcome_of(made.remedy, date))
    else => @phase
  }

  Career { ..self, salary, phase }
}

// Another hire's event matters only to the hire whom they're offered to replace.
spec fn Career.then_another(self, event: Event) -> Career {
  if not @has_started() { return self }
  match (event.fact, @phase) {
    (:replacement_offer(offer), _) if offer.replaces == @id => Career {
      ..self,
      candidate: event.hire,
    }
    (:withdrawal, _) if @candidate == event.hire =>
      Career { ..self, candidate: none }.on(event.date)
    (:start(_), :left(exit, :searching(_))) if @candidate == event.hire => Career {
      ..self,
      phase: :left(exit, :replaced),
      candidate: none,
    }
    else => self
  }
}

spec fn Career.may_claim(self, exit: Exit, remedy: Remedy, day: Date) -> Bool {
  covers(@terms, exit.reason, exit.days_served)
    and not exit.was_void
    and day.day_number() <= exit.last_day.day_number() + @terms.claim_days
    and is_on_offer(@terms, @predecessors, exit.days_served, remedy)
}

// Of the claims that waited for a departure, the first that the terms allow is granted.
pub spec fn Career.outcome_on_last_day(self, exit: Exit, waiting: [Remedy]) -> Outcome {
  granted =
    waiting.first_where(remedy => @may_claim(exit, remedy, exit.last_day)) else return :nothing
  @outcome_of(granted, exit.last_day)
}

spec fn Career.outcome_of(self, remedy: Remedy, claimed: Date) -> Outcome {
  if remedy is :replacement and @terms.replacement is some(rules) {
    :searching(claimed.plus_days(rules.search_days))
  } else {
    :refunded
  }
}

// A claim made on notice leaves the hire just where the same claim would on their last day.
pub proof fn early_claim_loses_nothing(career: Career, early: Event, departure: Event) {
  require career.phase is :working(_, _) and early.hire == career.id and departure.hire == career.id
  require early.fact is :guarantee_claim(_) and departure.fact is :departure(_)
  claim every at_notice: Bool, at_departure: Bool, at_claim: Bool {
    career.then(early, at_notice).then(departure, at_departure)
      == career
        .then(departure, at_departure)
        .then(Event { ..early, date: departure.date }, at_claim)
  }
}

// If a departure opens a search, an offer from before it leaves the leaver and their replacement
// just where the same offer would on the last day.
pub proof fn early_offer_is_as_on_last_day(
  leaver: Career,
  early: Event,
  departure: Event,
  is_late: Bool,
) {
  require early.hire != leaver.id and early.fact is :replacement_offer(_)
  require subject_of(early) == leaver.id and leaver.allows(early, _ => none)
  require leaver.phase is :working(_, _)
  require departure.hire == leaver.id and departure.fact is :departure(_)

  spec left = leaver.then(departure, is_late)
  spec on_last_day = Event { ..early, date: departure.date }

  claim if left.is_searching() { left.allows(on_last_day, _ => none) }
  claim leaver.then(early, is_late).then(departure, is_late) == left.then(on_last_day, is_late)
  claim if early.fact is :replacement_offer(offer) {
    leaver.successor(early.hire, offer.salary, offer.planned_start).then(departure, is_late)
      == left.successor(early.hire, offer.salary, offer.planned_start)
  }
}
