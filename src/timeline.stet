// What the events so far say, read straight from the list with no chains, money or indexes. Only
// claims use this module, to say that the code has stored what it was told, so it calls none of it.
import time { Date }
import ./careers { Career, subject_of }
import ./history { Event, History }
import ./terms { Name, Terms }

pub spec data Timeline {
  terms: List<Terms>,
  events: List<Event>,  // in the order in which they're taken
  // Whether each event found a fee late in its chain. That turns on what credits paid, so it's the
  // one thing that's taken from the code. The list stops at an event that's refused.
  lateness: List<Bool>,
}

pub spec fn Timeline.of(history: History, order: [Int], lateness: [Bool]) -> Timeline {
  require every at in order { 0 <= at < history.events.size }

  Timeline { terms: history.terms, events: order.map(at => history.events[at]), lateness }
}

pub spec fn Timeline.then(self, event: Event, is_late: Bool) -> Timeline {
  Timeline { ..self, events: @events + [event], lateness: @lateness + [is_late] }
}

pub spec fn Timeline.up_to(self, count: Int) -> Timeline {
  require 0 <= count <= @events.size

  Timeline { ..self, events: @events[..count], lateness: @lateness[..min(count, @lateness.size)] }
}

pub spec fn Timeline.terms_named(self, id: Name) -> Terms? {
  @terms.first_where(terms => terms.id == id)
}

// Each offer that isn't a replacement's begins a chain.
pub spec fn Timeline.first_hires(self) -> [Name] {
  @events.filter(event => event.fact is :offer(_)).map(event => event.hire)
}

// Returns a hire's career just after the last event, or none if they've had no offer.
pub spec fn Timeline.career_of(self, id: Name) -> Career? {
  decreases @events.size
  claim if result is some(career) { career.id == id and career.predecessors >= 0 }

  event = @events.last() else return none
  earlier = @up_to(@events.size - 1)
  is_late = @lateness.get(@events.size - 1) == true
  match event.fact {
    :offer(offer) if event.hire == id =>
      Career.first(id, try @terms_named(offer.terms), offer.salary, offer.planned_start)
    :replacement_offer(offer) if event.hire == id =>
      earlier.career_of(offer.replaces)?.successor(id, offer.salary, offer.planned_start)
    else => earlier.career_of(id)?.on(event.date).then(event, is_late)
  }
}

// The day can't be before the last event.
pub spec fn Timeline.career_on(self, id: Name, day: Date) -> Career? { @career_of(id)?.on(day) }

// Whether the event can come next.
pub spec fn Timeline.allows(self, event: Event) -> Bool {
  is_new = @career_of(event.hire) is none
  suits_subject = @career_of(subject_of(event)) is some(subject)
    and subject.allows(event, id => @career_on(id, event.date))
  match event.fact {
    :offer(offer) => is_new and @terms_named(offer.terms) is not none
    :replacement_offer(_) => is_new and suits_subject
    else => suits_subject
  }
}

pub spec fn has_unique_ids(all_terms: [Terms]) -> Bool {
  every at, terms in all_terms {
    every earlier in 0..at { all_terms[earlier].id != terms.id }
  }
}

pub spec fn Timeline.is_consistent(self) -> Bool {
  has_unique_ids(@terms) and every at, event in @events { @up_to(at).allows(event) }
}

// Whether the events are in date order, and none is after this day.
pub spec fn Timeline.leads_up_to(self, day: Date) -> Bool {
  decreases @events.size

  event = @events.last() else return true
  event.date.day_number() <= day.day_number() and @up_to(@events.size - 1).leads_up_to(event.date)
}

pub proof fn leave_is_in_order(timeline: Timeline, id: Name, day: Date) {
  require timeline.leads_up_to(day)
  decreases timeline.events.size
  claim if timeline.career_of(id) is some(career) and career.phase is :working(attendance, _) {
    attendance.leads_up_to(day)
  }

  if timeline.events.last() is some(event) {
    leave_is_in_order(timeline.up_to(timeline.events.size - 1), id, event.date)
  }
}

pub proof fn allowed_event_is_consistent(timeline: Timeline, event: Event, is_late: Bool) {
  require timeline.lateness.size == timeline.events.size
  require timeline.is_consistent() and timeline.allows(event)

  spec longer = timeline.then(event, is_late)

  claim longer.is_consistent()
  claim longer.up_to(timeline.events.size) == timeline
}
