// What the recruiting team supplies: its agencies' terms, and what has happened to each hire.
import format { Flat }
import json { Json }
import time { Date }
import ./guarantee { Remedy }
import ./money { Amount }
import ./terms { Name, Reason, Terms }

// The events may be in any order, but those of one day are taken in the order given.
pub data History { terms: List<Terms>, events: List<Event> }

pub data Event { date: Date, hire: Name, fact: Fact }

pub type Fact =
  | offer(Offer)  // The hire accepted an offer.
  | replacement_offer(ReplacementOffer)  // The same, to replace a hire who left or is leaving.
  | withdrawal  // The offer fell through.
  | start(Start)  // The hire's first day.
  | correction(Correction)  // The starting salary was recorded wrongly. It's not a raise.
  | leave(Leave)  // The first day of a leave.
  | back_at_work  // The first day back from leave.
  | departure(Departure)  // The last day employed, whether worked or on leave.
  | guarantee_claim(Claim)  // The team told the agency of the departure.
  | payment(Transfer)  // Cash that the team paid, for the hire's chain.
  | receipt(Transfer)  // Cash that the agency paid, for the same.

pub data Offer { terms: Name, salary: Amount, planned_start: Date }
pub data ReplacementOffer { replaces: Name, salary: Amount, planned_start: Date }
pub data Start { salary: Amount? = none }  // if it differs from the offer's
pub data Correction { salary: Amount }
pub data Leave { last_day: Date? = none }  // if it's known
pub data Departure { reason: Reason }
pub data Claim { remedy: Remedy }
pub data Transfer { amount: Amount }

// Returns the positions of the events up to this day, in the order in which they're taken.
pub fn History.order_through(self, day: Date) -> List<Int> {
  claim every at in result { 0 <= at < @events.size }
  claim every at, event in @events { result.has(at) == (event.date <= day) }

  // They're by date and then by position, so none comes twice.
  claim every n in 1..result.size { @is_before(result[n - 1], result[n]) }

  var order = List.filled_by(@events.size, at => at)
  order.retain(at => @events[at].date <= day)
  order.sort_by_int(at => @events[at].date.day_number())
  order
}

spec fn History.is_before(self, at: Int, other: Int) -> Bool {
  require 0 <= at < @events.size and 0 <= other < @events.size

  days_apart = @events[other].date.day_number() - @events[at].date.day_number()
  days_apart > 0 or (days_apart == 0 and at < other)
}

// In JSON an event is one object, and its "type" says which fact it is.
data HistoryJson { terms: List<Terms>, events: List<EventJson> }
data EventJson { date: Date, hire: Name, fact: Flat<Fact> }

HistoryJson is Json

Fact is Json {
  tag = :member("type")
  back_at_work as "return"
  guarantee_claim as "claim"
}

// An unknown field is an error, since a misspelled term would silently change what's owed.
pub fn History.from_json(source: [u8]) -> History fails json.Error {
  HistoryJson { terms, events } = json.decode_strict<HistoryJson>(source)
  History {
    terms,
    events: events.map(event => Event {
      date: event.date,
      hire: event.hire,
      fact: event.fact.value,
    }),
  }
}
