// What must never happen, said only in terms of the events that go in and the report that comes
// out. These would still catch a slip that was made in both the code and careers.stet.
part of report

// If a hire left for an excluded reason, their chain has no refund or search, and nobody starts
// in their place.
pub proof fn excluded_reason_yields_nothing(history: History, as_of: Date, position: Int) {
  require 0 <= position < history.events.size and history.events[position].date <= as_of

  spec event = history.events[position]

  claim if review(history, as_of) returns reviewed {
    every chain in reviewed.chains { respects_exclusion(chain, event, history.terms) }
  }

  order = history.order_through(as_of)
  if review(history, as_of) returns reviewed and order.find(position) is some(at) {
    given = Timeline.of(history, order, book.replay(history, as_of).lateness)
    prove every chain in reviewed.chains { respects_exclusion(chain, event, history.terms) } by {
      accurate_chain_respects_exclusion(chain, given, at, as_of)
    }
  }
}

spec fn respects_exclusion(chain: ChainReport, event: Event, all_terms: [Terms]) -> Bool {
  :departure(departure) = event.fact else return true
  is_excluded = departure.reason == :layoff or any terms in all_terms {
    terms.id == chain.terms and terms.also_excluded.has(departure.reason)
  }

  if not is_excluded or not chain.lists(event.hire) { return true }
  last = chain.hires.get(chain.latest_place()) else return false
  last.id == event.hire and last.status is :excluded and refunded_hires(chain.entries).is_empty()
}

proof fn accurate_chain_respects_exclusion(
  chain: ChainReport,
  given: Timeline,
  at: Int,
  as_of: Date,
) {
  require given.is_consistent() and 0 <= at < given.events.size
  require shows_hires(chain, as_of, id => given.career_on(id, as_of)) and shows_one_remedy(chain)
  claim respects_exclusion(chain, given.events[at], given.terms)

  departure_is_final(given, at)
  terms_are_given(given, given.events[at].hire)
}

// Nothing that happens later changes a departure, and it yields something only if it's covered.
proof fn departure_is_final(given: Timeline, at: Int) {
  require given.is_consistent() and 0 <= at < given.events.size
  decreases given.events.size

  spec event = given.events[at]

  claim if event.fact is :departure(departure) {
    given.career_of(event.hire) is some(career)
      and career.phase is :left(exit, outcome)
      and (exit.last_day, exit.reason) == (event.date, departure.reason)
      and (outcome is :nothing or covers(career.terms, exit.reason, exit.days_served))
  }

  if at < given.events.size - 1 { departure_is_final(given.up_to(given.events.size - 1), at) }
}

proof fn terms_are_given(given: Timeline, id: Name) {
  decreases given.events.size
  claim if given.career_of(id) is some(career) { given.terms.has(career.terms) }

  if given.events.last() is some(event) {
    terms_are_given(given.up_to(given.events.size - 1), id)
    terms_are_given(given.up_to(given.events.size - 1), subject_of(event))
  }
}
