// Why no search that has lapsed is forgotten.
part of book

// Whether every search that has found nobody by this day has had its refund.
pub spec fn Book.is_up_to_date(self, today: Date) -> Bool {
  every chain in @chains { not chain.is_owed_refund(today) }
}

// Whether every search that may lapse is in the queue.
spec fn Book.is_scheduled(self, today: Date) -> Bool {
  is_heap(@lapses.items(), (a, b) => a < b) and every at, chain in @chains {
    if lapse_of(chain, today) is some(day) {
      any lapse in @lapses.items() { lapse.0 == day and Int(lapse.1) == at }
    }
  }
}

// A search that an offer holds open past its last day needs no turn, since a withdrawal ends it.
spec fn lapse_of(chain: Chain, today: Date) -> Date? {
  :searching(search) = chain.stage else return none
  if chain.candidate is not none and search.is_overdue(today) { return none }
  search.last_day?.plus_days(1)
}
