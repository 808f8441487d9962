// Why the book lists just the claims that are still waiting.
part of book

pub spec fn Book.has_claims_of(self, events: [Event]) -> Bool { @claims == claims_in(events) }

spec fn claims_in(events: [Event]) -> [WaitingClaim] { events.filter_map(event => claim_in(event)) }

spec fn claim_in(event: Event) -> WaitingClaim? {
  :guarantee_claim(made) = event.fact else return none
  WaitingClaim { date: event.date, hire: event.hire, remedy: made.remedy }
}

pub spec fn Book.claims_of_employed(self) -> [WaitingClaim] {
  @claims.filter(made => @employs(made.hire))
}

spec fn Book.employs(self, hire: Name) -> Bool {
  own = @chain_of_hire.get(hire) else return false
  @chains.get(Int(own)) is some(chain) and chain.latest.id == hire and chain.stage is :working(_, _)
}

pub proof fn lists_waiting_claims(book: Book, given: Timeline, today: Date) {
  require book.agrees_with(given, today) and book.has_claims_of(given.events)
  claim book.claims_of_employed() == claims_waiting_in(given, given.events)

  employs_the_same(book, given, today)
  keeps_the_same(book, given, given.events)
}

spec fn Book.employs_as_in(self, given: Timeline) -> Bool {
  every id: Name {
    @employs(id) == (given.career_of(id) is some(career) and career.phase is :working(_, _))
  }
}

proof fn employs_the_same(book: Book, given: Timeline, today: Date) {
  require book.agrees_with(given, today)
  claim book.employs_as_in(given)
}

proof fn keeps_the_same(book: Book, given: Timeline, events: [Event]) {
  require book.employs_as_in(given)
  decreases events.size
  claim claims_in(events).filter(made => book.employs(made.hire))
    == claims_waiting_in(given, events)

  if events.size > 0 { keeps_the_same(book, given, events[..events.size - 1]) }
}
