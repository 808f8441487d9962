// Why the book holds just what the events say, after any number of them.
part of book

// `day` is how far time has passed since the last event, if it has.
pub spec fn Book.agrees_with(self, given: Timeline, day: Date?) -> Bool {
  opaque

  @has_terms(given.terms)
    and @is_indexed()
    and @chains.map(chain => chain.first_hire()) == given.first_hires()
    and every id: Name { @holds(id, career_on(given, id, day)) }
}

spec fn career_on(given: Timeline, id: Name, day: Date?) -> Career? {
  if day is some(today) { given.career_on(id, today) } else { given.career_of(id) }
}

spec fn Book.has_terms(self, all_terms: [Terms]) -> Bool {
  every id: Name {
    @terms.get(id)?.value == all_terms.first_where(terms => terms.id == id)
  }
}

// Whether every hire in every chain is listed under it, and so is in no other.
spec fn Book.is_indexed(self) -> Bool {
  every at, chain in @chains {
    every id: Name {
      chain.career_of(id) is none or (@chain_of_hire.get(id) is some(own) and Int(own) == at)
    }
  }
}

spec fn Book.holds(self, id: Name, career: Career?) -> Bool {
  own = @chain_of_hire.get(id) else return career is none
  chain = @chains.get(Int(own)) else return false
  career is some(known) and chain.career_of(id) == known.if_listed()
}

spec fn Book.allows(self, event: Event) -> Bool {
  is_new = not @chain_of_hire.has(event.hire)
  if event.fact is :offer(offer) { return is_new and @terms.has(offer.terms) }
  own = @chain_of_hire.get(subject_of(event)) else return false
  chain = @chains.get(Int(own)) else return false
  chain.allows(event) and (is_new or event.fact is not :replacement_offer(_))
}

spec fn Book.finds_late_fee(self, event: Event) -> Bool {
  own = @chain_of_hire.get(subject_of(event)) else return false
  @chains.get(Int(own)) is some(chain) and chain.has_late_fee(event.date)
}

spec fn Book.has_waited(self, was: Book, today: Date) -> Bool {
  opaque

  identical(@terms, was.terms)
    and identical(@chain_of_hire, was.chain_of_hire)
    and @chains.size == was.chains.size
    and every at, chain in @chains {
      chain.continues(was.chains[at]) and chain.has_waited(was.chains[at], today)
    }
}

pub proof fn agreement_by_chain(book: Book, given: Timeline, today: Date) {
  require book.agrees_with(given, today) and given.leads_up_to(today)
  claim book.chains.map(chain => chain.first_hire()) == given.first_hires()
  claim every chain in book.chains {
    every id: Name {
      chain.career_of(id) is none or chain.career_of(id) == given.career_on(id, today)
    }
  }

  claim every id: Name {
    given.career_of(id)?.if_listed() is none
      or any chain in book.chains { chain.career_of(id) is not none }
  }

  claim every chain in book.chains { chain.leads_up_to(today) } by {
    timeline.leave_is_in_order(given, chain.latest.id, today)
  }
}

proof fn waiting_keeps_agreement(was: Book, now: Book, given: Timeline, today: Date) {
  require was.agrees_with(given, none) and now.has_waited(was, today)
  claim now.agrees_with(given, today)
}

proof fn allows_the_same(book: Book, given: Timeline, event: Event) {
  require book.agrees_with(given, event.date)
  claim book.is_indexed() and book.allows(event) == given.allows(event)
}

proof fn routing_keeps_agreement(was: Book, now: Book, given: Timeline, event: Event) {
  require was.agrees_with(given, event.date) and given.leads_up_to(event.date)
  require was.allows(event) and now.has_routed(was, event)
  require given.lateness.size == given.events.size

  spec longer = given.then(event, was.finds_late_fee(event))

  claim now.agrees_with(longer, none)

  agreement_by_chain(was, given, event.date)
  prove now.is_indexed()

  begun: [Name] = if event.fact is :offer(_) { [event.hire] } else { [] }

  // In the timeline, only an offer begins a chain.
  prove longer.first_hires() == given.first_hires() + begun

  // The same goes for the book.
  prove now.chains.map(chain => chain.first_hire())
    == was.chains.map(chain => chain.first_hire()) + begun
  prove every id: Name { now.holds(id, longer.career_of(id)) } by {
    routing_keeps_career(was, now, given, event, id)
  }
}

proof fn routing_keeps_career(was: Book, now: Book, given: Timeline, event: Event, id: Name) {
  require was.is_indexed() and was.has_terms(given.terms)
  require every chain in was.chains { chain.leads_up_to(event.date) }
  require was.holds(id, given.career_on(id, event.date))
  require was.holds(subject_of(event), given.career_on(subject_of(event), event.date))
  require was.allows(event) and now.has_routed(was, event)
  require given.lateness.size == given.events.size

  spec longer = given.then(event, was.finds_late_fee(event))

  claim now.holds(id, longer.career_of(id))

  prove longer.up_to(given.events.size) == given

  after_event = longer.career_of(id)
  if now.chain_of_hire.get(id) is some(own) and event.fact is not :offer(_) {
    if now.chain_of_hire.get(event.hire) == own {
      // The event's own chain has taken the same step as the timeline.
      prove now.chains[own].career_of(id) == was.chains[own].career_after(event, id)
      prove was.chains[own].career_after(event, id) == after_event?.if_listed()
    } else {
      // A hire in another chain is neither the event's subject nor waiting for its hire to start.
      prove was.chains[own].career_of(event.hire) is none
      prove after_event == given.career_on(id, event.date)
    }
  }
}
