// Replays a history in date order, and sends each event to its chain.
part proofs/agreement, proofs/balance, proofs/lapses, proofs/waiting

import time { Date }
import ./accuracy { claims_waiting_in }
import ./careers { Career, subject_of }
import ./chain { Chain, DeniedClaim, Hire, OpenOffer, WaitingClaim }
import ./credits { Credit, Wallet, unspent_at }
import ./guarantee { Remedy }
import ./history { Event, History }
import ./money { Amount }
import ./problems { HistoryError, Problem }
import ./terms { Name, Reason, Terms }
import ./timeline { Timeline, has_unique_ids }

type ChainId = index of Book.chains

pub type Book {
  terms: Map<Name, Frozen<Terms>> = Map(),
  pub readonly chains: List<Chain> = [],
  chain_of_hire: Map<Name, ChainId> = Map(),
  // By agency.
  pub readonly wallets: Map<Name, Wallet> = Map(),
  // The day after each search's last day. A lapse can issue a credit that pays another chain's fee,
  // so it has to take its turn among the events.
  lapses: Heap<(Date, ChainId)> = Heap(),
  // Every claim, in the order taken. A chain keeps only the remedies of its waiting claims, and a
  // report also needs their dates and their order among the chains.
  claims: List<WaitingClaim> = [],
  pub readonly denied_claims: List<DeniedClaim> = [],
}

// A refusal isn't a failure here, because the claims need to know of the late fees that led up to
// it. A void guarantee opens no search, so they can decide whether a history is consistent.
pub data Replay { book: Book, refusal: HistoryError?, lateness: ProofOnly<List<Bool>> }

// Returns the book at the end of a day. Later events are left out, and aren't checked.
pub fn replay(history: History, as_of: Date) -> Replay {
  spec given = Timeline.of(history, history.order_through(as_of), result.lateness)

  claim (result.refusal is none) == given.is_consistent()
  claim if result.refusal is none {
    result.book.agrees_with(given, as_of) and given.leads_up_to(as_of)
  }

  claim if result.refusal is none {
    result.book.is_up_to_date(as_of) and result.book.is_balanced()
  }

  claim if result.refusal is none { result.book.has_claims_of(given.events) }

  var lateness: ProofOnly<List<Bool>> = proof_only([])
  var book = Book.new(history.terms) catch refusal {
    return Replay { book: Book {}, refusal, lateness }
  }

  order = history.order_through(as_of)
  for done, position in order {
    spec next_day = if done < order.size { history.events[order[done]].date } else { as_of }

    spec taken = Timeline.of(history, order[..done], lateness)

    invariant lateness.size == done
    invariant book.is_scheduled(next_day)
    invariant book.agrees_with(taken, none)  // The book holds just what the events so far say.
    invariant book.has_claims_of(taken.events)
    invariant taken.leads_up_to(next_day)
    invariant taken.is_consistent()  // since the loop ends at the first event that isn't allowed

    event = history.events[position]
    spec earlier = book
    book.refund_lapsed_searches(event.date)

    // The book still agrees once time has passed, so it allows just what the timeline does.
    proof waiting_keeps_agreement(earlier, book, taken, event.date)
    proof allows_the_same(book, taken, event)
    spec ready = book
    book.record(event) catch problem {
      prove Timeline.of(history, order, lateness).up_to(done) == taken
      refusal = HistoryError.bad_event(position, event.date, event.hire, problem)
      return Replay { book, refusal, lateness }
    }

    spec is_late = ready.finds_late_fee(event)
    proof routing_keeps_agreement(ready, book, taken, event)
    proof timeline.allowed_event_is_consistent(taken, event, is_late)
    lateness = proof_only(lateness + [is_late])
    prove Timeline.of(history, order[..done + 1], lateness) == taken.then(event, is_late)
  }

  spec after_events = book
  book.refund_lapsed_searches(as_of)
  proof waiting_keeps_agreement(after_events, book, Timeline.of(history, order, lateness), as_of)
  Replay { book, refusal: none, lateness }
}

fn Book.new(all_terms: [Terms]) -> Book {
  claim succeeds == has_unique_ids(all_terms)
  claim if succeeds {
    result.has_terms(all_terms) and result.chain_of_hire.is_empty() and result.claims.is_empty()
  }

  claim if succeeds {
    result.chains.is_empty() and result.lapses.is_empty() and result.is_balanced()
  }

  var book = Book {}
  for terms in all_terms {
    if book.terms.has(terms.id) { fail HistoryError.duplicate_terms(terms.id) }
    book.terms[terms.id] = Frozen.of(terms)
    book.wallets[terms.agency] = Wallet.new()
  }

  book
}

// Returns every agency's unspent credits, including those that have expired.
pub fn Book.credits(self) -> List<Credit> {
  claim if @is_balanced() {
    every agency: Name { unspent_at(agency, result) == net_credit(@chains, agency) }
  }

  var credits = List<Credit>()
  for _, wallet in @wallets {
    invariant if @is_balanced() {
      every agency: Name {
        unspent_at(agency, credits)
          == if _rest.has(agency) { 0 } else { net_credit(@chains, agency) }
      }
    }

    credits.append(wallet.credits())
  }

  credits
}

// A claim waits for just as long as its hire is employed.
pub fn Book.waiting_claims(self) -> List<WaitingClaim> {
  claim result == @claims_of_employed()

  @claims.filter(made => @is_employed(made.hire))
}

fn Book.is_employed(self, hire: Name) -> Bool {
  id = @chain_of_hire.get(hire) else return false
  @chains[id].latest.id == hire and @chains[id].stage is :working(_, _)
}

// Whether the event has reached its hire's chain, or begun a new one, and left the others alone.
spec fn Book.has_routed(self, was: Book, event: Event) -> Bool {
  opaque

  own = @chain_of_hire.get(event.hire) else return false
  chain = @chains.get(Int(own)) else return false
  keeps_others = every other: Name {
    other == event.hire or @chain_of_hire.get(other) == was.chain_of_hire.get(other)
  }

  keeps_others
    and identical(@terms, was.terms)
    and if event.fact is :offer(offer) {
      Int(own) == was.chains.size
        and identical(@chains, was.chains + [chain])
        and was.terms.get(offer.terms) is some(terms)
        and chain.has_only(Career.first(event.hire, terms, offer.salary, offer.planned_start))
    } else {
      was.chain_of_hire.get(subject_of(event)) == own
        and was.chains.get(Int(own)) is some(before)
        and identical(@chains, was.chains.with_item_at(Int(own), chain))
        and chain.continues(before)
        and chain.has_recorded(before, event)
    }
}

fn Book.record(edit self, event: Event) {
  proved require @is_scheduled(event.date) and @is_up_to_date(event.date)
  claim if (old self).is_indexed() { succeeds == (old self).allows(event) }
  claim if succeeds { @has_routed(old self, event) }
  claim if succeeds { @is_scheduled(event.date) }
  claim if succeeds { @claims == old @claims + claims_in([event]) }
  claim if succeeds and (old self).is_balanced() { @is_balanced() }

  // No other agency's credits are touched.
  claim if succeeds and @chain_of_hire.get(event.hire) is some(own) {
    every agency: Name {
      agency == @chains[own].terms.agency
        or identical(@wallets.get(agency), (old @wallets).get(agency))
    }
  }

  Event { date, hire, fact } = event
  match fact {
    :offer(offer) => {
      terms = @terms.get(offer.terms) else fail Problem.unknown_terms
      @chains.push(Chain.new(terms, new_offer(hire, offer.salary, offer.planned_start)))
      @add_hire(hire, ChainId.at(@chains, @chains.size - 1))
    }
    :replacement_offer(offer) => {
      id = @chain_of_hire.get(offer.replaces) else fail Problem.no_search
      @add_hire(hire, id)
      @chains[id].offer_replacement(
        offer.replaces,
        date,
        new_offer(hire, offer.salary, offer.planned_start),
      )
    }
    :withdrawal =>
      @change(@find(hire), (edit chain, edit wallet) => chain.withdraw(hire, date, edit wallet))
    :start(start) => @change(@find(hire), (edit chain, edit wallet) => {
      chain.start(hire, date, start.salary, edit wallet)
    })
    :correction(correction) => @change(@find(hire), (edit chain, edit wallet) => {
      chain.correct_salary(hire, date, correction.salary, edit wallet)
    })
    :leave(leave) => @chains[@find(hire)].take_leave(hire, date, leave.last_day)
    :back_at_work => @chains[@find(hire)].return_to_work(hire, date)
    :departure(departure) => @depart(hire, date, departure.reason)
    :guarantee_claim(made) => @make_claim(hire, date, made.remedy)
    :payment(sent) => @chains[@find(hire)].settle(hire, date, :us, sent.amount)
    :receipt(sent) => @chains[@find(hire)].settle(hire, date, :agency, sent.amount)
  }
}

fn new_offer(id: Name, salary: Amount, planned_start: Date) -> OpenOffer {
  OpenOffer { hire: Hire { id, salary }, planned_start }
}

fn Book.add_hire(edit self, hire: Name, id: ChainId) {
  if @chain_of_hire.has(hire) { fail Problem.duplicate_hire }
  @chain_of_hire[hire] = id
}

fn Book.find(self, hire: Name) -> ChainId {
  @chain_of_hire.get(hire) else fail Problem.unknown_hire
}

// Lends a chain together with its own agency's credits.
fn Book.change<R, E>(edit self, id: ChainId, f: fn(edit Chain, edit Wallet) -> R fails E) -> R {
  edit chain = @chains[id]
  edit wallet = @wallets.get(chain.terms.agency) else panic("every agency has a wallet")
  f(edit chain, edit wallet)
}

fn Book.depart(edit self, hire: Name, date: Date, reason: Reason) {
  id = @find(hire)
  denied = @change(id, (edit chain, edit wallet) => chain.depart(hire, date, reason, edit wallet))
  @denied_claims.append(denied)
  @schedule_lapse(id)
}

fn Book.make_claim(edit self, hire: Name, date: Date, remedy: Remedy) {
  id = @find(hire)
  @claims.push(WaitingClaim { date, hire, remedy })
  denial =
    @change(id, (edit chain, edit wallet) => chain.make_claim(hire, date, remedy, edit wallet))
  if denial is some(why) {
    @denied_claims.push(DeniedClaim { date, hire, remedy, why })
  } else {
    @schedule_lapse(id)
  }
}

fn Book.schedule_lapse(edit self, id: ChainId) {
  if @chains[id].stage is :searching(search) and search.last_day?.plus_days(1) is some(lapse) {
    @lapses.push((lapse, id), (a, b) => a < b)
  }
}

fn Book.refund_lapsed_searches(edit self, today: Date) {
  proved require @is_scheduled(today)
  claim @is_scheduled(today) and @is_up_to_date(today)
  claim @has_waited(old self, today)
  claim if (old self).is_balanced() { @is_balanced() }

  while @lapses.peek() is some((date, id)) and date <= today {
    invariant @is_scheduled(today)
    invariant every at, was in old @chains {
      @chains[at].continues(was)
        and (identical(@chains[at], was)
          or (@chains[at].stage is :refunded(_) and @chains[at].has_waited(was, today)))
    }

    spec earlier = self
    @lapses.pop((a, b) => a < b)
    @change(id, (edit chain, edit wallet) => chain.refund_lapsed_search(date, edit wallet))

    // A search that had lapsed by its turn has also lapsed by today.
    prove identical(@chains[id], earlier.chains[id])
      or @chains[id].has_waited(earlier.chains[id], today)

    // Each search that may still lapse was due to already, and isn't the one that left the queue.
    prove every at, chain in @chains {
      if lapse_of(chain, today) is some(day) {
        lapse_of(earlier.chains[at], today) == day and not (at == Int(id) and day == date)
      }
    }
  }

  // The queue's first lapse is still to come, so they all are.
  prove every lapse in @lapses.items() { lapse.0.day_number() > today.day_number() } by {
    heap_root_is_minimum(@lapses.items(), (a, b) => a < b)
  }
}
