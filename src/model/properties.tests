// Rules that hold of any history, tried on drawn ones. What they expect doesn't come from the
// model, so they'd catch a wrong rule that it shared with the library.
import random { Rng }
import ./comparison
import ./histories { Drawer }
import ../history { Event, History }
import ../credits { Credit }
import ./model { Model, Position, amount }
import ../report { Report, Status }
import ../samples { day, refusal_of }
import ../terms { Invoicing, ReplacementTerms, Terms }

fn cash_held(chain: report.ChainReport) -> Int {
  chain.entries.sum(entry => if entry.kind.is_payment {
    entry.cash.units
  } else {
    -entry.cash.units
  })
}

fn history_to_correct(seed: u64) -> Drawer {
  if each(true, false) {
    histories.with_many_credits(seed)
  } else {
    histories.ordinary(seed, through: 31)
  }
}

fn Model.review_with(self, added: [Event], as_of: Int) -> Report {
  report.review(History { ..@history, events: @history.events + added }, day(as_of))
}

// Draws the days between two corrections. If a search may lapse, its refund would come between.
fn days_apart(edit rng: Rng, position: Position) -> Int {
  may_lapse = position.last().status is :searching and position.candidate is none
  if may_lapse or rng.below(3) == 0 { 0 } else { rng.below(20) }
}

test "one chain's corrections that end where they began move no cash, on any days" (seed: u64) {
  var Drawer { rng, model } = history_to_correct(seed)
  was = model.review_with([], model.today)
  for at, position in model.positions {
    if position.last().status is :withdrawn { continue }
    people = position.everyone()
    for first in people {
      var added = List<Event>(), date = model.today
      for n in 0..=rng.below(4) {
        hire = if n == 0 { first.id } else { people[rng.below(people.size)].id }
        added.push(samples.correct(date, hire, amount(rng.below(200_000))))
        date += days_apart(edit rng, position)
      }

      added += people.map(person => samples.correct(date, person.id, amount(person.salary)))
      expect cash_held(model.review_with(added, date).chains[at]) == cash_held(was.chains[at])
    }
  }
}

test "correcting a salary down and then back leaves every credit as it was" (seed: u64) {
  var Drawer { rng, model } = history_to_correct(seed)
  for position in model.positions {
    if position.last().status is :withdrawn { continue }
    for person in position.everyone() {
      date = model.today + days_apart(edit rng, position)
      down = samples.correct(model.today, person.id, amount(rng.below(person.salary + 1)))
      back = samples.correct(date, person.id, amount(person.salary))
      (undone, untouched) = (model.review_with([down, back], date), model.review_with([], date))
      expect undone.usable_credits == untouched.usable_credits
      expect undone.expired_credits == untouched.expired_credits
    }
  }
}

// Leaves out how much each credit was issued for.
fn Report.credits_left(self) -> List<Credit> {
  (@usable_credits + @expired_credits).map(credit => Credit { ..credit, amount: credit.unspent })
}

test "undoing part of an overpayment leaves the credit that a smaller one would" (seed: u64) {
  var Drawer { rng, model } = history_to_correct(seed)
  for position in model.positions {
    if position.last().status is :withdrawn { continue }
    for person in position.everyone() {
      date = model.today + days_apart(edit rng, position)
      right = rng.below(person.salary + 1)
      too_low = samples.correct(model.today, person.id, amount(rng.below(right + 1)))
      at_once = samples.correct(model.today, person.id, amount(right))
      expect model.review_with([too_low, Event { ..at_once, date: day(date) }], date).credits_left()
        == model.review_with([at_once], date).credits_left()
    }
  }
}

// Returns the history with each early offer, and its corrections and withdrawal up to the
// departure, moved to just after that. If no search has opened, all of its events are dropped.
fn with_offers_on_last_day(given: History) -> History {
  var moved = History { ..given, events: [] }, left = Set<Text>()
  var leaver_of = Map<Text, Text>()  // for each early offer whose search hasn't opened
  for at, event in given.events {
    if event.fact is :replacement_offer(offer) and not left.has(offer.replaces) {
      leaver_of[event.hire] = offer.replaces
    }

    if leaver_of.has(event.hire) { continue }
    moved.events.push(event)
    if event.fact is not :departure(_) { continue }
    left.add(event.hire)
    held_back = given.events[..at].filter(early => leaver_of.get(early.hire) == Text(event.hire))
    if not held_back.is_empty() and is_searching(report.review(moved, event.date), event.hire) {
      moved.events += held_back.map(early => Event { ..early, date: event.date })
      leaver_of.retain((_, leaver) => leaver != event.hire)
    }
  }

  moved
}

fn is_searching(reviewed: Report, id: Str) -> Bool {
  reviewed.chains.any(chain => chain.hires.any(hire => hire.id == id and hire.status is :searching))
}

// Leaves out the rows and deadlines of each hire who has no offer in this history.
fn Report.of_hires_in(self, given: History) -> Report {
  known = Set.of(given.events.map(event => event.hire))
  chains = @chains.map(chain => report.ChainReport {
    ..chain,
    hires: chain.hires.filter(hire => known.has(hire.id)),
  })

  Report { ..self, chains, deadlines: @deadlines.filter(deadline => known.has(deadline.hire)) }
}

// Compares the reports with and without early offers on every fifth day. An offer that has no
// search may add only its own row and deadline. Two of the terms are made likelier to open a
// search, so the model is compared on these histories too.
fn compare_with_offers_on_last_day(seed: u64) -> Model {
  var drawer = Drawer.new(seed)
  for edit terms in drawer.model.history.terms[..2] {
    terms.guarantee_days += 30
    terms.replacement = ReplacementTerms { search_days: drawer.rng.below(4) }
  }

  drawer.live_through(60, (edit evening) => {
    model = evening.model
    if model.today % 5 > 0 { return }
    on_last_day = with_offers_on_last_day(model.history)
    expect comparison.check(model).of_hires_in(on_last_day)
      == report.review(on_last_day, day(model.today))
  })

  drawer.model
}

test "an early offer moves no money, and in a search it's as if made on the last day" (seed: u64) {
  _ = compare_with_offers_on_last_day(seed)
}

test "the model's early offers reach a search, and each kind of leaver who has none" {
  var leavers = Set<Status>(), moved = 0
  for seed in 0..60 {
    model = compare_with_offers_on_last_day(u64(seed))
    for position in model.positions + histories.ordinary(u64(seed), through: 61).model.positions {
      if position.candidate is none { continue }
      leavers.add(position.status_of(position.last(), model.today))
    }

    moved += with_offers_on_last_day(model.history).events
      .count(event => not model.history.events.has(event))
  }

  without_search: List<Status> = [
    :guaranteed,
    :guarantee_void,
    :guarantee_ended,
    :excluded,
    :left_after_guarantee,
    :left_void,
    :claim_missed,
    :refunded,
  ]

  expect without_search.filter(status => not leavers.has(status)) == []
  expect moved >= 30
}

// While the leaver is employed, a start has to wait.
test "once a leaver has gone, their replacement is shown as due just if they can start" (
  seed: u64,
) {
  model = compare_with_offers_on_last_day(seed)
  events = model.history.events
  for chain in model.review_with([], model.today).chains {
    [.., leaver, hire] = chain.hires else continue
    if not events.any(event => event.hire == leaver.id and event.fact is :departure(_)) { continue }

    started = History { ..model.history, events: events + [samples.start(model.today, hire.id)] }
    expect (hire.status is :offered | :start_overdue) == (refusal_of(started, model.today) is none)
  }
}

// Moves each early claim to just after its hire's departure, or drops it if they haven't left.
fn with_claims_on_last_day(events: [Event]) -> List<Event> {
  var moved = List<Event>()
  for at, event in events {
    has_left =
      events[..at].any(earlier => earlier.hire == event.hire and earlier.fact is :departure(_))
    if event.fact is :guarantee_claim(_) and not has_left { continue }
    moved.push(event)
    if event.fact is not :departure(_) { continue }
    for early in events[..at] {
      if early.hire == event.hire and early.fact is :guarantee_claim(_) {
        moved.push(Event { ..early, date: event.date })
      }
    }
  }

  moved
}

// An early offer needs its claim, so it moves first.
test "an early claim yields just what it would on the last day employed" (seed: u64) {
  model = histories.ordinary(seed, through: 61).model
  given = with_offers_on_last_day(model.history)
  on_last_day = History { ..given, events: with_claims_on_last_day(given.events) }
  early = report.review(given, day(model.today))
  expect Report { ..early, waiting_claims: [] } == report.review(on_last_day, day(model.today))
}

// Returns the cents of the chain's payments, and of its receipts.
fn cash_sent(chain: report.ChainReport, events: [Event]) -> (Int, Int) {
  own = events.filter(event => chain.hires.any(hire => hire.id == event.hire))
  (
    own.sum(event => if event.fact is :payment(sent) { sent.amount.units } else { 0 }),
    own.sum(event => if event.fact is :receipt(sent) { sent.amount.units } else { 0 }),
  )
}

test "no cent is lost or owed twice, and no credit is for an unpaid fee" (seed: u64, days: u8) {
  model = histories.ordinary(seed, through: 1 + Int(days) % 60).model
  reviewed = report.review(model.history, day(model.today))
  for chain in reviewed.chains {
    unpaid = reviewed.debts.filter(debt => chain.hires.any(hire => hire.id == debt.hire))
    if model.history.terms.any(terms => terms.id == chain.terms and terms.invoicing is none) {
      expect unpaid == []
      continue
    }

    (payments, receipts) = cash_sent(chain, model.history.events)
    expect unpaid.all(debt => debt.owed_by == unpaid[0].owed_by)
    expect unpaid.sum(debt => debt.amount.units * if debt.owed_by is :us { 1 } else { -1 })
      == cash_held(chain) - payments + receipts

    spent = chain.entries.sum(entry => if entry.kind.is_payment { entry.credit.units } else { 0 })
    issued = chain.entries.sum(entry => entry.credit.units) - spent
    expect issued <= payments + spent
  }
}

fn with_voiding(given: History, late_payment_voids: Bool) -> History {
  terms = given.terms.map(each_terms => Terms {
    ..each_terms,
    invoicing: each_terms.invoicing.map(rules => Invoicing { ..rules, late_payment_voids }),
  })

  History { ..given, terms }
}

test "paying each payment_due deadline on its last day never costs a guarantee" (seed: u64) {
  var drawer = Drawer.new(seed), payments = List<Event>()
  drawer.model.history = with_voiding(drawer.model.history, false)
  drawer.live_through(40, (edit evening) => {
    model = evening.model
    lenient = History { ..model.history, events: model.history.events + payments }
    reviewed = report.review(lenient, day(model.today))
    expect report.review(with_voiding(lenient, true), day(model.today)) == reviewed

    for deadline in reviewed.deadlines {
      if deadline.kind is :payment_due and deadline.date == day(model.today) {
        owed = deadline.amount else panic("a debt has an amount")
        payments.push(samples.pay(model.today, deadline.hire, owed))
      }
    }
  })
}
