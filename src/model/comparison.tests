// Compares the library's reports and refusals with the model's, on drawn histories.
import ../guarantee { Denial }
import ./histories { Drawer }
import ../history { Correction, Event, Fact, History, Leave }
import ./model { Model }
import ../problems { HistoryError }
import ../report { Report, Status }
import ../samples { day, refusal_of }

// Expects the report of the model's day to be just what the model says, and returns it.
pub fn check(model: Model) -> Report {
  actual = report.review(model.history, day(model.today))
  expect actual.chains.size == model.positions.size
  for at, chain in actual.chains {
    position = model.positions[at]
    expect (chain.agency, chain.terms) == (position.terms.agency, position.terms.id)
    expect chain.net_fee.units == position.held
    people = position.everyone()
    expect chain.hires.map(hire => (Text(hire.id), hire.salary.units, hire.status))
      == people.map(person => (person.id, person.salary, position.status_of(person, model.today)))
    expect chain.entries.map(
      entry => "{entry.date} {entry.hire} {entry.kind.name} {entry.cash.units} {entry.credit.units}"
    ) == position.ledger
  }

  expect actual.as_of == day(model.today)
  expect actual.usable_credits == model.credits(is_usable: true)
  expect actual.expired_credits == model.credits(is_usable: false)
  expect actual.waiting_claims == model.waiting
  expect actual.denied_claims == model.denied
  expect actual.deadlines == model.deadlines()
  expect actual.debts
    == model.positions
      .flat_map(position => position.debts(model.today))
      .sorted_by(debt => debt.due else day(0))
  expect actual.agencies.map(sums => Text(sums.agency)) == ["Acme", "Birch"]
  for sums in actual.agencies {
    listed = [sums.net_fee, sums.we_owe, sums.owes_us, sums.usable_credit]
    expect listed.map(total => Int(total.cents)) == model.totals(sums.agency)
  }

  actual
}

// Compares the library with the model at the end of each of 60 days, and returns the last report.
fn compare(seed: u64) -> Report {
  var drawer = Drawer.new(seed)
  drawer.live_through(60, (edit evening) => { _ = check(evening.model) })
  report.review(drawer.model.history, day(60))
}

test "the library agrees with the model" (seed: u64) { _ = compare(seed) }

test "the library agrees with the model when there are many credits and corrections" (seed: u64) {
  _ = check(histories.with_many_credits(seed).model)
}

test "the model's histories reach every status and denial, and long chains" {
  var seen = Set<Status>(), denials = Set<Denial>(), longest = 0
  for seed in 0..60 {
    last = compare(u64(seed))
    for denied in last.denied_claims { denials.add(denied.why) }
    for chain in last.chains {
      longest = max(longest, chain.hires.size)
      for hire in chain.hires { seen.add(hire.status) }
    }
  }

  expect Status.all.filter(status => not seen.has(status)) == []
  expect Denial.all.filter(why => not denials.has(why)) == []
  expect longest >= 3
}

test "days can be listed in any order and mixed together, and later ones are left out" (seed: u64) {
  var Drawer { rng, model } = histories.ordinary(seed, through: 41)
  var days = histories.ordinary(seed, through: 61).model.history.events
    .group_by(event => event.date)
    .values()
  model.history.events.clear()
  while not days.is_empty() {
    at = rng.below(days.size)
    model.history.events.push(days[at].remove(0))
    if days[at].is_empty() { days.remove(at) }
  }

  _ = check(model)
}

// Returns one event of each kind, whether or not it makes sense for this hire.
fn events_about(hire: Text, today: Int) -> List<Event> {
  facts: List<Fact> = [
    :withdrawal,
    :back_at_work,
    :correction(Correction { salary: 1 }),
    :leave(Leave { last_day: day(today) }),
    :leave(Leave { last_day: day(today - 1) }),
  ]

  facts.map(fact => Event { date: day(today), hire, fact }) + [
    samples.offer(today, hire, 1, "a"),
    samples.offer(today, hire, 1, "missing"),
    samples.replacement(today, "newcomer", hire, 1),
    samples.replacement(today, "hire0", hire, 1),
    samples.start(today, hire),
    samples.depart(today, hire),
    samples.ask_for(today, hire, :refund),
    samples.pay(today, hire, 1),
    samples.receive(today, hire, 0),
  ]
}

test "an event about anyone is refused exactly when it contradicts the history" (seed: u64) {
  model = histories.ordinary(seed, through: 31).model
  events = model.history.events
  for hire in Set.of(events.map(event => Text(event.hire)) + ["stranger"]) {
    for event in events_about(hire, model.today) {
      refusals = model.problems_with(event)
        .map(problem => HistoryError.bad_event(events.size, event.date, event.hire, problem))
      match refusal_of(History { ..model.history, events: events + [event] }, model.today) {
        some(refusal) => expect refusals.has(refusal)
        none => expect refusals == []
      }
    }
  }
}
