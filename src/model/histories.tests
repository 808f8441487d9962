// Draws histories that never contradict themselves, by asking the model what can happen next.
import random { Rng }
import ../debts { Side }
import ../guarantee { Remedy }
import ../history { Event, Start }
import ./model { Model, Position, amount }
import ../money { Amount }
import ../samples {
  ask_for, come_back, correct, day, depart, leave, offer, pay, receive, replacement, withdraw,
}
import ../terms { Count, Invoicing, Reason, ReplacementTerms, Scale, Step, Terms }

// The model has taken every event that has been drawn, and holds the history.
pub data Drawer { rng: Rng, model: Model }

// Draws the terms, of which the first two are one agency's. A test may change them before day 1.
pub fn Drawer.new(seed: u64) -> Drawer {
  var rng = random.new(seed), all_terms = List<Terms>()
  for (id, agency) in [("a", "Acme"), ("b", "Acme"), ("c", "Birch")] {
    all_terms.push(random_terms(edit rng, id, agency))
  }

  Drawer { rng, model: Model.new(all_terms) }
}

// Draws a few events on each day up to this one.
pub fn Drawer.live_through(edit self, last_day: Int, each_evening: fn(edit Drawer)) {
  while @model.today < last_day {
    @model.next_day()
    for _ in 0..@rng.below(5) { @act() }
    each_evening(edit self)
  }
}

pub fn ordinary(seed: u64, through: Int) -> Drawer {
  var drawer = Drawer.new(seed)
  drawer.live_through(through, (edit _) => {})
  drawer
}

// Fees are often paid by credits, and corrected. One of Acme's terms refunds as credit and the
// other in cash, so a chain can also run out of cash to return.
pub fn with_many_credits(seed: u64) -> Drawer {
  var drawer = Drawer.new(seed)
  for at, edit terms in drawer.model.history.terms[..2] {
    terms.guarantee_days += 20
    terms.refund_as = if at == 0 { :credit } else { :cash }
    terms.refund_scale = :pro_rata
    terms.replacement = if drawer.rng.below(3) == 0 { terms.replacement } else { none }
    terms.invoicing = none
  }

  drawer.live_through(40, (edit evening) => {
    evening.act()
    evening.correct_anyone()
  })

  drawer
}

fn random_terms(edit rng: Rng, id: Text, agency: Text) -> Terms {
  scales: List<Scale> = [
    :full,
    :pro_rata,
    :steps([
      Step { through_day: 2, percent: 100 },
      Step { through_day: 3, percent: 0 },
      Step { through_day: 6, percent: 33.33 },
    ]),
  ]

  replacement = ReplacementTerms {
    search_days: rng.below(10),
    limit: if rng.below(2) == 0 { Count(rng.below(3)) } else { none },
    comes_first: rng.below(2) == 0,
  }

  invoicing = Invoicing { payment_days: rng.below(8), late_payment_voids: rng.below(2) == 0 }

  Terms {
    id,
    agency,
    fee_percent: money.Hundredths.units(rng.below(10_001)),
    guarantee_days: rng.below(20),
    claim_days: rng.below(8),
    leave_pauses_guarantee: rng.below(4) > 0,
    also_excluded: if rng.below(2) == 0 { [:death] } else { [] },
    refund_scale: scales[rng.below(3)],
    refund_as: if rng.below(2) == 0 { :cash } else { :credit },
    credit_days: if rng.below(4) > 0 { Count(rng.below(15)) } else { none },
    replacement: if rng.below(5) > 0 { replacement } else { none },
    invoicing: if rng.below(3) > 0 { invoicing } else { none },
  }
}

// Does one thing that could happen today, to a new position or one of the latest few.
fn Drawer.act(edit self) {
  count = @model.positions.size
  if count == 0 or @rng.below(12) == 0 {
    (hire, salary, to_start) = new_hire(edit @rng, @model)
    terms = @model.history.terms[@rng.below(3)].id
    return @model.record(offer(@model.today, hire, salary, terms, to_start))
  }

  at = count - 1 - @rng.below(min(3, count))
  if cash_sent(edit @rng, @model.positions[at], @model.today) is some(sent) { @model.record(sent) }
  if next_event(edit @rng, @model, @model.positions[at]) is some(event) { @model.record(event) }
}

fn Drawer.correct_anyone(edit self) {
  at = @rng.below(@model.positions.size)
  if @model.positions[at].last().status is :withdrawn { return }
  @model.record(correction(edit @rng, @model.positions[at], @model.today))
}

fn next_event(edit rng: Rng, model: Model, position: Position) -> Event? {
  (hire, today) = (position.last().id, model.today)
  roll = rng.below(10)
  match position.last().status {
    :withdrawn => none
    _ if roll == 0 => correction(edit rng, position, today)
    :offered => if roll == 1 { withdraw(today, hire) } else { start(edit rng, hire, today) }
    :guaranteed | :guarantee_ended if model.has_claimed_replacement(hire) and rng.below(2) == 0 =>
      step_of_search(edit rng, model, position)
    :guaranteed | :guarantee_ended => match roll {
      1..=3 => leave(today, hire, if rng.below(4) == 0 { none } else { today + rng.below(5) })
      4 | 5 => come_back(today, hire)
      6 | 7 => any_claim(edit rng, position, today)
      else => depart(today, hire, Reason.all[rng.below(Reason.all.size)])
    }
    _ if roll == 1 => {
      leaver = anyone_in(edit rng, position)
      if rng.below(2) == 0 { come_back(today, leaver) } else { leave(today, leaver) }
    }
    :searching if roll > 2 => step_of_search(edit rng, model, position)
    _ if roll == 2 and position.candidate is not none => step_of_search(edit rng, model, position)
    else => any_claim(edit rng, position, today)
  }
}

fn any_salary(edit rng: Rng) -> Amount { amount(rng.below(100_000)) }

fn anyone_in(edit rng: Rng, position: Position) -> Text {
  position.people[rng.below(position.people.size)].id
}

// Returns an id, a salary and a planned start.
fn new_hire(edit rng: Rng, model: Model) -> (Text, Amount, Int) {
  salary = any_salary(edit rng)
  ("hire{model.history.events.size}", salary, model.today - 1 + rng.below(6))
}

// Half the time, it's just what the payer owes.
fn cash_sent(edit rng: Rng, position: Position, today: Int) -> Event? {
  if position.last().status is :offered | :withdrawn { return none }
  if rng.below(4) > 0 or position.terms.invoicing is none { return none }
  payer: Side = if rng.below(4) == 0 { :agency } else { :us }
  cash = amount(if rng.below(2) == 0 { position.owed_by(payer) } else { rng.below(30_000) })
  hire = anyone_in(edit rng, position)
  if payer is :us { pay(today, hire, cash) } else { receive(today, hire, cash) }
}

fn correction(edit rng: Rng, position: Position, today: Int) -> Event {
  salary = any_salary(edit rng)
  if position.candidate is some(candidate) and rng.below(2) == 0 {
    correct(today, candidate.id, salary)
  } else {
    correct(today, anyone_in(edit rng, position), salary)
  }
}

fn start(edit rng: Rng, hire: Text, today: Int) -> Event {
  salary: Amount? = if rng.below(3) == 0 { any_salary(edit rng) } else { none }
  Event { date: day(today), hire, fact: :start(Start { salary }) }
}

fn any_claim(edit rng: Rng, position: Position, today: Int) -> Event {
  remedy: Remedy = if rng.below(3) == 0 { :refund } else { :replacement }
  hire = if rng.below(5) == 0 { position.people[0].id } else { position.last().id }
  ask_for(today, hire, remedy)
}

// Makes an offer, or else moves the open one along. Its hire starts only if a search is open.
fn step_of_search(edit rng: Rng, model: Model, position: Position) -> Event? {
  candidate = position.candidate else {
    (hire, salary, to_start) = new_hire(edit rng, model)
    return replacement(model.today, hire, position.last().id, salary, to_start)
  }

  if rng.below(4) == 0 { return withdraw(model.today, candidate.id) }
  if position.last().status is not :searching { return none }
  start(edit rng, candidate.id, model.today)
}
