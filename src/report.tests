import ./history { Event }
import ./samples {
  ask_for, correct, credit_terms, day, depart, offer, receive, replacement, report_on, standard,
  start, with_search,
}
import ./terms { Invoicing, ReplacementTerms, Terms }

// Ann accepts on day 1 and starts on day 2, before these events.
fn reviewed_with_ann(number: Int, events: [Event]) -> Report {
  hiring = [offer(1, "ann", 100_000), start(2, "ann")]
  report_on(number, hiring + events, [with_search(30, credit_terms())])
}

fn statuses(number: Int, events: [Event]) -> List<Status> {
  reviewed_with_ann(number, events).chains[0].hires.map(hire => hire.status)
}

test "a hire's status follows the calendar" {
  expect statuses(1, []) == [:offered]
  expect statuses(91, []) == [:guaranteed]
  expect statuses(92, []) == [:guarantee_ended]
  expect statuses(92, [depart(92, "ann")]) == [:left_after_guarantee]
  expect statuses(10, [depart(10, "ann", :layoff)]) == [:excluded]
  expect statuses(24, [depart(10, "ann")]) == [:claimable]
  expect statuses(25, [depart(10, "ann")]) == [:claim_missed]
}

test "a chain lists each of its hires" {
  events = [
    depart(10, "ann"),
    ask_for(10, "ann", :replacement),
    replacement(20, "bo", "ann", 90_000),
    start(30, "bo"),
    depart(40, "bo"),
    ask_for(40, "bo", :refund),
  ]

  expect statuses(20, events) == [:searching, :offered]
  expect statuses(30, events) == [:replaced, :guaranteed]
  expect statuses(40, events) == [:replaced, :refunded]
}

test "what's left of a credit is usable until it expires" {
  events = [
    depart(10, "ann"),
    ask_for(10, "ann", :refund),
    offer(20, "bo", 25_000),
    start(20, "bo"),
  ]
  expect reviewed_with_ann(70, events).usable_credits.map(credit => credit.unspent) == [15_000]
  expect reviewed_with_ann(71, events).usable_credits.is_empty()
  expect reviewed_with_ann(71, events).expired_credits.map(credit => credit.unspent) == [15_000]
}

test "a correction that's undone doesn't turn a credit into cash" {
  mistaken_salary: Amount = each(1_000_000, 10_000)
  refunded = [offer(1, "bo", 50_000), start(1, "bo"), depart(10, "bo"), ask_for(10, "bo", :refund)]
  corrections = [correct(20, "ann", mistaken_salary), correct(21, "ann", 100_000)]

  report = reviewed_with_ann(21, refunded[..] + corrections)
  [_, mistake, undoing] = report.chains[0].entries else panic("each correction has an entry")
  expect (undoing.cash, undoing.credit) == (mistake.cash, mistake.credit)
  expect report.usable_credits.sum(credit => credit.unspent.units) == 1_000_000
}

test "an empty history has nothing to report" {
  expect review(History { terms: [], events: [] }, day(1)).chains.is_empty()
}

fn deadlines_on(number: Int, events: [Event]) -> List<(Date, deadlines.Kind, Amount?)> {
  reviewed_with_ann(number, events).deadlines
    .map(deadline => (deadline.date, deadline.kind, deadline.amount))
}

test "each deadline is listed through its last day" {
  expect deadlines_on(91, []) == [(day(91), :guarantee_ends, none)]
  expect deadlines_on(92, []).is_empty()

  left = [depart(10, "ann")]
  expect deadlines_on(24, left) == [(day(24), :claim_due, 20_000)]
  expect reviewed_with_ann(24, left).deadlines[0].remedies == [:refund, :replacement]
  expect deadlines_on(25, left).is_empty()

  searching = [depart(10, "ann"), ask_for(10, "ann", :replacement)]
  expect deadlines_on(40, searching) == [(day(40), :search_ends, 20_000)]
  expect deadlines_on(101, searching) == [(day(101), :credit_expires, 20_000)]
  expect deadlines_on(102, searching).is_empty()
}

test "a first offer is due to start until it starts, is withdrawn or is overdue" {
  offered = offer(3, "bo", 1000, to_start: 100)
  expect deadlines_on(100, [offered]) == [(day(100), :start_due, none)]
  expect deadlines_on(101, [offered]).is_empty()
  expect reviewed_with_ann(101, [offered]).chains[1].hires[0].status == :start_overdue
  expect deadlines_on(99, [offered, Event { date: day(99), hire: "bo", fact: :withdrawal }])
    .is_empty()
  expect deadlines_on(99, [offered, start(99, "bo")]) == [(day(188), :guarantee_ends, none)]
  expect deadlines_on(110, [offered, start(110, "bo")]) == [(day(199), :guarantee_ends, none)]
}

test "a layoff has no deadline" {
  expect deadlines_on(10, [depart(10, "ann", :layoff)]).is_empty()
}

test "the soonest deadline comes first" {
  events = [offer(3, "bo", 1000), start(3, "bo"), depart(4, "bo")]
  expect deadlines_on(5, events) == [(day(18), :claim_due, 200), (day(91), :guarantee_ends, none)]
}

test "the largest salary and the longest periods don't overflow" {
  forever = Int.max_value()
  largest = money.Money.units(forever)
  terms = Terms {
    ..standard(),
    fee_percent: 100,
    guarantee_days: forever,
    claim_days: forever,
    refund_scale: :pro_rata,
    refund_as: :credit,
    credit_days: forever,
    replacement: ReplacementTerms { search_days: forever },
  }

  var events = List<Event>()
  for hire in ["ann", "bo", "cy", "di"] { events += [offer(1, hire, largest), start(1, hire)] }
  events += [depart(1, "ann"), ask_for(2, "ann", :refund)]
  events += [depart(1, "bo"), ask_for(2, "bo", :replacement), depart(1, "cy")]

  report = review(History { terms: [terms], events }, Date { year: 9999, month: 12, day: 31 })
  expect report.chains.map(chain => chain.hires[0].status)
    == [:refunded, :searching, :claimable, :guaranteed]
  expect report.usable_credits.map(credit => credit.unspent) == [largest]
  expect report.deadlines.is_empty()
  expect report.agencies.map(sums => sums.net_fee.cents) == [3 * i128(forever)]
}

test "the largest debts don't overflow, and one that's never due comes last" {
  largest = money.Money.units(Int.max_value())
  invoicing = Invoicing { payment_days: Int.max_value() }
  never_due = Terms { ..standard(), fee_percent: 100, refund_as: :credit, invoicing }
  soon_due = Terms { ..standard(), id: "soon", invoicing: Invoicing { payment_days: 0 } }
  var events: List<Event> = [offer(1, "ann", largest), start(1, "ann")]
  events += [offer(1, "bo", 5, "soon"), start(1, "bo")]
  events += [receive(2, "ann", largest), receive(2, "ann", largest)]
  events += [depart(3, "ann"), ask_for(3, "ann", :refund)]

  report = review(History { terms: [never_due, soon_due], events }, day(3))
  expect report.debts.map(debt => (debt.due, debt.amount))
    == [(day(1), 1), (none, largest), (none, largest)]
  expect report.deadlines.map(deadline => deadline.kind) == [:guarantee_ends]
  expect report.agencies.map(sums => sums.we_owe.cents) == [2 * i128(largest.units) + 100]
}

test "every agency is listed once, in the order of its first terms" {
  birch = Terms { ..standard(), id: "first", agency: "Birch" }
  given = History { terms: [birch, standard(), Terms { ..birch, id: "last" }], events: [] }
  expect review(given, day(1)).agencies.map(sums => Text(sums.agency)) == ["Birch", "Acme"]
}
