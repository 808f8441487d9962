// The owner's worked examples. Unless one says otherwise, each hire earns 100,000, and accepts and
// starts on January 4, so the standard guarantee's last day is April 3.
import json
import time { Date }
import ./credits { Credit }
import ./history { Event }
import ./money { Amount }
import ./report { Report, WaitingClaim }
import ./samples {
  ask_for, come_back, correct, credit_terms, day, depart, leave, offer, pay, receive, replacement,
  report_on, standard, start, with_search, withdraw,
}
import ./tables
import ./terms { Invoicing, Name, Step, Terms }

// Returns the number of a day of 2027.
fn on(month: Int, day_of_month: Int) -> Int {
  (Date.of(2027, month, day_of_month) else panic("there's no such day")).day_of_year()
}

fn hired(hire: Name, salary: Amount = 100_000, starts: Int = 4) -> List<Event> {
  [offer(starts, hire, salary), start(starts, hire)]
}

fn Report.deadline_rows(self) -> List<Text> {
  @deadlines.map(deadline => "{deadline.date} {deadline.hire} {deadline.kind.name}")
}

fn Report.statuses(self) -> List<Text> {
  @chains.flat_map(chain => chain.hires.map(hire => "{hire.id} {hire.status.name}"))
}

fn Report.entry_rows(self) -> List<Text> {
  @chains.flat_map(chain => samples.entry_rows(chain.entries))
}

fn Report.denial_rows(self) -> List<Text> {
  @denied_claims.map(denied => "{denied.date} {denied.remedy.name} {denied.why.name}")
}

test "a second leave gives the end of an open-ended one" {
  events = hired("ann") + [
    leave(on(2, 1), "ann"),
    leave(on(2, 1), "ann", through: on(2, 10)),
    depart(on(11, 1), "ann"),
    ask_for(on(11, 2), "ann", :refund),
  ]

  claimed = report_on(on(11, 2), events)
  expect claimed.chains[0].net_fee == 20_000
  expect claimed.denial_rows() == ["2027-11-02 refund after_guarantee"]
  expect report_on(on(3, 1), events).deadline_rows() == ["2027-04-13 ann guarantee_ends"]
}

test "a return ends a leave, and a second one changes nothing" {
  through: Int? = each(some(on(3, 31)), none)
  events = hired("ann")
    + [leave(on(2, 1), "ann", through), come_back(on(2, 11), "ann"), come_back(on(2, 20), "ann")]
  expect report_on(on(3, 1), events).deadline_rows() == ["2027-04-13 ann guarantee_ends"]
}

test "a claim made on notice is refunded on the last day, and a leave planned for later is ignored" {
  terms = [Terms { ..standard(), refund_scale: :pro_rata }]
  events = hired("ann") + [
    ask_for(on(2, 3), "ann", :refund),
    depart(on(2, 17), "ann"),
    leave(on(3, 1), "ann", through: on(3, 5)),
  ]

  waiting = report_on(on(2, 10), events, terms)
  expect waiting.waiting_claims
    == [WaitingClaim { date: day(on(2, 3)), hire: "ann", remedy: :refund }]
  expect waiting.statuses() == ["ann guaranteed"]
  expect waiting.entry_rows() == ["2027-01-04 ann fee 20000.00 + 0.00"]

  refunded = report_on(on(3, 10), events, terms)
  expect refunded.waiting_claims.is_empty()
  expect refunded.entry_rows()[1..] == ["2027-02-17 ann refund 10222.22 + 0.00"]
}

test "waiting claims are taken in order, and dated from the last day" {
  events = hired("ann") + [
    ask_for(on(2, 3), "ann", :replacement),
    ask_for(on(2, 4), "ann", :refund),
    depart(on(2, 17), "ann"),
  ]

  left = report_on(on(2, 17), events, [with_search(30)])
  expect left.statuses() == ["ann searching"]
  expect left.deadline_rows() == ["2027-03-19 ann search_ends"]
  expect left.denial_rows() == ["2027-02-17 refund already_claimed"]
}

test "a claim within the guarantee is denied if the hire leaves after it" {
  events = hired("ann") + [ask_for(on(3, 25), "ann", :refund), depart(on(4, 4), "ann")]
  expect report_on(on(4, 4), events, [with_search(30)]).denial_rows()
    == ["2027-04-04 refund after_guarantee"]
}

test "a leave or a return after the departure is ignored" {
  events = hired("ann") + [depart(on(2, 17), "ann")]
  late = each(leave(on(2, 17), "ann"), leave(on(3, 1), "ann", on(3, 5)), come_back(on(3, 1), "ann"))
  expect report_on(on(3, 1), events + [late]) == report_on(on(3, 1), events)
}

fn refunded(number: Int, hire: Name) -> List<Event> {
  [depart(number, hire), ask_for(number, hire, :refund)]
}

fn whole_credit(hire: Name, amount: Amount, issued: Int, through: Int) -> Credit {
  Credit {
    agency: "Acme",
    hire,
    issued: day(issued),
    expires: day(through),
    amount,
    unspent: amount,
  }
}

test "a correction that's undone doesn't renew a credit" {
  events = hired("ann") + hired("cy") + refunded(on(2, 1), "ann") + [
    correct(on(3, 30), "cy", 200_000),
    correct(on(3, 31), "cy", 100_000),
    offer(on(5, 3), "di", 100_000),
    start(on(5, 3), "di"),
  ]

  credit = whole_credit("cy", 20_000, issued: on(3, 31), through: on(4, 3))
  later = report_on(on(5, 3), events, [credit_terms()])
  expect later.entry_rows().last() == "2027-05-03 di fee 20000.00 + 0.00"
  expect later.expired_credits == [credit]
  expect report_on(on(3, 31), events, [credit_terms()]).usable_credits == [credit]
}

test "an overpayment returns the cash, and then each credit with the days that it had left" {
  events = hired("ann")
    + hired("bo", 50_000)
    + refunded(on(2, 1), "ann")
    + refunded(on(2, 11), "bo")
    + [
      offer(on(3, 30), "cy", 160_000, "other"),
      start(on(3, 30), "cy"),
      correct(on(4, 20), "cy", 85_000),
    ]

  corrected = report_on(on(4, 20), events, [credit_terms(), Terms { ..standard(), id: "other" }])
  expect corrected.entry_rows().last_items(2)
    == ["2027-03-30 cy fee 2000.00 + 30000.00", "2027-04-20 cy overpayment 2000.00 + 13000.00"]
  expect corrected.usable_credits == [
    whole_credit("cy", 3000, issued: on(4, 20), through: on(4, 23)),
    whole_credit("cy", 10_000, issued: on(4, 20), through: on(5, 3)),
  ]
}

fn credit_rows(credits: [Credit]) -> List<Text> {
  credits.map(credit => {
    last_day = credit.expires else panic("each example's credits expire")
    "{credit.hire} {credit.unspent} to {last_day}"
  })
}

// Ann's credit lasts to March 12, and pays Cy's fee on this day.
fn paid_by_credit(number: Int) -> List<Event> {
  hired("ann") + refunded(on(1, 11), "ann") + hired("cy", starts: number)
}

test "a top-up takes back the overpayment's expired credit, which can come back again" {
  events = paid_by_credit(on(3, 8)) + [
    correct(on(3, 15), "cy", 10_000),
    correct(on(3, 22), "cy", 100_000),
    correct(on(4, 1), "cy", 90_000),
  ]

  undone = report_on(on(3, 22), events, [credit_terms()])
  expect undone.entry_rows().last() == "2027-03-22 cy top_up 0.00 + 18000.00"
  expect undone.usable_credits.is_empty() and undone.expired_credits.is_empty()

  lowered = report_on(on(4, 1), events, [credit_terms()])
  expect lowered.entry_rows().last() == "2027-04-01 cy overpayment 0.00 + 2000.00"
  expect lowered.usable_credits == [whole_credit("cy", 2000, issued: on(4, 1), through: on(4, 5))]
}

// Bo's credit lasts to April 2, and the one that comes back from Cy's fee to May 28.
fn mistyped_too_low() -> List<Event> {
  paid_by_credit(on(1, 12))
    + hired("bo")
    + refunded(on(2, 1), "bo")
    + [correct(on(3, 30), "cy", 10_000)]
}

test "a salary that's mistyped too low and put right doesn't renew a credit" {
  events = mistyped_too_low() + [correct(on(3, 31), "cy", 100_000)] + hired("di", starts: on(5, 3))
  credit = whole_credit("bo", 20_000, issued: on(2, 1), through: on(4, 2))
  undone = report_on(on(3, 31), events, [credit_terms()])
  expect undone.usable_credits == [credit] and undone.expired_credits.is_empty()

  later = report_on(on(5, 3), events, [credit_terms()])
  expect later.usable_credits.is_empty() and later.expired_credits == [credit]
  expect later.entry_rows().last() == "2027-05-03 di fee 20000.00 + 0.00"
}

test "a top-up that undoes part of an overpayment takes back part of its credit" {
  events = mistyped_too_low() + [correct(on(3, 31), "cy", 60_000)]
  expect credit_rows(report_on(on(3, 31), events, [credit_terms()]).usable_credits)
    == ["bo 20000.00 to 2027-04-02", "cy 8000.00 to 2027-05-28"]
}

test "a replacement's top-up takes back no credit" {
  terms = [with_search(60, credit_terms())]
  events = paid_by_credit(on(3, 8)) + [
    correct(on(3, 15), "cy", 90_000),
    depart(on(3, 22), "cy"),
    ask_for(on(3, 22), "cy", :replacement),
    replacement(on(3, 29), "di", "cy", 100_000),
    start(on(3, 29), "di"),
  ]

  replaced = report_on(on(3, 29), events, terms)
  expect replaced.entry_rows().last() == "2027-03-29 di top_up 2000.00 + 0.00"
  expect credit_rows(replaced.expired_credits) == ["cy 2000.00 to 2027-03-19"]
}

test "credit that another chain has spent can't be taken back" {
  events = paid_by_credit(on(1, 12)) + hired("di", 80_000, starts: on(1, 13)) + [
    correct(on(2, 1), "cy", 80_000),
    correct(on(2, 1), "di", 100_000),
    correct(on(2, 1), "cy", 100_000),
    correct(on(2, 1), "di", 80_000),
  ]

  swapped = report_on(on(2, 1), events, [credit_terms()])
  expect swapped.entry_rows().has("2027-02-01 cy top_up 4000.00 + 0.00")
  expect credit_rows(swapped.usable_credits + swapped.expired_credits)
    == ["di 4000.00 to 2027-04-01"]
}

test "a replacement who doesn't turn up is due, and then overdue" {
  events = hired("ann") + [
    depart(on(2, 17), "ann"),
    ask_for(on(2, 17), "ann", :replacement),
    replacement(on(3, 1), "bo", "ann", 100_000, to_start: on(4, 1)),
  ]

  due = report_on(on(4, 1), events, [with_search(30)])
  expect due.statuses() == ["ann searching", "bo offered"]
  expect due.deadline_rows() == ["2027-04-01 bo start_due"]

  overdue = report_on(on(4, 2), events, [with_search(30)])
  expect overdue.statuses() == ["ann searching", "bo start_overdue"]
  expect overdue.deadlines.is_empty()
  expect overdue.entry_rows() == ["2027-01-04 ann fee 20000.00 + 0.00"]
}

// The first fee is due on February 3.
fn invoiced() -> Terms {
  Terms { ..standard(), invoicing: Invoicing { payment_days: 30 } }
}

fn Report.debt_rows(self) -> List<Text> {
  @debts.map(debt => {
    due = debt.due else panic("each example's debts fall due")
    state = if debt.overdue { "overdue" } else { "due" }
    "{debt.owed_by.name} {debt.hire} {debt.kind.name} {debt.amount} {state} {due}"
  })
}

test "what's left of a fee is due, and then overdue" {
  events = hired("ann") + [pay(on(1, 20), "ann", 5000)]
  due = report_on(on(2, 3), events, [invoiced()])
  expect due.debt_rows() == ["us ann fee 15000.00 due 2027-02-03"]
  expect due.deadline_rows() == ["2027-02-03 ann payment_due", "2027-04-03 ann guarantee_ends"]
  expect due.deadlines[0].amount == 15_000

  overdue = report_on(on(2, 4), events, [invoiced()])
  expect overdue.debt_rows() == ["us ann fee 15000.00 overdue 2027-02-03"]
  expect overdue.deadline_rows() == ["2027-04-03 ann guarantee_ends"]
  expect overdue.statuses() == ["ann guaranteed"]
}

test "a payment or a receipt needs invoicing, and a hire who has started" {
  sent = each(pay(on(1, 20), "ann", 5000), receive(on(1, 20), "ann", 0))
  expect report_on(on(2, 3), hired("ann") + [sent]) fails :bad_event(2, _, "ann", :no_invoicing)

  starts_later = [offer(on(1, 4), "ann", 100_000), start(on(1, 21), "ann"), sent]
  expect report_on(on(2, 3), starts_later, [invoiced()]) fails :bad_event(2, _, "ann", :not_started)
}

test "a refund cancels what we owe, and too large a receipt is our debt" {
  terms = [Terms { ..invoiced(), refund_scale: :pro_rata }]
  events = hired("ann")
    + [pay(on(1, 20), "ann", 15_000), receive(on(3, 1), "ann", 5300)]
    + refunded(on(2, 17), "ann")

  claimed = report_on(on(2, 17), events, terms)
  expect claimed.entry_rows()[1..] == ["2027-02-17 ann refund 10222.22 + 0.00"]
  expect claimed.debt_rows() == ["agency ann refund 5222.22 due 2027-03-19"]
  expect report_on(on(3, 1), events, terms).debt_rows() == ["us ann excess 77.78 due 2027-03-31"]
}

test "a payment goes to the oldest debt, and an overpayment to the newest" {
  events = hired("ann") + [
    correct(on(1, 14), "ann", 110_000),
    pay(on(1, 20), "ann", 19_000),
    correct(on(1, 25), "ann", 102_500),
  ]

  expect report_on(on(1, 25), events, [invoiced()]).debt_rows()
    == ["us ann fee 1000.00 due 2027-02-03", "us ann top_up 500.00 due 2027-02-13"]
}

test "a top-up that undoes an overpayment is a new debt" {
  events = hired("ann") + [correct(on(2, 10), "ann", 75_000), correct(on(2, 11), "ann", 100_000)]
  expect report_on(on(2, 11), events, [invoiced()]).debt_rows()
    == ["us ann fee 15000.00 overdue 2027-02-03", "us ann top_up 5000.00 due 2027-03-13"]
}

test "on one day, a chain's debts follow its other deadline, oldest first" {
  terms = [Terms { ..invoiced(), guarantee_days: 31 }]
  events = hired("ann") + hired("bo") + [receive(on(1, 4), "ann", 5), pay(on(1, 4), "bo", 20_001)]
  listed = report_on(on(1, 4), events, terms).deadlines
  expect listed.all(deadline => deadline.date == day(on(2, 3)))
  expect listed.map(deadline => "{deadline.hire} {deadline.kind.name} {deadline.amount else 0}")
    == [
      "ann guarantee_ends 0.00",
      "ann payment_due 20000.00",
      "ann payment_due 5.00",
      "bo guarantee_ends 0.00",
    ]
}

fn invoiced_credit_terms() -> Terms { Terms { ..invoiced(), refund_as: :credit, credit_days: 60 } }

test "under credit terms, only what we've paid comes back as credit" {
  events = hired("ann")
    + [pay(on(1, 10), "ann", 8000), offer(on(2, 1), "cy", 100_000), start(on(2, 1), "cy")]
    + refunded(on(1, 25), "ann")

  claimed = report_on(on(1, 25), events, [invoiced_credit_terms()])
  expect claimed.entry_rows()[1..] == ["2027-01-25 ann refund 12000.00 + 8000.00"]
  expect claimed.debts.is_empty()

  next_hire = report_on(on(2, 1), events, [invoiced_credit_terms()])
  expect next_hire.debt_rows() == ["us cy fee 12000.00 due 2027-03-03"]
  expect json.encode(next_hire).ends_with(
    `[{"agency":"Acme","net_fee":20000.00,"we_owe":12000.00,"owes_us":0.00,"usable_credit":0.00}]}`
  )
}

test "under credit terms, a refund cancels no more than the cash that was charged" {
  events = hired("ann")
    + [pay(on(1, 10), "ann", 8000), offer(on(2, 1), "cy", 100_000), start(on(2, 1), "cy")]
    + refunded(on(1, 25), "ann")
    + [receive(on(2, 2), "cy", 5000)]
    + refunded(on(2, 3), "cy")

  claimed = report_on(on(2, 3), events, [invoiced_credit_terms()])
  expect claimed.entry_rows().last() == "2027-02-03 cy refund 12000.00 + 8000.00"
  expect claimed.debt_rows() == ["us cy fee 5000.00 due 2027-03-03"]
}

fn strict() -> Terms {
  Terms { ..standard(), invoicing: Invoicing { payment_days: 30, late_payment_voids: true } }
}

test "a fee that's paid a day late voids the guarantee for good" {
  events = hired("ann")
    + hired("bo")
    + [pay(on(2, 3), "ann", 20_000), pay(on(2, 4), "bo", 20_000)]
    + refunded(on(3, 1), "ann")
    + refunded(on(3, 1), "bo")

  employed = report_on(on(2, 10), events, [strict()])
  expect employed.statuses() == ["ann guaranteed", "bo guarantee_void"]
  expect employed.deadline_rows() == ["2027-04-03 ann guarantee_ends"]

  left = report_on(on(3, 1), events, [strict()])
  expect left.debt_rows() == ["agency ann refund 20000.00 due 2027-03-31"]
  expect left.denial_rows() == ["2027-03-01 refund paid_late"]
  expect left.statuses() == ["ann refunded", "bo left_void"]
}

test "an unpaid fee is judged at the departure, and not at the claim" {
  on_due_day = hired("ann") + [depart(on(2, 3), "ann"), ask_for(on(2, 10), "ann", :refund)]
  in_time = report_on(on(2, 10), on_due_day, [strict()])
  expect in_time.statuses() == ["ann refunded"]
  expect in_time.debts.is_empty()

  a_day_later = hired("ann") + [ask_for(on(1, 20), "ann", :refund), depart(on(2, 4), "ann")]
  late = report_on(on(2, 10), a_day_later, [strict()])
  expect late.denial_rows() == ["2027-02-04 refund paid_late"]
  expect late.debt_rows() == ["us ann fee 20000.00 overdue 2027-02-03"]
}

fn mistaken_top_up() -> List<Event> {
  hired("ann") + [pay(on(1, 20), "ann", 20_000), correct(on(2, 1), "ann", 200_000)]
}

test "cancelling an overdue top-up restores the guarantee" {
  events = mistaken_top_up() + [correct(on(3, 10), "ann", 100_000)]
  overdue = report_on(on(3, 4), events, [strict()])
  expect overdue.debt_rows() == ["us ann top_up 20000.00 overdue 2027-03-03"]
  expect overdue.statuses() == ["ann guarantee_void"]

  cancelled = report_on(on(3, 10), events, [strict()])
  expect cancelled.debts.is_empty()
  expect cancelled.statuses() == ["ann guaranteed"]
  expect cancelled.deadline_rows() == ["2027-04-03 ann guarantee_ends"]
}

test "a departure is judged as it's taken, even among the events of its day" {
  (cancel, resign) = (correct(on(3, 10), "ann", 100_000), depart(on(3, 10), "ann"))
  expect report_on(on(3, 10), mistaken_top_up() + [cancel, resign], [strict()]).statuses()
    == ["ann claimable"]
  expect report_on(on(3, 10), mistaken_top_up() + [resign, cancel], [strict()]).statuses()
    == ["ann left_void"]
}

test "neither a late excess nor a late payment of nothing voids a guarantee for good" {
  excess = hired("ann") + [pay(on(1, 5), "ann", 20_000), receive(on(1, 6), "ann", 50)]
  events = each(
    copy excess,
    excess + [pay(on(3, 1), "ann", 50)],
    mistaken_top_up() + [pay(on(3, 5), "ann", 0), correct(on(3, 10), "ann", 100_000)],
  )

  expect report_on(on(3, 10), events, [strict()]).statuses() == ["ann guaranteed"]
}

test "a late payment leaves a granted search alone, but voids the replacement's guarantee" {
  terms = [with_search(30, strict())]
  events = hired("ann") + [
    depart(on(1, 25), "ann"),
    ask_for(on(1, 25), "ann", :replacement),
    pay(on(2, 10), "ann", 20_000),
  ]

  lapsed = report_on(on(2, 25), events, terms)
  expect lapsed.statuses() == ["ann refunded"]
  expect lapsed.debt_rows() == ["agency ann refund 20000.00 due 2027-03-27"]

  found = events + [replacement(on(2, 15), "bo", "ann", 110_000), start(on(2, 15), "bo")]
  replaced = report_on(on(2, 25), found, terms)
  expect replaced.statuses() == ["ann replaced", "bo guarantee_void"]
  expect replaced.debt_rows() == ["us bo top_up 2000.00 due 2027-03-17"]
}

fn claimed_on_notice() -> List<Event> { hired("ann") + [ask_for(on(2, 1), "ann", :replacement)] }

fn early_offer(to_start: Int = on(3, 8)) -> Event {
  replacement(on(2, 15), "bo", "ann", 110_000, to_start)
}

// Bo accepts on February 15 to replace Ann, whose last day is February 26.
fn found_on_notice() -> List<Event> {
  claimed_on_notice() + [early_offer(), depart(on(2, 26), "ann")]
}

test "an early offer is listed after the leaver, and changes nothing of theirs" {
  on_notice = report_on(on(2, 20), found_on_notice(), [with_search(30)])
  expect on_notice.chains.size == 1
  expect on_notice.statuses() == ["ann guaranteed", "bo offered"]
  expect on_notice.waiting_claims
    == [WaitingClaim { date: day(on(2, 1)), hire: "ann", remedy: :replacement }]
  expect on_notice.entry_rows() == ["2027-01-04 ann fee 20000.00 + 0.00"]
  expect on_notice.deadline_rows() == ["2027-03-08 bo start_due", "2027-04-03 ann guarantee_ends"]
}

test "the search opens with the early offer, whose hire then starts" {
  events = found_on_notice() + [start(on(3, 8), "bo")]
  left = report_on(on(2, 26), events, [with_search(30)])
  expect left.statuses() == ["ann searching", "bo offered"]
  expect left.waiting_claims.is_empty()
  expect left.deadline_rows() == ["2027-03-08 bo start_due"]

  started = report_on(on(3, 8), events, [with_search(30)])
  expect started.statuses() == ["ann replaced", "bo guaranteed"]
  expect started.entry_rows()[1..] == ["2027-03-08 bo top_up 2000.00 + 0.00"]
  expect started.deadline_rows() == ["2027-06-05 bo guarantee_ends"]
}

test "a correction to an early offer is charged only at the start" {
  events = found_on_notice() + [correct(on(2, 18), "bo", 120_000), start(on(3, 8), "bo")]
  corrected = report_on(on(2, 20), events, [with_search(30)])
  expect corrected.chains[0].hires.map(hire => hire.salary) == [100_000, 120_000]
  expect corrected.entry_rows() == ["2027-01-04 ann fee 20000.00 + 0.00"]
  expect report_on(on(3, 8), events, [with_search(30)]).entry_rows()[1..]
    == ["2027-03-08 bo top_up 4000.00 + 0.00"]
}

test "after an early offer is withdrawn, the search lapses or another offer follows" {
  events = found_on_notice() + [withdraw(on(2, 20), "bo")]
  withdrawn = report_on(on(2, 20), events, [with_search(30)])
  expect withdrawn.statuses() == ["ann guaranteed"]
  expect withdrawn.waiting_claims.size == 1
  expect report_on(on(3, 28), events, [with_search(30)]).deadline_rows()
    == ["2027-03-28 ann search_ends"]

  lapsed = report_on(on(3, 29), events, [with_search(30)])
  expect lapsed.statuses() == ["ann refunded"]
  expect lapsed.entry_rows()[1..] == ["2027-03-29 ann refund 20000.00 + 0.00"]

  another = [replacement(on(2, 22), "cy", "ann", 90_000, on(3, 8)), start(on(3, 8), "cy")]
  replaced = report_on(on(3, 8), events + another, [with_search(30)])
  expect replaced.statuses() == ["ann replaced", "cy guaranteed"]
  expect replaced.entry_rows() == ["2027-01-04 ann fee 20000.00 + 0.00"]
}

test "an early offer holds even a search of no days open, until it's withdrawn" {
  terms = [with_search(0)]
  events = found_on_notice() + [withdraw(on(3, 10), "bo")]
  overdue = report_on(on(3, 9), events, terms)
  expect overdue.statuses() == ["ann searching", "bo start_overdue"]
  expect overdue.entry_rows() == ["2027-01-04 ann fee 20000.00 + 0.00"]

  withdrawn = report_on(on(3, 10), events, terms)
  expect withdrawn.statuses() == ["ann refunded"]
  expect withdrawn.entry_rows()[1..] == ["2027-03-10 ann refund 20000.00 + 0.00"]
}

test "an early offer needs a replacement claim, and no other open offer" {
  claims: List<Event> = each([], [ask_for(on(2, 1), "ann", :refund)])
  unclaimed = hired("ann") + claims + [early_offer(), depart(on(2, 26), "ann")]
  expect report_on(on(3, 1), unclaimed, [with_search(30)]) fails :bad_event(_, _, "bo", :no_search)

  second = found_on_notice() + [replacement(on(2, 16), "cy", "ann", 90_000)]
  expect report_on(on(3, 1), second, [with_search(30)]) fails :bad_event(
    5,
    _,
    "cy",
    :search_has_offer,
  )
}

test "a replacement can start on the last day employed, but not before the departure" {
  too_soon = start(each(on(2, 25), on(2, 26)), "bo")
  overlap = claimed_on_notice() + [early_offer(), too_soon, depart(on(2, 26), "ann")]
  expect report_on(on(3, 1), overlap, [with_search(30)]) fails :bad_event(4, _, "bo", :no_search)

  same_day = report_on(on(3, 1), found_on_notice() + [start(on(2, 26), "bo")], [with_search(30)])
  expect same_day.statuses() == ["ann replaced", "bo guaranteed"]
  expect same_day.deadline_rows() == ["2027-05-26 bo guarantee_ends"]
}

test "on one day, an early offer's start is between the leaver's guarantee and the debts" {
  terms = [Terms { ..with_search(30), invoicing: Invoicing { payment_days: 89 } }]
  listed = report_on(on(2, 20), claimed_on_notice() + [early_offer(to_start: on(4, 3))], terms)
  expect listed.deadline_rows()
    == ["2027-04-03 ann guarantee_ends", "2027-04-03 bo start_due", "2027-04-03 ann payment_due"]
  expect listed.deadlines[2].amount == 20_000
}

test "an early offer's start is listed even if the leaver's guarantee has no end to list" {
  replacing = with_search(30)
  (terms, away): (Terms, List<Event>) = each(
    (Terms { ..replacing, invoicing: strict().invoicing }, []),
    (Terms { ..replacing, guarantee_days: 30 }, []),
    (replacing, [leave(on(2, 2), "ann")]),
  )

  expect report_on(on(2, 20), found_on_notice() + away, [terms]).deadline_rows()
    == ["2027-03-08 bo start_due"]
}

test "if the departure opens no search, the early offer stays open but its hire can't start" {
  replacing = with_search(30)
  (terms, claims, status): (Terms, List<Event>, Text) = each(
    (Terms { ..replacing, also_excluded: [:resigned] }, [], "ann excluded"),
    (Terms { ..replacing, guarantee_days: 50 }, [], "ann left_after_guarantee"),
    (Terms { ..replacing, invoicing: strict().invoicing }, [], "ann left_void"),
    (standard(), [], "ann claimable"),
    (replacing, [ask_for(on(1, 31), "ann", :refund)], "ann refunded"),
  )

  events = found_on_notice() + claims
  without_bo = report_on(on(3, 8), events.filter(event => event.hire != "bo"), [terms])
  corrected = report_on(on(3, 8), events + [correct(on(3, 1), "bo", 120_000)], [terms])
  expect corrected.statuses() == [status, "bo cannot_replace"]
  expect corrected.deadline_rows() == ["2027-03-08 bo start_due"] + without_bo.deadline_rows()
  expect corrected.entry_rows() == without_bo.entry_rows()

  expect report_on(on(3, 8), events + [start(on(3, 8), "bo")], [terms]) fails :bad_event(
    _,
    _,
    "bo",
    :cannot_replace,
  )
  expect report_on(on(3, 8), events + [withdraw(on(3, 1), "bo")], [terms]) == without_bo
}

// Bo accepts on March 20 to replace Ann, who is on notice.
fn due_in_april() -> List<Event> {
  hired("ann") + [
    ask_for(on(3, 10), "ann", :replacement),
    replacement(on(3, 20), "bo", "ann", 100_000, to_start: on(4, 12)),
  ]
}

test "once notice has run past the guarantee, the early offer's hire can't replace the leaver" {
  events = due_in_april() + [depart(on(4, 9), "ann")]
  expect report_on(on(4, 8), events, [with_search(60)]).statuses()
    == ["ann guarantee_ended", "bo offered"]

  left = report_on(on(4, 9), events, [with_search(60)])
  expect left.statuses() == ["ann left_after_guarantee", "bo cannot_replace"]
  expect left.deadline_rows() == ["2027-04-12 bo start_due"]
  expect tables.render(left).contains(
    "bo    ann       100,000.00  "
      + "can't start as a replacement: record a withdrawal or an ordinary offer\n"
  )

  overdue = report_on(on(4, 13), events, [with_search(60)])
  expect overdue.statuses() == ["ann left_after_guarantee", "bo cannot_replace"]
  expect overdue.deadlines.is_empty()
}

test "the refusal of a start that can't replace anyone says what to record instead" {
  events = due_in_april() + [depart(on(4, 9), "ann"), start(on(4, 12), "bo")]
  _ = report_on(on(4, 12), events, [with_search(60)]) catch error {
    expect "{error}"
      == "events[5] (bo, 2027-04-12): the departure opened no search, so change "
        + "this hire's offer to an ordinary offer, which has a fee of its own"
    return
  }

  panic("the history was accepted")
}

test "an early offer's hire can't replace a leaver whose refund was claimed first" {
  events = due_in_april() + [ask_for(on(3, 9), "ann", :refund), depart(on(3, 26), "ann")]
  expect report_on(on(3, 26), events, [with_search(60)]).statuses()
    == ["ann refunded", "bo cannot_replace"]
}

// It refunds everything through February 2, and nothing after that.
fn short_scale() -> Terms {
  Terms { ..with_search(60), refund_scale: :steps([Step { through_day: 30, percent: 100 }]) }
}

test "a refund of nothing isn't offered or granted while a replacement can be claimed" {
  left = hired("ann") + [depart(on(2, 20), "ann")]
  due = report_on(on(2, 20), left, [short_scale()])
  expect due.deadline_rows() == ["2027-03-06 ann claim_due"]
  expect due.deadlines[0].remedies == [:replacement]

  events = left + [ask_for(on(2, 20), "ann", :refund), ask_for(on(2, 21), "ann", :replacement)]
  claimed = report_on(on(2, 21), events, [short_scale()])
  expect claimed.denial_rows() == ["2027-02-20 refund replacement_first"]
  expect claimed.entry_rows() == ["2027-01-04 ann fee 20000.00 + 0.00"]
  expect claimed.statuses() == ["ann searching"]
  expect claimed.deadline_rows() == ["2027-04-22 ann search_ends"]

  lapsed = report_on(on(4, 23), events, [short_scale()])
  expect lapsed.entry_rows()[1..] == ["2027-04-23 ann refund 0.00 + 0.00"]
}

test "a replacement comes first from the day after the scale ends, if the terms offer one" {
  on_day_30 = report_on(on(2, 2), hired("ann") + refunded(on(2, 2), "ann"), [short_scale()])
  expect on_day_30.entry_rows()[1..] == ["2027-02-02 ann refund 20000.00 + 0.00"]

  events = hired("ann") + refunded(on(2, 3), "ann")
  denied = report_on(on(2, 3), events, [short_scale()])
  expect denied.denial_rows() == ["2027-02-03 refund replacement_first"]
  expect denied.statuses() == ["ann claimable"]

  no_other = report_on(on(2, 3), events, [Terms { ..short_scale(), replacement: none }])
  expect no_other.statuses() == ["ann refunded"]
  expect no_other.entry_rows()[1..] == ["2027-02-03 ann refund 0.00 + 0.00"]
}

test "a resignation during leave is claimed from the last day employed" {
  events = hired("ann") + [leave(on(2, 1), "ann")] + refunded(on(3, 1), "ann")
  claimed = report_on(on(3, 1), events)
  expect claimed.statuses() == ["ann refunded"]
  expect claimed.entry_rows()[1..] == ["2027-03-01 ann refund 20000.00 + 0.00"]
}

test "a top-up takes back what's left of its credit, and then spends other credit and cash" {
  events = paid_by_credit(on(1, 12))
    + hired("bo", 25_000)
    + [correct(on(2, 1), "cy", 10_000)]
    + hired("di", 60_000, starts: on(2, 2))
    + refunded(on(2, 3), "bo")
    + [correct(on(2, 4), "cy", 100_000)]

  expect credit_rows(report_on(on(2, 3), events, [credit_terms()]).usable_credits)
    == ["cy 6000.00 to 2027-04-01", "bo 5000.00 to 2027-04-04"]

  undone = report_on(on(2, 4), events, [credit_terms()])
  expect undone.entry_rows().has("2027-02-04 cy top_up 7000.00 + 11000.00")
  expect undone.usable_credits.is_empty() and undone.expired_credits.is_empty()
}

test "once a replacement's top-up has undone an overpayment, no correction takes its credit back" {
  terms = [with_search(60, credit_terms())]
  events = paid_by_credit(on(3, 8)) + [
    correct(on(3, 15), "cy", 90_000),
    depart(on(3, 22), "cy"),
    ask_for(on(3, 22), "cy", :replacement),
    replacement(on(3, 29), "di", "cy", 100_000),
    start(on(3, 29), "di"),
    correct(on(4, 1), "di", 110_000),
  ]

  corrected = report_on(on(4, 1), events, terms)
  expect corrected.entry_rows().last_items(2)
    == ["2027-03-29 di top_up 2000.00 + 0.00", "2027-04-01 di top_up 2000.00 + 0.00"]
  expect credit_rows(corrected.expired_credits) == ["cy 2000.00 to 2027-03-19"]
}

test "taking back part of a credit lowers what's unspent, and not its amount" {
  events =
    paid_by_credit(on(1, 12)) + [correct(on(2, 1), "cy", 10_000), correct(on(2, 2), "cy", 60_000)]
  issued = whole_credit("cy", 18_000, issued: on(2, 1), through: on(4, 1))
  corrected = report_on(on(2, 2), events, [credit_terms()])
  expect corrected.usable_credits == [Credit { ..issued, unspent: 8000 }]
  expect corrected.expired_credits.is_empty()
}

test "searches that lapse on one day are refunded in the order of their chains" {
  terms = [with_search(30, credit_terms())]
  events = hired("ann") + hired("bo") + hired("cy", 50_000, starts: on(2, 11)) + [
    depart(on(1, 11), "bo"),
    ask_for(on(1, 11), "bo", :replacement),
    depart(on(1, 11), "ann"),
    ask_for(on(1, 11), "ann", :replacement),
  ]

  lapsed = report_on(on(2, 11), events, terms)
  expect lapsed.entry_rows() == [
    "2027-01-04 ann fee 20000.00 + 0.00",
    "2027-02-11 ann refund 0.00 + 20000.00",
    "2027-01-04 bo fee 20000.00 + 0.00",
    "2027-02-11 bo refund 0.00 + 20000.00",
    "2027-02-11 cy fee 0.00 + 10000.00",
  ]
  expect credit_rows(lapsed.usable_credits)
    == ["ann 10000.00 to 2027-04-12", "bo 20000.00 to 2027-04-12"]
}

test "a credit doesn't pay a fee that's already owed, or save its guarantee" {
  terms = [Terms { ..credit_terms(), invoicing: strict().invoicing }]
  events = hired("ann") + hired("bo") + [pay(on(1, 10), "ann", 20_000)] + refunded(on(1, 11), "ann")
  overdue = report_on(on(2, 4), events, terms)
  expect credit_rows(overdue.usable_credits) == ["ann 20000.00 to 2027-03-12"]
  expect overdue.debt_rows() == ["us bo fee 20000.00 overdue 2027-02-03"]
  expect overdue.statuses() == ["ann refunded", "bo guarantee_void"]
}

test "a payment for a hire who was replaced settles their chain's debts" {
  terms = [with_search(30, invoiced_credit_terms())]
  events = hired("ann") + [
    depart(on(1, 11), "ann"),
    ask_for(on(1, 11), "ann", :replacement),
    replacement(on(1, 18), "bo", "ann", 110_000),
    start(on(1, 18), "bo"),
    pay(on(1, 20), "ann", 21_000),
  ]

  expect report_on(on(1, 20), events, terms).debt_rows() == ["us bo top_up 1000.00 due 2027-02-17"]
}

test "a whole refund of a fee of nothing is granted, though a replacement could be claimed" {
  terms = [Terms { ..with_search(30, credit_terms()), fee_percent: 0 }]
  claimed = report_on(on(1, 11), hired("ann") + refunded(on(1, 11), "ann"), terms)
  expect claimed.statuses() == ["ann refunded"]
  expect claimed.denied_claims.is_empty()
  expect claimed.entry_rows() == ["2027-01-11 ann refund 0.00 + 0.00"]
}
