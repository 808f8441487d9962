// The credit that a salary's correction gives back, or takes back.
import ../credits { Credit }
import ../history { Event }
import ../money { Amount }
import ../samples {
  ask_for, correct, credit_terms, day, depart, entry_rows, offer, replacement, report_on, standard,
  start, with_search,
}
import ../terms { Name, Terms }
import ./helpers { credit_rows, hired, on, refunded }

fn whole_credit(hire: Name, amount: Amount, issued: Int, through: Int) -> Credit {
  Credit {
    agency: "Acme",
    hire,
    issued: day(issued),
    expires: day(through),
    amount,
    unspent: amount,
  }
}

// Ann's credit lasts to March 12, and pays Cy's fee on this day.
fn paid_by_credit(number: Int) -> List<Event> {
  hired("ann") + refunded(on(1, 11), "ann") + hired("cy", starts: number)
}

// Bo's credit lasts to April 2, and the one that comes back from Cy's fee to May 28.
fn mistyped_too_low() -> List<Event> {
  paid_by_credit(on(1, 12))
    + hired("bo")
    + refunded(on(2, 1), "bo")
    + [correct(on(3, 30), "cy", 10_000)]
}

test "an overpayment returns the cash, and then each credit with the days that it had left" {
  events = hired("ann")
    + hired("bo", 50_000)
    + refunded(on(2, 1), "ann")
    + refunded(on(2, 11), "bo")
    + [
      offer(on(3, 30), "cy", 160_000, "other"),
      start(on(3, 30), "cy"),
      correct(on(4, 20), "cy", 85_000),
    ]

  corrected = report_on(on(4, 20), events, [credit_terms(), Terms { ..standard(), id: "other" }])
  expect entry_rows(corrected).last_items(2)
    == ["2027-03-30 cy fee 2000.00 + 30000.00", "2027-04-20 cy overpayment 2000.00 + 13000.00"]
  expect corrected.usable_credits == [
    whole_credit("cy", 3000, issued: on(4, 20), through: on(4, 23)),
    whole_credit("cy", 10_000, issued: on(4, 20), through: on(5, 3)),
  ]
}

test "a correction that's undone doesn't renew a credit" {
  events = hired("ann") + hired("cy") + refunded(on(2, 1), "ann") + [
    correct(on(3, 30), "cy", 200_000),
    correct(on(3, 31), "cy", 100_000),
    offer(on(5, 3), "di", 100_000),
    start(on(5, 3), "di"),
  ]

  credit = whole_credit("cy", 20_000, issued: on(3, 31), through: on(4, 3))
  later = report_on(on(5, 3), events, [credit_terms()])
  expect entry_rows(later).last() == "2027-05-03 di fee 20000.00 + 0.00"
  expect later.expired_credits == [credit]
  expect report_on(on(3, 31), events, [credit_terms()]).usable_credits == [credit]
}

test "a salary that's mistyped too low and put right doesn't renew a credit" {
  events = mistyped_too_low() + [correct(on(3, 31), "cy", 100_000)] + hired("di", starts: on(5, 3))
  credit = whole_credit("bo", 20_000, issued: on(2, 1), through: on(4, 2))
  undone = report_on(on(3, 31), events, [credit_terms()])
  expect undone.usable_credits == [credit] and undone.expired_credits.is_empty()

  later = report_on(on(5, 3), events, [credit_terms()])
  expect later.usable_credits.is_empty() and later.expired_credits == [credit]
  expect entry_rows(later).last() == "2027-05-03 di fee 20000.00 + 0.00"
}

test "a top-up takes back the overpayment's expired credit, which can come back again" {
  events = paid_by_credit(on(3, 8)) + [
    correct(on(3, 15), "cy", 10_000),
    correct(on(3, 22), "cy", 100_000),
    correct(on(4, 1), "cy", 90_000),
  ]

  undone = report_on(on(3, 22), events, [credit_terms()])
  expect entry_rows(undone).last() == "2027-03-22 cy top_up 0.00 + 18000.00"
  expect undone.usable_credits.is_empty() and undone.expired_credits.is_empty()

  lowered = report_on(on(4, 1), events, [credit_terms()])
  expect entry_rows(lowered).last() == "2027-04-01 cy overpayment 0.00 + 2000.00"
  expect lowered.usable_credits == [whole_credit("cy", 2000, issued: on(4, 1), through: on(4, 5))]
}

test "a top-up that undoes part of an overpayment takes back part of its credit" {
  events = mistyped_too_low() + [correct(on(3, 31), "cy", 60_000)]
  expect credit_rows(report_on(on(3, 31), events, [credit_terms()]).usable_credits)
    == ["bo 20000.00 to 2027-04-02", "cy 8000.00 to 2027-05-28"]
}

test "taking back part of a credit lowers what's unspent, and not its amount" {
  events =
    paid_by_credit(on(1, 12)) + [correct(on(2, 1), "cy", 10_000), correct(on(2, 2), "cy", 60_000)]
  issued = whole_credit("cy", 18_000, issued: on(2, 1), through: on(4, 1))
  corrected = report_on(on(2, 2), events, [credit_terms()])
  expect corrected.usable_credits == [Credit { ..issued, unspent: 8000 }]
  expect corrected.expired_credits.is_empty()
}

test "a top-up takes back what's left of its credit, and then spends other credit and cash" {
  events = paid_by_credit(on(1, 12))
    + hired("bo", 25_000)
    + [correct(on(2, 1), "cy", 10_000)]
    + hired("di", 60_000, starts: on(2, 2))
    + refunded(on(2, 3), "bo")
    + [correct(on(2, 4), "cy", 100_000)]

  expect credit_rows(report_on(on(2, 3), events, [credit_terms()]).usable_credits)
    == ["cy 6000.00 to 2027-04-01", "bo 5000.00 to 2027-04-04"]

  undone = report_on(on(2, 4), events, [credit_terms()])
  expect entry_rows(undone).has("2027-02-04 cy top_up 7000.00 + 11000.00")
  expect undone.usable_credits.is_empty() and undone.expired_credits.is_empty()
}

test "credit that another chain has spent can't be taken back" {
  events = paid_by_credit(on(1, 12)) + hired("di", 80_000, starts: on(1, 13)) + [
    correct(on(2, 1), "cy", 80_000),
    correct(on(2, 1), "di", 100_000),
    correct(on(2, 1), "cy", 100_000),
    correct(on(2, 1), "di", 80_000),
  ]

  swapped = report_on(on(2, 1), events, [credit_terms()])
  expect entry_rows(swapped).has("2027-02-01 cy top_up 4000.00 + 0.00")
  expect credit_rows(swapped.usable_credits + swapped.expired_credits)
    == ["di 4000.00 to 2027-04-01"]
}

test "a replacement's top-up takes back no credit" {
  terms = [with_search(60, credit_terms())]
  events = paid_by_credit(on(3, 8)) + [
    correct(on(3, 15), "cy", 90_000),
    depart(on(3, 22), "cy"),
    ask_for(on(3, 22), "cy", :replacement),
    replacement(on(3, 29), "di", "cy", 100_000),
    start(on(3, 29), "di"),
  ]

  replaced = report_on(on(3, 29), events, terms)
  expect entry_rows(replaced).last() == "2027-03-29 di top_up 2000.00 + 0.00"
  expect credit_rows(replaced.expired_credits) == ["cy 2000.00 to 2027-03-19"]
}

test "once a replacement's top-up has undone an overpayment, no correction takes its credit back" {
  terms = [with_search(60, credit_terms())]
  events = paid_by_credit(on(3, 8)) + [
    correct(on(3, 15), "cy", 90_000),
    depart(on(3, 22), "cy"),
    ask_for(on(3, 22), "cy", :replacement),
    replacement(on(3, 29), "di", "cy", 100_000),
    start(on(3, 29), "di"),
    correct(on(4, 1), "di", 110_000),
  ]

  corrected = report_on(on(4, 1), events, terms)
  expect entry_rows(corrected).last_items(2)
    == ["2027-03-29 di top_up 2000.00 + 0.00", "2027-04-01 di top_up 2000.00 + 0.00"]
  expect credit_rows(corrected.expired_credits) == ["cy 2000.00 to 2027-03-19"]
}
