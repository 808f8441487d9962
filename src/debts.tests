import ./samples { day }

// We owe a fee of 100 that's due on January 11, and a top-up of 30 that's due a day later.
fn fee_and_top_up() -> Debts {
  var debts = Debts.new(Invoicing { payment_days: 10 })
  debts.incur(:us, :fee, 100, "ann", day(1))
  debts.incur(:us, :top_up, 30, "bo", day(2))
  debts
}

fn Debts.summary(self) -> List<Text> {
  @unpaid.map(debt => {
    due = debt.due.map(date => "{date}") else "never"
    "{@owed_by.name} {debt.hire} {debt.kind.name} {debt.amount} {due}"
  })
}

test "money that comes back cancels our newest debts, and only the rest is owed" {
  var debts = fee_and_top_up()
  debts.incur(:agency, :overpayment, 40, "ann", day(3))
  expect debts.summary() == ["us ann fee 90.00 2027-01-11"]
  debts.incur(:agency, :refund, 95, "bo", day(4))
  expect debts.summary() == ["agency bo refund 5.00 2027-01-14"]
  debts.incur(:us, :top_up, 5, "bo", day(5))
  expect debts.summary() == []
}

test "a payment settles our oldest debts, and anything over is the agency's" {
  var debts = fee_and_top_up()
  debts.settle(:us, 110, "bo", day(3))
  expect debts.summary() == ["us bo top_up 20.00 2027-01-12"]
  debts.settle(:us, 25, "ann", day(4))
  debts.settle(:us, 7, "bo", day(5))
  expect debts.summary()
    == ["agency ann excess 5.00 2027-01-14", "agency bo excess 7.00 2027-01-15"]
  debts.settle(:agency, 6, "ann", day(6))
  expect debts.summary() == ["agency bo excess 6.00 2027-01-15"]
}

test "a receipt while we owe is one more debt of ours" {
  var debts = fee_and_top_up()
  debts.settle(:agency, 1, "ann", day(3))
  expect debts.summary() == fee_and_top_up().summary() + ["us ann excess 1.00 2027-01-13"]
}

test "no cash changes nothing" {
  side = each(Side.all)
  var debts = fee_and_top_up()
  debts.settle(side, 0, "ann", day(3))
  debts.incur(side, :refund, 0, "ann", day(3))
  expect debts.summary() == fee_and_top_up().summary()
}

test "a debt is overdue from the day after it's due, unless that's beyond the year 9999" {
  fee = fee_and_top_up().unpaid[0]
  expect not fee.is_overdue(day(11)) and fee.is_overdue(day(12))

  var debts = Debts.new(Invoicing { payment_days: Int.max_value() })
  debts.incur(:us, :fee, 100, "ann", day(1))
  expect debts.summary() == ["us ann fee 100.00 never"]
  expect not debts.unpaid[0].is_overdue(Date { year: 9999, month: 12, day: 31 })
}
