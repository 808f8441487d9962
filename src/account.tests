import ./samples { credit, day, standard }

fn Account.summary(self) -> List<Text> {
  @entries.map(entry => "{entry.kind.name} {entry.cash} + {entry.credit}")
}

test "only the difference is charged or given back" {
  terms = standard()
  occasion = Occasion { terms, hire: "ann", date: day(1) }
  var account = Account.new(), wallet = Wallet.new()
  for due in [100, 100, 130, 90] { account.adjust_to(Amount(due), occasion, edit wallet) }
  expect account.summary()
    == ["fee 100.00 + 0.00", "top_up 30.00 + 0.00", "overpayment 40.00 + 0.00"]
}

test "a credit pays the next fee, and doesn't come back from it as cash" {
  credit_terms = Terms { ..standard(), refund_as: :credit, credit_days: 30 }
  first = Occasion { terms: credit_terms, hire: "ann", date: day(1) }
  var ann = Account.new(), bo = Account.new(), wallet = Wallet.new()
  ann.adjust_to(100, first, edit wallet)
  ann.refund(60, first, edit wallet)
  expect ann.summary() == ["fee 100.00 + 0.00", "refund 0.00 + 60.00"]
  expect wallet.credits()[0].expires == day(31)

  cash_terms = standard()
  second = Occasion { terms: cash_terms, hire: "bo", date: day(31) }
  bo.adjust_to(100, second, edit wallet)
  bo.refund(100, second, edit wallet)
  expect bo.summary() == ["fee 40.00 + 60.00", "refund 40.00 + 60.00"]
}

test "a refund that was given as credit isn't turned into cash by two corrections" {
  terms = Terms { ..standard(), refund_as: :credit }
  occasion = Occasion { terms, hire: "ann", date: day(1) }
  var account = Account.new(), wallet = Wallet.new()
  account.adjust_to(100, occasion, edit wallet)
  account.refund(60, occasion, edit wallet)
  account.adjust_to(100, occasion, edit wallet)
  account.adjust_to(0, occasion, edit wallet)
  expect account.summary()[2..] == ["top_up 0.00 + 60.00", "overpayment 40.00 + 60.00"]
}

test "credit in place of cash is new, and the credit that was spent keeps its days" {
  terms = Terms { ..standard(), credit_days: 30 }
  occasion = Occasion { terms, hire: "ann", date: day(10) }
  var account = Account.new(), wallet = Wallet.new()
  _ = wallet.issue([credit(60, days_left: 9)], "Acme", "bo", day(1))
  account.adjust_to(100, occasion, edit wallet)
  account.refund(30, occasion, edit wallet)
  account.adjust_to(20, Occasion { ..occasion, date: day(50) }, edit wallet)
  expect account.summary()
    == ["fee 40.00 + 60.00", "refund 30.00 + 0.00", "overpayment 10.00 + 40.00"]
  expect wallet.credits().map(held => "{held.amount} {held.expires else day(0)}")
    == ["10.00 2027-02-19", "30.00 2027-03-21"]
}

test "credit in place of cash is taken back in its turn, among the credit that was spent" {
  terms = Terms { ..standard(), credit_days: 30 }
  occasion = Occasion { terms, hire: "ann", date: day(1), is_correction: true }
  var account = Account.new(), wallet = Wallet.new()
  _ = wallet.issue([credit(60, days_left: 9)], "Acme", "bo", day(1))
  account.adjust_to(100, occasion, edit wallet)
  _ = wallet.issue([credit(20, days_left: 3)], "Acme", "cy", day(1))
  account.adjust_to(120, occasion, edit wallet)
  account.refund(30, occasion, edit wallet)
  account.adjust_to(0, occasion, edit wallet)
  expect account.summary().last() == "overpayment 10.00 + 80.00"

  // The unspent amounts, of the credits that last 3, 9 and 30 days.
  (due, unspent): (Amount, List<Amount>) =
    each((0, [20, 30, 30]), (25, [20, 5, 30]), (35, [20, 25]), (70, [20]), (75, [15]), (90, []))

  account.adjust_to(due, Occasion { ..occasion, date: day(50) }, edit wallet)
  expect wallet.credits().map(held => held.unspent) == unspent
}
