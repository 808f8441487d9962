import ./samples { day }

fn credit(hire: Name, amount: Amount, expires: Date?) -> Credit {
  Credit { agency: "Acme", hire, issued: day(1), expires, amount, unspent: amount }
}

fn Wallet.summary(self) -> Text {
  @credits.map(each => "{each.hire} {each.unspent}").join(", ")
}

test "a credit is usable on its last day, and not on the next" {
  var wallet = Wallet.new()
  wallet.add(credit("ann", 100, day(10)))
  expect wallet.spend(day(10), 30) == 30
  expect wallet.spend(day(11), 30) == 0
  expect wallet.summary() == "ann 70.00"
}

test "a credit can't be spent twice" {
  var wallet = Wallet.new()
  wallet.add(credit("ann", 100, none))
  expect wallet.spend(day(2), 150) == 100
  expect wallet.spend(day(2), 150) == 0
}

test "the credit that expires first is spent first, and the older one in a tie" {
  var wallet = Wallet.new()
  wallet.add(credit("ann", 100, none))
  wallet.add(credit("bo", 100, day(30)))
  wallet.add(credit("cy", 100, day(20)))
  wallet.add(credit("di", 100, day(30)))
  expect wallet.spend(day(2), 150) == 150
  expect wallet.summary() == "bo 50.00, di 100.00, ann 100.00"
}
