import ./samples { credit, day }

// Issues a credit on day 1.
fn Wallet.give(edit self, hire: Name, amount: Amount, through: Int?) {
  _ = @issue([credit(amount, days_left: through.map(last => last - 1))], "Acme", hire, day(1))
}

fn Wallet.summary(self) -> Text {
  @credits().map(each => "{each.hire} {each.unspent}").join(", ")
}

test "a credit is usable on its last day, and not on the next" {
  var wallet = Wallet.new()
  wallet.give("ann", 100, through: 10)
  expect wallet.spend(day(10), 30) == [credit(30, days_left: 0)]
  expect wallet.spend(day(11), 30).is_empty()
  expect wallet.summary() == "ann 70.00"
}

test "a credit can't be spent twice" {
  var wallet = Wallet.new()
  wallet.give("ann", 100, through: none)
  expect wallet.spend(day(2), 150) == [credit(100, days_left: none)]
  expect wallet.spend(day(2), 150).is_empty()
}

test "the credit that expires first is spent first, and the older one in a tie" {
  var wallet = Wallet.new()
  wallet.give("ann", 100, through: none)
  wallet.give("bo", 100, through: 30)
  wallet.give("cy", 100, through: 20)
  wallet.give("di", 100, through: 30)
  expect wallet.spend(day(2), 150) == [credit(100, days_left: 18), credit(50, days_left: 28)]
  expect wallet.summary() == "bo 50.00, di 100.00, ann 100.00"
}

test "portions with one last day are issued as one credit, apart from the older credits" {
  var wallet = Wallet.new()
  wallet.give("ann", 100, through: 12)
  portions = [
    credit(1, days_left: 10),
    credit(2, days_left: none),
    credit(4, days_left: 10),
    credit(8, days_left: Int.max_value()),
    credit(0, days_left: 3),
  ]

  _ = wallet.issue(portions, "Acme", "bo", day(2))
  expect wallet.summary() == "ann 100.00, bo 5.00, bo 10.00"
  expect wallet.credits().map(issued => issued.expires) == [day(12), day(12), none]
}

test "a stub takes back what's left of its own credit, and none of one that looks the same" {
  var wallet = Wallet.new()
  wallet.give("ann", 100, through: 10)
  stubs = wallet.issue([credit(100, days_left: 9)], "Acme", "ann", day(1))
  wallet.give("ann", 100, through: 10)
  _ = wallet.spend(day(2), 130)
  expect wallet.take_back(stubs) == [credit(70, days_left: 9)]
  expect wallet.take_back(stubs).is_empty()
  expect wallet.summary() == "ann 100.00"
}
