import ./samples { day, standard }

fn offer(id: Name, salary: Amount) -> Offer {
  Offer { hire: Hire { id, salary }, planned_start: day(1) }
}

// Ann starts on day 1 at 100,000, for a fee of 20,000 under the standard terms.
fn hire_ann(terms: Terms) -> (Chain, Wallet) {
  var chain = Chain.new(Frozen.of(terms), offer("ann", 100_000)), wallet = Wallet.new()
  chain.start("ann", day(1), none, edit wallet)
  (chain, wallet)
}

fn Chain.ledger(self) -> List<Text> {
  @account.entries.map(entry => "{entry.hire} {entry.kind.name} {entry.cash + entry.credit}")
}

test "the fee is on the salary at the start, and nothing is due before it" {
  var chain = Chain.new(Frozen.of(standard()), offer("ann", 100_000)), wallet = Wallet.new()
  chain.correct_salary("ann", day(1), 105_000, edit wallet)
  expect chain.ledger().is_empty()
  chain.start("ann", day(5), 80_000, edit wallet)
  expect chain.ledger() == ["ann fee 16000.00"]
  expect chain.start("ann", day(6), none, edit wallet) fails :no_open_offer
}

test "a withdrawn offer costs nothing" {
  var chain = Chain.new(Frozen.of(standard()), offer("ann", 100_000)), wallet = Wallet.new()
  chain.withdraw("ann")
  expect chain.start("ann", day(1), none, edit wallet) fails :no_open_offer
  expect chain.correct_salary("ann", day(1), 1, edit wallet) fails :offer_withdrawn
  expect chain.take_leave("ann", day(1), none) fails :not_employed
  expect chain.ledger().is_empty()
}

test "a correction tops up the fee, or returns the overpayment" {
  var (chain, wallet) = hire_ann(standard())
  chain.correct_salary("ann", day(10), 110_000, edit wallet)
  chain.correct_salary("ann", day(11), 95_000, edit wallet)
  expect chain.ledger() == ["ann fee 20000.00", "ann top_up 2000.00", "ann overpayment 3000.00"]
}

test "leave pauses the guarantee only if the terms say so" {
  pauses = each(true, false)
  var (chain, _) = hire_ann(Terms { ..standard(), leave_pauses_guarantee: pauses })
  expect chain.take_leave("ann", day(11), day(10)) fails :leave_ends_early
  chain.take_leave("ann", day(11), day(20))
  expect chain.stage is :working(service)
    and service.day_of_completing(90) == day(if pauses { 100 } else { 90 })
}

test "a departure is refunded once" {
  var (chain, wallet) = hire_ann(Terms { ..standard(), refund_scale: :pro_rata })
  expect chain.make_claim("ann", day(45), edit wallet) fails :not_left
  chain.depart("ann", day(46), :resigned)
  expect chain.depart("ann", day(47), :resigned) fails :not_employed
  expect chain.make_claim("ann", day(50), edit wallet) is none
  expect chain.make_claim("ann", day(50), edit wallet) == :already_claimed
  expect chain.ledger() == ["ann fee 20000.00", "ann refund 10000.00"]
}

test "leave keeps a later departure inside the guarantee" {
  var (chain, wallet) = hire_ann(standard())
  chain.take_leave("ann", day(11), day(20))
  chain.depart("ann", day(100), :resigned)
  expect chain.make_claim("ann", day(100), edit wallet) is none
}

test "a correction after a refund changes only the part that the agency kept" {
  var (chain, wallet) = hire_ann(Terms { ..standard(), refund_scale: :pro_rata })
  chain.depart("ann", day(46), :resigned)
  expect chain.make_claim("ann", day(50), edit wallet) is none
  chain.correct_salary("ann", day(60), 50_000, edit wallet)
  expect chain.ledger() == ["ann fee 20000.00", "ann refund 10000.00", "ann overpayment 5000.00"]
}
