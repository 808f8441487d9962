import ./samples { day, standard }
import ./terms { ReplacementTerms }

fn offer(id: Name, salary: Amount) -> OpenOffer {
  OpenOffer { hire: Hire { id, salary }, planned_start: day(1) }
}

// Ann starts on day 1 at 100,000, for a fee of 20,000 under the standard terms.
fn hire_ann(terms: Terms) -> (Chain, Wallet) {
  var chain = Chain.new(Frozen.of(terms), offer("ann", 100_000)), wallet = Wallet.new()
  chain.start("ann", day(1), none, edit wallet)
  (chain, wallet)
}

fn Chain.ledger(self) -> List<Text> {
  @account.entries.map(entry => "{entry.hire} {entry.kind.name} {entry.cash + entry.credit}")
}

test "the fee is on the salary at the start, and nothing is due before it" {
  var chain = Chain.new(Frozen.of(standard()), offer("ann", 100_000)), wallet = Wallet.new()
  chain.correct_salary("ann", day(1), 105_000, edit wallet)
  expect chain.ledger().is_empty()
  chain.start("ann", day(5), 80_000, edit wallet)
  expect chain.ledger() == ["ann fee 16000.00"]
  expect chain.start("ann", day(6), none, edit wallet) fails :no_open_offer
}

test "a withdrawn offer costs nothing" {
  var chain = Chain.new(Frozen.of(standard()), offer("ann", 100_000)), wallet = Wallet.new()
  chain.withdraw("ann", day(1), edit wallet)
  expect chain.start("ann", day(1), none, edit wallet) fails :no_open_offer
  expect chain.correct_salary("ann", day(1), 1, edit wallet) fails :offer_withdrawn
  expect chain.take_leave("ann", day(1), none) fails :not_started
  expect chain.return_to_work("ann", day(1)) fails :not_started
  expect chain.make_claim("ann", day(1), :refund, edit wallet) fails :not_started
  expect chain.ledger().is_empty()
}

test "a correction tops up the fee, or returns the overpayment" {
  var (chain, wallet) = hire_ann(standard())
  chain.correct_salary("ann", day(10), 110_000, edit wallet)
  chain.correct_salary("ann", day(11), 95_000, edit wallet)
  expect chain.ledger() == ["ann fee 20000.00", "ann top_up 2000.00", "ann overpayment 3000.00"]
}

test "leave pauses the guarantee only if the terms say so" {
  pauses = each(true, false)
  var (chain, _) = hire_ann(Terms { ..standard(), leave_pauses_guarantee: pauses })
  expect chain.take_leave("ann", day(11), day(10)) fails :leave_ends_early
  chain.take_leave("ann", day(11), day(20))
  expect chain.stage is :working(service, _)
    and service.day_of_completing(90) == day(if pauses { 100 } else { 90 })
}

test "a departure is refunded once" {
  var (chain, wallet) = hire_ann(Terms { ..standard(), refund_scale: :pro_rata })
  expect chain.depart("ann", day(46), :resigned, edit wallet).is_empty()
  expect chain.depart("ann", day(47), :resigned, edit wallet) fails :not_employed
  expect chain.make_claim("ann", day(50), :refund, edit wallet) is none
  expect chain.make_claim("ann", day(50), :refund, edit wallet) == :already_claimed
  expect chain.ledger() == ["ann fee 20000.00", "ann refund 10000.00"]
}

test "leave keeps a later departure inside the guarantee" {
  var (chain, wallet) = hire_ann(standard())
  chain.take_leave("ann", day(11), day(20))
  expect chain.depart("ann", day(100), :resigned, edit wallet).is_empty()
  expect chain.make_claim("ann", day(100), :refund, edit wallet) is none
}

test "a correction after a refund changes only the part that the agency kept" {
  var (chain, wallet) = hire_ann(Terms { ..standard(), refund_scale: :pro_rata })
  expect chain.depart("ann", day(46), :resigned, edit wallet).is_empty()
  expect chain.make_claim("ann", day(50), :refund, edit wallet) is none
  chain.correct_salary("ann", day(60), 50_000, edit wallet)
  expect chain.ledger() == ["ann fee 20000.00", "ann refund 10000.00", "ann overpayment 5000.00"]
}

// Ann leaves on day 10, and the search for her replacement runs to day 40.
fn search_after_ann() -> (Chain, Wallet) {
  terms = Terms { ..standard(), replacement: ReplacementTerms { search_days: 30 } }
  var (chain, wallet) = hire_ann(terms)
  expect chain.depart("ann", day(10), :resigned, edit wallet).is_empty()
  expect chain.make_claim("ann", day(10), :replacement, edit wallet) is none
  (chain, wallet)
}

test "a replacement who earns more costs the difference, and the departure isn't refunded" {
  var (chain, wallet) = search_after_ann()
  expect chain.make_claim("ann", day(11), :refund, edit wallet) == :already_claimed
  chain.offer_replacement("ann", day(40), offer("bo", 120_000))
  expect chain.offer_replacement("ann", day(40), offer("cy", 1)) fails :search_has_offer
  chain.refund_lapsed_search(day(41), edit wallet)
  chain.start("bo", day(60), none, edit wallet)
  expect chain.make_claim("ann", day(60), :refund, edit wallet) == :already_claimed
  expect chain.ledger() == ["ann fee 20000.00", "bo top_up 4000.00"]
}

test "a replacement who earns less is free, and if they leave the whole fee comes back" {
  var (chain, wallet) = search_after_ann()
  chain.offer_replacement("ann", day(20), offer("bo", 50_000))
  chain.start("bo", day(30), none, edit wallet)
  expect chain.depart("bo", day(119), :dismissed, edit wallet).is_empty()
  expect chain.make_claim("bo", day(120), :refund, edit wallet) is none
  expect chain.ledger() == ["ann fee 20000.00", "bo refund 20000.00"]
}

test "correcting a replaced hire's salary leaves the fee on the highest one" {
  var (chain, wallet) = search_after_ann()
  chain.offer_replacement("ann", day(20), offer("bo", 50_000))
  chain.correct_salary("bo", day(21), 90_000, edit wallet)
  chain.start("bo", day(30), none, edit wallet)
  chain.correct_salary("ann", day(31), 80_000, edit wallet)
  expect chain.ledger() == ["ann fee 20000.00", "ann overpayment 2000.00"]
}

test "a search that finds nobody is refunded, and then takes no replacement" {
  var (chain, wallet) = search_after_ann()
  chain.refund_lapsed_search(day(40), edit wallet)
  expect chain.stage is :searching(_)
  chain.refund_lapsed_search(day(41), edit wallet)
  expect chain.offer_replacement("ann", day(41), offer("bo", 1)) fails :no_search
  expect chain.ledger() == ["ann fee 20000.00", "ann refund 20000.00"]
}

test "a withdrawal reopens the search, or ends it if its time is up" {
  var (chain, wallet) = search_after_ann()
  chain.offer_replacement("ann", day(20), offer("bo", 120_000))
  chain.withdraw("bo", day(40), edit wallet)
  chain.offer_replacement("ann", day(40), offer("cy", 120_000))
  chain.withdraw("cy", day(41), edit wallet)
  expect chain.ledger() == ["ann fee 20000.00", "ann refund 20000.00"]
}
