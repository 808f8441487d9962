// One position that an agency fills: the first hire, and each replacement after them.
import time { Date }
import ./account { Account, Occasion, refunded_hires }
import ./credits { Wallet }
import ./guarantee { Denial, Departure, is_covered }
import ./money { Amount }
import ./problems { Problem }
import ./service { Service }
import ./terms { Name, Reason, Terms }

pub data Hire { id: Name, salary: Amount }
pub data Offer { hire: Hire, planned_start: Date }

// Where the chain's latest hire stands.
pub type Stage =
  | offered(planned_start: Date)
  | withdrawn
  | working(Service)
  | left(Departure)  // and no claim has been granted
  | refunded(Departure)

pub type Chain {
  pub readonly terms: Frozen<Terms>,
  pub readonly latest: Hire,
  pub readonly stage: Stage,
  pub readonly account: Account,
}
  claim @account.net_fee == net_fee_due(@terms, @latest.salary, @stage)
  claim refunded_hires(@account.entries) == if @stage is :refunded(_) { [@latest.id] } else { [] }
  claim if @stage is :refunded(departure) { is_covered(@terms, departure) }

fn net_fee_due(terms: Terms, salary: Amount, stage: Stage) -> Amount {
  match stage {
    :offered(_) | :withdrawn => 0
    :working(_) | :left(_) => terms.fee_on(salary)
    :refunded(departure) => {
      fee = terms.fee_on(salary)
      fee - terms.refund_of(fee, departure.days_served)
    }
  }
}

pub fn Chain.new(take terms: Frozen<Terms>, offer: Offer) -> Chain {
  Chain { terms, latest: offer.hire, stage: :offered(offer.planned_start), account: Account.new() }
}

pub fn Chain.withdraw(edit self, id: Name) {
  if id != @latest.id or @stage is not :offered(_) { fail Problem.no_open_offer }
  @stage = :withdrawn
}

// The fee falls due on the actual start, and is on the salary that the hire starts with.
pub fn Chain.start(edit self, id: Name, today: Date, new_salary: Amount?, edit wallet: Wallet) {
  if id != @latest.id or @stage is not :offered(_) { fail Problem.no_open_offer }
  if new_salary is some(salary) { @latest.salary = salary }
  @stage = :working(Service.new(today))

  due = net_fee_due(@terms, @latest.salary, @stage)
  @account.adjust_to(due, Occasion { terms: @terms, hire: id, date: today }, edit wallet)
}

pub fn Chain.correct_salary(edit self, id: Name, today: Date, salary: Amount, edit wallet: Wallet) {
  if id != @latest.id or @stage is :withdrawn { fail Problem.offer_withdrawn }
  @latest.salary = salary

  due = net_fee_due(@terms, @latest.salary, @stage)
  @account.adjust_to(due, Occasion { terms: @terms, hire: id, date: today }, edit wallet)
}

pub fn Chain.take_leave(edit self, id: Name, first_day: Date, last_day: Date?) {
  if id != @latest.id { fail Problem.not_employed }
  if last_day is some(last) and last < first_day { fail Problem.leave_ends_early }
  if edit @stage is :working(service) {
    if @terms.leave_pauses_guarantee { service.pause(first_day, last_day) }
  } else {
    fail Problem.not_employed
  }
}

pub fn Chain.depart(edit self, id: Name, last_day: Date, reason: Reason) {
  if id != @latest.id { fail Problem.not_employed }
  :working(service) = @stage else fail Problem.not_employed
  @stage = :left(Departure { last_day, reason, days_served: service.days_before(last_day) })
}

// Returns why the claim is denied, or none if it's granted.
pub fn Chain.make_claim(edit self, id: Name, today: Date, edit wallet: Wallet) -> Denial? {
  claim if succeeds and result is not none { identical(self, old self) }

  if id != @latest.id { fail Problem.not_left }
  departure = match @stage {
    :offered(_) | :withdrawn | :working(_) => fail Problem.not_left
    :refunded(_) => return :already_claimed
    :left(left) => left
  }

  if guarantee.denial(@terms, departure, 0, :refund, today) is some(denial) { return denial }
  @refund(departure, today, edit wallet)
  none
}

fn Chain.refund(edit self, departure: Departure, today: Date, edit wallet: Wallet) {
  proved require @stage == :left(departure) and is_covered(@terms, departure)

  amount = @terms.refund_of(@account.net_fee, departure.days_served)
  @account.refund(amount, Occasion { terms: @terms, hire: @latest.id, date: today }, edit wallet)
  @stage = :refunded(departure)
}
