// One position that an agency fills: the first hire, and each replacement after them.
import time { Date }
import ./account { Account, Occasion }
import ./credits { Wallet }
import ./money { Amount }
import ./problems { Problem }
import ./service { Service }
import ./terms { Name, Terms }

pub data Hire { id: Name, salary: Amount }
pub data Offer { hire: Hire, planned_start: Date }

// Where the chain's latest hire stands.
pub type Stage = offered(planned_start: Date) | withdrawn | working(Service)

pub type Chain {
  pub readonly terms: Frozen<Terms>,
  pub readonly latest: Hire,
  pub readonly stage: Stage,
  pub readonly account: Account,
}
  claim @account.net_fee == net_fee_due(@terms, @latest.salary, @stage)

fn net_fee_due(terms: Terms, salary: Amount, stage: Stage) -> Amount {
  match stage {
    :offered(_) | :withdrawn => 0
    :working(_) => terms.fee_on(salary)
  }
}

pub fn Chain.new(take terms: Frozen<Terms>, offer: Offer) -> Chain {
  Chain { terms, latest: offer.hire, stage: :offered(offer.planned_start), account: Account.new() }
}

pub fn Chain.withdraw(edit self, id: Name) {
  if id != @latest.id or @stage is not :offered(_) { fail Problem.no_open_offer }
  @stage = :withdrawn
}

// The fee falls due on the actual start, and is on the salary that the hire starts with.
pub fn Chain.start(edit self, id: Name, today: Date, new_salary: Amount?, edit wallet: Wallet) {
  if id != @latest.id or @stage is not :offered(_) { fail Problem.no_open_offer }
  if new_salary is some(salary) { @latest.salary = salary }
  @stage = :working(Service.new(today))

  due = net_fee_due(@terms, @latest.salary, @stage)
  @account.adjust_to(due, Occasion { terms: @terms, hire: id, date: today }, edit wallet)
}

pub fn Chain.correct_salary(edit self, id: Name, today: Date, salary: Amount, edit wallet: Wallet) {
  if id != @latest.id or @stage is :withdrawn { fail Problem.offer_withdrawn }
  @latest.salary = salary

  due = net_fee_due(@terms, @latest.salary, @stage)
  @account.adjust_to(due, Occasion { terms: @terms, hire: id, date: today }, edit wallet)
}

pub fn Chain.take_leave(edit self, id: Name, first_day: Date, last_day: Date?) {
  if id != @latest.id { fail Problem.not_employed }
  if last_day is some(last) and last < first_day { fail Problem.leave_ends_early }
  if edit @stage is :working(service) {
    if @terms.leave_pauses_guarantee { service.pause(first_day, last_day) }
  } else {
    fail Problem.not_employed
  }
}
