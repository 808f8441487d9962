// The cash that's still to be paid in one invoiced chain, by us or by the agency.
import time { Date }
import ./money { Amount }
import ./terms { Invoicing, Name }

pub type Side = us | agency

pub fn Side.other(self) -> Side {
  if self is :us { :agency } else { :us }
}

// An entry's kind, or else `excess` for cash that was sent without being owed.
pub type Kind = fee | top_up | overpayment | refund | excess

pub data Debt {
  due: Date?,  // the last day that's still in time, or none if that's beyond the year 9999
  hire: Name,
  kind: Kind,
  amount: Amount,  // what remains of it
}

pub fn Debt.is_overdue(self, today: Date) -> Bool {
  claim result == (@due is some(last_day) and today > last_day)

  today > (@due else return false)
}

fn Debt.is_late_fee(self, today: Date) -> Bool { @kind is :fee | :top_up and @is_overdue(today) }

// Only one side has debts at a time.
pub type Debts {
  pub readonly invoicing: Invoicing,
  pub readonly owed_by: Side = :us,
  pub readonly unpaid: Deque<Debt> = Deque(),  // oldest first
  // Whether a payment has ever settled part of a fee or top-up after its due day.
  pub readonly was_paid_late: Bool = false,
}
  claim every debt in @unpaid.items() { debt.amount > 0 }

pub fn Debts.new(invoicing: Invoicing) -> Debts { Debts { invoicing } }

pub spec fn Debts.total(self, debtor: Side) -> Int {
  if @owed_by == debtor { @unpaid.items().sum(debt => debt.amount.units) } else { 0 }
}

// Returns how much more this side owes than the other.
pub spec fn Debts.balance(self, debtor: Side) -> Int { @total(debtor) - @total(debtor.other()) }

// Returns how much we owe, but no more than this.
pub fn Debts.ours_up_to(self, most: Amount) -> Amount {
  claim result.units == min(@total(:us), most.units)

  if @owed_by is :agency { return 0 }
  var total: Amount = 0
  for at, debt in @unpaid {
    invariant total.units == min(@unpaid.items()[..at].sum(each => each.amount.units), most.units)

    total += min(debt.amount, most - total)
  }

  total
}

// Whether a fee or top-up is overdue, or was ever paid late.
pub spec fn Debts.has_late_fee(self, today: Date) -> Bool {
  @was_paid_late or any debt in @unpaid.items() {
    debt.kind is :fee | :top_up and debt.due is some(last_day) and today > last_day
  }
}

pub fn Debts.is_guarantee_void(self, today: Date) -> Bool {
  claim result == (@invoicing.late_payment_voids and @has_late_fee(today))

  @invoicing.late_payment_voids and (@was_paid_late or @unpaid.any(debt => debt.is_late_fee(today)))
}

// Records the cash of an entry. It first cancels the other side's debts, newest first.
pub fn Debts.incur(edit self, debtor: Side, kind: Kind, cash: Amount, hire: Name, today: Date) {
  claim @balance(debtor) == (old self).balance(debtor) + cash.units
  claim @was_paid_late == old @was_paid_late

  var rest: Amount = cash
  while rest > 0 and @owed_by != debtor {
    invariant @balance(debtor) + rest.units == (old self).balance(debtor) + cash.units

    newest = @unpaid.pop_back() else break
    part = min(rest, newest.amount)
    if part < newest.amount {
      @unpaid.push_back(Debt { ..newest, amount: newest.amount - part })
    }

    rest -= part
  }

  @add(debtor, kind, rest, hire, today)
}

// Records a payment or a receipt. It settles the payer's debts, oldest first.
pub fn Debts.settle(edit self, payer: Side, cash: Amount, hire: Name, today: Date) {
  claim @balance(payer) == (old self).balance(payer) - cash.units

  // Paying in time voids nothing, and paying late never restores a guarantee.
  claim @has_late_fee(today) == (old self).has_late_fee(today)
  claim if old @was_paid_late { @was_paid_late }

  var rest: Amount = cash
  while rest > 0 and @owed_by == payer {
    invariant @balance(payer) - rest.units == (old self).balance(payer) - cash.units

    oldest = @unpaid.pop_front() else break
    if oldest.is_late_fee(today) { @was_paid_late = true }
    part = min(rest, oldest.amount)
    if part < oldest.amount {
      @unpaid.push_front(Debt { ..oldest, amount: oldest.amount - part })
    }

    rest -= part
  }

  @add(payer.other(), :excess, rest, hire, today)
}

fn Debts.add(edit self, debtor: Side, kind: Kind, amount: Amount, hire: Name, today: Date) {
  proved require amount == 0 or @owed_by == debtor or @unpaid.is_empty()

  if amount == 0 { return }
  @owed_by = debtor
  @unpaid.push_back(Debt { due: today.plus_days(@invoicing.payment_days), hire, kind, amount })
}
