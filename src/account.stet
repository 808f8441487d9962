// The money that has passed between the team and the agency for one chain of hires. A charge is a
// fee or a top-up. A payment is cash that we sent, which only an invoiced chain records.
import time { Date }
import ./credits { Wallet }
import ./debts { Debts, Side }
import ./money { Amount }
import ./piles { Pile, cash_in, total, total_of, worth }
import ./portions { DaysLeft, Portion, in_place_of, lasting, lasts, limit_cash }
import ./problems { Problem }
import ./stubs { Label, Stub, share_of }
import ./terms { Invoicing, Name, Terms }

// `is_payment` says whether the entry is a charge. The library's callers know it by that name.
pub table Kind | is_payment: Bool | as_debt: debts.Kind {
  fee          | true             | :fee
  // For a better-paid replacement, or a salary that was corrected upward.
  top_up       | true             | :top_up
  overpayment  | false            | :overpayment  // for a salary that was corrected downward
  refund       | false            | :refund       // for a departure
}

// A charge is met partly in cash and partly by credits, and money comes back in the same two ways.
pub data Entry { date: Date, hire: Name, kind: Kind, cash: Amount, credit: Amount }

// The cents of all of a chain's payments and receipts.
pub spec data Sent { payments: Int = 0, receipts: Int = 0 }

pub spec fn Sent.plus(self, payer: Side, cents: Int) -> Sent {
  match payer {
    :us => Sent { ..self, payments: @payments + cents }
    :agency => Sent { ..self, receipts: @receipts + cents }
  }
}

pub type Account {
  pub readonly entries: List<Entry>,
  // What the agency has charged and hasn't given back.
  pub readonly net_fee: Amount,
  // The part of that which may still come back as cash.
  pub readonly net_cash: Amount,
  // An overpayment undoes the latest charges, and a top-up undoes the latest overpayments, each in
  // the way that it was made. Otherwise two corrections could turn a credit into cash.
  charges: Pile<DaysLeft>,    // Their credit has the days that it had left when it was spent.
  overpayments: Pile<Label>,  // Their credit has its label in the wallet, to be taken back by.
  // The fields above don't wait for an entry's cash to be sent. An invoiced chain tracks that too.
  pub readonly debts: Debts?,
  pub readonly sent: ProofOnly<Sent>,
}
  claim @net_fee.units == charged(@entries) - given_back(@entries)
  claim @net_fee.units + credit_issued(@entries) - credit_spent(@entries) == cash_held(@entries)
  claim @net_cash <= @net_fee and @net_cash.units <= cash_held(@entries)
  claim total(@charges.layers) >= @net_fee.units
  claim worth(@charges.layers) <= credit_spent(@entries)
  claim total_of(:cash, @overpayments.layers) <= cash_overpaid(@entries)
  // Cash that was charged can come back as cash, for as long as the agency holds that much.
  claim every method {
    change = cash_held(@entries) - cash_held(old @entries)
    @net_cash.units == min(old @net_cash.units + change, @net_fee.units)
  }
  claim every method { @debts?.invoicing == (old @debts)?.invoicing }
  // No cent is lost or owed twice.
  claim if @debts is some(owed) {
    owed.balance(:us) == cash_held(@entries) - @sent.payments + @sent.receipts
  }
  // There's never more credit than we've really paid.
  claim @debts is none or credit_issued(@entries) <= @sent.payments + credit_spent(@entries)
  // That's because the cash that we haven't paid can all still come back as cash.
  claim @debts is none
    or cash_held(@entries) - @sent.payments
      <= min(@net_cash.units, @charges.cash_within(@net_fee.units))
  claim @sent.payments >= 0 and @sent.receipts >= 0
  // Cancelling a debt isn't paying it, late or otherwise.
  claim every method except [settle] { @has_sent_no_more(old self) }

pub fn Account.new(invoicing: Invoicing? = none) -> Account {
  Account {
    entries: [],
    net_fee: 0,
    net_cash: 0,
    charges: Pile.new(),
    overpayments: Pile.new(),
    debts: invoicing.map(rules => Debts.new(rules)),
    sent: proof_only(Sent {}),
  }
}

pub spec fn charged(entries: [Entry]) -> Int {
  entries.sum(entry => if entry.kind.is_payment {
    entry.cash.units + entry.credit.units
  } else {
    0
  })
}

pub spec fn given_back(entries: [Entry]) -> Int {
  entries.sum(entry => if entry.kind.is_payment {
    0
  } else {
    entry.cash.units + entry.credit.units
  })
}

pub spec fn cash_charged(entries: [Entry]) -> Int {
  entries.sum(entry => if entry.kind.is_payment { entry.cash.units } else { 0 })
}

pub spec fn cash_given_back(entries: [Entry]) -> Int {
  entries.sum(entry => if entry.kind.is_payment { 0 } else { entry.cash.units })
}

pub spec fn cash_held(entries: [Entry]) -> Int { cash_charged(entries) - cash_given_back(entries) }

spec fn cash_overpaid(entries: [Entry]) -> Int {
  entries.sum(entry => if entry.kind is :overpayment { entry.cash.units } else { 0 })
}

pub spec fn refunded_hires(entries: [Entry]) -> [Name] {
  entries.filter(entry => entry.kind == :refund).map(entry => entry.hire)
}

pub spec fn credit_issued(entries: [Entry]) -> Int {
  entries.sum(entry => if entry.kind.is_payment { 0 } else { entry.credit.units })
}

pub spec fn credit_spent(entries: [Entry]) -> Int {
  entries.sum(entry => if entry.kind.is_payment { entry.credit.units } else { 0 })
}

pub spec fn Account.net_credit(self) -> Int { credit_issued(@entries) - credit_spent(@entries) }

pub spec fn Account.has_sent_no_more(self, was: Account) -> Bool {
  @sent == was.sent and @debts?.was_paid_late == was.debts?.was_paid_late
}

// What an entry is about.
pub data Occasion { terms: read Terms, hire: read Name, date: Date, is_correction: Bool = false }

// Whether the account has gained just one entry, which is this one.
pub spec fn Account.has_added(
  self,
  was: Account,
  kind: Kind,
  cents: Int,
  hire: Name,
  date: Date,
) -> Bool {
  entry = @entries.last() else return false
  @entries == was.entries + [entry]
    and entry.kind == kind
    and entry.cash.units + entry.credit.units == cents
    and entry.hire == hire
    and entry.date == date
}

// Whether the wallet has gained the latest entry's credit, for as many days as the terms say.
spec fn Account.has_issued_credit(self, occasion: Occasion, wallet: Wallet, was: Wallet) -> Bool {
  entry = @entries.last() else return false
  every day: Date {
    age = day.day_number() - entry.date.day_number()
    has_expired = occasion.terms.credit_days is some(days) and age > days
    wallet.usable_total(day)
      == was.usable_total(day) + if has_expired { 0 } else { entry.credit.units }
  }
}

// Whether an overpayment that hasn't been undone issued credit that's still unspent.
pub spec fn Account.has_credit_in(self, wallet: Wallet) -> Bool {
  not wallet.has_none_of(@overpayments.layers)
}

// Whether a top-up on this occasion may take credit back.
pub spec fn Account.takes_back(self, occasion: Occasion, wallet: Wallet) -> Bool {
  occasion.is_correction and @has_credit_in(wallet)
}

// Whether the latest overpayments come to this much, and the credit among that is still unspent.
pub spec fn Account.can_take_back(self, cents: Int, wallet: Wallet) -> Bool {
  total(@overpayments.top(cents)) == cents and wallet.covers(@overpayments.top(cents))
}

// Whether the wallet has gained and lost just the credit that the new entries show.
pub spec fn Account.keeps_balance(
  self,
  was: Account,
  agency: Name,
  wallet: Wallet,
  wallet_was: Wallet,
) -> Bool {
  wallet.total() - wallet_was.total() == @net_credit() - was.net_credit()
    and (wallet.is_from(agency) or not wallet_was.is_from(agency))
}

// Charges or gives back the difference between what's due and what the agency has.
pub fn Account.adjust_to(edit self, due: Amount, occasion: Occasion, edit wallet: Wallet) {
  spec owed = due.units - old @net_fee.units
  spec kind = if owed < 0 {
    Kind.overpayment
  } else if old @entries.size == 0 {
    :fee
  } else {
    :top_up
  }

  claim @net_fee == due
  claim if owed == 0 {
    identical(self, old self) and identical(wallet, old wallet)
  } else {
    @has_added(old self, kind, max(owed, -owed), occasion.hire, occasion.date)
  }

  claim refunded_hires(@entries) == refunded_hires(old @entries)
  claim @keeps_balance(old self, occasion.terms.agency, wallet, old wallet)

  // Only a top-up that takes credit back can spend any that has expired.
  claim wallet.expired_total(occasion.date) == (old wallet).expired_total(occasion.date)
    or (owed > 0 and (old self).takes_back(occasion, old wallet))

  if due > @net_fee {
    @charge(due - @net_fee, occasion, edit wallet)
  } else if due < @net_fee {
    @return_overpayment(@net_fee - due, occasion, edit wallet)
  }
}

// Undoes the latest overpayments, as far as they go. A correction takes back their credit.
fn Account.charge(edit self, amount: Amount, occasion: Occasion, edit wallet: Wallet) {
  spec cash_again = (old @overpayments).cash_within(amount.units)
  spec stubs = (old @overpayments).top(if occasion.is_correction { amount.units } else { 0 })

  // Credits pay as much as they can, except for what an overpayment returned as cash.
  claim @entries.last() is some(entry)
    and cash_again <= min(cash_overpaid(old @entries), entry.cash.units)
    and (entry.cash.units == cash_again or wallet.usable_total(occasion.date) == 0)

  // A correction first takes back what's left of the credit that it undoes. No other credit is
  // spent once it has expired.
  claim every label: Label {
    left = max((old wallet).unspent_in(label) - share_of(stubs, label), 0)
    if label.has_expired(occasion.date) {
      wallet.unspent_in(label) == left
    } else {
      wallet.unspent_in(label) <= left
    }
  }

  // If it only undoes overpayments, and all of their credit is still there, it needs no other.
  claim if occasion.is_correction and (old self).can_take_back(amount.units, old wallet) {
    @entries.last()?.cash.units == cash_again and every label: Label {
      wallet.unspent_in(label) == (old wallet).unspent_in(label) - share_of(stubs, label)
    }
  }

  // No more credit is left to take back than there was.
  claim every label: Label {
    share_of(@overpayments.layers, label) <= share_of(old @overpayments.layers, label)
  }

  // The charge is the next to be undone, and its credit is remembered with the days that it had.
  claim @entries.last()?.cash.units == @charges.cash_within(amount.units)
  claim if not (old self).takes_back(occasion, old wallet) {
    every day: Date {
      days = day.day_number() - occasion.date.day_number()
      spent = (old wallet).usable_total(day) - wallet.usable_total(day)
      if days >= 0 { lasting(@charges.top(amount.units), days) == spent }
    }
  }

  Occasion { hire, date, is_correction, .. } = occasion
  undone = @overpayments.take_top(amount)
  by_credit: Amount = amount - cash_in(undone)
  spent = wallet.pay(date, by_credit, if is_correction { undone } else { [] })
  credit: Amount = spent.sum(portion => portion.amount)
  shortfall = Portion { way: :cash, amount: by_credit - credit }
  spec credits = spent
  @charges.add(in_place_of(undone, spent + [shortfall]))
  prove every days: Int {
    lasting(@charges.top(amount.units), days) == lasting(credits, days)
  } by {
    portions.same_credit_lasts_as_long(@charges.top(amount.units), credits, days)
  }

  cash = amount - credit
  kind: Kind = if @entries.is_empty() { :fee } else { :top_up }
  enter(Entry { date, hire, kind, cash, credit }, edit @entries, edit @debts)
  @net_fee += amount
  @net_cash += cash
}

// Undoes the latest charges. Their credit comes back with the days that it had left. A chain never
// gives back more cash than it has, so any more is a new credit.
fn Account.return_overpayment(edit self, amount: Amount, occasion: Occasion, edit wallet: Wallet) {
  spec charged_in_cash = (old @charges).cash_within(amount.units)
  spec in_cash = min(charged_in_cash, old @net_cash.units)

  require amount <= @net_fee

  // It's cash as far as the charges that it undoes were, and the chain has cash left.
  claim @entries.last() is some(entry)
    and entry.cash.units == in_cash
    and entry.cash.units >= min(amount.units - credit_spent(old @entries), old @net_cash.units)

  // Credit comes back with the days that it had. Only credit in place of cash is new.
  claim every day: Date {
    days = day.day_number() - occasion.date.day_number()
    returned = lasting((old @charges).top(amount.units), days)
    new = if lasts(occasion.terms.credit_days, days) { charged_in_cash - in_cash } else { 0 }
    wallet.usable_total(day) == (old wallet).usable_total(day) + returned + new
  }

  // The overpayment is the next to be undone, and its credit is the next to be taken back.
  claim @can_take_back(amount.units, wallet)
  claim @overpayments.cash_within(amount.units) == in_cash

  // It adds stubs of just the credit that it issues.
  claim every label: Label {
    issued = wallet.unspent_in(label) - (old wallet).unspent_in(label)
    share_of(@overpayments.top(amount.units), label) == issued
      and share_of(@overpayments.layers, label)
        == share_of(old @overpayments.layers, label) + issued
  }

  proof piles.cash_grows_slowly(@charges.layers, @net_fee.units - amount.units, @net_fee.units)
  Occasion { terms, hire, date, .. } = occasion
  var returned = @charges.take_top(amount)
  due_in_cash = cash_in(returned)
  cash = min(due_in_cash, @net_cash)
  if cash < due_in_cash { returned = limit_cash(returned, cash, terms.credit_days) }
  prove cash.units == in_cash
  prove total(returned) == amount.units and total_of(:cash, returned) == in_cash
  stubs = wallet.issue(returned, terms.agency, hire, date)
  @overpayments.add(stubs)
  prove every way: piles.Way<Label> {
    total_of(way, @overpayments.top(amount.units)) == total_of(way, stubs)
  }

  prove @charges.cash_within(@net_fee.units - amount.units)
    == (old @charges).cash_within(@net_fee.units) - charged_in_cash

  credit = amount - cash
  enter(Entry { date, hire, kind: :overpayment, cash, credit }, edit @entries, edit @debts)
  @net_fee -= amount
  @net_cash = min(@net_cash - cash, @net_fee)
}

// A refund comes out of the chain's cash first, and the rest is a new credit. Under credit terms,
// its cash only cancels what we owe, or we'd get credit for an unpaid fee.
pub fn Account.refund(edit self, amount: Amount, occasion: Occasion, edit wallet: Wallet) {
  require amount <= @net_fee
  claim @net_fee == old @net_fee - amount
  claim @has_added(old self, :refund, amount.units, occasion.hire, occasion.date)
  claim @entries.last() is some(entry)
    and entry.cash.units == min(
      min(amount, old @net_cash).units,
      if occasion.terms.refund_as is :cash {
        amount.units
      } else {
        (old @debts)?.total(:us) else 0
      },
    )
  claim refunded_hires(@entries) == refunded_hires(old @entries) + [occasion.hire]
  claim @keeps_balance(old self, occasion.terms.agency, wallet, old wallet)
  claim @has_issued_credit(occasion, wallet, old wallet)
  claim @overpayments == old @overpayments  // A refund's credit is never taken back.

  proof piles.cash_grows_slowly(@charges.layers, @net_fee.units - amount.units, @net_fee.units)
  Occasion { terms, hire, date, .. } = occasion
  due_in_cash: Amount = match terms.refund_as {
    :cash => amount
    :credit => @debts?.ours_up_to(amount) else 0
  }

  cash = min(due_in_cash, @net_cash)
  credit = amount - cash
  _ = wallet.issue(
    [Portion { way: :credit(terms.credit_days), amount: credit }],
    terms.agency,
    hire,
    date,
  )
  enter(Entry { date, hire, kind: :refund, cash, credit }, edit @entries, edit @debts)
  @net_fee -= amount
  @net_cash = min(@net_cash - cash, @net_fee)
}

// Lists an entry. In an invoiced chain, its cash is then owed.
fn enter(take entry: Entry, edit entries: List<Entry>, edit invoiced: Debts?) {
  if edit invoiced is some(owed) {
    debtor: Side = if entry.kind.is_payment { :us } else { :agency }
    owed.incur(debtor, entry.kind.as_debt, entry.cash, entry.hire, entry.date)
  }

  entries.push(entry)
}

// Records a payment by us, or a receipt from the agency.
pub fn Account.settle(edit self, payer: Side, cash: Amount, hire: Name, today: Date) {
  claim succeeds == (old @debts is not none)
  claim if succeeds { @sent == (old @sent).plus(payer, cash.units) }
  claim identical(self, Account { ..old self, debts: @debts, sent: @sent })
  claim @debts?.has_late_fee(today) == (old @debts)?.has_late_fee(today)
  claim if (old @debts)?.was_paid_late == true { @debts?.was_paid_late == true }

  edit owed = @debts else fail Problem.no_invoicing
  owed.settle(payer, cash, hire, today)
  @sent = proof_only(@sent.plus(payer, cash.units))
}
