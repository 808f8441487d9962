// What holds when a change to a fee is undone. Nothing runs these functions, which make both calls
// so that their claims can compare them.
import time { Date }
import ./account { Account, Occasion, cash_held }
import ./credits { Wallet }
import ./money { Amount }
import ./stubs { Label }

// If what's due is changed and then changed back, the agency has no less cash than before. That's
// so on any days and whatever credits there are, so no credit has been turned into cash.
pub fn undoing_a_change_frees_no_cash(
  edit account: Account,
  mistaken_due: Amount,
  mistake: Occasion,
  undoing: Occasion,
  edit credits_then: Wallet,
  edit credits_now: Wallet,
) {
  claim cash_held(account.entries) >= cash_held(old account.entries)

  due = account.net_fee
  account.adjust_to(mistaken_due, mistake, edit credits_then)
  account.adjust_to(due, undoing, edit credits_now)
}

// If a charge is made and then undone, the credit that comes back lasts exactly as many days as
// the credit that was spent had left. That's so whatever the terms say, and however long it took.
// It leaves out credit that's taken back, which has the days that it last came back with.
pub fn undoing_a_charge_renews_no_credit(
  edit account: Account,
  mistaken_due: Amount,
  mistake: Occasion,
  undoing: Occasion,
  edit credits_then: Wallet,
  edit credits_now: Wallet,
) {
  require mistaken_due >= account.net_fee
  proved require not account.takes_back(mistake, credits_then)
  claim every then: Date, now: Date {
    days = then.day_number() - mistake.date.day_number()
    spent = (old credits_then).usable_total(then) - credits_then.usable_total(then)
    returned = credits_now.usable_total(now) - (old credits_now).usable_total(now)
    if days >= 0 and days == now.day_number() - undoing.date.day_number() { returned == spent }
  }

  due = account.net_fee
  account.adjust_to(mistaken_due, mistake, edit credits_then)
  account.adjust_to(due, undoing, edit credits_now)
}

// If what's due is lowered and then corrected back, no cash has moved and each credit has just what
// it had. That's so however long it took, and whatever has expired meanwhile.
pub fn undoing_an_overpayment_changes_nothing(
  edit account: Account,
  mistaken_due: Amount,
  mistake: Occasion,
  undoing: Occasion,
  edit wallet: Wallet,
) {
  require mistaken_due <= account.net_fee and undoing.is_correction
  claim cash_held(account.entries) == cash_held(old account.entries)
  claim every label: Label { wallet.unspent_in(label) == (old wallet).unspent_in(label) }

  due = account.net_fee
  account.adjust_to(mistaken_due, mistake, edit wallet)
  account.adjust_to(due, undoing, edit wallet)
}
