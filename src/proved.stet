// Rules about several calls. Nothing runs these functions, which are here for their claims.
import ./account { Account, Occasion, cash_given_back, cash_paid }
import ./credits { Wallet }
import ./money { Amount }

// If what's due is changed and then changed back, the agency has no less cash than before. That's
// so on any days and whatever credits there are, so no credit has been turned into cash.
pub fn undoing_a_change_frees_no_cash(
  edit account: Account,
  mistaken_due: Amount,
  mistake: Occasion,
  undoing: Occasion,
  edit credits_then: Wallet,
  edit credits_now: Wallet,
) {
  claim cash_held(account) >= cash_held(old account)

  due = account.net_fee
  account.adjust_to(mistaken_due, mistake, edit credits_then)
  account.adjust_to(due, undoing, edit credits_now)
}

spec fn cash_held(account: Account) -> Int {
  cash_paid(account.entries) - cash_given_back(account.entries)
}
