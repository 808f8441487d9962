// What the owner's worked examples in this folder share. Unless one says otherwise, each hire earns
// 100,000, and accepts and starts on January 4, so the standard guarantee's last day is April 3.
import time { Date }
import ../credits { Credit }
import ../history { Event }
import ../money { Amount }
import ../report { Report }
import ../samples { ask_for, depart, offer, standard, start }
import ../terms { Invoicing, Name, Terms }

// Returns the number of a day of 2027.
pub fn on(month: Int, day_of_month: Int) -> Int {
  (Date.of(2027, month, day_of_month) else panic("there's no such day")).day_of_year()
}

pub fn hired(hire: Name, salary: Amount = 100_000, starts: Int = 4) -> List<Event> {
  [offer(starts, hire, salary), start(starts, hire)]
}

pub fn refunded(number: Int, hire: Name) -> List<Event> {
  [depart(number, hire), ask_for(number, hire, :refund)]
}

// The first fee is due on February 3, and paying it late voids the guarantee.
pub fn strict() -> Terms {
  Terms { ..standard(), invoicing: Invoicing { payment_days: 30, late_payment_voids: true } }
}

pub fn statuses(report: Report) -> List<Text> {
  report.chains.flat_map(chain => chain.hires.map(hire => "{hire.id} {hire.status.name}"))
}

pub fn deadline_rows(report: Report) -> List<Text> {
  report.deadlines.map(deadline => "{deadline.date} {deadline.hire} {deadline.kind.name}")
}

pub fn debt_rows(report: Report) -> List<Text> {
  report.debts.map(debt => {
    due = debt.due else panic("each example's debts fall due")
    state = if debt.overdue { "overdue" } else { "due" }
    "{debt.owed_by.name} {debt.hire} {debt.kind.name} {debt.amount} {state} {due}"
  })
}

pub fn denial_rows(report: Report) -> List<Text> {
  report.denied_claims.map(denied => "{denied.date} {denied.remedy.name} {denied.why.name}")
}

pub fn credit_rows(credits: [Credit]) -> List<Text> {
  credits.map(credit => {
    last_day = credit.expires else panic("each example's credits expire")
    "{credit.hire} {credit.unspent} to {last_day}"
  })
}
