// Values that several modules' tests share.
import time { Date }
import ./guarantee { Remedy }
import ./history {
  Claim, Correction, Departure, Event, History, Leave, Offer, ReplacementOffer, Start, Transfer,
}
import ./money { Amount }
import ./portions { DaysLeft, Portion }
import ./problems { HistoryError }
import ./report { Report }
import ./terms { Count, Name, Reason, ReplacementTerms, Terms }

// Numbers the days of 2027, so that day 1 is January 1.
pub fn day(number: Int) -> Date {
  Date { year: 2026, month: 12, day: 31 }.plus_days(number) else panic("the day is out of range")
}

pub fn standard() -> Terms {
  Terms { id: "standard", agency: "Acme", fee_percent: 20, guarantee_days: 90, claim_days: 14 }
}

pub fn credit_terms() -> Terms { Terms { ..standard(), refund_as: :credit, credit_days: 60 } }

pub fn with_search(search_days: Count, terms: Terms = standard()) -> Terms {
  Terms { ..terms, replacement: ReplacementTerms { search_days } }
}

pub fn credit(amount: Amount, days_left: DaysLeft) -> Portion {
  Portion { way: :credit(days_left), amount }
}

pub fn offer(
  on: Int,
  hire: Name,
  salary: Amount,
  terms: Name = "standard",
  to_start: Int? = none,
) -> Event {
  offered = Offer { terms, salary, planned_start: day(to_start else on) }
  Event { date: day(on), hire, fact: :offer(offered) }
}

pub fn replacement(
  on: Int,
  hire: Name,
  replaces: Name,
  salary: Amount,
  to_start: Int? = none,
) -> Event {
  offered = ReplacementOffer { replaces, salary, planned_start: day(to_start else on) }
  Event { date: day(on), hire, fact: :replacement_offer(offered) }
}

pub fn withdraw(on: Int, hire: Name) -> Event { Event { date: day(on), hire, fact: :withdrawal } }

pub fn start(on: Int, hire: Name) -> Event { Event { date: day(on), hire, fact: :start(Start {}) } }

pub fn correct(on: Int, hire: Name, salary: Amount) -> Event {
  Event { date: day(on), hire, fact: :correction(Correction { salary }) }
}

pub fn leave(on: Int, hire: Name, through: Int? = none) -> Event {
  Event { date: day(on), hire, fact: :leave(Leave { last_day: through.map(last => day(last)) }) }
}

pub fn come_back(on: Int, hire: Name) -> Event {
  Event { date: day(on), hire, fact: :back_at_work }
}

pub fn depart(on: Int, hire: Name, reason: Reason = :resigned) -> Event {
  Event { date: day(on), hire, fact: :departure(Departure { reason }) }
}

pub fn ask_for(on: Int, hire: Name, remedy: Remedy) -> Event {
  Event { date: day(on), hire, fact: :guarantee_claim(Claim { remedy }) }
}

pub fn pay(on: Int, hire: Name, amount: Amount) -> Event {
  Event { date: day(on), hire, fact: :payment(Transfer { amount }) }
}

pub fn receive(on: Int, hire: Name, amount: Amount) -> Event {
  Event { date: day(on), hire, fact: :receipt(Transfer { amount }) }
}

pub fn report_on(number: Int, events: [Event], terms: [Terms] = [standard()]) -> Report {
  report.review(History { terms: copy terms, events: copy events }, day(number))
}

pub fn refusal_of(given: History, today: Int) -> HistoryError? {
  _ = report.review(given, day(today)) catch error { return error }
  none
}

pub fn entry_rows(reviewed: Report) -> List<Text> {
  entries = reviewed.chains.flat_map(chain => chain.entries)
  entries.map(entry => "{entry.date} {entry.hire} {entry.kind.name} {entry.cash} + {entry.credit}")
}
