// Adjusts recruiting agency fees when hires leave early or start on changed terms. This is all that
// other projects can use: `review`, and the types that it takes and returns.
pub module

import time { Date }
import ./src/account
import ./src/agencies
import ./src/chain
import ./src/credits
import ./src/deadlines
import ./src/debts
import ./src/guarantee
import ./src/history
import ./src/money
import ./src/problems
import ./src/report
import ./src/terms
import ./src/totals

// Returns where everything stands at the end of a day. Events after it are left out.
pub fn review(given: History, as_of: Date) -> Report fails HistoryError {
  report.review(given, as_of)
}

pub type Name = terms.Name
pub type Count = terms.Count
pub type Money = money.Money
pub type Amount = money.Amount
pub type Hundredths = money.Hundredths
pub type Percent = money.Percent

// An agency's terms.
pub type Terms = terms.Terms
pub type ReplacementTerms = terms.ReplacementTerms
pub type Invoicing = terms.Invoicing
pub type Scale = terms.Scale
pub type Step = terms.Step
pub type Steps = terms.Steps
pub type Payout = terms.Payout
pub type Reason = terms.Reason

// What happened.
pub type History = history.History
pub type Event = history.Event
pub type Fact = history.Fact
pub type Offer = history.Offer
pub type ReplacementOffer = history.ReplacementOffer
pub type Start = history.Start
pub type Correction = history.Correction
pub type Leave = history.Leave
pub type Departure = history.Departure
pub type Claim = history.Claim
pub type Transfer = history.Transfer
pub type Remedy = guarantee.Remedy

// Where it all stands.
pub type Report = report.Report
pub type ChainReport = report.ChainReport
pub type HireReport = report.HireReport
pub type Status = report.Status
pub type Entry = account.Entry
pub type EntryKind = account.Kind
pub type Credit = credits.Credit
pub type Deadline = deadlines.Deadline
pub type DeadlineKind = deadlines.Kind
pub type DebtReport = report.DebtReport
pub type DebtKind = debts.Kind
pub type Side = debts.Side
pub type WaitingClaim = chain.WaitingClaim
pub type DeniedClaim = chain.DeniedClaim
pub type Denial = guarantee.Denial
pub type AgencyReport = agencies.AgencyReport
pub type Total = totals.Total

// Why a history is refused.
pub type HistoryError = problems.HistoryError
pub type Problem = problems.Problem
