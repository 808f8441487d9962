// What it means for a report to be right. Only claims use this module.
import time { Date }
import ./account { given_back, charged, refunded_hires }
import ./careers { Career }
import ./history { Event }
import ./report { ChainReport, HireReport, Status }
import ./terms { Name }
import ./timeline { Timeline }
import ./chain

// Whether each of the chain's hires is in their own place, with their own salary and status. It's
// left open whether a fee is late today, which the claims on a chain's own report settle.
pub spec fn shows_hires(chain: ChainReport, today: Date, career_of: fn(Name) -> Career?) -> Bool {
  every at, hire in chain.hires {
    leaver: Career? = if at > 0 { career_of(chain.hires[at - 1].id) } else { none }
    career_of(hire.id) is some(career)
      and (chain.terms, chain.agency) == (career.terms.id, career.terms.agency)
      and (chain.hires[0].id, at) == (career.first_hire, career.predecessors)
      and hire.salary == career.salary
      and hire.status == status_of(career, leaver, today, is_late: hire.status is :guarantee_void)
  }
}

// `leaver` is the hire before them in their chain.
pub spec fn status_of(career: Career, leaver: Career?, today: Date, is_late: Bool) -> Status {
  terms = career.terms
  match career.phase {
    :offered(_, _) if leaver?.has_left_with_no_search() == true => :cannot_replace
    :offered(planned_start, _) if today > planned_start => :start_overdue
    :offered(_, _) => :offered
    :withdrawn => :withdrawn
    :working(so_far, _) if so_far.days_before(today.day_number()) >= terms.guarantee_days =>
      :guarantee_ended
    :working(_, _) if career.is_void(is_late) => :guarantee_void
    :working(_, _) => :guaranteed
    :left(_, :searching(_)) => :searching
    :left(_, :replaced) => :replaced
    :left(_, :refunded) => :refunded
    :left(exit, _) if terms.excludes(exit.reason) => :excluded
    :left(exit, _) if exit.days_served >= terms.guarantee_days => :left_after_guarantee
    :left(exit, _) if exit.was_void => :left_void
    :left(exit, _) if today.day_number() > exit.last_day.day_number() + terms.claim_days =>
      :claim_missed
    :left(_, _) => :claimable
  }
}

// Whether the chain has a refund if its latest hire was refunded, and no other, and just those
// before that hire were replaced instead.
pub spec fn shows_one_remedy(chain: ChainReport) -> Bool {
  last = chain.hires.get(chain.latest_place()) else return false
  refunded_hires(chain.entries) == if last.status is :refunded { [last.id] } else { [] }
    and every at, hire in chain.hires { (hire.status is :replaced) == (at < chain.latest_place()) }
}

// Whether the entries come to one fee, on the highest salary of those who started, less any refund.
pub spec fn shows_one_fee(chain: ChainReport, career_of: fn(Name) -> Career?) -> Bool {
  last_hire = chain.hires.get(chain.latest_place()) else return false
  last = career_of(last_hire.id) else return false
  if chain.net_fee.units != charged(chain.entries) - given_back(chain.entries) { return false }
  if not has_started(chain.hires[0]) { return chain.net_fee == 0 }
  any best_paid in chain.hires {
    fee = last.terms.fee_on(best_paid.salary)
    has_started(best_paid)
      and every hire in chain.hires { not has_started(hire) or hire.salary <= best_paid.salary }
      and if last.phase is :left(exit, :refunded) {
        last.terms.is_refund(fee - chain.net_fee, fee, exit.days_served)
      } else {
        chain.net_fee == fee
      }
  }
}

spec fn has_started(hire: HireReport) -> Bool {
  hire.status is not :offered | :start_overdue | :cannot_replace | :withdrawn
}

// Returns the claims among these events whose hires still haven't left.
pub spec fn claims_waiting_in(given: Timeline, events: [Event]) -> [chain.WaitingClaim] {
  events.filter_map(event => waiting_claim(given, event))
}

spec fn waiting_claim(given: Timeline, event: Event) -> chain.WaitingClaim? {
  :guarantee_claim(made) = event.fact else return none
  :working(_, _) = (try given.career_of(event.hire)).phase else return none
  chain.WaitingClaim { date: event.date, hire: event.hire, remedy: made.remedy }
}
