// The library's entry point: `review` takes a history, and says where everything stands on a day.
part harms

import json { Json }
import time { Date }
import ./account {
  Entry, cash_given_back, cash_charged, credit_issued, credit_spent, given_back, charged,
  refunded_hires,
}
import ./accuracy { claims_waiting_in, shows_hires, shows_one_fee, shows_one_remedy }
import ./agencies { AgencyReport }
import ./book { Replay }
import ./careers { Career, subject_of }
import ./chain { Chain, DeniedClaim, Hire }
import ./credits { Credit, unspent_at }
import ./deadlines { Deadline, warns_of_claim, warns_of_start }
import ./debts { Side }
import ./guarantee { JudgedDeparture, Remedy, covers }
import ./history { Event, History }
import ./money { Amount }
import ./terms { Name, Terms }
import ./timeline { Timeline }

pub data Report {
  as_of: Date,
  chains: List<ChainReport>,  // in the order of their first offers
  usable_credits: List<Credit>,  // for each agency, in the order in which they'll be spent
  expired_credits: List<Credit>,  // those that had something left
  deadlines: List<Deadline>,  // soonest first
  debts: List<DebtReport> = [],  // soonest due first, then by chain, then oldest first
  waiting_claims: List<chain.WaitingClaim> = [],  // oldest first
  denied_claims: List<DeniedClaim>,
  agencies: List<AgencyReport> = [],  // in the order of the terms
}

pub Report is Json

pub data DebtReport {
  due: Date?,  // or none if that's beyond the year 9999
  agency: Name,
  hire: Name,
  kind: debts.Kind,
  owed_by: Side,
  amount: Amount,  // what remains of it
  overdue: Bool,
}

pub data ChainReport {
  agency: Name,
  terms: Name,
  hires: List<HireReport>,  // the first hire, and then each replacement
  entries: List<Entry>,     // the fee, top-ups and refunds, oldest first
  net_fee: Amount,
}

// Returns the place of the last hire, leaving out a replacement who hasn't started.
pub spec fn ChainReport.latest_place(self) -> Int {
  has_candidate = @hires.size > 1
    and @hires[@hires.size - 1].status is :offered | :start_overdue | :cannot_replace
  @hires.size - if has_candidate { 2 } else { 1 }
}

spec fn ChainReport.lists(self, id: Name) -> Bool {
  any hire in @hires { hire.id == id }
}

pub data HireReport { id: Name, salary: Amount, status: Status }

pub table Status       | description: Str {
  offered              | "hasn't started"
  start_overdue        | "was due to start: record a start or a withdrawal"
  cannot_replace       | "can't start as a replacement: record a withdrawal or an ordinary offer"
  withdrawn            | "the offer was withdrawn"
  guaranteed           | "employed, under guarantee"
  guarantee_void       | "employed, but a fee was late"
  guarantee_ended      | "employed, and the guarantee has ended"
  excluded             | "left for an excluded reason"
  left_after_guarantee | "left after the guarantee ended"
  left_void            | "left, but a fee was late"
  claimable            | "left, and can be claimed"
  claim_missed         | "left, and wasn't claimed in time"
  searching            | "left, and is being replaced"
  replaced             | "left, and was replaced"
  refunded             | "left, and was refunded"
}

// Events after the day are left out. Fails with a HistoryError if the rest contradict each other.
pub fn review(history: History, as_of: Date) -> Report {
  spec order = history.order_through(as_of)
  spec given = Timeline.of(history, order, book.replay(history, as_of).lateness)

  // A history is refused exactly when it contradicts itself.
  claim succeeds == given.is_consistent()

  // No chain or hire is left out.
  claim if succeeds {
    result.chains.size == given.first_hires().size
      and every at, chain in result.chains { chain.hires.first()?.id == given.first_hires()[at] }
  }

  claim if succeeds {
    every id: Name {
      given.career_of(id)?.if_listed() is none or any chain in result.chains { chain.lists(id) }
    }
  }

  // Each chain says what the events do.
  claim if succeeds {
    every chain in result.chains { shows_hires(chain, as_of, id => given.career_on(id, as_of)) }
  }

  claim if succeeds {
    every chain in result.chains {
      shows_one_remedy(chain) and shows_one_fee(chain, id => given.career_on(id, as_of))
    }
  }

  claim if succeeds {
    every chain in result.chains { given_back(chain.entries) <= charged(chain.entries) }
  }

  claim if succeeds {
    every chain in result.chains {
      cash_given_back(chain.entries) <= cash_charged(chain.entries)
    }
  }

  claim if succeeds {
    every credit in result.usable_credits { credit.is_usable_on(as_of) }
      and every credit in result.expired_credits { not credit.is_usable_on(as_of) }
  }

  // Each cent of credit that an agency has issued was spent there, is usable, or has expired.
  claim if succeeds {
    every agency: Name {
      issued_by(agency, result.chains)
        == spent_at(agency, result.chains)
          + unspent_at(agency, result.usable_credits)
          + unspent_at(agency, result.expired_credits)
    }
  }

  // No departure that can still be claimed is missing from the deadlines, and the soonest is first.
  claim if succeeds {
    every id: Name {
      if given.career_of(id) is some(career)
          and career.phase is :left(exit, :nothing)
          and covers(career.terms, exit.reason, exit.days_served)
          and not exit.was_void {
        due = exit.last_day.day_number() + career.terms.claim_days
        warns_of_claim(result.deadlines, id, due, as_of)
      }
    }
  }

  // Nor is any open offer, until its planned start is past.
  claim if succeeds {
    every id: Name {
      if given.career_of(id) is some(career) and career.phase is :offered(planned_start, _) {
        warns_of_start(result.deadlines, id, planned_start, as_of)
      }
    }
  }

  claim if succeeds { deadlines.are_upcoming(result.deadlines, as_of) }

  // The claims that wait are just those for hires who are still employed, in the order taken.
  claim if succeeds {
    result.waiting_claims == claims_waiting_in(given, given.events)
  }

  Replay { book: replayed, refusal, lateness } = book.replay(history, as_of)
  if refusal is some(error) { fail error }
  proof book.agreement_by_chain(replayed, Timeline.of(history, order, lateness), as_of)
  proof book.lists_waiting_claims(replayed, Timeline.of(history, order, lateness), as_of)
  credits = replayed.credits()
  usable_credits = credits.filter(credit => credit.is_usable_on(as_of))
  expired_credits = credits.filter(credit => not credit.is_usable_on(as_of))
  chains = replayed.chains.map(chain => chain_report(chain, as_of))

  prove every agency: Name {
    issued_by(agency, chains) - spent_at(agency, chains) == book.net_credit(replayed.chains, agency)
  } by {
    same_net_credit(chains, replayed.chains, agency)
  }

  Report {
    as_of,
    chains,
    usable_credits,
    expired_credits,
    deadlines: deadlines.upcoming(replayed.chains, usable_credits, as_of),
    debts: unpaid_debts(replayed.chains, as_of),
    waiting_claims: replayed.waiting_claims(),
    denied_claims: replayed.denied_claims,
    agencies: agencies.add_up(history.terms, replayed.chains, usable_credits),
  }
}

fn unpaid_debts(chains: [Chain], today: Date) -> List<DebtReport> {
  var unpaid = chains.flat_map(chain => debt_reports(chain, today))
  unpaid.sort_by_int(debt => debt.due?.day_number() else Int.max_value())
  unpaid
}

fn debt_reports(chain: Chain, today: Date) -> List<DebtReport> {
  owed = chain.account.debts else return []
  owed.unpaid.map(debt => DebtReport {
    due: debt.due,
    agency: chain.terms.agency,
    hire: debt.hire,
    kind: debt.kind,
    owed_by: owed.owed_by,
    amount: debt.amount,
    overdue: debt.is_overdue(today),
  })
}

spec fn issued_by(agency: Name, chains: [ChainReport]) -> Int {
  chains.sum(chain => if chain.agency == agency { credit_issued(chain.entries) } else { 0 })
}

spec fn spent_at(agency: Name, chains: [ChainReport]) -> Int {
  chains.sum(chain => if chain.agency == agency { credit_spent(chain.entries) } else { 0 })
}

proof fn same_net_credit(reports: [ChainReport], chains: [Chain], agency: Name) {
  require reports.size == chains.size
  require every at, chain in chains {
    reports[at].agency == chain.terms.agency and reports[at].entries == chain.account.entries
  }

  claim issued_by(agency, reports) - spent_at(agency, reports) == book.net_credit(chains, agency)

  if chains.size > 0 { same_net_credit(reports[1..], chains[1..], agency) }
}

fn chain_report(chain: Chain, today: Date) -> ChainReport {
  claim result.entries == chain.account.entries and result.net_fee == chain.account.net_fee
  claim result.agency == chain.terms.agency and result.hires.first()?.id == chain.first_hire()
  claim every id: Name { chain.career_of(id) is none or result.lists(id) }
  claim if chain.leads_up_to(today) { shows_hires(result, today, id => chain.career_of(id)) }
  claim every hire in result.hires {
    if hire.status is :guaranteed | :guarantee_void {
      (hire.status is :guarantee_void) == chain.is_void(today)
    }
  }

  claim shows_one_remedy(result)
  claim shows_one_fee(result, id => chain.career_of(id))

  var hires = chain.replaced.map(leaver => hire_report(leaver.hire, :replaced))
  hires.push(hire_report(chain.latest, latest_status(chain, today)))
  if chain.candidate is some(offer) {
    status: Status = if chain.opened_no_search() {
      :cannot_replace
    } else {
      offer_status(offer.planned_start, today)
    }

    hires.push(hire_report(offer.hire, status))
  }

  ChainReport {
    agency: chain.terms.agency,
    terms: chain.terms.id,
    hires,
    entries: chain.account.entries,
    net_fee: chain.account.net_fee,
  }
}

fn hire_report(hire: Hire, status: Status) -> HireReport {
  HireReport { id: hire.id, salary: hire.salary, status }
}

fn latest_status(chain: Chain, today: Date) -> Status {
  match chain.stage {
    :offered(planned_start) => offer_status(planned_start, today)
    :withdrawn => :withdrawn
    :working(service, _) => if service.days_before(today) < chain.terms.guarantee_days {
      if chain.is_void(today) { :guarantee_void } else { :guaranteed }
    } else {
      :guarantee_ended
    }
    :left(departure) => unclaimed_status(chain.terms, departure, today)
    :searching(_) => :searching
    :refunded(_) => :refunded
  }
}

fn offer_status(planned_start: Date, today: Date) -> Status {
  if today <= planned_start { :offered } else { :start_overdue }
}

fn unclaimed_status(terms: Terms, departure: JudgedDeparture, today: Date) -> Status {
  obstacle = guarantee.obstacle(terms, departure, today) else return :claimable
  match obstacle {
    :excluded_reason => :excluded
    :after_guarantee => :left_after_guarantee
    :paid_late => :left_void
    :too_late => :claim_missed
  }
}
