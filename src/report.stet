// The library's entry point: `review` takes a history, and says where everything stands on a day.
import json { Json }
import time { Date }
import ./account { Entry, given_back, paid }
import ./book { DeniedClaim }
import ./chain { Chain, Hire }
import ./credits { Credit }
import ./deadlines { Deadline }
import ./guarantee { Departure }
import ./history { History }
import ./money { Amount }
import ./terms { Name }

pub data Report {
  as_of: Date,
  chains: List<ChainReport>,      // in the order of their first offers
  usable_credits: List<Credit>,   // for each agency, in the order in which they'll be spent
  expired_credits: List<Credit>,  // those that had something left
  deadlines: List<Deadline>,      // soonest first
  denied_claims: List<DeniedClaim>,
}

pub Report is Json

pub data ChainReport {
  agency: Name,
  terms: Name,
  hires: List<HireReport>,  // the first hire, and then each replacement
  entries: List<Entry>,     // the fee, top-ups and refunds, oldest first
  net_fee: Amount,
}

pub data HireReport { id: Name, salary: Amount, status: Status }

pub table Status       | description: Str {
  offered              | "hasn't started"
  withdrawn            | "the offer was withdrawn"
  guaranteed           | "employed, under guarantee"
  guarantee_ended      | "employed, and the guarantee has ended"
  excluded             | "left for an excluded reason"
  left_after_guarantee | "left after the guarantee ended"
  claimable            | "left, and can be claimed"
  claim_missed         | "left, and wasn't claimed in time"
  searching            | "left, and is being replaced"
  replaced             | "left, and was replaced"
  refunded             | "left, and was refunded"
}

// Events after the day are left out. Fails with a HistoryError if the rest contradict each other.
pub fn review(history: History, as_of: Date) -> Report {
  claim if succeeds {
    every chain in result.chains { given_back(chain.entries) <= paid(chain.entries) }
  }

  claim if succeeds {
    every credit in result.usable_credits { credit.is_usable_on(as_of) }
  }

  replayed = book.replay(history, as_of)
  credits = replayed.wallets.values().flat_map(wallet => wallet.credits)
  usable_credits = credits.filter(credit => credit.is_usable_on(as_of))
  Report {
    as_of,
    chains: replayed.chains.map(chain => chain_report(chain, as_of)),
    usable_credits,
    expired_credits: credits.filter(credit => not credit.is_usable_on(as_of)),
    deadlines: deadlines.upcoming(replayed.chains, usable_credits, as_of),
    denied_claims: replayed.denied_claims,
  }
}

fn chain_report(chain: Chain, today: Date) -> ChainReport {
  claim result.entries == chain.account.entries and result.net_fee == chain.account.net_fee

  var hires = chain.replaced.map(leaver => hire_report(leaver.hire, :replaced))
  hires.push(hire_report(chain.latest, latest_status(chain, today)))
  if chain.stage is :searching(search) and search.offer is some(offer) {
    hires.push(hire_report(offer.hire, :offered))
  }

  ChainReport {
    agency: chain.terms.agency,
    terms: chain.terms.id,
    hires,
    entries: chain.account.entries,
    net_fee: chain.account.net_fee,
  }
}

fn hire_report(hire: Hire, status: Status) -> HireReport {
  HireReport { id: hire.id, salary: hire.salary, status }
}

fn latest_status(chain: Chain, today: Date) -> Status {
  match chain.stage {
    :offered(_) => :offered
    :withdrawn => :withdrawn
    :working(service) => if service.days_before(today) < chain.terms.guarantee_days {
      :guaranteed
    } else {
      :guarantee_ended
    }
    :left(departure) => unclaimed_status(chain, departure, today)
    :searching(_) => :searching
    :refunded(_) => :refunded
  }
}

fn unclaimed_status(chain: Chain, departure: Departure, today: Date) -> Status {
  denial = chain.denial(departure, :refund, today) else return :claimable
  match denial {
    :excluded_reason => :excluded
    :after_guarantee => :left_after_guarantee
    :too_late => :claim_missed
    :replacement_first => :claimable
    :already_claimed | :no_replacement => panic("a first claim for a refund isn't denied for this")
  }
}
