// The days by which the team has to act, or after which something changes.
import time { Date }
import ./chain { Chain }
import ./credits { Credit }
import ./guarantee { Departure, Remedy, is_covered }
import ./money { Amount }
import ./terms { Name }

pub type Kind = claim_due | search_ends | credit_expires | guarantee_ends

pub data Deadline {
  date: Date,  // the last day that's still in time
  kind: Kind,
  agency: Name,
  hire: Name,
  amount: Amount? = none,       // the refund or credit that's at stake
  remedies: List<Remedy> = [],  // what can be claimed
}

// Returns the deadlines of today and later, soonest first.
pub fn upcoming(chains: [Chain], usable_credits: [Credit], today: Date) -> List<Deadline> {
  deadlines =
    chains.filter_map(chain => next_deadline(chain, today)) + usable_credits.filter_map(expiry)
  deadlines.filter(deadline => deadline.date >= today).sorted_by(deadline => deadline.date)
}

fn next_deadline(chain: Chain, today: Date) -> Deadline? {
  agency = chain.terms.agency
  hire = chain.latest.id
  match chain.stage {
    :offered(_) | :withdrawn | :refunded(_) => none
    :working(service) => {
      date = try service.day_of_completing(chain.terms.guarantee_days)
      Deadline { date, kind: :guarantee_ends, agency, hire }
    }
    :left(departure) => claim_deadline(chain, departure, today)
    :searching(search) => {
      if search.offer is not none { return none }
      amount = chain.refund_for(search.departure)
      Deadline { date: try search.last_day, kind: :search_ends, agency, hire, amount }
    }
  }
}

fn claim_deadline(chain: Chain, departure: Departure, today: Date) -> Deadline? {
  spec last_day = departure.last_day.day_number() + chain.terms.claim_days
  claim (result is not none)
    // 9999-12-31
    == (is_covered(chain.terms, departure) and today.day_number() <= last_day <= 2_932_896)
  claim if result is some(deadline) { deadline.date.day_number() == last_day }

  remedies = Remedy.all.filter(remedy => chain.denial(departure, remedy, today) is none)
  if remedies.is_empty() { return none }
  Deadline {
    date: try departure.last_day.plus_days(chain.terms.claim_days),
    kind: :claim_due,
    agency: chain.terms.agency,
    hire: chain.latest.id,
    amount: chain.refund_for(departure),
    remedies,
  }
}

fn expiry(credit: Credit) -> Deadline? {
  Credit { agency, hire, unspent, .. } = credit
  Deadline { date: try credit.expires, kind: :credit_expires, agency, hire, amount: unspent }
}
