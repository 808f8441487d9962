// The days by which the team has to act, or after which something changes.
import time { Date }
import ./chain { Chain, OpenOffer }
import ./credits { Credit }
import ./guarantee { JudgedDeparture, Remedy, is_covered, is_on_offer }
import ./money { Amount }
import ./terms { Name }

const last_day_of_9999 = 2_932_896

pub type Kind = claim_due | search_ends | credit_expires | guarantee_ends | start_due | payment_due

pub data Deadline {
  date: Date,  // the last day that's still in time
  kind: Kind,
  agency: Name,
  hire: Name,
  amount: Amount? = none,       // the refund, credit or debt that's at stake
  remedies: List<Remedy> = [],  // what can be claimed
}

// Returns the deadlines of today and later, soonest first.
pub fn upcoming(chains: [Chain], usable_credits: [Credit], today: Date) -> List<Deadline> {
  claim are_upcoming(result, today)
  claim every chain in chains { warns_about(result, chain, today) }

  var deadlines = List<Deadline>()
  for at, chain in chains {
    invariant every earlier in chains[..at] { warns_about(deadlines, earlier, today) }

    if guarantee_deadline(chain, today) is some(next) { deadlines.push(next) }
    if start_deadline(chain) is some(start) { deadlines.push(start) }
    deadlines.append(payments_due(chain))
  }

  deadlines.append(usable_credits.filter_map(expiry))
  deadlines.filter(deadline => deadline.date >= today).sorted_by(deadline => deadline.date)
}

// Whether the chain's open claim and its open offer are listed, if it has them.
pub spec fn warns_about(deadlines: [Deadline], chain: Chain, today: Date) -> Bool {
  has_claim = if chain.stage is :left(departure) and is_covered(chain.terms, departure) {
    due = departure.last_day.day_number() + chain.terms.claim_days
    warns_of_claim(deadlines, chain.latest.id, due, today)
  } else {
    true
  }

  has_claim and every id: Name {
    if chain.career_of(id) is some(career) and career.phase is :offered(planned_start, _) {
      warns_of_start(deadlines, id, planned_start, today)
    }
  }
}

pub spec fn are_upcoming(deadlines: [Deadline], today: Date) -> Bool {
  (every deadline in deadlines { deadline.date >= today })
    and every at in 1..deadlines.size { deadlines[at - 1].date <= deadlines[at].date }
}

// Whether a claim that's due on the day with this number is listed, if that day is still to come.
pub spec fn warns_of_claim(deadlines: [Deadline], hire: Name, due: Int, today: Date) -> Bool {
  if not today.day_number() <= due <= last_day_of_9999 { return true }
  any deadline in deadlines {
    deadline.kind is :claim_due and deadline.hire == hire and deadline.date.day_number() == due
  }
}

pub spec fn warns_of_start(deadlines: [Deadline], hire: Name, planned: Date, today: Date) -> Bool {
  today > planned or any deadline in deadlines {
    deadline.kind is :start_due and deadline.hire == hire and deadline.date == planned
  }
}

fn payments_due(chain: Chain) -> List<Deadline> {
  owed = chain.account.debts else return []
  if owed.owed_by is :agency { return [] }
  owed.unpaid.filter_map(debt => Deadline {
    date: try debt.due,
    kind: :payment_due,
    agency: chain.terms.agency,
    hire: debt.hire,
    amount: debt.amount,
  })
}

fn start_deadline(chain: Chain) -> Deadline? {
  OpenOffer { hire, planned_start } = try chain.open_offer()
  Deadline { date: planned_start, kind: :start_due, agency: chain.terms.agency, hire: hire.id }
}

// Returns the end of the latest hire's guarantee, of their time to claim, or of their search.
fn guarantee_deadline(chain: Chain, today: Date) -> Deadline? {
  agency = chain.terms.agency
  hire = chain.latest.id
  match chain.stage {
    :offered(_) | :withdrawn | :refunded(_) => none
    :working(service, _) => {
      if chain.is_void(today) { return none }
      date = try service.day_of_completing(chain.terms.guarantee_days)
      Deadline { date, kind: :guarantee_ends, agency, hire }
    }
    :left(departure) => claim_deadline(chain, departure, today)
    :searching(search) => {
      if chain.candidate is not none { return none }
      amount = chain.refund_for(search.departure)
      Deadline { date: try search.last_day, kind: :search_ends, agency, hire, amount }
    }
  }
}

fn claim_deadline(chain: Chain, departure: JudgedDeparture, today: Date) -> Deadline? {
  spec last_day = departure.last_day.day_number() + chain.terms.claim_days
  claim (result is not none)
    == (is_covered(chain.terms, departure) and today.day_number() <= last_day <= last_day_of_9999)
  claim if result is some(deadline) { deadline.date.day_number() == last_day }
  claim if result is some(deadline) {
    every remedy: Remedy {
      deadline.remedies.has(remedy)
        == is_on_offer(chain.terms, chain.replaced.size, departure.days_served, remedy)
    }
  }

  remedies = Remedy.all.filter(remedy => chain.denial(departure, remedy, today) is none)
  if remedies.is_empty() { return none }
  Deadline {
    date: try departure.last_day.plus_days(chain.terms.claim_days),
    kind: :claim_due,
    agency: chain.terms.agency,
    hire: chain.latest.id,
    amount: chain.refund_for(departure),
    remedies,
  }
}

fn expiry(credit: Credit) -> Deadline? {
  Credit { agency, hire, unspent, .. } = credit
  Deadline { date: try credit.expires, kind: :credit_expires, agency, hire, amount: unspent }
}
