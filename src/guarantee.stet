// Decides whether a guarantee applies to a departure, and whether a claim on it is granted.
import time { Date }
import ./money { Money }
import ./terms { Count, Reason, Terms }

// A departure, with what was true of the guarantee when it was taken.
pub data JudgedDeparture {
  last_day: Date,
  reason: Reason,
  days_served: Count,  // before the last day, not counting leave that paused the guarantee
  was_void: Bool,      // whether a late fee had voided the guarantee when the departure was taken
}

pub type Remedy = refund | replacement

pub table Denial    | message: Str {
  excluded_reason   | "the reason for leaving is excluded"
  after_guarantee   | "the hire left after the guarantee ended"
  paid_late         | "a fee wasn't paid on time"
  already_claimed   | "the departure has already been claimed"
  too_late          | "the deadline for a claim had passed"
  no_replacement    | "the terms allow no more replacements"
  replacement_first | "the terms require a search for a replacement first"
}

// What rules out any claim on a departure, whatever its remedy.
pub table Obstacle | denial: Denial {
  excluded_reason  | :excluded_reason
  after_guarantee  | :after_guarantee
  paid_late        | :paid_late
  too_late         | :too_late
}

// The spec's rule, stated apart from the code that applies it.
pub spec fn covers(terms: Terms, reason: Reason, days_served: Int) -> Bool {
  days_served < terms.guarantee_days
    and reason != :layoff
    and every excluded in terms.also_excluded { excluded != reason }
}

pub spec fn is_covered(terms: Terms, departure: JudgedDeparture) -> Bool {
  covers(terms, departure.reason, departure.days_served) and not departure.was_void
}

pub spec fn is_on_offer(terms: Terms, replacements: Int, days_served: Int, remedy: Remedy) -> Bool {
  offered = terms.replacement else return remedy == :refund
  is_used_up = offered.limit is some(limit) and replacements >= limit
  comes_first = offered.comes_first or terms.is_zero_on(days_served + 1)
  if is_used_up { remedy == :refund } else { remedy == :replacement or not comes_first }
}

// Returns the first obstacle, or none if the departure can be claimed today.
pub fn obstacle(terms: Terms, departure: JudgedDeparture, today: Date) -> Obstacle? {
  if terms.excludes(departure.reason) { return :excluded_reason }
  if departure.days_served >= terms.guarantee_days { return :after_guarantee }
  if departure.was_void { return :paid_late }
  if time.days_between(departure.last_day, today) > terms.claim_days { return :too_late }
  none
}

// Returns why the first claim on a departure is denied, or none if it's granted. `replacements` is
// how many the chain has had.
pub fn denial(
  terms: Terms,
  departure: JudgedDeparture,
  replacements: Size,
  remedy: Remedy,
  today: Date,
) -> Denial? {
  claim (result is none)
    == (is_covered(terms, departure)
      and today.day_number() <= departure.last_day.day_number() + terms.claim_days
      and is_on_offer(terms, replacements, departure.days_served, remedy))

  if obstacle(terms, departure, today) is some(found) { return found.denial }

  offered = terms.replacement
  can_replace =
    offered is some(rules) and (rules.limit.map(limit => replacements < limit) else true)
  comes_first = offered?.comes_first == true or terms.refunds_nothing(departure.days_served)
  match remedy {
    :replacement => if can_replace { none } else { :no_replacement }
    :refund => if can_replace and comes_first { :replacement_first } else { none }
  }
}

// A refund that's granted in place of a replacement is worth something, if the fee is large enough.
pub proof fn refund_of_nothing_costs_no_replacement(
  terms: Terms,
  departure: JudgedDeparture,
  replacements: Size,
  today: Date,
) {
  require denial(terms, departure, replacements, :replacement, today) is none
  require denial(terms, departure, replacements, :refund, today) is none
  claim terms.refund_of(Money.units(Int.max_value()), departure.days_served) > 0
}
