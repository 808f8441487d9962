// What an agency has agreed to: its fee, and what it owes when a hire leaves early.
import ./money { Amount, Money, Percent, is_share }

pub type Name = Text where not it.is_blank(), "can't be blank"
pub type Count = Int where it >= 0, "can't be negative"

pub type Reason =
  | resigned
  | dismissed
  | misconduct
  | layoff
  | role_changed
  | illness
  | death
  | other

// How much of the fee comes back, by the day of the guarantee on which the hire leaves.
pub type Scale =
  | full
  | pro_rata      // the share of the guarantee's days that's left, counting the last day employed
  | steps(Steps)  // the first step that reaches the day, and nothing after the last step

pub data Step { through_day: Count, percent: Percent }
pub type Steps = List<Step> where is_rising(it), "must be in rising order of through_day"

fn is_rising(steps: [Step]) -> Bool {
  every at in 1..steps.size { steps[at - 1].through_day < steps[at].through_day }
}

pub type Payout = cash | credit

pub data ReplacementTerms {
  search_days: Count,         // from the claim to the last day for an offer
  limit: Count? = none,       // the most replacements in one chain
  comes_first: Bool = false,  // whether a refund has to wait until a search has failed
}

pub data Invoicing {
  payment_days: Count,  // from a debt's date to its due day
  late_payment_voids: Bool = false,
}

pub data Terms {
  id: Name,
  agency: Name,  // Credits are shared by all of an agency's terms.
  fee_percent: Percent,
  guarantee_days: Count,
  claim_days: Count,  // from the last day employed to the last day for a claim
  leave_pauses_guarantee: Bool = true,
  also_excluded: List<Reason> = [],  // A layoff is always excluded.
  refund_scale: Scale = :full,
  refund_as: Payout = :cash,
  credit_days: Count? = none,  // from a credit's issue to its last usable day, if it expires
  replacement: ReplacementTerms? = none,
  invoicing: Invoicing? = none,  // Without it, a chain has no debts.
}

pub fn Terms.fee_on(self, salary: Amount) -> Amount {
  claim result <= salary
  claim is_share(result, salary, @fee_percent.units, 10_000)

  money.percent_of(salary, @fee_percent)
}

// Returns how much of the fee comes back for a hire who served these days before their last one.
pub fn Terms.refund_of(self, fee: Amount, days_served: Count) -> Amount {
  claim result <= fee
  claim if days_served >= @guarantee_days { result == 0 }
  claim if days_served < @guarantee_days { @is_refund(result, fee, days_served) }

  if days_served >= @guarantee_days { return 0 }
  match @refund_scale {
    :full => fee
    :pro_rata => money.share(fee, @guarantee_days - days_served, @guarantee_days)
    :steps(steps) => money.percent_of(fee, percent_after(steps, days_served))
  }
}

// The last day employed is the day after those served, and its step is the first that reaches it.
fn percent_after(steps: [Step], days_served: Count) -> Percent {
  steps.first_where(step => days_served < step.through_day)?.percent else 0
}

// Whether this is what the scale refunds for a departure within the guarantee.
pub spec fn Terms.is_refund(self, refund: Money, fee: Amount, days_served: Int) -> Bool {
  match @refund_scale {
    :full => refund == fee
    :pro_rata => is_share(refund, fee, @guarantee_days - days_served, @guarantee_days)
    :steps(steps) => is_by_steps(refund, fee, steps, day: days_served + 1)
  }
}

// A step's percentage is for the days after the earlier steps, through its own day.
spec fn is_by_steps(refund: Money, fee: Amount, steps: [Step], day: Int) -> Bool {
  if every step in steps { step.through_day < day } { return refund == 0 }
  every at, step in steps {
    if day <= step.through_day and every earlier in 0..at { steps[earlier].through_day < day } {
      is_share(refund, fee, step.percent.units, 10_000)
    }
  }
}

// Whether the scale gives 0% to a hire who served these days before their last one. A share that
// only rounds to 0.00 doesn't count.
pub fn Terms.refunds_nothing(self, days_served: Count) -> Bool {
  claim result == @is_zero_on(days_served + 1)

  @refund_scale is :steps(steps) and percent_after(steps, days_served) == 0
}

// Whether the day is in no step that has a percentage.
pub spec fn Terms.is_zero_on(self, day: Int) -> Bool {
  @refund_scale is :steps(steps) and every at, step in steps {
    if day <= step.through_day and every earlier in 0..at { steps[earlier].through_day < day } {
      step.percent == 0
    }
  }
}

pub fn Terms.excludes(self, reason: Reason) -> Bool {
  claim result == (reason == :layoff or any listed in @also_excluded { listed == reason })

  reason is :layoff or @also_excluded.has(reason)
}
