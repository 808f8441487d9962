// The credits that one agency has issued, which pay its later fees until they expire.
import time { Date }
import ./money { Amount, Money }
import ./portions { Portion, lasting, worth }
import ./terms { Count, Name }

pub data Credit {
  agency: Name,
  hire: Name,  // the hire whose fee came back
  issued: Date,
  expires: Date?,  // the last day on which it can be used
  amount: Amount,
  unspent: Amount,
}

pub fn Credit.is_usable_on(self, day: Date) -> Bool {
  claim result == not (@expires is some(last_day) and day > last_day)

  day <= (@expires else return true)
}

pub spec fn unspent_at(agency: Name, credits: [Credit]) -> Int {
  credits.sum(credit => if credit.agency == agency { credit.unspent.units } else { 0 })
}

// The credits are in the order in which they'll be spent, and a used-up one is dropped.
pub type Wallet { pub readonly credits: List<Credit> }
  claim is_by_expiry(@credits)

spec fn is_by_expiry(credits: [Credit]) -> Bool {
  every at, credit in credits {
    every earlier in 0..at { not expires_sooner(credit, credits[earlier]) }
  }
}

pub fn Wallet.new() -> Wallet { Wallet { credits: [] } }

pub spec fn Wallet.total(self) -> Int { @credits.sum(credit => credit.unspent.units) }

pub spec fn Wallet.is_from(self, agency: Name) -> Bool {
  every credit in @credits { credit.agency == agency }
}

pub spec fn Wallet.usable_total(self, day: Date) -> Int { usable_on(day, @credits) }
pub spec fn Wallet.expired_total(self, day: Date) -> Int { @total() - @usable_total(day) }

spec fn usable_on(day: Date, credits: [Credit]) -> Int {
  credits.sum(credit => if credit.is_usable_on(day) { credit.unspent.units } else { 0 })
}

// The credit that expires first is spent first. Of two that expire together, the older is.
pub fn Wallet.add(edit self, take credit: Credit) {
  claim @total() == (old self).total() + (old credit).unspent.units
  claim every day: Date {
    added = if (old credit).is_usable_on(day) { (old credit).unspent.units } else { 0 }
    @usable_total(day) == (old self).usable_total(day) + added
  }

  at = @credits.partition_point(held => not expires_sooner(credit, held))
  @credits.insert(at, credit)
}

// Adds one credit for each last day, counting the portions' days from today.
pub fn Wallet.issue(edit self, portions: [Portion], agency: Name, hire: Name, today: Date) {
  claim @total() == (old self).total() + worth(portions)
  claim every day: Date {
    @usable_total(day)
      == (old self).usable_total(day) + lasting(portions, day.day_number() - today.day_number())
  }

  claim if (old self).is_from(agency) { @is_from(agency) }

  totals = total_by_last_day(portions, today).entry_list()
  for at, total in totals {
    invariant @total() == (old self).total() + totals[..at].sum(each => each.value.units)
    invariant every day: Date {
      @usable_total(day) == (old self).usable_total(day) + usable_among(totals[..at], day)
    }

    (expires, amount) = (total.key, total.value)
    if amount > 0 {
      @add(Credit { agency, hire, issued: today, expires, amount, unspent: amount })
    }
  }
}

fn total_by_last_day(portions: [Portion], today: Date) -> Map<Date?, Amount> {
  claim result.entry_list().sum(total => total.value.units) == worth(portions)
  claim every day: Date {
    usable_among(result.entry_list(), day)
      == lasting(portions, day.day_number() - today.day_number())
  }

  var totals = Map<Date?, Amount>()
  for at, portion in portions {
    invariant totals.entry_list().sum(total => total.value.units) == worth(portions[..at])
    invariant every day: Date {
      usable_among(totals.entry_list(), day)
        == lasting(portions[..at], day.day_number() - today.day_number())
    }

    // A credit that would last beyond the year 9999 doesn't expire on any date.
    expires = if portion.days_left is some(days) { today.plus_days(days) } else { none }
    totals.get_or_insert(expires, 0) += portion.amount
  }

  totals
}

spec fn usable_among(totals: [MapEntry<Date?, Amount>], day: Date) -> Int {
  totals.sum(total => if total.key is some(last_day) and day > last_day {
    0
  } else {
    total.value.units
  })
}

fn expires_sooner(credit: Credit, other: Credit) -> Bool {
  last_day = credit.expires else return false
  last_day < (other.expires else return true)
}

// Pays as much of a fee as the credits can, and returns what was spent, in that order.
pub fn Wallet.spend(edit self, today: Date, fee: Amount) -> List<Portion> {
  claim worth(result) == min(fee.units, (old self).usable_total(today))

  // What's spent is gone, and all of it came from credits that hadn't expired.
  claim @total() == (old self).total() - worth(result)
  claim @usable_total(today) == (old self).usable_total(today) - worth(result)
  claim every agency: Name {
    if (old self).is_from(agency) { @is_from(agency) }
  }

  // The soonest to expire are spent first, which leaves as much as there can be on each later day.
  claim every day: Date {
    if day >= today {
      @usable_total(day) == min((old self).usable_total(day), @usable_total(today))
    }
  }

  // Each portion has the days that its credit had left.
  claim every day: Date {
    days = day.day_number() - today.day_number()
    if days >= 0 {
      lasting(result, days) == (old self).usable_total(day) - @usable_total(day)
    }
  }

  var owed = fee, spent = List<Portion>()
  spec was = @credits
  for at, edit credit in @credits {
    invariant worth(spent) == fee.units - owed.units
    invariant is_spent_in_order(was, @credits, today)
    invariant owed == 0 or every earlier in 0..at { @credits[earlier].is_gone(today) }
    invariant every day: Date {
      days = day.day_number() - today.day_number()
      if days >= 0 {
        lasting(spent, days) == usable_on(day, was) - usable_on(day, @credits)
      }
    }

    if owed == 0 or not credit.is_usable_on(today) { continue }
    part = min(owed, credit.unspent)
    credit.unspent -= part
    owed -= part
    days_left: Count? = credit.expires.map(last_day => time.days_between(today, last_day))
    spent.push(Portion { amount: part, days_left })
  }

  prove every day: Date {
    if day >= today {
      usable_on(day, @credits) == min(usable_on(day, was), usable_on(today, @credits))
    }
  }

  @credits.retain(credit => credit.unspent > 0)
  spent
}

spec fn Credit.is_gone(self, today: Date) -> Bool { @unspent == 0 or not @is_usable_on(today) }

// Whether a credit was spent only once all those before it were gone.
spec fn is_spent_in_order(was: [Credit], now: [Credit], today: Date) -> Bool {
  now.size == was.size and every at, credit in now {
    credit.expires == was[at].expires
      and credit.unspent <= was[at].unspent
      and (credit.unspent == was[at].unspent
        or every earlier in 0..at { now[earlier].is_gone(today) })
  }
}
