// The credits that one agency has issued, which pay its later fees until they expire.
import time { Date }
import ./money { Amount, Money }
import ./terms { Name }

pub data Credit {
  agency: Name,
  hire: Name,  // the hire whose fee came back
  issued: Date,
  expires: Date?,  // the last day on which it can be used
  amount: Amount,
  unspent: Amount,
}

pub fn Credit.is_usable_on(self, day: Date) -> Bool {
  claim result == not (@expires is some(last_day) and day > last_day)

  day <= (@expires else return true)
}

pub spec fn unspent_at(agency: Name, credits: [Credit]) -> Int {
  credits.sum(credit => if credit.agency == agency { credit.unspent.units } else { 0 })
}

// The credits are in the order in which they'll be spent, and a used-up one is dropped.
pub type Wallet { pub readonly credits: List<Credit> }
  claim is_by_expiry(@credits)

spec fn is_by_expiry(credits: [Credit]) -> Bool {
  every at, credit in credits {
    every earlier in 0..at { not expires_sooner(credit, credits[earlier]) }
  }
}

pub fn Wallet.new() -> Wallet { Wallet { credits: [] } }

pub spec fn Wallet.total(self) -> Int { @credits.sum(credit => credit.unspent.units) }

pub spec fn Wallet.is_from(self, agency: Name) -> Bool {
  every credit in @credits { credit.agency == agency }
}

pub spec fn Wallet.usable_total(self, day: Date) -> Int { usable_on(day, @credits) }
pub spec fn Wallet.expired_total(self, day: Date) -> Int { @total() - @usable_total(day) }

spec fn usable_on(day: Date, credits: [Credit]) -> Int {
  credits.sum(credit => if credit.is_usable_on(day) { credit.unspent.units } else { 0 })
}

// The credit that expires first is spent first. Of two that expire together, the older is.
pub fn Wallet.add(edit self, take credit: Credit) {
  claim @total() == (old self).total() + (old credit).unspent.units
  claim every day: Date {
    added = if (old credit).is_usable_on(day) { (old credit).unspent.units } else { 0 }
    @usable_total(day) == (old self).usable_total(day) + added
  }

  at = @credits.partition_point(held => not expires_sooner(credit, held))
  @credits.insert(at, credit)
}

fn expires_sooner(credit: Credit, other: Credit) -> Bool {
  last_day = credit.expires else return false
  last_day < (other.expires else return true)
}

// Pays as much of a fee as the credits can, and returns how much that is.
pub fn Wallet.spend(edit self, today: Date, fee: Amount) -> Amount {
  claim result.units == min(fee.units, (old self).usable_total(today))

  // What's spent is gone, and all of it came from credits that hadn't expired.
  claim @total() == (old self).total() - result.units
  claim @usable_total(today) == (old self).usable_total(today) - result.units
  claim every agency: Name {
    if (old self).is_from(agency) { @is_from(agency) }
  }

  // The soonest to expire are spent first, which leaves as much as there can be on each later day.
  claim every day: Date {
    if day >= today {
      @usable_total(day) == min((old self).usable_total(day), @usable_total(today))
    }
  }

  var owed = fee
  spec was = @credits
  for at, edit credit in @credits {
    invariant is_spent_in_order(was, @credits, today)
    invariant owed == 0 or every earlier in 0..at { @credits[earlier].is_gone(today) }

    if not credit.is_usable_on(today) { continue }
    part = min(owed, credit.unspent)
    credit.unspent -= part
    owed -= part
  }

  prove every day: Date {
    if day >= today {
      usable_on(day, @credits) == min(usable_on(day, was), usable_on(today, @credits))
    }
  }

  @credits.retain(credit => credit.unspent > 0)
  fee - owed
}

spec fn Credit.is_gone(self, today: Date) -> Bool { @unspent == 0 or not @is_usable_on(today) }

// Whether a credit was spent only once all those before it were gone.
spec fn is_spent_in_order(was: [Credit], now: [Credit], today: Date) -> Bool {
  now.size == was.size and every at, credit in now {
    credit.expires == was[at].expires
      and credit.unspent <= was[at].unspent
      and (credit.unspent == was[at].unspent
        or every earlier in 0..at { now[earlier].is_gone(today) })
  }
}
