// The credits that one agency has issued, which pay its later fees until they expire.
import time { Date }
import ./money { Amount, Money }
import ./terms { Name }

pub data Credit {
  agency: Name,
  hire: Name,  // the hire whose fee came back
  issued: Date,
  expires: Date?,  // the last day on which it can be used
  amount: Amount,
  unspent: Amount,
}

pub fn Credit.is_usable_on(self, day: Date) -> Bool {
  claim result == not (@expires is some(last_day) and day > last_day)

  day <= (@expires else return true)
}

pub spec fn unspent_at(agency: Name, credits: [Credit]) -> Int {
  credits.sum(credit => if credit.agency == agency { credit.unspent.units } else { 0 })
}

// The credits are in the order in which they'll be spent, and a used-up one is dropped.
pub type Wallet { pub readonly credits: List<Credit> }

pub fn Wallet.new() -> Wallet { Wallet { credits: [] } }

pub spec fn Wallet.total(self) -> Int { @credits.sum(credit => credit.unspent.units) }

pub spec fn Wallet.is_from(self, agency: Name) -> Bool {
  every credit in @credits { credit.agency == agency }
}

pub spec fn Wallet.usable_total(self, day: Date) -> Int {
  @credits.sum(credit => if credit.is_usable_on(day) { credit.unspent.units } else { 0 })
}

// The credit that expires first is spent first. Of two that expire together, the older is.
pub fn Wallet.add(edit self, take credit: Credit) {
  claim @total() == (old self).total() + (old credit).unspent.units

  at = @credits.partition_point(held => not expires_sooner(credit, held))
  @credits.insert(at, credit)
}

fn expires_sooner(credit: Credit, other: Credit) -> Bool {
  last_day = credit.expires else return false
  last_day < (other.expires else return true)
}

// Pays as much of a fee as the credits can, and returns how much that is.
pub fn Wallet.spend(edit self, today: Date, fee: Amount) -> Amount {
  claim result.units == min(fee.units, (old self).usable_total(today))

  // What's spent is gone, and all of it came from credits that hadn't expired.
  claim @total() == (old self).total() - result.units
  claim @usable_total(today) == (old self).usable_total(today) - result.units
  claim every agency: Name {
    if (old self).is_from(agency) { @is_from(agency) }
  }

  var owed = fee
  for edit credit in @credits {
    if not credit.is_usable_on(today) { continue }
    part = min(owed, credit.unspent)
    credit.unspent -= part
    owed -= part
  }

  @credits.retain(credit => credit.unspent > 0)
  fee - owed
}
