// The credits that one agency has issued, which pay its later fees until they expire.
import time { Date }
import ./money { Amount, Money }
import ./portions { Portion, lasting, worth }
import ./stubs { Label, Stub, face_value, share_of }
import ./terms { Count, Name }

pub data Credit {
  agency: Name,
  hire: Name,  // the hire whose fee came back
  issued: Date,
  expires: Date?,  // the last day on which it can be used
  amount: Amount,
  unspent: Amount,
}

pub fn Credit.is_usable_on(self, day: Date) -> Bool {
  claim result == not (@expires is some(last_day) and day > last_day)

  day <= (@expires else return true)
}

fn Credit.days_after(self, day: Date) -> Count? {
  @expires.map(last_day => time.days_between(day, last_day))
}

pub spec fn unspent_at(agency: Name, credits: [Credit]) -> Int {
  credits.sum(credit => if credit.agency == agency { credit.unspent.units } else { 0 })
}

data Held { batch: Int, credit: Credit }

fn Held.label(self) -> Label { Label { expires: @credit.expires, batch: @batch } }

// The credits are in the order in which they'll be spent, and a used-up one is dropped.
pub type Wallet { held: List<Held> = [], latest_batch: Int = 0 }
  claim every at, each in @held {
    every earlier in 0..at { @held[earlier].label().is_before(each.label()) }
  }

pub fn Wallet.new() -> Wallet { Wallet {} }

pub fn Wallet.credits(self) -> List<Credit> { @held.map(each => each.credit) }

pub spec fn Wallet.total(self) -> Int { @held.sum(each => each.credit.unspent.units) }

pub spec fn Wallet.is_from(self, agency: Name) -> Bool {
  every each in @held { each.credit.agency == agency }
}

pub spec fn Wallet.unspent_in(self, label: Label) -> Int { unspent_in(label, @held) }

spec fn unspent_in(label: Label, held: [Held]) -> Int {
  held.sum(each => if each.label() == label { each.credit.unspent.units } else { 0 })
}

pub spec fn Wallet.usable_total(self, day: Date) -> Int { usable_on(day, @held) }
pub spec fn Wallet.expired_total(self, day: Date) -> Int { @total() - @usable_total(day) }

spec fn usable_on(day: Date, held: [Held]) -> Int {
  held.sum(each => if each.credit.is_usable_on(day) { each.credit.unspent.units } else { 0 })
}

// Returns where this credit is, or else where it belongs.
fn Wallet.place_of(self, label: Label) -> Int {
  @held.partition_point(each => each.label().is_before(label))
}

// Adds one credit for each last day, counting the portions' days from today. Returns their stubs
// in the portions' order, with one for each run that has the same last day.
pub fn Wallet.issue(
  edit self,
  portions: [Portion],
  agency: Name,
  hire: Name,
  today: Date,
) -> List<Stub> {
  claim @total() == (old self).total() + worth(portions)
  claim every day: Date {
    @usable_total(day)
      == (old self).usable_total(day) + lasting(portions, day.day_number() - today.day_number())
  }

  claim if (old self).is_from(agency) { @is_from(agency) }
  claim face_value(result) == worth(portions)
  claim every label: Label {
    @unspent_in(label) == (old self).unspent_in(label) + share_of(result, label)
  }

  @latest_batch += 1
  var stubs = List<Stub>()
  for at, portion in portions {
    invariant @total() == (old self).total() + worth(portions[..at])
    invariant every day: Date {
      @usable_total(day)
        == (old self).usable_total(day)
          + lasting(portions[..at], day.day_number() - today.day_number())
    }

    invariant face_value(stubs) == worth(portions[..at])
    invariant every label: Label {
      @unspent_in(label) == (old self).unspent_in(label) + share_of(stubs, label)
    }

    Portion { amount, days_left } = portion
    if amount == 0 { continue }

    // A credit that would last beyond the year 9999 doesn't expire on any date.
    expires = if days_left is some(days) { today.plus_days(days) } else { none }
    @add(Credit { agency, hire, issued: today, expires, amount, unspent: amount })
    label = Label { expires, batch: @latest_batch }
    if edit stubs.last() is some(last) and last.label == label {
      last.amount += amount
    } else {
      stubs.push(Stub { label, amount })
    }
  }

  stubs
}

// Adds to the latest batch.
fn Wallet.add(edit self, take credit: Credit) {
  claim @total() == (old self).total() + (old credit).unspent.units
  claim every day: Date {
    added = if (old credit).is_usable_on(day) { (old credit).unspent.units } else { 0 }
    @usable_total(day) == (old self).usable_total(day) + added
  }

  claim every other: Label {
    is_own = other == Label { expires: (old credit).expires, batch: @latest_batch }
    @unspent_in(other)
      == (old self).unspent_in(other) + if is_own { (old credit).unspent.units } else { 0 }
  }

  label = Label { expires: credit.expires, batch: @latest_batch }
  at = @place_of(label)
  if edit @held.get(at) is some(found) and found.label() == label {
    found.credit.amount += credit.amount
    found.credit.unspent += credit.unspent
  } else {
    @held.insert(at, Held { batch: @latest_batch, credit })
  }
}

spec fn Wallet.covers(self, stubs: [Stub]) -> Bool {
  every label: Label { share_of(stubs, label) <= @unspent_in(label) }
}

pub spec fn Wallet.has_none_of(self, stubs: [Stub]) -> Bool {
  every label: Label { share_of(stubs, label) == 0 or @unspent_in(label) == 0 }
}

// Pays as much of a fee as it can, first by taking back the stubs' credits. Returns what was spent.
pub fn Wallet.pay(edit self, today: Date, fee: Amount, stubs: [Stub]) -> List<Portion> {
  proved require face_value(stubs) <= fee.units
  claim worth(result) == fee.units or (worth(result) < fee.units and @usable_total(today) == 0)
  claim @total() == (old self).total() - worth(result)
  claim every agency: Name {
    if (old self).is_from(agency) { @is_from(agency) }
  }

  claim every label: Label {
    left = max((old self).unspent_in(label) - share_of(stubs, label), 0)
    if label.has_expired(today) { @unspent_in(label) == left } else { @unspent_in(label) <= left }
  }

  claim if face_value(stubs) == fee.units and (old self).covers(stubs) {
    worth(result) == fee.units and every label: Label {
      @unspent_in(label) == (old self).unspent_in(label) - share_of(stubs, label)
    }
  }

  claim if (old self).has_none_of(stubs) {
    @expired_total(today) == (old self).expired_total(today) and every day: Date {
      days = day.day_number() - today.day_number()
      if days >= 0 {
        lasting(result, days) == (old self).usable_total(day) - @usable_total(day)
      }
    }
  }

  taken_back = @take_back(stubs)
  taken_back + @spend(today, fee - taken_back.sum(portion => portion.amount))
}

// Spends the stubs' own credits as far as they're unspent, even those that have expired. Returns
// what was spent, in that order, with the days that it was issued for.
fn Wallet.take_back(edit self, stubs: [Stub]) -> List<Portion> {
  claim worth(result) <= face_value(stubs)
  claim @total() == (old self).total() - worth(result)
  claim every agency: Name {
    if (old self).is_from(agency) { @is_from(agency) }
  }

  claim every label: Label {
    @unspent_in(label) == max((old self).unspent_in(label) - share_of(stubs, label), 0)
  }

  claim if (old self).covers(stubs) { worth(result) == face_value(stubs) }
  claim if (old self).has_none_of(stubs) { worth(result) == 0 }
  claim every day: Date {
    0 <= (old self).usable_total(day) - @usable_total(day) <= worth(result)
  }

  var taken = List<Portion>()
  for at, stub in stubs {
    invariant worth(taken) <= face_value(stubs[..at])
    invariant @total() == (old self).total() - worth(taken)
    invariant every label: Label {
      @unspent_in(label) == max((old self).unspent_in(label) - share_of(stubs[..at], label), 0)
    }

    invariant if (old self).covers(stubs) { worth(taken) == face_value(stubs[..at]) }
    invariant every day: Date {
      0 <= (old self).usable_total(day) - @usable_total(day) <= worth(taken)
    }

    prove share_of(stubs[..at], stub.label) + stub.amount.units <= share_of(stubs, stub.label)
    if @redeem(stub) is some(portion) { taken.push(portion) }
  }

  if not taken.is_empty() { @held.retain(each => each.credit.unspent > 0) }
  taken
}

// Takes back one stub's credit, and leaves it in place even if it's used up.
fn Wallet.redeem(edit self, stub: Stub) -> Portion? {
  spec cents = min(stub.amount.units, (old self).unspent_in(stub.label))

  claim (result?.amount.units else 0) == cents and @total() == (old self).total() - cents
  claim every label: Label {
    @unspent_in(label) == (old self).unspent_in(label) - if label == stub.label { cents } else { 0 }
  }

  claim every day: Date {
    0 <= (old self).usable_total(day) - @usable_total(day) <= cents
  }

  edit found = try @held.get(@place_of(stub.label))
  if found.label() != stub.label { return none }
  amount = min(stub.amount, found.credit.unspent)
  found.credit.unspent -= amount
  Portion { amount, days_left: found.credit.days_after(found.credit.issued) }
}

// Pays as much of a fee as the credits can, and returns what was spent, in that order.
fn Wallet.spend(edit self, today: Date, fee: Amount) -> List<Portion> {
  claim worth(result) == min(fee.units, (old self).usable_total(today))

  // What's spent is gone, and all of it came from credits that hadn't expired.
  claim @total() == (old self).total() - worth(result)
  claim @usable_total(today) == (old self).usable_total(today) - worth(result)
  claim every agency: Name {
    if (old self).is_from(agency) { @is_from(agency) }
  }

  claim every label: Label {
    0
      <= (old self).unspent_in(label) - @unspent_in(label)
      <= if label.has_expired(today) { 0 } else { worth(result) }
  }

  // The soonest to expire are spent first, which leaves as much as there can be on each later day.
  claim every day: Date {
    if day >= today {
      @usable_total(day) == min((old self).usable_total(day), @usable_total(today))
    }
  }

  // Each portion has the days that its credit had left.
  claim every day: Date {
    days = day.day_number() - today.day_number()
    if days >= 0 {
      lasting(result, days) == (old self).usable_total(day) - @usable_total(day)
    }
  }

  var owed = fee, spent = List<Portion>()
  spec was = @held
  for at, edit each in @held {
    invariant worth(spent) == fee.units - owed.units
    invariant every label: Label {
      0
        <= unspent_in(label, was) - unspent_in(label, @held)
        <= if label.has_expired(today) { 0 } else { worth(spent) }
    }

    invariant is_spent_in_order(was, @held, today)
    invariant owed == 0 or every earlier in 0..at { @held[earlier].credit.is_gone(today) }
    invariant every day: Date {
      days = day.day_number() - today.day_number()
      if days >= 0 {
        lasting(spent, days) == usable_on(day, was) - usable_on(day, @held)
      }
    }

    edit credit = each.credit
    if owed == 0 or not credit.is_usable_on(today) { continue }
    part = min(owed, credit.unspent)
    credit.unspent -= part
    owed -= part
    spent.push(Portion { amount: part, days_left: credit.days_after(today) })
  }

  prove every day: Date {
    if day >= today {
      usable_on(day, @held) == min(usable_on(day, was), usable_on(today, @held))
    }
  }

  @held.retain(each => each.credit.unspent > 0)
  spent
}

spec fn Credit.is_gone(self, today: Date) -> Bool { @unspent == 0 or not @is_usable_on(today) }

// Whether a credit was spent only once all those before it were gone.
spec fn is_spent_in_order(was: [Held], now: [Held], today: Date) -> Bool {
  now.size == was.size and every at, each in now {
    each.label() == was[at].label()
      and each.credit.unspent <= was[at].credit.unspent
      and (each.credit.unspent == was[at].credit.unspent
        or every earlier in 0..at { now[earlier].credit.is_gone(today) })
  }
}
