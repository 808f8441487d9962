// The credits that one agency has issued, which pay its later fees until they expire.
import time { Date }
import ./money { Amount, Money }
import ./piles { total, total_of, worth }
import ./portions { DaysLeft, Portion, lasting }
import ./stubs { Label, Stub, share_of }
import ./terms { Name }

pub data Credit {
  agency: Name,
  hire: Name,  // the hire whose fee came back
  issued: Date,
  expires: Date?,  // the last day on which it can be used
  amount: Amount,
  unspent: Amount,
}

pub fn Credit.is_usable_on(self, day: Date) -> Bool {
  claim result == not (@expires is some(last_day) and day > last_day)

  day <= (@expires else return true)
}

fn Credit.days_after(self, day: Date) -> DaysLeft {
  @expires.map(last_day => time.days_between(day, last_day))
}

pub spec fn unspent_at(agency: Name, credits: [Credit]) -> Int {
  credits.sum(credit => if credit.agency == agency { credit.unspent.units } else { 0 })
}

data Held { batch: Int, credit: Credit }

fn Held.label(self) -> Label { Label { expires: @credit.expires, batch: @batch } }

// The credits are in the order in which they'll be spent, and a used-up one is dropped.
pub type Wallet { held: List<Held> = [], latest_batch: Int = 0 }
  claim every at, each in @held {
    every earlier in 0..at { @held[earlier].label().is_before(each.label()) }
  }

pub fn Wallet.new() -> Wallet { Wallet {} }

pub fn Wallet.credits(self) -> List<Credit> { @held.map(each => each.credit) }

pub spec fn Wallet.total(self) -> Int { @held.sum(each => each.credit.unspent.units) }

pub spec fn Wallet.is_from(self, agency: Name) -> Bool {
  every each in @held { each.credit.agency == agency }
}

pub spec fn Wallet.unspent_in(self, label: Label) -> Int { unspent_in(label, @held) }

spec fn unspent_in(label: Label, held: [Held]) -> Int {
  held.sum(each => if each.label() == label { each.credit.unspent.units } else { 0 })
}

pub spec fn Wallet.usable_total(self, day: Date) -> Int { usable_on(day, @held) }
pub spec fn Wallet.expired_total(self, day: Date) -> Int { @total() - @usable_total(day) }

spec fn usable_on(day: Date, held: [Held]) -> Int {
  held.sum(each => if each.credit.is_usable_on(day) { each.credit.unspent.units } else { 0 })
}

// Returns where this credit is, or else where it belongs.
fn Wallet.place_of(self, label: Label) -> Int {
  @held.partition_point(each => each.label().is_before(label))
}

// Adds one credit for each last day, counting the portions' days from today. Returns the portions
// as stubs, in the same order. Any cash among them is only passed on.
pub fn Wallet.issue(
  edit self,
  portions: [Portion],
  agency: Name,
  hire: Name,
  today: Date,
) -> List<Stub> {
  claim @total() == (old self).total() + worth(portions)
  claim every day: Date {
    @usable_total(day)
      == (old self).usable_total(day) + lasting(portions, day.day_number() - today.day_number())
  }

  claim if (old self).is_from(agency) { @is_from(agency) }
  claim total(result) == total(portions) and total_of(:cash, result) == total_of(:cash, portions)
  claim every label: Label {
    @unspent_in(label) == (old self).unspent_in(label) + share_of(result, label)
  }

  @latest_batch += 1
  var stubs = List<Stub>()

  // An overpayment's portions are the latest spent first, so they mostly run against the wallet's
  // order. Adding them from the other end saves moving each credit along for the next.
  for at, portion in reverse portions {
    invariant @total() == (old self).total() + worth(portions[at..])
    invariant every day: Date {
      @usable_total(day)
        == (old self).usable_total(day)
          + lasting(portions[at..], day.day_number() - today.day_number())
    }

    invariant total(stubs) == total(portions[at..])
    invariant total_of(:cash, stubs) == total_of(:cash, portions[at..])
    invariant every label: Label {
      @unspent_in(label) == (old self).unspent_in(label) + share_of(stubs, label)
    }

    Portion { way, amount } = portion
    if amount == 0 { continue }
    :credit(days_left) = way else {
      stubs.push(Stub { way: :cash, amount })
      continue
    }

    // A credit that would last beyond the year 9999 doesn't expire on any date.
    expires = if days_left is some(days) { today.plus_days(days) } else { none }
    @add(Credit { agency, hire, issued: today, expires, amount, unspent: amount })
    stubs.push(Stub { way: :credit(Label { expires, batch: @latest_batch }), amount })
  }

  stubs.reverse()
  stubs
}

// Adds to the latest batch.
fn Wallet.add(edit self, take credit: Credit) {
  claim @total() == (old self).total() + (old credit).unspent.units
  claim every day: Date {
    added = if (old credit).is_usable_on(day) { (old credit).unspent.units } else { 0 }
    @usable_total(day) == (old self).usable_total(day) + added
  }

  claim every other: Label {
    is_own = other == Label { expires: (old credit).expires, batch: @latest_batch }
    @unspent_in(other)
      == (old self).unspent_in(other) + if is_own { (old credit).unspent.units } else { 0 }
  }

  label = Label { expires: credit.expires, batch: @latest_batch }
  at = @place_of(label)
  if edit @held.get(at) is some(found) and found.label() == label {
    found.credit.amount += credit.amount
    found.credit.unspent += credit.unspent
  } else {
    @held.insert(at, Held { batch: @latest_batch, credit })
  }
}

pub spec fn Wallet.covers(self, stubs: [Stub]) -> Bool {
  every label: Label { share_of(stubs, label) <= @unspent_in(label) }
}

pub spec fn Wallet.has_none_of(self, stubs: [Stub]) -> Bool {
  every label: Label { share_of(stubs, label) == 0 or @unspent_in(label) == 0 }
}

// Pays as much of a fee as it can, first by taking back the stubs' credits. Returns what was spent.
pub fn Wallet.pay(edit self, today: Date, fee: Amount, stubs: [Stub]) -> List<Portion> {
  proved require worth(stubs) <= fee.units
  claim total_of(:cash, result) == 0
  claim worth(result) == fee.units or (worth(result) < fee.units and @usable_total(today) == 0)
  claim @total() == (old self).total() - worth(result)
  claim every agency: Name {
    if (old self).is_from(agency) { @is_from(agency) }
  }

  claim every label: Label {
    left = max((old self).unspent_in(label) - share_of(stubs, label), 0)
    if label.has_expired(today) { @unspent_in(label) == left } else { @unspent_in(label) <= left }
  }

  claim if worth(stubs) == fee.units and (old self).covers(stubs) {
    worth(result) == fee.units and every label: Label {
      @unspent_in(label) == (old self).unspent_in(label) - share_of(stubs, label)
    }
  }

  claim if (old self).has_none_of(stubs) {
    @expired_total(today) == (old self).expired_total(today) and every day: Date {
      days = day.day_number() - today.day_number()
      if days >= 0 {
        lasting(result, days) == (old self).usable_total(day) - @usable_total(day)
      }
    }
  }

  taken_back = @take_back(stubs)
  taken_back + @spend(today, fee - taken_back.sum(portion => portion.amount))
}

// Spends the stubs' own credits as far as they're unspent, even those that have expired. Returns
// what was spent, in that order, with the days that it was issued for.
fn Wallet.take_back(edit self, stubs: [Stub]) -> List<Portion> {
  claim total_of(:cash, result) == 0 and worth(result) <= worth(stubs)
  claim @total() == (old self).total() - worth(result)
  claim every agency: Name {
    if (old self).is_from(agency) { @is_from(agency) }
  }

  claim every label: Label {
    @unspent_in(label) == max((old self).unspent_in(label) - share_of(stubs, label), 0)
  }

  claim if (old self).covers(stubs) { worth(result) == worth(stubs) }
  claim if (old self).has_none_of(stubs) { worth(result) == 0 }
  claim every day: Date {
    0 <= (old self).usable_total(day) - @usable_total(day) <= worth(result)
  }

  var taken = List<Portion>()
  for at, stub in stubs {
    invariant total_of(:cash, taken) == 0 and worth(taken) <= worth(stubs[..at])
    invariant @total() == (old self).total() - worth(taken)
    invariant every label: Label {
      @unspent_in(label) == max((old self).unspent_in(label) - share_of(stubs[..at], label), 0)
    }

    invariant if (old self).covers(stubs) { worth(taken) == worth(stubs[..at]) }
    invariant every day: Date {
      0 <= (old self).usable_total(day) - @usable_total(day) <= worth(taken)
    }

    :credit(label) = stub.way else continue
    prove share_of(stubs[..at], label) + stub.amount.units <= share_of(stubs, label)
    if @redeem(label, stub.amount) is some(portion) { taken.push(portion) }
  }

  if not taken.is_empty() { @held.retain(each => each.credit.unspent > 0) }
  taken
}

// Takes back up to this much of one credit, and leaves it in place even if it's used up.
fn Wallet.redeem(edit self, label: Label, most: Amount) -> Portion? {
  spec cents = min(most.units, (old self).unspent_in(label))

  claim (result?.amount.units else 0) == cents and @total() == (old self).total() - cents
  claim result?.way != :cash
  claim every other: Label {
    @unspent_in(other) == (old self).unspent_in(other) - if other == label { cents } else { 0 }
  }

  claim every day: Date {
    0 <= (old self).usable_total(day) - @usable_total(day) <= cents
  }

  edit found = try @held.get(@place_of(label))
  if found.label() != label { return none }
  amount = min(most, found.credit.unspent)
  found.credit.unspent -= amount
  Portion { way: :credit(found.credit.days_after(found.credit.issued)), amount }
}

// Pays as much of a fee as the credits can, and returns what was spent, in that order.
fn Wallet.spend(edit self, today: Date, fee: Amount) -> List<Portion> {
  claim total_of(:cash, result) == 0
  claim worth(result) == min(fee.units, (old self).usable_total(today))

  // What's spent is gone, and all of it came from credits that hadn't expired.
  claim @total() == (old self).total() - worth(result)
  claim @usable_total(today) == (old self).usable_total(today) - worth(result)
  claim every agency: Name {
    if (old self).is_from(agency) { @is_from(agency) }
  }

  claim every label: Label {
    0
      <= (old self).unspent_in(label) - @unspent_in(label)
      <= if label.has_expired(today) { 0 } else { worth(result) }
  }

  // The soonest to expire are spent first, which leaves as much as there can be on each later day.
  claim every day: Date {
    if day >= today {
      @usable_total(day) == min((old self).usable_total(day), @usable_total(today))
    }
  }

  // Each portion has the days that its credit had left.
  claim every day: Date {
    days = day.day_number() - today.day_number()
    if days >= 0 {
      lasting(result, days) == (old self).usable_total(day) - @usable_total(day)
    }
  }

  var owed = fee, spent = List<Portion>()
  spec was = @held
  for at, edit each in @held {
    invariant total_of(:cash, spent) == 0 and worth(spent) == fee.units - owed.units
    invariant every label: Label {
      0
        <= unspent_in(label, was) - unspent_in(label, @held)
        <= if label.has_expired(today) { 0 } else { worth(spent) }
    }

    invariant is_spent_in_order(was, @held, today)
    invariant owed == 0 or every earlier in 0..at { @held[earlier].credit.is_gone(today) }
    invariant every day: Date {
      days = day.day_number() - today.day_number()
      if days >= 0 {
        lasting(spent, days) == usable_on(day, was) - usable_on(day, @held)
      }
    }

    edit credit = each.credit
    if owed == 0 or not credit.is_usable_on(today) { continue }
    part = min(owed, credit.unspent)
    credit.unspent -= part
    owed -= part
    spent.push(Portion { way: :credit(credit.days_after(today)), amount: part })
  }

  prove every day: Date {
    if day >= today {
      usable_on(day, @held) == min(usable_on(day, was), usable_on(today, @held))
    }
  }

  @held.retain(each => each.credit.unspent > 0)
  spent
}

spec fn Credit.is_gone(self, today: Date) -> Bool { @unspent == 0 or not @is_usable_on(today) }

// Whether a credit was spent only once all those before it were gone.
spec fn is_spent_in_order(was: [Held], now: [Held], today: Date) -> Bool {
  now.size == was.size and every at, each in now {
    each.label() == was[at].label()
      and each.credit.unspent <= was[at].credit.unspent
      and (each.credit.unspent == was[at].credit.unspent
        or every earlier in 0..at { now[earlier].credit.is_gone(today) })
  }
}
