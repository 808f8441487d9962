// Credit that's outside a wallet, so that it has a number of days left instead of a last day.
import ./money { Amount }
import ./terms { Count }

pub data Portion {
  amount: Amount,
  days_left: Count?,  // It's 0 on the credit's last day, and none if it doesn't expire.
}

pub spec fn lasts(days_left: Count?, days: Int) -> Bool {
  not (days_left is some(left) and left < days)
}

pub spec fn worth(portions: [Portion]) -> Int { portions.sum(portion => portion.amount.units) }

// Returns how many cents have at least this many days left.
pub spec fn lasting(portions: [Portion], days: Int) -> Int {
  claim 0 <= result <= worth(portions)

  portions.sum(portion => if lasts(portion.days_left, days) { portion.amount.units } else { 0 })
}

// The same, among just this many cents at the end.
pub spec fn lasting_in_last(portions: [Portion], cents: Int, days: Int) -> Int {
  decreases portions.size
  claim if cents <= 0 { result == 0 }

  last = portions.last() else return 0
  part = min(max(cents, 0), last.amount.units)
  lasting_in_last(portions[..portions.size - 1], cents - part, days)
    + if lasts(last.days_left, days) { part } else { 0 }
}

// Removes this much from the end, and returns it in the same order.
pub fn take_last(edit portions: List<Portion>, amount: Amount) -> List<Portion> {
  proved require amount.units <= worth(portions)
  claim worth(result) == amount.units and worth(portions) == worth(old portions) - amount.units
  claim every days: Int {
    lasting(result, days) == lasting_in_last(old portions, amount.units, days)
  }

  claim every days: Int {
    lasting(result, days) + lasting(portions, days) == lasting(old portions, days)
  }

  var taken = List<Portion>(), rest: Amount = amount
  while rest > 0 {
    invariant worth(taken) + rest.units == amount.units
    invariant worth(portions) + worth(taken) == worth(old portions)
    invariant every days: Int {
      lasting(taken, days) + lasting_in_last(portions, rest.units, days)
        == lasting_in_last(old portions, amount.units, days)
    }

    invariant every days: Int {
      lasting(taken, days) + lasting(portions, days) == lasting(old portions, days)
    }

    last = portions.pop() else never
    part = min(rest, last.amount)
    if part < last.amount {
      portions.push(Portion { ..last, amount: last.amount - part })
    }

    taken.push(Portion { ..last, amount: part })
    rest -= part
  }

  taken.reverse()
  taken
}

pub proof fn appended_are_last(earlier: [Portion], added: [Portion], days: Int) {
  decreases added.size
  claim lasting_in_last(earlier + added, worth(added), days) == lasting(added, days)

  if added.size > 0 { appended_are_last(earlier, added[..added.size - 1], days) }
}
