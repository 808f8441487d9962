// The layers of a charge. Its credit is outside any wallet, so it has a number of days left instead
// of a last day.
import ./money { Amount }
import ./piles { Layer, Way, total, total_of, worth }
import ./stubs { Stub }
import ./terms { Count }

// It's 0 on a credit's last day, and none if the credit doesn't expire.
pub type DaysLeft = Count?
pub type Portion = Layer<DaysLeft>

pub spec fn lasts(days_left: DaysLeft, days: Int) -> Bool {
  not (days_left is some(left) and left < days)
}

// Returns how many cents are credit with at least this many days left.
pub spec fn lasting(portions: [Portion], days: Int) -> Int {
  claim 0 <= result <= worth(portions)

  portions.sum(portion => if portion.way is :credit(left) and lasts(left, days) {
    portion.amount.units
  } else {
    0
  })
}

// Returns the funds in their own order, with more cash among them wherever the overpayments that
// they undo were cash. So the charges that those had undone are put back in their old order.
pub fn in_place_of(undone: [Stub], take funds: List<Portion>) -> List<Portion> {
  proved require worth(undone) <= total(funds)
  claim total(result) == total(old funds) + total_of(:cash, undone)
  claim every way: Way<DaysLeft> {
    total_of(way, result)
      == total_of(way, old funds) + if way is :cash { total_of(:cash, undone) } else { 0 }
  }

  // Most charges undo no cash, and then the funds needn't be split or copied.
  if undone.all(stub => stub.way is :credit(_)) { return funds }
  var placed = List<Portion>(), next = 0
  for at, stub in undone {
    invariant total(placed) + total(funds[next..])
      == total(old funds) + total_of(:cash, undone[..at])
    invariant every way: Way<DaysLeft> {
      total_of(way, placed) + total_of(way, funds[next..])
        == total_of(way, old funds) + if way is :cash { total_of(:cash, undone[..at]) } else { 0 }
    }

    if stub.way is :cash {
      placed.push(Portion { way: :cash, amount: stub.amount })
      continue
    }

    var rest: Amount = stub.amount
    while rest > 0 {
      invariant total(placed) + total(funds[next..])
        == total(old funds) + total_of(:cash, undone[..at])
      invariant every way: Way<DaysLeft> {
        total_of(way, placed) + total_of(way, funds[next..])
          == total_of(way, old funds) + if way is :cash { total_of(:cash, undone[..at]) } else { 0 }
      }

      edit fund = funds[next]
      part = min(rest, fund.amount)
      placed.push(Portion { ..fund, amount: part })
      fund.amount -= part
      rest -= part
      if fund.amount == 0 { next += 1 }
    }
  }

  placed.extend(funds[next..])
  placed
}

// Keeps this much of the cash, counting from the first, and puts a new credit in place of the rest.
pub fn limit_cash(portions: [Portion], cash: Amount, new_days: DaysLeft) -> List<Portion> {
  spec new = total_of(:cash, portions) - cash.units

  proved require new >= 0
  claim total(result) == total(portions) and total_of(:cash, result) == cash.units
  claim every days: Int {
    lasting(result, days) == lasting(portions, days) + if lasts(new_days, days) { new } else { 0 }
  }

  var limited = List<Portion>(), cash_left: Amount = cash
  for at, portion in portions {
    spec new_so_far = total_of(:cash, portions[..at]) - total_of(:cash, limited)

    invariant cash_left.units == max(cash.units - total_of(:cash, portions[..at]), 0)
    invariant total(limited) == total(portions[..at])
    invariant total_of(:cash, limited) + cash_left.units == cash.units
    invariant every days: Int {
      lasting(limited, days)
        == lasting(portions[..at], days) + if lasts(new_days, days) { new_so_far } else { 0 }
    }

    if portion.way is :credit(_) {
      limited.push(portion)
      continue
    }

    kept = min(cash_left, portion.amount)
    cash_left -= kept
    limited.push(Portion { way: :cash, amount: kept })
    if kept < portion.amount {
      limited.push(Portion { way: :credit(new_days), amount: portion.amount - kept })
    }
  }

  limited
}

// How long credit lasts doesn't depend on its order, or on how it's split into portions.
pub proof fn same_credit_lasts_as_long(these: [Portion], those: [Portion], days: Int) {
  require every left: DaysLeft {
    total_of(:credit(left), these) == total_of(:credit(left), those)
  }

  decreases these.size + those.size
  claim lasting(these, days) == lasting(those, days)

  if (these + those).first() is some(first) {
    leave_out(first.way, these, days)
    leave_out(first.way, those, days)
    same_credit_lasts_as_long(without(first.way, these), without(first.way, those), days)
  }
}

spec fn without(way: Way<DaysLeft>, portions: [Portion]) -> [Portion] {
  portions.filter(portion => portion.way != way)
}

proof fn leave_out(way: Way<DaysLeft>, portions: [Portion], days: Int) {
  spec rest = without(way, portions)

  claim every other: Way<DaysLeft> {
    total_of(other, rest) == if other == way { 0 } else { total_of(other, portions) }
  }

  claim lasting(portions, days) - lasting(rest, days)
    == if way is :credit(left) and lasts(left, days) { total_of(way, portions) } else { 0 }
}
