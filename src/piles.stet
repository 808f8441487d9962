// Remembers which cents were cash and which were credit, so that they can go back the same way.
import ./money { Amount }
import ./terms { Payout }

pub data Layer { way: Payout, amount: Amount }

// The latest money is on top. Anything below the bottom counts as credit.
pub type Pile { layers: List<Layer> }

pub fn Pile.new() -> Pile { Pile { layers: [] } }

pub spec fn Pile.total(self) -> Int { total_of(:cash, @layers) + total_of(:credit, @layers) }
pub spec fn Pile.total_as(self, way: Payout) -> Int { total_of(way, @layers) }
pub spec fn Pile.cash_within(self, cents: Int) -> Int { cash_within(@layers, cents) }

pub spec fn total_of(way: Payout, layers: [Layer]) -> Int {
  layers.sum(layer => if layer.way == way { layer.amount.units } else { 0 })
}

// Returns how many of this many cents, counted from the top, are cash.
spec fn cash_within(layers: [Layer], cents: Int) -> Int {
  decreases layers.size
  claim 0 <= result <= max(cents, 0)
  claim min(cents - total_of(:credit, layers), total_of(:cash, layers)) <= result
  claim result <= total_of(:cash, layers)

  top = layers.last() else return 0
  part = min(max(cents, 0), top.amount.units)
  cash_within(layers[..layers.size - 1], cents - part) + if top.way is :cash { part } else { 0 }
}

// Whether this pile is what lay below that many cents of the other.
pub spec fn Pile.is_rest_of(self, was: Pile, taken: Int) -> Bool {
  cash_taken = was.total_as(:cash) - @total_as(:cash)
  every cents: Int {
    if cents >= taken {
      was.cash_within(cents) == cash_taken + @cash_within(cents - taken)
    }
  }
}

// Counting some cents more finds at most that much more cash.
pub proof fn cash_grows_slowly(pile: Pile, fewer: Int, more: Int) {
  require fewer <= more
  claim pile.cash_within(more) - pile.cash_within(fewer) <= more - fewer

  grows_slowly(pile.layers, fewer, more)
}

proof fn grows_slowly(layers: [Layer], fewer: Int, more: Int) {
  require fewer <= more
  decreases layers.size
  claim cash_within(layers, more) - cash_within(layers, fewer) <= more - fewer

  if layers.last() is some(top) {
    grows_slowly(
      layers[..layers.size - 1],
      fewer - min(max(fewer, 0), top.amount.units),
      more - min(max(more, 0), top.amount.units),
    )
  }
}

pub fn Pile.cash_in_top(self, amount: Amount) -> Amount {
  claim result <= amount
  claim result.units == @cash_within(amount.units)

  var rest: Amount = amount, cash: Amount = 0
  for at, layer in reverse @layers {
    invariant cash.units + cash_within(@layers[..at], rest.units) == @cash_within(amount.units)

    if rest == 0 { break }
    part = min(rest, layer.amount)
    if layer.way is :cash { cash += part }
    rest -= part
  }

  cash
}

// Returns the layers that this many cents from the top are in, the latest first.
pub fn Pile.top(self, amount: Amount) -> List<Layer> {
  proved require amount.units <= @total()
  claim total_of(:cash, result) == @cash_within(amount.units)
  claim total_of(:credit, result) == amount.units - @cash_within(amount.units)

  var rest: Amount = amount, top = List<Layer>()
  for at, layer in reverse @layers {
    invariant total_of(:cash, top) + cash_within(@layers[..at], rest.units)
      == @cash_within(amount.units)
    invariant total_of(:cash, top) + total_of(:credit, top) + rest.units == amount.units
    invariant rest.units <= total_of(:cash, @layers[..at]) + total_of(:credit, @layers[..at])

    if rest == 0 { break }
    part = min(rest, layer.amount)
    top.push(Layer { ..layer, amount: part })
    rest -= part
  }

  top
}

// Moves this much cash and credit to the other pile, the latest first. A layer stays what it was as
// far as those amounts allow.
pub fn Pile.move_top(edit self, edit other: Pile, cash: Amount, credit: Amount) {
  claim other.cash_within(cash.units + credit.units) == cash.units
  claim other.total_as(:cash) == (old other).total_as(:cash) + cash.units
  claim other.total_as(:credit) == (old other).total_as(:credit) + credit.units
  claim @total() == max((old self).total() - cash.units - credit.units, 0)
  claim @total_as(:cash)
    == (old self).total_as(:cash) - (old self).cash_within(cash.units + credit.units)
  claim every way: Payout { @total_as(way) <= (old self).total_as(way) }

  // What lies below the moved money is as it was, in both piles.
  claim every below: Int {
    if below >= 0 {
      other.cash_within(cash.units + credit.units + below)
        == cash.units + (old other).cash_within(below)
    }
  }

  claim @is_rest_of(old self, cash.units + credit.units)

  var cash_left: Amount = cash, credit_left: Amount = credit
  while cash_left > 0 or credit_left > 0 {
    spec cash_moved = cash.units - cash_left.units
    spec credit_moved = credit.units - credit_left.units

    invariant 0 <= cash_left <= cash and 0 <= credit_left <= credit
    invariant other.cash_within(cash_moved + credit_moved) == cash_moved
    invariant other.total_as(:cash) == (old other).total_as(:cash) + cash_moved
    invariant other.total_as(:credit) == (old other).total_as(:credit) + credit_moved
    invariant @total() == max((old self).total() - cash_moved - credit_moved, 0)
    invariant @total_as(:cash) - @cash_within(cash_left.units + credit_left.units)
      == (old self).total_as(:cash) - (old self).cash_within(cash.units + credit.units)
    invariant every below: Int {
      if below >= 0 {
        other.cash_within(cash_moved + credit_moved + below)
          == cash_moved + (old other).cash_within(below)
      }
    }

    invariant @is_rest_of(old self, cash_moved + credit_moved)

    is_cash = credit_left == 0 or (cash_left > 0 and @layers.last()?.way == :cash)
    edit left = if is_cash { cash_left } else { credit_left }
    part = @pop(left)
    other.push(if is_cash { :cash } else { :credit }, part)
    left -= part
  }
}

// Removes the top layer, or just this much of it, and returns how much that was.
fn Pile.pop(edit self, most: Amount) -> Amount {
  claim @is_rest_of(old self, result.units)

  top = @layers.pop() else return most
  if top.amount > most { @layers.push(Layer { ..top, amount: top.amount - most }) }
  min(top.amount, most)
}

fn Pile.push(edit self, way: Payout, amount: Amount) {
  claim every cents: Int {
    if cents >= 0 {
      @cash_within(cents + amount.units)
        == (old self).cash_within(cents) + if way is :cash { amount.units } else { 0 }
    }
  }

  if edit @layers.last() is some(top) and top.way == way {
    top.amount += amount
  } else {
    @layers.push(Layer { way, amount })
  }
}
