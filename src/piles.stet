// Remembers which cents were cash and which were credit, so that they can be undone the same way.
import ./money { Amount, Money }

// The note is whatever has to be remembered about a credit.
pub type Way<Note> = cash | credit(Note)
pub data Layer<Note> { way: Way<Note>, amount: Amount }

pub spec fn total<Note>(layers: [Layer<Note>]) -> Int { layers.sum(layer => layer.amount.units) }

pub spec fn total_of<Note: Equal>(way: Way<Note>, layers: [Layer<Note>]) -> Int {
  layers.sum(layer => if layer.way == way { layer.amount.units } else { 0 })
}

// Returns how many cents are credit, whatever its notes.
pub spec fn worth<Note: Equal>(layers: [Layer<Note>]) -> Int {
  claim result == total(layers) - total_of(:cash, layers)

  layers.sum(layer => if layer.way is :credit(_) { layer.amount.units } else { 0 })
}

pub fn cash_in<Note: Equal>(layers: [Layer<Note>]) -> Amount {
  claim result.units == total_of(:cash, layers)

  layers.sum(layer => if layer.way is :cash { layer.amount } else { 0 })
}

// The latest money is on top, which is the end of the list.
pub type Pile<Note> { pub readonly layers: List<Layer<Note>> }

pub fn Pile.new() -> Pile<Note> { Pile { layers: [] } }

// Returns this many cents from the top, or all that there are, the latest first.
pub spec fn Pile.top<Note: Plain + Equal>(self, cents: Int) -> [Layer<Note>] { top(@layers, cents) }

pub spec fn Pile.cash_within<Note: Plain + Equal>(self, cents: Int) -> Int {
  total_of(:cash, @top(cents))
}

spec fn top<Note: Plain + Equal>(layers: [Layer<Note>], cents: Int) -> [Layer<Note>] {
  decreases layers.size
  claim total(result) == min(max(cents, 0), total(layers))
  claim worth(result) <= worth(layers)
  claim every way: Way<Note> { total_of(way, result) <= total_of(way, layers) }

  last = layers.last() else return []
  if cents <= 0 { return [] }
  part = min(cents, last.amount.units)
  [Layer { ..last, amount: Money.units(part) }] + top(layers[..layers.size - 1], cents - part)
}

// Removes this much from the top, or all that there is. The latest comes first, which is the order
// in which it's undone.
pub fn Pile.take_top<Note: Plain + Equal>(edit self, amount: Amount) -> List<Layer<Note>> {
  claim result == (old self).top(amount.units)
  claim total(@layers) + total(result) == total(old @layers)
  claim every way: Way<Note> {
    total_of(way, @layers) + total_of(way, result) == total_of(way, old @layers)
  }

  // What lay below it is as it was.
  claim every cents: Int {
    if cents >= amount.units {
      (old self).cash_within(cents) == total_of(:cash, result) + @cash_within(cents - amount.units)
    }
  }

  var taken = List<Layer<Note>>(), rest: Amount = amount
  while rest > 0 {
    invariant taken + @top(rest.units) == (old self).top(amount.units)
    invariant total(taken) + rest.units == amount.units
    invariant total(@layers) + total(taken) == total(old @layers)
    invariant every way: Way<Note> {
      total_of(way, @layers) + total_of(way, taken) == total_of(way, old @layers)
    }

    invariant every cents: Int {
      if cents >= total(taken) {
        (old self).cash_within(cents) == total_of(:cash, taken) + @cash_within(cents - total(taken))
      }
    }

    last = @layers.pop() else break
    part = min(rest, last.amount)
    if part < last.amount { @layers.push(Layer { ..last, amount: last.amount - part }) }
    taken.push(Layer { ..last, amount: part })
    rest -= part
  }

  taken
}

// Puts each of these on top in turn.
pub fn Pile.add<Note: Plain + Equal>(edit self, added: [Layer<Note>]) {
  claim total(@layers) == total(old @layers) + total(added)
  claim every way: Way<Note> {
    total_of(way, @layers) == total_of(way, old @layers) + total_of(way, added)
  }

  claim @has_on_top(old self, added)

  for at, layer in added {
    invariant total(@layers) == total(old @layers) + total(added[..at])
    invariant every way: Way<Note> {
      total_of(way, @layers) == total_of(way, old @layers) + total_of(way, added[..at])
    }

    invariant @has_on_top(old self, added[..at])

    @push(layer)
  }
}

// Whether this pile is the other with those cents on top, however they're split into layers.
pub spec fn Pile.has_on_top<Note: Plain + Equal>(
  self,
  was: Pile<Note>,
  added: [Layer<Note>],
) -> Bool {
  every way: Way<Note>, cents: Int {
    if cents >= total(added) {
      total_of(way, @top(cents))
        == total_of(way, added) + total_of(way, was.top(cents - total(added)))
    }
  }
}

// Like layers are joined, or each correction that's undone would leave one more to walk through.
fn Pile.push<Note: Plain + Equal>(edit self, layer: Layer<Note>) {
  claim @has_on_top(old self, [layer])

  if edit @layers.last() is some(last) and last.way == layer.way {
    last.amount += layer.amount
  } else if layer.amount > 0 {
    @layers.push(layer)
  }
}

// Counting some cents more finds at most that much more cash.
pub proof fn cash_grows_slowly<Note: Plain + Equal>(layers: [Layer<Note>], fewer: Int, more: Int) {
  require fewer <= more
  decreases layers.size
  claim total_of(:cash, top(layers, more)) - total_of(:cash, top(layers, fewer)) <= more - fewer

  if layers.last() is some(last) {
    cash_grows_slowly(
      layers[..layers.size - 1],
      fewer - min(max(fewer, 0), last.amount.units),
      more - min(max(more, 0), last.amount.units),
    )
  }
}
