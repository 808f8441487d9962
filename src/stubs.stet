// What a chain keeps of the credit that its overpayments issued, so that it can take it back.
import time { Date }
import ./money { Amount }

// Names one credit in a wallet. Each refund or overpayment is a batch, with a credit for each last
// day.
pub data Label { expires: Date?, batch: Int }

// The credit that expires first is spent first. Of two that expire together, the older is.
pub fn Label.is_before(self, other: Label) -> Bool {
  if @expires == other.expires { return @batch < other.batch }
  last_day = @expires else return false
  last_day < (other.expires else return true)
}

pub spec fn Label.has_expired(self, today: Date) -> Bool {
  @expires is some(last_day) and today > last_day
}

// A credit that was issued for several charges can have a stub for each.
pub data Stub { label: Label, amount: Amount }

pub spec fn face_value(stubs: [Stub]) -> Int { stubs.sum(stub => stub.amount.units) }

// Returns how many cents are for this credit.
pub spec fn share_of(stubs: [Stub], label: Label) -> Int {
  stubs.sum(stub => if stub.label == label { stub.amount.units } else { 0 })
}

// The same, among just this many cents at the end.
pub spec fn share_in_last(stubs: [Stub], cents: Int, label: Label) -> Int {
  decreases stubs.size
  claim 0 <= result <= share_of(stubs, label)
  claim if cents <= 0 { result == 0 }

  last = stubs.last() else return 0
  part = min(max(cents, 0), last.amount.units)
  share_in_last(stubs[..stubs.size - 1], cents - part, label)
    + if last.label == label { part } else { 0 }
}

// Removes this much from the end, or all that there is, and returns it with the last stub first.
pub fn tear_off(edit stubs: List<Stub>, amount: Amount) -> List<Stub> {
  claim face_value(result) == min(amount.units, face_value(old stubs))
  claim every label: Label {
    share_of(result, label) == share_in_last(old stubs, amount.units, label)
  }

  claim every label: Label { share_of(stubs, label) <= share_of(old stubs, label) }

  var torn = List<Stub>(), rest: Amount = amount
  while rest > 0 {
    invariant face_value(torn) + rest.units == amount.units
    invariant face_value(stubs) + face_value(torn) == face_value(old stubs)
    invariant every label: Label {
      share_of(torn, label) + share_in_last(stubs, rest.units, label)
        == share_in_last(old stubs, amount.units, label)
    }

    last = stubs.pop() else break
    part = min(rest, last.amount)
    if part < last.amount { stubs.push(Stub { ..last, amount: last.amount - part }) }
    torn.push(Stub { ..last, amount: part })
    rest -= part
  }

  torn
}

pub proof fn appended_are_last(earlier: [Stub], added: [Stub], label: Label) {
  decreases added.size
  claim share_in_last(earlier + added, face_value(added), label) == share_of(added, label)

  if added.size > 0 { appended_are_last(earlier, added[..added.size - 1], label) }
}
