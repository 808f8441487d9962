// What a chain keeps of the credit that its overpayments issued, so that it can take it back.
import time { Date }
import ./piles { Layer, total_of }

// Names one credit in a wallet. Each refund or overpayment is a batch, with a credit for each last
// day.
pub data Label { expires: Date?, batch: Int }

// The credit that expires first is spent first. Of two that expire together, the older is.
pub fn Label.is_before(self, other: Label) -> Bool {
  if @expires == other.expires { return @batch < other.batch }
  last_day = @expires else return false
  last_day < (other.expires else return true)
}

pub spec fn Label.has_expired(self, today: Date) -> Bool {
  @expires is some(last_day) and today > last_day
}

// A layer of an overpayment. A credit that undid several charges can have a stub for each.
pub type Stub = Layer<Label>

// Returns how many cents are for this credit.
pub spec fn share_of(stubs: [Stub], label: Label) -> Int { total_of(:credit(label), stubs) }
