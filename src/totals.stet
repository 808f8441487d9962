// A sum of amounts. Each amount may be as large as a Money can hold, so their sum needs more room.
import json { RawJson }
import ./money { Amount, Money }

pub data Total { cents: i128 = 0 } where cents >= 0

pub fn Total.add(edit self, amount: Amount) { @cents += amount.units }

pub Total is Shown {
  fn text(self) -> Text { "{@cents / 100}.{Int(@cents % 100).zero_pad(2)}" }
}

// In JSON it's a number with two decimal places, just as an amount is.
pub Total is StandIn {
  fn stand_in(self) -> RawJson { RawJson.read_json("{self}") else panic("a number is JSON") }

  rejection = "must be an amount"

  fn from_stand_in(take number: RawJson) -> Total? {
    (whole, fraction) = number.text().cut('.')
    if whole.starts_with("-") { return none }
    units = i128.parse(whole) catch _ { return none }
    cents = (try Money.read("0.{fraction else "0"}")).units
    Total { cents: try (try units.checked_mul(100)).checked_add(cents) }
  }
}

test "a total is written and read as a number, even beyond the largest amount" {
  var total = Total {}
  expect json.encode([total]) == "[0.00]"
  for _ in 0..2 { total.add(Money.units(Int.max_value())) }
  expect json.encode([total]) == "[184467440737095516.14]"
  expect json.decode<List<Total>>("[184467440737095516.14, 7, 0.5]")
    == [total, Total { cents: 700 }, Total { cents: 50 }]
  expect json.try_decode<List<Total>>(each("[-0.5]", "[1.005]", `["1"]`, "[null]")) is none
}
