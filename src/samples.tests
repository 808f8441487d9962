// Values that several modules' tests share.
import time { Date }
import ./terms { Terms }

// Numbers the days of 2027, so that day 1 is January 1.
pub fn day(number: Int) -> Date {
  Date { year: 2026, month: 12, day: 31 }.plus_days(number) else panic("the day is out of range")
}

pub fn standard() -> Terms {
  Terms { id: "standard", agency: "Acme", fee_percent: 20, guarantee_days: 90, claim_days: 14 }
}
