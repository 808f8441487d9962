#!/bin/sh
# Adds the library to another project, as a user would, and calls it from there.
set -eu

library=$(cd "$(dirname "$0")/.." && pwd)
stet new caller tool empty > /dev/null
cd caller
stet add "$library" team/guarantees

cat > src/main.stet <<'STET'
import team/guarantees { History, Report }
import time { Date }

const source = """
  \{"terms": [\{"id": "t", "agency": "Acme", "fee_percent": 20, "guarantee_days": 90, "claim_days": 14}],
   "events": [
    \{"date": "2027-01-04", "hire": "ann", "type": "offer", "terms": "t", "salary": 100000,
     "planned_start": "2027-01-18"},
    \{"date": "2027-01-18", "hire": "ann", "type": "start"}]}
  """

fn main() {
  today = Date { year: 2027, month: 2, day: 1 }
  var history = History.from_json(source)
  left = guarantees.Departure { reason: :resigned }
  history.events.push(guarantees.Event { date: today, hire: "ann", fact: :departure(left) })

  reviewed: Report = guarantees.review(history, today)
  for deadline in reviewed.deadlines {
    Console.print("{deadline.date} {deadline.hire} {deadline.kind.name}")
  }
}
STET

stet build src/main.stet --dev -o caller
printed=$(./caller)
[ "$printed" = "2027-02-15 ann claim_due" ] || { echo "the caller printed: $printed"; exit 1; }

# The README's example runs as it's shown.
sed -n '/^```stet$/,/^```$/p' "$library/README.md" | grep -v '^```' > src/main.stet
cp "$library/examples/history.json" src/
stet build src/main.stet --dev -o example
printed=$(./example)
[ "$printed" = "2027-07-04 di claim_due
2027-08-29 cy guarantee_ends
2027-11-06 bo credit_expires" ] || { echo "the example printed: $printed"; exit 1; }
