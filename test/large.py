#!/usr/bin/env python3
"""Runs large histories through the built program, and checks the totals."""
import datetime
import json
import os
import subprocess
import time

FIRST_DAY = datetime.date(2027, 1, 1)
TERMS = {
    "id": "t", "agency": "Acme", "fee_percent": 20, "guarantee_days": 90, "claim_days": 14,
    "refund_as": "credit", "credit_days": 365, "replacement": {"search_days": 30},
}


def event(day, hire, kind, **fields):
    return {"date": str(FIRST_DAY + datetime.timedelta(day)), "hire": hire, "type": kind, **fields}


def hiring(day, hire, salary, replaces=None, terms="t"):
    kind, link = ("replacement_offer", {"replaces": replaces}) if replaces else ("offer", {"terms": terms})
    offer = event(day, hire, kind, salary=salary, planned_start=str(FIRST_DAY), **link)
    return [offer, event(day, hire, "start")]


def leaving(day, hire, remedy):
    return [event(day, hire, "departure", reason="resigned"), event(day, hire, "claim", remedy=remedy)]


def review(name, events, terms=(TERMS,)):
    source = json.dumps({"terms": terms, "events": events}).encode()
    command = [os.environ["PROGRAM"], "--as-of", "9999-12-31"]
    began = time.monotonic()
    subprocess.run(command, input=source, stdout=subprocess.DEVNULL, check=True)
    print(f"{name}: {len(events)} events in {time.monotonic() - began:.1f} s")
    printed = subprocess.run(command + ["--json"], input=source, stdout=subprocess.PIPE, check=True)
    return json.loads(printed.stdout)


def total(report, part):
    entries = (entry for chain in report["chains"] for entry in chain["entries"])
    return sum(entry[part] for entry in entries if entry["kind"] in ("fee", "top_up"))


# On each day, some hires are refunded as credit, which then pays for as many more.
for days, pairs in [(2500, 20), (1, 10_000)]:
    events = []
    for day in range(days):
        for n in range(pairs):
            events += hiring(day, f"a{day}.{n}", 1000)
        for n in range(pairs):
            events += leaving(day, f"a{day}.{n}", "refund")
        for n in range(pairs):
            events += hiring(day, f"b{day}.{n}", 1000)
    report = review(f"{pairs} credits at a time", events)
    assert total(report, "cash") == total(report, "credit") == 200 * days * pairs
    assert report["expired_credits"] == []

# Each replacement earns more and leaves, and the last search finds nobody.
length = 10_000
events = []
for n in range(1, length + 1):
    events += hiring(n, f"h{n}", 1000 * n, f"h{n - 1}" if n > 1 else None) + leaving(n, f"h{n}", "replacement")
report = review("one long chain", events)
assert total(report, "cash") == 200 * length
assert [credit["unspent"] for credit in report["expired_credits"]] == [200 * length]

# Everyone goes on leave, comes back and is claimed for twice. Then half of them leave.
count = 40_000
events = []
for n in range(count):
    events += hiring(0, f"h{n}", 1000) + [event(1, f"h{n}", "leave"), event(200, f"h{n}", "return")]
    events += [event(day, f"h{n}", "claim", remedy="refund") for day in (201, 202)]
events += [event(203, f"h{n}", "departure", reason="resigned") for n in range(0, count, 2)]
report = review("early claims", events)
assert [claim["hire"] for claim in report["waiting_claims"]] == [f"h{n}" for n in range(1, count, 2)] * 2
assert len(report["expired_credits"]) == len(report["denied_claims"]) == count // 2

# Everyone's replacement accepts early, after another has withdrawn. Half of them then start.
count = 30_000
events = []
for n in range(count):
    events += hiring(0, f"h{n}", 1000) + [event(1, f"h{n}", "claim", remedy="replacement")]
    events += [hiring(2, f"w{n}", 9000, f"h{n}")[0], event(3, f"w{n}", "withdrawal")]
    events += [hiring(4, f"r{n}", 2000, f"h{n}")[0], event(5, f"r{n}", "correction", salary=3000)]
for n in range(0, count, 2):
    events += [event(6, f"h{n}", "departure", reason="resigned"), event(50, f"r{n}", "start")]
report = review("early offers", events)
assert [[hire["status"] for hire in chain["hires"]] for chain in report["chains"]] == [
    ["replaced", "guarantee_ended"], ["guarantee_ended", "start_overdue"]
] * (count // 2)
assert total(report, "cash") == 200 * count + 400 * count // 2

# One fee is paid by credits that each have a different last day, and it's all given back.
count = 10_000
events = []
for n in range(count):
    events += hiring(0, f"h{n}", 1000, terms="long") + leaving(n + 1, f"h{n}", "refund")
events += hiring(count, "last", 1000 * count) + [event(count + 5, "last", "correction", salary=0)]
long_terms = {**TERMS, "id": "long", "guarantee_days": 2 * count, "credit_days": count}
report = review("credits that come back", events, [TERMS, long_terms])
assert [(credit["expires"], credit["unspent"]) for credit in report["expired_credits"]] == [
    (str(FIRST_DAY + datetime.timedelta(n + 1 + count + 5)), 200) for n in range(count)
]

# Once they've all expired, a correction takes back the half that a smaller overpayment would leave out.
events.append(event(3 * count, "last", "correction", salary=1000 * count // 2))
expired = report["expired_credits"]
report = review("credits that are taken back", events, [TERMS, long_terms])
assert report["expired_credits"] == expired[count // 2:]
assert total(report, "cash") == 200 * count

# A credit pays one fee, which is then corrected down by many different amounts, and back each time.
count = 150_000
events = hiring(0, "a", 5 * count) + leaving(0, "a", "refund") + hiring(0, "b", 5 * count)
for n in reversed(range(count)):
    events += [event(count - n, "b", "correction", salary=salary) for salary in (5 * n, 5 * count)]
report = review("corrections that are undone", events)
assert total(report, "cash") == count and report["expired_credits"] == []

# A third of the fees are paid in time, a third late and a third never. Then everyone leaves.
count = 60_000
strict_terms = {**TERMS, "invoicing": {"payment_days": 30, "late_payment_voids": True}}
events = []
for n in range(count):
    events += hiring(0, f"h{n}", 1000) + leaving(40, f"h{n}", "refund")
    if n % 3 < 2:
        events.append(event(30 + n % 3, f"h{n}", "payment", amount=200))
report = review("late fees", events, [strict_terms])
assert [debt["hire"] for debt in report["debts"]] == [f"h{n}" for n in range(2, count, 3)]
assert [claim["hire"] for claim in report["denied_claims"]] == [f"h{n}" for n in range(count) if n % 3]
assert report["agencies"] == [
    {"agency": "Acme", "net_fee": 400 * count // 3, "we_owe": 200 * count // 3, "owes_us": 0, "usable_credit": 0}
]

# One chain has many top-ups. The oldest third are paid, and the newest third are cancelled.
count = 60_000
events = hiring(0, "h", 5) + [event(n, "h", "correction", salary=5 * (n + 1)) for n in range(1, 3 * count)]
events += [event(3 * count, "h", "payment", amount=1)] * count
events += [event(3 * count, "h", "correction", salary=5 * (3 * count - n - 1)) for n in range(count)]
report = review("many debts in one chain", events, [strict_terms])
assert [(debt["due"], debt["amount"]) for debt in report["debts"]] == [
    (str(FIRST_DAY + datetime.timedelta(n + 30)), 1) for n in range(count, 2 * count)
]
