// Which comes first when a refund would be 0.00, it or a replacement.
import ../samples { ask_for, credit_terms, depart, entry_rows, report_on, with_search }
import ../terms { Step, Terms }
import ./helpers { deadline_rows, denial_rows, hired, on, refunded, statuses }

// It refunds everything through February 2, and nothing after that.
fn short_scale() -> Terms {
  Terms { ..with_search(60), refund_scale: :steps([Step { through_day: 30, percent: 100 }]) }
}

test "a refund of nothing isn't offered or granted while a replacement can be claimed" {
  left = hired("ann") + [depart(on(2, 20), "ann")]
  due = report_on(on(2, 20), left, [short_scale()])
  expect deadline_rows(due) == ["2027-03-06 ann claim_due"]
  expect due.deadlines[0].remedies == [:replacement]

  events = left + [ask_for(on(2, 20), "ann", :refund), ask_for(on(2, 21), "ann", :replacement)]
  claimed = report_on(on(2, 21), events, [short_scale()])
  expect denial_rows(claimed) == ["2027-02-20 refund replacement_first"]
  expect entry_rows(claimed) == ["2027-01-04 ann fee 20000.00 + 0.00"]
  expect statuses(claimed) == ["ann searching"]
  expect deadline_rows(claimed) == ["2027-04-22 ann search_ends"]

  lapsed = report_on(on(4, 23), events, [short_scale()])
  expect entry_rows(lapsed)[1..] == ["2027-04-23 ann refund 0.00 + 0.00"]
}

test "a replacement comes first from the day after the scale ends, if the terms offer one" {
  on_day_30 = report_on(on(2, 2), hired("ann") + refunded(on(2, 2), "ann"), [short_scale()])
  expect entry_rows(on_day_30)[1..] == ["2027-02-02 ann refund 20000.00 + 0.00"]

  events = hired("ann") + refunded(on(2, 3), "ann")
  denied = report_on(on(2, 3), events, [short_scale()])
  expect denial_rows(denied) == ["2027-02-03 refund replacement_first"]
  expect statuses(denied) == ["ann claimable"]

  no_other = report_on(on(2, 3), events, [Terms { ..short_scale(), replacement: none }])
  expect statuses(no_other) == ["ann refunded"]
  expect entry_rows(no_other)[1..] == ["2027-02-03 ann refund 0.00 + 0.00"]
}

test "a whole refund of a fee of nothing is granted, though a replacement could be claimed" {
  terms = [Terms { ..with_search(30, credit_terms()), fee_percent: 0 }]
  claimed = report_on(on(1, 11), hired("ann") + refunded(on(1, 11), "ann"), terms)
  expect statuses(claimed) == ["ann refunded"]
  expect claimed.denied_claims.is_empty()
  expect entry_rows(claimed) == ["2027-01-11 ann refund 0.00 + 0.00"]
}
