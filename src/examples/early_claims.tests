// Claims that are made before the departure.
import ../samples { ask_for, day, depart, entry_rows, leave, report_on, standard, with_search }
import ../terms { Terms }
import ./helpers { deadline_rows, denial_rows, hired, on, statuses }
import ../chain

test "a claim made on notice is refunded on the last day, and a leave planned for later is ignored" {
  terms = [Terms { ..standard(), refund_scale: :pro_rata }]
  events = hired("ann") + [
    ask_for(on(2, 3), "ann", :refund),
    depart(on(2, 17), "ann"),
    leave(on(3, 1), "ann", through: on(3, 5)),
  ]

  waiting = report_on(on(2, 10), events, terms)
  expect waiting.waiting_claims
    == [chain.WaitingClaim { date: day(on(2, 3)), hire: "ann", remedy: :refund }]
  expect statuses(waiting) == ["ann guaranteed"]
  expect entry_rows(waiting) == ["2027-01-04 ann fee 20000.00 + 0.00"]

  refunded = report_on(on(3, 10), events, terms)
  expect refunded.waiting_claims.is_empty()
  expect entry_rows(refunded)[1..] == ["2027-02-17 ann refund 10222.22 + 0.00"]
}

test "waiting claims are taken in order, and dated from the last day" {
  events = hired("ann") + [
    ask_for(on(2, 3), "ann", :replacement),
    ask_for(on(2, 4), "ann", :refund),
    depart(on(2, 17), "ann"),
  ]

  left = report_on(on(2, 17), events, [with_search(30)])
  expect statuses(left) == ["ann searching"]
  expect deadline_rows(left) == ["2027-03-19 ann search_ends"]
  expect denial_rows(left) == ["2027-02-17 refund already_claimed"]
}

test "a claim within the guarantee is denied if the hire leaves after it" {
  events = hired("ann") + [ask_for(on(3, 25), "ann", :refund), depart(on(4, 4), "ann")]
  expect denial_rows(report_on(on(4, 4), events, [with_search(30)]))
    == ["2027-04-04 refund after_guarantee"]
}
