// Leave, and returns from it.
import ../samples { ask_for, come_back, depart, entry_rows, leave, report_on }
import ./helpers { deadline_rows, denial_rows, hired, on, refunded, statuses }

test "a second leave gives the end of an open-ended one" {
  events = hired("ann") + [
    leave(on(2, 1), "ann"),
    leave(on(2, 1), "ann", through: on(2, 10)),
    depart(on(11, 1), "ann"),
    ask_for(on(11, 2), "ann", :refund),
  ]

  claimed = report_on(on(11, 2), events)
  expect claimed.chains[0].net_fee == 20_000
  expect denial_rows(claimed) == ["2027-11-02 refund after_guarantee"]
  expect deadline_rows(report_on(on(3, 1), events)) == ["2027-04-13 ann guarantee_ends"]
}

test "a return ends a leave, and a second one changes nothing" {
  through: Int? = each(some(on(3, 31)), none)
  events = hired("ann")
    + [leave(on(2, 1), "ann", through), come_back(on(2, 11), "ann"), come_back(on(2, 20), "ann")]
  expect deadline_rows(report_on(on(3, 1), events)) == ["2027-04-13 ann guarantee_ends"]
}

test "a leave or a return after the departure is ignored" {
  events = hired("ann") + [depart(on(2, 17), "ann")]
  late = each(leave(on(2, 17), "ann"), leave(on(3, 1), "ann", on(3, 5)), come_back(on(3, 1), "ann"))
  expect report_on(on(3, 1), events + [late]) == report_on(on(3, 1), events)
}

test "a resignation during leave is claimed from the last day employed" {
  events = hired("ann") + [leave(on(2, 1), "ann")] + refunded(on(3, 1), "ann")
  claimed = report_on(on(3, 1), events)
  expect statuses(claimed) == ["ann refunded"]
  expect entry_rows(claimed)[1..] == ["2027-03-01 ann refund 20000.00 + 0.00"]
}
