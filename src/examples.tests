// The owner's worked examples. Unless one says otherwise, each hire earns 100,000, and accepts and
// starts on January 4, so the standard guarantee's last day is April 3.
import time { Date }
import ./history { Event, History }
import ./report { Report }
import ./samples { ask_for, come_back, day, depart, leave, offer, standard, start }
import ./terms { Name, Terms }

// Returns the number of a day of 2027.
fn on(month: Int, day_of_month: Int) -> Int {
  (Date.of(2027, month, day_of_month) else panic("there's no such day")).day_of_year()
}

fn hired(hire: Name) -> List<Event> { [offer(on(1, 4), hire, 100_000), start(on(1, 4), hire)] }

fn report_on(number: Int, events: [Event], terms: [Terms] = [standard()]) -> Report {
  report.review(History { terms: copy terms, events: copy events }, day(number))
}

fn Report.deadline_rows(self) -> List<Text> {
  @deadlines.map(deadline => "{deadline.date} {deadline.hire} {deadline.kind.name}")
}

fn Report.denial_rows(self) -> List<Text> {
  @denied_claims.map(denied => "{denied.date} {denied.remedy.name} {denied.why.name}")
}

test "a second leave gives the end of an open-ended one" {
  events = hired("ann") + [
    leave(on(2, 1), "ann"),
    leave(on(2, 1), "ann", through: on(2, 10)),
    depart(on(11, 1), "ann"),
    ask_for(on(11, 2), "ann", :refund),
  ]

  claimed = report_on(on(11, 2), events)
  expect claimed.chains[0].net_fee == 20_000
  expect claimed.denial_rows() == ["2027-11-02 refund after_guarantee"]
  expect report_on(on(3, 1), events).deadline_rows() == ["2027-04-13 ann guarantee_ends"]
}

test "a return ends a leave, and a second one changes nothing" {
  through: Int? = each(some(on(3, 31)), none)
  events = hired("ann")
    + [leave(on(2, 1), "ann", through), come_back(on(2, 11), "ann"), come_back(on(2, 20), "ann")]
  expect report_on(on(3, 1), events).deadline_rows() == ["2027-04-13 ann guarantee_ends"]
}
