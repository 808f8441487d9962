// A replacement's offer that's accepted before the departure.
import ../history { Event }
import ../samples {
  ask_for, correct, day, depart, entry_rows, leave, replacement, report_on, standard, start,
  with_search, withdraw,
}
import ../tables
import ../terms { Invoicing, Terms }
import ./helpers { deadline_rows, hired, on, statuses, strict }
import ../chain

fn claimed_on_notice() -> List<Event> { hired("ann") + [ask_for(on(2, 1), "ann", :replacement)] }

fn early_offer(to_start: Int = on(3, 8)) -> Event {
  replacement(on(2, 15), "bo", "ann", 110_000, to_start)
}

// Bo accepts on February 15 to replace Ann, whose last day is February 26.
fn found_on_notice() -> List<Event> {
  claimed_on_notice() + [early_offer(), depart(on(2, 26), "ann")]
}

// Bo accepts on March 20 to replace Ann, who is on notice.
fn due_in_april() -> List<Event> {
  hired("ann") + [
    ask_for(on(3, 10), "ann", :replacement),
    replacement(on(3, 20), "bo", "ann", 100_000, to_start: on(4, 12)),
  ]
}

test "an early offer needs a replacement claim, and no other open offer" {
  claims: List<Event> = each([], [ask_for(on(2, 1), "ann", :refund)])
  unclaimed = hired("ann") + claims + [early_offer(), depart(on(2, 26), "ann")]
  expect report_on(on(3, 1), unclaimed, [with_search(30)]) fails :bad_event(_, _, "bo", :no_search)

  second = found_on_notice() + [replacement(on(2, 16), "cy", "ann", 90_000)]
  expect report_on(on(3, 1), second, [with_search(30)]) fails :bad_event(
    5,
    _,
    "cy",
    :search_has_offer,
  )
}

test "an early offer is listed after the leaver, and changes nothing of theirs" {
  on_notice = report_on(on(2, 20), found_on_notice(), [with_search(30)])
  expect on_notice.chains.size == 1
  expect statuses(on_notice) == ["ann guaranteed", "bo offered"]
  expect on_notice.waiting_claims
    == [chain.WaitingClaim { date: day(on(2, 1)), hire: "ann", remedy: :replacement }]
  expect entry_rows(on_notice) == ["2027-01-04 ann fee 20000.00 + 0.00"]
  expect deadline_rows(on_notice) == ["2027-03-08 bo start_due", "2027-04-03 ann guarantee_ends"]
}

test "the search opens with the early offer, whose hire then starts" {
  events = found_on_notice() + [start(on(3, 8), "bo")]
  left = report_on(on(2, 26), events, [with_search(30)])
  expect statuses(left) == ["ann searching", "bo offered"]
  expect left.waiting_claims.is_empty()
  expect deadline_rows(left) == ["2027-03-08 bo start_due"]

  started = report_on(on(3, 8), events, [with_search(30)])
  expect statuses(started) == ["ann replaced", "bo guaranteed"]
  expect entry_rows(started)[1..] == ["2027-03-08 bo top_up 2000.00 + 0.00"]
  expect deadline_rows(started) == ["2027-06-05 bo guarantee_ends"]
}

test "a correction to an early offer is charged only at the start" {
  events = found_on_notice() + [correct(on(2, 18), "bo", 120_000), start(on(3, 8), "bo")]
  corrected = report_on(on(2, 20), events, [with_search(30)])
  expect corrected.chains[0].hires.map(hire => hire.salary) == [100_000, 120_000]
  expect entry_rows(corrected) == ["2027-01-04 ann fee 20000.00 + 0.00"]
  expect entry_rows(report_on(on(3, 8), events, [with_search(30)]))[1..]
    == ["2027-03-08 bo top_up 4000.00 + 0.00"]
}

test "after an early offer is withdrawn, the search lapses or another offer follows" {
  events = found_on_notice() + [withdraw(on(2, 20), "bo")]
  withdrawn = report_on(on(2, 20), events, [with_search(30)])
  expect statuses(withdrawn) == ["ann guaranteed"]
  expect withdrawn.waiting_claims.size == 1
  expect deadline_rows(report_on(on(3, 28), events, [with_search(30)]))
    == ["2027-03-28 ann search_ends"]

  lapsed = report_on(on(3, 29), events, [with_search(30)])
  expect statuses(lapsed) == ["ann refunded"]
  expect entry_rows(lapsed)[1..] == ["2027-03-29 ann refund 20000.00 + 0.00"]

  another = [replacement(on(2, 22), "cy", "ann", 90_000, on(3, 8)), start(on(3, 8), "cy")]
  replaced = report_on(on(3, 8), events + another, [with_search(30)])
  expect statuses(replaced) == ["ann replaced", "cy guaranteed"]
  expect entry_rows(replaced) == ["2027-01-04 ann fee 20000.00 + 0.00"]
}

test "an early offer holds even a search of no days open, until it's withdrawn" {
  terms = [with_search(0)]
  events = found_on_notice() + [withdraw(on(3, 10), "bo")]
  overdue = report_on(on(3, 9), events, terms)
  expect statuses(overdue) == ["ann searching", "bo start_overdue"]
  expect entry_rows(overdue) == ["2027-01-04 ann fee 20000.00 + 0.00"]

  withdrawn = report_on(on(3, 10), events, terms)
  expect statuses(withdrawn) == ["ann refunded"]
  expect entry_rows(withdrawn)[1..] == ["2027-03-10 ann refund 20000.00 + 0.00"]
}

test "a replacement can start on the last day employed, but not before the departure" {
  too_soon = start(each(on(2, 25), on(2, 26)), "bo")
  overlap = claimed_on_notice() + [early_offer(), too_soon, depart(on(2, 26), "ann")]
  expect report_on(on(3, 1), overlap, [with_search(30)]) fails :bad_event(4, _, "bo", :no_search)

  same_day = report_on(on(3, 1), found_on_notice() + [start(on(2, 26), "bo")], [with_search(30)])
  expect statuses(same_day) == ["ann replaced", "bo guaranteed"]
  expect deadline_rows(same_day) == ["2027-05-26 bo guarantee_ends"]
}

test "on one day, an early offer's start is between the leaver's guarantee and the debts" {
  terms = [Terms { ..with_search(30), invoicing: Invoicing { payment_days: 89 } }]
  listed = report_on(on(2, 20), claimed_on_notice() + [early_offer(to_start: on(4, 3))], terms)
  expect deadline_rows(listed)
    == ["2027-04-03 ann guarantee_ends", "2027-04-03 bo start_due", "2027-04-03 ann payment_due"]
  expect listed.deadlines[2].amount == 20_000
}

test "an early offer's start is listed even if the leaver's guarantee has no end to list" {
  replacing = with_search(30)
  (terms, away): (Terms, List<Event>) = each(
    (Terms { ..replacing, invoicing: strict().invoicing }, []),
    (Terms { ..replacing, guarantee_days: 30 }, []),
    (replacing, [leave(on(2, 2), "ann")]),
  )

  expect deadline_rows(report_on(on(2, 20), found_on_notice() + away, [terms]))
    == ["2027-03-08 bo start_due"]
}

test "if the departure opens no search, the early offer stays open but its hire can't start" {
  replacing = with_search(30)
  (terms, claims, status): (Terms, List<Event>, Text) = each(
    (Terms { ..replacing, also_excluded: [:resigned] }, [], "ann excluded"),
    (Terms { ..replacing, guarantee_days: 50 }, [], "ann left_after_guarantee"),
    (Terms { ..replacing, invoicing: strict().invoicing }, [], "ann left_void"),
    (standard(), [], "ann claimable"),
    (replacing, [ask_for(on(1, 31), "ann", :refund)], "ann refunded"),
  )

  events = found_on_notice() + claims
  without_bo = report_on(on(3, 8), events.filter(event => event.hire != "bo"), [terms])
  corrected = report_on(on(3, 8), events + [correct(on(3, 1), "bo", 120_000)], [terms])
  expect statuses(corrected) == [status, "bo cannot_replace"]
  expect deadline_rows(corrected) == ["2027-03-08 bo start_due"] + deadline_rows(without_bo)
  expect entry_rows(corrected) == entry_rows(without_bo)

  expect report_on(on(3, 8), events + [start(on(3, 8), "bo")], [terms]) fails :bad_event(
    _,
    _,
    "bo",
    :cannot_replace,
  )
  expect report_on(on(3, 8), events + [withdraw(on(3, 1), "bo")], [terms]) == without_bo
}

test "once notice has run past the guarantee, the early offer's hire can't replace the leaver" {
  events = due_in_april() + [depart(on(4, 9), "ann")]
  expect statuses(report_on(on(4, 8), events, [with_search(60)]))
    == ["ann guarantee_ended", "bo offered"]

  left = report_on(on(4, 9), events, [with_search(60)])
  expect statuses(left) == ["ann left_after_guarantee", "bo cannot_replace"]
  expect deadline_rows(left) == ["2027-04-12 bo start_due"]
  expect tables.render(left).contains(
    "bo    ann       100,000.00  "
      + "can't start as a replacement: record a withdrawal or an ordinary offer\n"
  )

  overdue = report_on(on(4, 13), events, [with_search(60)])
  expect statuses(overdue) == ["ann left_after_guarantee", "bo cannot_replace"]
  expect overdue.deadlines.is_empty()
}

test "an early offer's hire can't replace a leaver whose refund was claimed first" {
  events = due_in_april() + [ask_for(on(3, 9), "ann", :refund), depart(on(3, 26), "ann")]
  expect statuses(report_on(on(3, 26), events, [with_search(60)]))
    == ["ann refunded", "bo cannot_replace"]
}

test "the refusal of a start that can't replace anyone says what to record instead" {
  events = due_in_april() + [depart(on(4, 9), "ann"), start(on(4, 12), "bo")]
  _ = report_on(on(4, 12), events, [with_search(60)]) catch error {
    expect "{error}"
      == "events[5] (bo, 2027-04-12): the departure opened no search, so change "
        + "this hire's offer to an ordinary offer, which has a fee of its own"
    return
  }

  panic("the history was accepted")
}
