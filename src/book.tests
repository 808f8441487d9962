import ./report { Report }
import ./samples {
  ask_for, credit_terms, day, depart, entry_rows, offer, replacement, report_on, standard, start,
  with_search,
}

fn replayed(events: [Event], as_of: Int = 365) -> Report {
  other = Terms { ..standard(), id: "other", agency: "Birch" }
  report_on(as_of, events, [with_search(30, credit_terms()), other])
}

// The search lapses on day 41, which is February 10.
fn search_after_ann() -> List<Event> {
  [offer(1, "ann", 100_000), start(1, "ann"), depart(10, "ann"), ask_for(10, "ann", :replacement)]
}

test "events are taken in date order, up to the day asked for" {
  events = [ask_for(12, "ann", :refund), depart(10, "ann"), start(5, "ann"), offer(1, "ann", 1000)]
  expect entry_rows(replayed(events, as_of: 11)) == ["2027-01-05 ann fee 200.00 + 0.00"]
  expect entry_rows(replayed(events, as_of: 12)).last() == "2027-01-12 ann refund 0.00 + 200.00"
}

test "a lapsed search's credit pays a fee on that very day, but only to its own agency" {
  hires = [
    offer(41, "bo", 50_000, "other"),
    start(41, "bo"),
    offer(41, "cy", 50_000),
    start(41, "cy"),
  ]
  expect entry_rows(replayed(search_after_ann() + hires)) == [
    "2027-01-01 ann fee 20000.00 + 0.00",
    "2027-02-10 ann refund 0.00 + 20000.00",
    "2027-02-10 bo fee 10000.00 + 0.00",
    "2027-02-10 cy fee 0.00 + 10000.00",
  ]
}

test "an earlier search's deadline doesn't end a later search" {
  second = [
    replacement(11, "bo", "ann", 1),
    start(12, "bo"),
    depart(20, "bo"),
    ask_for(20, "bo", :replacement),
  ]
  expect entry_rows(replayed(search_after_ann() + second, as_of: 50)).size == 1
  expect entry_rows(replayed(search_after_ann() + second)).last()
    == "2027-02-20 bo refund 0.00 + 20000.00"
}

test "a denied claim is listed, and another can follow it" {
  reviewed = replayed([
    offer(1, "bo", 1000, "other"),
    start(1, "bo"),
    depart(2, "bo"),
    ask_for(3, "bo", :replacement),
    ask_for(4, "bo", :refund),
  ])

  expect reviewed.denied_claims.map(denied => denied.why) == [:no_replacement]
  expect entry_rows(reviewed).last() == "2027-01-04 bo refund 200.00 + 0.00"
}

test "an event that contradicts the history is named" {
  (event, problem) = each(
    (offer(20, "bo", 1, "missing"), Problem.unknown_terms),
    (offer(20, "ann", 1), Problem.duplicate_hire),
    (replacement(20, "ann", "ann", 1), Problem.duplicate_hire),
    (replacement(20, "bo", "nobody", 1), Problem.no_search),
    (replacement(41, "bo", "ann", 1), Problem.no_search),
    (start(20, "bo"), Problem.unknown_hire),
  )

  expected = HistoryError.bad_event(4, event.date, event.hire, problem)
  _ = replayed(search_after_ann() + [event]) catch error {
    expect error == expected
    return
  }

  panic("the history was accepted")
}

expect replay(History { terms: [standard(), standard()], events: [] }, day(1)).refusal
  == :duplicate_terms("standard")
