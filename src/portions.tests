import ./samples { credit }
import ./stubs { Label }

fn cash(amount: Amount) -> Portion { Portion { way: :cash, amount } }

test "a top-up is cash where the overpayment was, and its funds fill the rest in order" {
  issued = Stub { way: :credit(Label { expires: none, batch: 1 }), amount: 30 }
  undone = [issued, Stub { way: :cash, amount: 7 }, issued]
  expect in_place_of(undone, [credit(40, days_left: 3), credit(5, days_left: 9), cash(25)]) == [
    credit(30, days_left: 3),
    cash(7),
    credit(10, days_left: 3),
    credit(5, days_left: 9),
    cash(15),
    cash(10),
  ]
}

test "cash beyond the limit becomes a new credit in the same place" {
  expect limit_cash([cash(10), credit(5, days_left: 3), cash(10)], 15, new_days: 30)
    == [cash(10), credit(5, days_left: 3), cash(5), credit(5, days_left: 30)]
}
