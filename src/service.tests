import ./samples { day }

test "every day counts when there's no leave" {
  service = Service.new(day(1))
  expect service.days_before(day(1)) == 0 and service.days_before(day(31)) == 30
  expect service.day_of_completing(90) == day(90)
}

test "a day in two leaves is left out once" {
  var service = Service.new(day(1))
  service.pause(day(11), day(20))
  service.pause(day(12), day(13))
  service.pause(day(16), day(25))
  expect service.days_before(day(18)) == 10 and service.days_before(day(31)) == 15
  expect service.day_of_completing(90) == day(105)
}

test "a leave with no end stops the count" {
  var service = Service.new(day(1))
  service.pause(day(11), none)
  expect service.days_before(day(500)) == 10
  expect service.day_of_completing(90) is none
}

test "a leave's last day ends the open-ended leaves before it, and no others" {
  var service = Service.new(day(1))
  service.pause(day(11), day(30))
  service.pause(day(12), none)
  service.pause(day(13), day(20))
  expect service.day_of_completing(90) == day(110)
  service.pause(day(41), none)
  expect service.day_of_completing(90) is none
  service.pause(day(50), day(50))
  expect service.day_of_completing(90) == day(120)
}

test "on one day, a return ends only the leaves that come before it" {
  var service = Service.new(day(1))
  service.pause(day(11), day(20))
  service.resume(day(11))
  expect service.day_of_completing(90) == day(90)
  service.pause(day(11), day(11))
  expect service.day_of_completing(90) == day(91)
}

test "leave doesn't reopen a guarantee that has ended" {
  var service = Service.new(day(1))
  service.pause(day(91), day(100))
  expect service.days_before(day(95)) == 90
  expect service.day_of_completing(90) is none
}

expect Service.new(day(1)).day_of_completing(Int.max_value()) is none

type Few = Int where 0 <= it <= 12

test "matches a count of the days, one by one" (periods: List<(Few, Few)>, wait: Few) {
  var service = Service.new(day(1)), first = 1, days_off = Set<Int>()
  for (gap, length) in periods {
    first += gap
    service.pause(day(first), day(first + length))
    for number in first..=first + length { days_off.add(number) }
  }

  var served = 0
  for number in 1..first + wait {
    if not days_off.has(number) { served += 1 }
  }

  expect service.days_before(day(first + wait)) == served
}
