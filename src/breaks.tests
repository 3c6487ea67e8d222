import ./samples { days }

test "a break moves to a gap between tasks" {
  tasks = [days(0, 87), days(10, 87), days(87, 160), days(70, 120)]
  expect windows(tasks, days(0, 160), 2) == [days(0, 87), days(87, 160)]
}

test "a gap that's too far away isn't taken" {
  expect windows([days(0, 91), days(91, 160)], days(0, 160), 2) == [days(0, 81), days(81, 160)]
}

test "a tie goes to the nearest Monday" {
  expect time.Date.from_day_number(81).weekday() == 1
  expect windows([days(0, 160)], days(0, 160), 2) == [days(0, 81), days(81, 160)]
}

test "there may be one window, or one for each day" {
  expect windows([days(0, 2)], days(0, 2), 1) == [days(0, 2)]
  expect windows([days(0, 2)], days(0, 2), 2) == [days(0, 1), days(1, 2)]
}

test "any number of days divides into any smaller number of windows" (fewer: u8, spare: u8) {
  count = Int(fewer) + 1
  whole = days(-100, -100 + count + spare)
  expect windows([whole], whole, count).size == count
}

test "the whole calendar can be divided" {
  whole = days(-719_528, 2_932_897)
  expect windows([whole], whole, 3).size == 3
}
