fn day(month: Int, day: Int) -> Date { Date.of(2023, month, day) else panic("no such date") }

const second = LunarMonth { year: 2023, number: 2 }
const leap_second = LunarMonth { year: 2023, number: 2, is_leap: true }
const third = LunarMonth { year: 2023, number: 3 }

fn spring_of_2023() -> Calendar {
  var calendar = Calendar()
  expect calendar.add_month(second, day(2, 20), 30)
  expect calendar.add_month(leap_second, day(3, 22), 29)
  calendar
}

test "a leap month's days are its own" {
  calendar = spring_of_2023()
  expect calendar.to_lunar(day(3, 21)) == LunarDate { month: second, day: 30 }
  expect calendar.to_lunar(day(3, 22)) == LunarDate { month: leap_second, day: 1 }
  expect calendar.to_solar(LunarDate { month: second, day: 1 }) == day(2, 20)
  expect calendar.to_solar(LunarDate { month: leap_second, day: 29 }) == day(4, 19)
}

test "a day that isn't in the table has no conversion" {
  calendar = spring_of_2023()
  expect calendar.to_lunar(each(day(2, 19), day(4, 20))) is none
  expect calendar.to_solar(LunarDate { month: leap_second, day: 30 }) is none
  expect calendar.to_solar(LunarDate { month: third, day: 1 }) is none
  expect Calendar().to_lunar(day(3, 1)) is none
}

test "a table refuses a gap, an overlap and a month out of turn" {
  var calendar = spring_of_2023()
  expect not calendar.add_month(third, each(day(4, 19), day(4, 21)), 29)
  for month in [second, leap_second, LunarMonth { ..third, is_leap: true }] {
    expect not calendar.add_month(month, day(4, 20), 29)
  }

  expect not calendar.add_month(LunarMonth { year: 2024, number: each(1, 3) }, day(4, 20), 29)
  expect calendar.add_month(third, day(4, 20), 29)
}
