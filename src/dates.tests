import ./samples { leap, lunar, sample_almanac, solar }

test "a year may be Western, of the Republic or Japanese" {
  text = each(
    "1935-3-8",
    "1935/03/08",
    "西元1935年3月8日",
    "24.3.8",
    "roc 24 3 8",
    "民國024/3/8",
    "昭和10年3月8號",
    "showa 10-3-8",
    "民國二十四年三月八日",
  )
  expect read(text) == TypedDate { kind: none, year: 1935, month: 3, day: 8 }
}

expect read("大正15年3月8日")?.year == 1926
expect read("昭和元年12月26日")?.year == 1926
expect read("solar 100-3-8") == TypedDate { kind: :solar, year: 2011, month: 3, day: 8 }
expect read("農曆 41年臘月卅日") == TypedDate { kind: :lunar, year: 1952, month: 12, day: 30 }

test "a leap month may be marked in either language" {
  text = each("lunar 1952-leap5-23", "lunar roc 41/leap 5/23", "1952-5-23 leap", "41年閏五月廿三")
  expect read(text) == TypedDate { kind: :lunar, year: 1952, month: 5, day: 23, is_leap: true }
}

test "what isn't a date is refused" {
  text = each(
    "",
    "lunar",
    "3-8",
    "1952-3-8-9",
    "1952-13-8",
    "1952-3-32",
    "1952-0-8",
    "0-3-8",
    "大正16年3月8日",
    "showa 65-3-8",
    "roc 9999-3-8",
    "10000-3-8",
    "1952-3-八八",
    "meiji 4-3-8",
    "18446744073709551615-3-8",
    "99999999999999999999999-3-8",
  )
  expect read(text) is none
}

test "no text makes the reader panic" (text: Text) { _ = read(text) }

expect lunar_text(lunar(1952, 1, 1)) == "農曆民國41年正月初一"
expect lunar_text(leap(1952, 5, 10)) == "農曆民國41年閏五月初十"
expect lunar_text(lunar(2011, 11, 20)) == "農曆民國100年十一月二十"
expect lunar_text(lunar(1911, 12, 21)) == "農曆西元1911年十二月廿一"

test "every day in the table, written in either calendar and typed back in, is the same day" {
  calendar = sample_almanac().calendar
  for date in solar(1912, 2, 18).through(solar(2051, 2, 10)) {
    LunarDate { month, day } = calendar.to_lunar(date) else panic("{date} is missing")
    expect read(lunar_text(LunarDate { month, day })) == TypedDate {
      kind: :lunar,
      year: month.year,
      month: month.number,
      day,
      is_leap: month.is_leap,
    }

    expect read(solar_text(date))
      == TypedDate { kind: :solar, year: date.year, month: date.month, day: date.day }
  }
}
