import ./samples { leap, lunar, sample_almanac, solar }

test "a year may be Western, of the Republic or Japanese" {
  text = each(
    "1935-3-8",
    "1935/03/08",
    "西元1935年3月8日",
    "24.3.8",
    "roc 24 3 8",
    "民國024/3/8",
    "昭和10年3月8號",
    "showa 10-3-8",
    "民國二十四年三月八日",
  )
  expect read(text) == TypedDate { kind: none, year: 1935, month: 3, day: 8 }
}

expect read("大正15年3月8日")?.year == 1926
expect read("昭和元年12月26日")?.year == 1926
expect read("solar 100-3-8") == TypedDate { kind: :solar, year: 2011, month: 3, day: 8 }

expect read("農曆 41年臘月卅日")
  == TypedDate { kind: :lunar, year: 1952, month: 12, day: 30, has_lunar_words: true }

expect read("41年冬月初一")
  == TypedDate { kind: none, year: 1952, month: 11, day: 1, has_lunar_words: true }

expect read("41年元月初一")
  == TypedDate { kind: none, year: 1952, month: 1, day: 1, has_lunar_words: true }

expect read("{each("solar", "國曆", "陽曆", "新曆", "西曆")} 41-2-3")?.kind == CalendarKind.solar
expect read("{each("lunar", "農曆", "陰曆", "舊曆")} 41-2-3")?.kind == CalendarKind.lunar
expect read(each("41年潤五月初一", "41-5-1 潤月"))?.is_leap == true

// The round trip below reads with the same numerals that it writes, so they're spelled out here.
test "every month and day has its traditional name" {
  months = List.filled_by(12, i => month_text(lunar(1952, i + 1, 1).month))
  expect months.join(" ") == "正月 二月 三月 四月 五月 六月 七月 八月 九月 十月 十一月 十二月"
  expect List.filled_by(30, i => day_text(i + 1)).chunks(10).map(row => row.join(" ")) == [
    "初一 初二 初三 初四 初五 初六 初七 初八 初九 初十",
    "十一 十二 十三 十四 十五 十六 十七 十八 十九 二十",
    "廿一 廿二 廿三 廿四 廿五 廿六 廿七 廿八 廿九 三十",
  ]
}

test "a leap month may be marked in either language" {
  text = each("lunar 1952-leap5-23", "lunar roc 41/leap 5/23", "1952-5-23 leap", "41年閏五月廿三")
  expect read(text) == TypedDate { kind: :lunar, year: 1952, month: 5, day: 23, is_leap: true }
}

test "what isn't a date is refused" {
  text = each(
    "",
    "lunar",
    "3-8",
    "1952-3-8-9",
    "1952-13-8",
    "1952-3-32",
    "1952-0-8",
    "0-3-8",
    "大正16年3月8日",
    "showa 65-3-8",
    "roc 9999-3-8",
    "10000-3-8",
    "1952-3-八八",
    "meiji 4-3-8",
    "18446744073709551615-3-8",
    "99999999999999999999999-3-8",
  )
  expect read(text) is none
}

// 閏年 is a leap year, in either calendar. It doesn't say that the birth was in a leap month.
expect read(each("93年閏年2月29日", "農曆41年閏年五月十三", "農曆41閏年5月13日")) is none

// These have a month that's in doubt, the year last, and a stray space in a month.
expect read(each("41年3-4月", "12月5/30年", "41年十 二月")) is none

table Mark   | text: Str {
  dash       | "-"
  year       | "年"
  month      | "月"
  leap       | "閏"
  leap_year  | "閏年"
  leap_month | "閏月"
}

type Gap = Int where 0 <= it <= 3  // How many of the date's numbers come before a mark.
type Marks = List<(Gap, Mark)> where it.size <= 4

test "a date is read just when its marks agree with reading it as year, month, day" (marks: Marks) {
  gaps = List.filled_by(4, gap => marks.filter(it => it.0 == gap).map(it => it.1.text).join(""))
  typed = read("{gaps[0]}12 {gaps[1]}5 {gaps[2]}30 {gaps[3]}")

  // 年 and 月 say what the number before them is, except in the words 閏年 and 閏月.
  labels = gaps.map(gap => gap.replace("閏月", "閏"))
  has_other_year = [0, 2, 3].any(gap => labels[gap].contains("年"))
  has_other_month = [0, 1, 3].any(gap => labels[gap].contains("月"))
  is_about_leap_year = labels.any(label => label.replace("-", "").contains("閏年"))
  if has_other_year or has_other_month or is_about_leap_year {
    expect typed is none
    return
  }

  is_leap = gaps.any(gap => gap.contains("閏"))
  kind: CalendarKind? = if is_leap { CalendarKind.lunar } else { none }
  expect typed == TypedDate { kind, year: 1923, month: 5, day: 30, is_leap }
}

test "no text makes the reader panic" (text: Text) { _ = read(text) }

expect lunar_text(lunar(1952, 1, 1)) == "農曆民國41年正月初一"
expect lunar_text(leap(1952, 5, 10)) == "農曆民國41年閏五月初十"
expect lunar_text(lunar(2011, 11, 20)) == "農曆民國100年十一月二十"
expect lunar_text(lunar(1911, 12, 21)) == "農曆西元1911年十二月廿一"

test "every day in the table, written in either calendar and typed back in, is the same day" {
  calendar = sample_almanac().calendar
  for date in solar(1912, 2, 18).through(solar(2051, 2, 10)) {
    LunarDate { month, day } = calendar.to_lunar(date) else panic("{date} is missing")
    expect read(lunar_text(LunarDate { month, day })) == TypedDate {
      kind: :lunar,
      year: month.year,
      month: month.number,
      day,
      is_leap: month.is_leap,
      has_lunar_words: month.number == 1 or day <= 10,
    }

    expect read(solar_text(date))
      == TypedDate { kind: :solar, year: date.year, month: date.month, day: date.day }
  }
}

expect years_text([2027]) == "民國116年"
expect years_text([2010, 2026, 2027]) == "民國99、115、116年"
expect years_text([1911, 1912]) == "西元1911年、民國1年"
