// Dates in words: the ways that a volunteer may type one, and the way that the temple writes one.
import time { Date }
import ./calendar { LunarDate, LunarDay, LunarMonth }

pub table CalendarKind | words: List<Text> {
  solar                | ["solar", "國曆", "陽曆", "新曆", "西曆"]
  lunar                | ["lunar", "農曆", "陰曆", "舊曆"]
}

// Elders who were born under Japanese rule often remember a Taishō or Shōwa year.
pub table Era | words: List<Text>  | offset: Int | last_year: Int {
  western     | ["西元", "公元"]   | 0           | 9999
  republic    | ["roc", "民國"]    | 1911        | 8088
  taisho      | ["taisho", "大正"] | 1911        | 15
  showa       | ["showa", "昭和"]  | 1925        | 64
}

// A date as it was typed, which may not exist in either calendar.
pub data TypedDate {
  kind: CalendarKind?,  // This is none if the volunteer didn't say.
  year: time.Year,
  month: time.Month,
  day: time.Day,
  is_leap: Bool = false,
  has_lunar_words: Bool = false,  // 正, 冬, 臘 or 初, which nobody says of a solar date
}

// ## Reading

// Reads a date such as "solar 1952-3-8", "lunar roc 41/leap 5/13" or "農曆民國41年閏五月十三".
pub fn read(text: Str) -> TypedDate? {
  var rest: Text = text
  kind = take_label(edit rest, CalendarKind.all, it => it.words)
  era = take_label(edit rest, Era.all, it => it.words)

  for separator in ["-", "/", "."] { rest = rest.replace(separator, " ") }
  for marker in ["leap", "閏月", "潤月", "閏", "潤"] { rest = rest.replace(marker, " leap ") }
  for unit in ["年", "月"] { rest = rest.replace(unit, " {unit} ") }
  words = rest.trim_suffix("日").trim_suffix("號").words().list()
  [year, month, day] = try numbers_in(words) else return none

  is_leap = words.has("leap")
  TypedDate {
    kind: if is_leap and kind is none { CalendarKind.lunar } else { kind },
    year: try read_year(year, era),
    month: try read_month(month),
    day: try time.Day.of(try read_number(day.trim_prefix("初"))),
    is_leap,
    has_lunar_words: month is "正" | "冬" | "臘" or day.starts_with("初"),
  }
}

// Returns none unless each 年 is about the first number, and each 月 about the second. So 閏年,
// which is a leap year, is never taken for a leap month.
fn numbers_in(words: [Str]) -> List<Text>? {
  var numbers = List<Text>()
  for index, word in words {
    match word {
      "年" => if numbers.size != 1 or words[index - 1] == "leap" { return none }
      "月" => if numbers.size != 2 { return none }
      "leap" => {}
      else => numbers.push(word)
    }
  }

  numbers
}

// If the text begins with one of a label's words, removes that word and returns the label.
fn take_label<T: Copy>(edit text: Text, labels: [T], words_of: fn(T) -> List<Text>) -> T? {
  for label in labels {
    for word in words_of(label) {
      if text.trim_start().starts_with(word) {
        text = text.trim_start().trim_prefix(word)
        return label
      }
    }
  }

  none
}

// A short year with no era is a year of the Republic, as it is on an ID card.
pub fn read_year(word: Str, stated_era: Era? = none) -> time.Year? {
  number = if word == "元" { 1 } else { try read_number(word) }
  era = stated_era else (if number < 1000 { Era.republic } else { Era.western })
  if not (1 <= number <= era.last_year) { return none }
  era.offset + number
}

fn read_month(word: Str) -> time.Month? {
  match word {
    "正" | "元" => 1
    "冬" => 11
    "臘" => 12
    else => time.Month.of(try read_number(word))
  }
}

// Reads digits, or a Chinese numeral below 100.
fn read_number(word: Str) -> Int? {
  if word.parse_digits(10) is some(number) { return number }

  spelled = word.replace("廿", "二十").replace("卅", "三十")
  for number in 1..=99 {
    if numeral(number) == spelled { return number }
  }

  none
}

// ## Writing

const digits: List<Text> = ["", "一", "二", "三", "四", "五", "六", "七", "八", "九"]

fn numeral(number: Int) -> Text {
  require 1 <= number <= 99

  ones = digits[number % 10]
  match number / 10 {
    0 => ones
    1 => "十{ones}"
    else => "{digits[number / 10]}十{ones}"
  }
}

pub fn year_text(year: Int) -> Text {
  offset = Era.republic.offset
  if year > offset { "民國{year - offset}年" } else { "西元{year}年" }
}

// Names the era once, as in 民國115、116年.
pub fn years_text(years: [Int]) -> Text {
  offset = Era.republic.offset
  if years.any(year => year <= offset) { return years.map(year => year_text(year)).join("、") }
  "民國{years.map(year => "{year - offset}").join("、")}年"
}

pub fn month_text(month: LunarMonth) -> Text {
  name: Text = if month.number == 1 { "正" } else { numeral(month.number) }
  if month.is_leap { "閏{name}月" } else { "{name}月" }
}

fn day_text(day: LunarDay) -> Text {
  match day {
    1..=10 => "初{numeral(day)}"
    21..=29 => "廿{numeral(day - 20)}"
    else => numeral(day)
  }
}

pub fn lunar_text(date: LunarDate) -> Text {
  "農曆{year_text(date.month.year)}{month_text(date.month)}{day_text(date.day)}"
}

pub fn solar_text(date: Date) -> Text { "國曆{date}" }
