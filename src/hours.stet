// The traditional two-hour periods. A birth hour is an `Hour?`, which is none if it's unknown.
import time
import ./mistake { Mistake }

// 子時 runs from 23:00 to 01:00. Its first half belongs to the end of a day, so it's kept apart.
pub table Hour | character: Str {
  zi           | "子"
  chou         | "丑"
  yin          | "寅"
  mao          | "卯"
  chen         | "辰"
  si           | "巳"
  wu           | "午"
  wei          | "未"
  shen         | "申"
  you          | "酉"
  xu           | "戌"
  hai          | "亥"
  late_zi      | "夜子"
}

// A blank line doesn't mean unknown, so that a stray Enter can't drop an hour that's known.
pub fn read(answer: Str) -> Hour? {
  claim (succeeds and result is none) == (answer is "?" | "unknown" | "不詳" | "不知道" | "吉時")

  if means_unknown(answer) { return none }
  some(by_name(answer) else by_clock(answer) else fail Mistake.bad_hour)
}

// 吉時, "a lucky hour", is what families traditionally say when they don't know.
fn means_unknown(answer: Str) -> Bool { answer is "?" | "unknown" | "不詳" | "不知道" | "吉時" }

fn by_name(answer: Str) -> Hour? {
  name = answer.trim_suffix("時")
  if name == "早子" { return Hour.zi }
  Hour.all.first_where(hour => name == hour.name or name == hour.character)
}

// The minutes are required, since a bare "7" could be morning or evening.
fn by_clock(answer: Str) -> Hour? {
  (hours, minutes) = answer.cut(':')
  clock = try time.TimeOfDay.of(try hours.parse_digits(10), try (try minutes).parse_digits(10), 0)
  Hour.all[(clock.hour + 1) / 2]
}

pub fn text(hour: Hour?) -> Text {
  claim (result == "時辰不詳") == (hour is none)
  claim if hour is some(known) { result == "{known.character}時" }

  known = hour else return "時辰不詳"
  "{known.character}時"
}
