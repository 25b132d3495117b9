// The temple's table of lunar months, and conversion between solar and lunar dates. Other modules
// can only build a table by `add_month`, which refuses a gap, an overlap or a repeated month.
must only panic explicitly

import time { Date }

pub type MonthLength = Int where 29 <= it <= 30
pub type LunarDay = Int where 1 <= it <= 30

// A lunar year is numbered by the Western year in which it begins. A leap month follows the
// ordinary month with the same number.
pub data LunarMonth { year: time.Year, number: time.Month, is_leap: Bool = false }
pub data LunarDate { month: LunarMonth, day: LunarDay }

// The days of one month. Its end is the first day of the next.
pub data Span { month: LunarMonth, first: time.DayNumber, end: time.DayNumber }
  where 29 <= end - first <= 30

pub type Calendar { pub readonly spans: List<Span> = [] }
  claim every i in 1..@spans.size { @spans[i - 1].end == @spans[i].first }
  claim every j in 0..@spans.size {
    every i in 0..j {
      @spans[i].end <= @spans[j].first and rank(@spans[i].month) < rank(@spans[j].month)
    }
  }

// Orders months as they come in time.
spec fn rank(month: LunarMonth) -> Int {
  month.year * 24 + month.number * 2 + if month.is_leap { 1 } else { 0 }
}

pub fn Calendar.new() -> Calendar { Calendar {} }

// Returns false unless this is the month after the table's last, and starts the day after it.
pub fn Calendar.add_month(edit self, month: LunarMonth, first: Date, length: MonthLength) -> Bool {
  start = first.day_number()
  end = time.DayNumber.of(start + length) else return false
  if @spans.last() is some(last) and not (last.end == start and month.follows(last.month)) {
    return false
  }

  @spans.push(Span { month, first: start, end })
  true
}

fn LunarMonth.follows(self, previous: LunarMonth) -> Bool {
  if @is_leap {
    return not previous.is_leap and previous == LunarMonth { ..self, is_leap: false }
  }

  if @number == 1 { return previous.year == @year - 1 and previous.number == 12 }
  previous.year == @year and previous.number == @number - 1
}

fn LunarMonth.is_before(self, other: LunarMonth) -> Bool {
  if @year != other.year { return @year < other.year }
  if @number != other.number { return @number < other.number }
  other.is_leap and not @is_leap
}

// ## Conversion

// Returns none for a day outside the table.
pub fn Calendar.to_lunar(self, date: Date) -> LunarDate? {
  spec day = date.day_number()
  claim (result is not none)
    == (@spans.size > 0 and @spans[0].first <= day < @spans[@spans.size - 1].end)
  claim if result is some(lunar) {
    any span in @spans {
      span.month == lunar.month and day == span.first + lunar.day - 1 and day < span.end
    }
  }

  number = date.day_number()
  span = @spans[try @spans.find_last_where(it => it.first <= number)]
  if number >= span.end { return none }
  LunarDate { month: span.month, day: number - span.first + 1 }
}

// Returns none if the table has no such month, or the month has no such day.
pub fn Calendar.to_solar(self, lunar: LunarDate) -> Date? {
  claim (result is not none) == any span in @spans {
    span.month == lunar.month and lunar.day <= span.end - span.first
  }

  claim if result is some(date) {
    any span in @spans {
      span.month == lunar.month and date.day_number() == span.first + lunar.day - 1
    }
  }

  span = try @spans.get(@spans.partition_point(it => it.month.is_before(lunar.month)))
  if span.month != lunar.month or lunar.day > span.end - span.first { return none }
  Date.from_day_number(span.first + lunar.day - 1)
}

pub proof fn solar_date_comes_back(calendar: Calendar, date: Date) {
  claim if calendar.to_lunar(date) is some(lunar) { calendar.to_solar(lunar) == date }
}

pub proof fn lunar_date_comes_back(calendar: Calendar, lunar: LunarDate) {
  claim if calendar.to_solar(lunar) is some(date) { calendar.to_lunar(date) == lunar }
}

pub proof fn leap_month_is_distinct(calendar: Calendar, leap: LunarDate, ordinary: LunarDate) {
  require leap.month.is_leap and not ordinary.month.is_leap

  claim if calendar.to_solar(leap) is some(date) { calendar.to_solar(ordinary) != date }
}
