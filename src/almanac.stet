// Reads the temple's months.txt, whose format is described at the top of the sample in temple/.
import time { Date }
import ./calendar { Calendar, LunarMonth, MonthLength }

pub type Almanac {
  pub readonly calendar: Calendar,
  pub readonly springs: Map<Int, Date>,  // The day of 立春 in each year.
}
  claim every year, spring in @springs { spring.year == year }

pub table Flaw | explanation: Str {
  bad_date     | "it has to begin with two dates, written as 2027-02-06"
  bad_spring   | "立春 has to be February 3, 4 or 5 of the same year"
  bad_length   | "a month's length has to be 29 or 30, or +29 or +30 for a leap month"
  bad_months   | "a year has to have twelve months, and at most one leap month, which isn't first"
  not_next     | "the year has to begin on the day after the year above it ends"
  no_years     | "the table has no years"
}

pub data BadTable { line_number: Int, flaw: Flaw }

pub fn parse(text: Str) -> Almanac {
  var almanac = Almanac { calendar: Calendar(), springs: Map() }
  for index, line in text.trim_prefix("\u{feff}").lines() {
    words = line.cut('#').0.words().list()
    if words.is_empty() { continue }
    almanac.add_year(words) catch flaw { fail BadTable { line_number: index + 1, flaw } }
  }

  if almanac.springs.is_empty() { fail BadTable { line_number: 1, flaw: :no_years } }
  almanac
}

fn Almanac.add_year(edit self, words: [Str]) {
  [new_year_word, spring_word, ..] = words else fail Flaw.bad_date
  new_year = Date.parse(new_year_word) else fail Flaw.bad_date
  spring = Date.parse(spring_word) else fail Flaw.bad_date
  year = new_year.year
  if not (spring.year == year and spring.month == 2 and 3 <= spring.day <= 5) {
    fail Flaw.bad_spring
  }

  var first = new_year, number = 0
  for word in words[2..] {
    is_leap = word.starts_with("+")
    length = parse_length(word.trim_prefix("+")) else fail Flaw.bad_length
    if not is_leap { number += 1 }
    month = LunarMonth { year, number: time.Month.of(number) else fail Flaw.bad_months, is_leap }
    if not @calendar.add_month(month, first, length) {
      fail if is_leap { Flaw.bad_months } else { Flaw.not_next }
    }

    first = first.plus_days(length) else panic("the calendar has accepted this month's end")
  }

  if number != 12 or words[2..].size > 13 { fail Flaw.bad_months }
  @springs[year] = spring
}

fn parse_length(word: Str) -> MonthLength? { MonthLength.of(try word.parse_digits(10)) }
