// Works out which day a relative means, or finds that we have to ask about a leap month.
import time { Date }
import ./calendar { Calendar, LunarDate, LunarDay, LunarMonth }
import ./dates { CalendarKind, TypedDate }
import ./mistake { Mistake }

// The register keeps the date that the family gave, and not its conversion, so a correction to the
// temple's table reaches everyone.
pub type BirthDate = solar(Date) | lunar(LunarDate)

// One day, in both calendars.
pub data Birthday { solar: Date, lunar: LunarDate }

pub type Reading = settled(BirthDate) | either(ordinary: LunarDate, leap: LunarDate)

pub fn interpret(calendar: Calendar, kind: CalendarKind, typed: TypedDate) -> Reading {
  if kind is :solar {
    if typed.is_leap { fail Mistake.no_such_date }
    date = Date.of(typed.year, typed.month, typed.day) else fail Mistake.no_such_date
    return :settled(:solar(date))
  }

  if not calendar.spans.any(span => span.month.year == typed.year) { fail Mistake.outside_table }
  month = LunarMonth { year: typed.year, number: typed.month, is_leap: typed.is_leap }
  day = LunarDay.of(typed.day) else fail Mistake.no_such_date
  find_month(calendar, LunarDate { month, day }) else fail Mistake.no_such_date
}

// Families often leave out the 閏, so a month that isn't marked could be either.
fn find_month(calendar: Calendar, said: LunarDate) -> Reading? {
  // Nobody guesses: a date is only settled if no other day fits what was said.
  claim if result is some(:settled(given)) {
    given is :lunar(chosen) and fits(calendar, said, chosen) and every other: LunarDate {
      if fits(calendar, said, other) { other == chosen }
    }
  }

  // Nobody is asked needlessly, or refused a date that exists.
  claim if result is some(:either(ordinary, leap)) {
    fits(calendar, said, ordinary)
      and fits(calendar, said, leap)
      and leap.month.is_leap
      and not ordinary.month.is_leap
  }

  claim if result is none {
    every date: LunarDate { not fits(calendar, said, date) }
  }

  leap = LunarDate { ..said, month: LunarMonth { ..said.month, is_leap: true } }
  may_be_ordinary = not said.month.is_leap and calendar.to_solar(said) is not none
  may_be_leap = calendar.to_solar(leap) is not none
  match (may_be_ordinary, may_be_leap) {
    (true, true) => :either(said, leap)
    (true, false) => :settled(:lunar(said))
    (false, true) => :settled(:lunar(leap))
    (false, false) => none
  }
}

// Whether `date` is a day in the table that a relative might have meant by `said`.
spec fn fits(calendar: Calendar, said: LunarDate, date: LunarDate) -> Bool {
  date.month.year == said.month.year
    and date.month.number == said.month.number
    and date.day == said.day
    and (date.month.is_leap or not said.month.is_leap)
    and any span in calendar.spans {
      span.month == date.month and date.day <= span.end - span.first
    }
}

// Returns none if the table doesn't have this date.
pub fn birthday(calendar: Calendar, given: BirthDate) -> Birthday? {
  claim if result is some(day) {
    calendar.to_lunar(day.solar) == day.lunar
      and calendar.to_solar(day.lunar) == day.solar
      and (given == :solar(day.solar) or given == :lunar(day.lunar))
  }

  match given {
    :solar(solar) => Birthday { solar, lunar: try calendar.to_lunar(solar) }
    :lunar(lunar) => Birthday { solar: try calendar.to_solar(lunar), lunar }
  }
}
