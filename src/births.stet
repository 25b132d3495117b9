// Works out which day a relative means, or finds that we have to ask about a leap month.
import time { Date }
import ./calendar { Calendar, LunarDate, LunarDay, LunarMonth }
import ./dates { CalendarKind, TypedDate }
import ./mistake { Mistake }

// The register keeps the date that the family gave, and not its conversion, so a correction to the
// temple's table reaches everyone.
pub type BirthDate =
  | solar(Date)
  | lunar(LunarDate)     // The family said whether it was a leap month.
  | unmarked(LunarDate)  // They didn't, and weren't asked, since just one day fit.

// One day, in both calendars.
pub data Birthday { solar: Date, lunar: LunarDate }

pub type Reading = settled(BirthDate) | either(ordinary: LunarDate, leap: LunarDate)

pub fn interpret(calendar: Calendar, kind: CalendarKind, typed: TypedDate) -> Reading {
  // A solar date is the very day that was typed, and is only refused if there's no such day, or
  // it's worded as lunar.
  claim if kind is :solar {
    succeeds
      == (not typed.is_leap
        and not typed.has_lunar_words
        and Date.of(typed.year, typed.month, typed.day) is not none)
  }

  claim if typed.is_leap or typed.has_lunar_words {
    not (succeeds and result is :settled(:solar(_)))
  }

  claim if kind is :solar and succeeds {
    result is :settled(:solar(date))
      and (date.year == typed.year and date.month == typed.month and date.day == typed.day)
  }

  // Nobody guesses: a lunar date is only settled as the one day that it could mean.
  claim if kind is :lunar and succeeds and result is :settled(given) {
    birthday(calendar, given) is some(day)
      and every date: LunarDate { could_mean(calendar, typed, date) == (date == day.lunar) }
  }

  // A month that nobody named as leap or ordinary isn't recorded as if they had.
  claim if kind is :lunar and succeeds and result is :settled(given) and not typed.is_leap {
    given is :unmarked(said) and not said.month.is_leap
  }

  // Nobody is asked needlessly, or refused a date that exists.
  claim if succeeds and result is :either(ordinary, leap) {
    could_mean(calendar, typed, ordinary)
      and could_mean(calendar, typed, leap)
      and are_twins(ordinary, leap)
  }

  claim if kind is :lunar and fails {
    every date: LunarDate { not could_mean(calendar, typed, date) }
  }

  if kind is :solar {
    if typed.has_lunar_words { fail Mistake.lunar_words }
    if typed.is_leap { fail Mistake.no_such_date }
    date = Date.of(typed.year, typed.month, typed.day) else fail Mistake.no_such_date
    return :settled(:solar(date))
  }

  if not calendar.spans.any(span => span.month.year == typed.year) { fail Mistake.outside_table }
  month = LunarMonth { year: typed.year, number: typed.month, is_leap: typed.is_leap }
  day = LunarDay.of(typed.day) else fail Mistake.no_such_date
  said = LunarDate { month, day }
  match find_month(calendar, said) else fail Mistake.no_such_date {
    :one(_) => :settled(if typed.is_leap { :lunar(said) } else { :unmarked(said) })
    :two(ordinary, leap) => :either(ordinary, leap)
  }
}

// Whether `date` is a day in the table that a relative might have meant by what was typed.
spec fn could_mean(calendar: Calendar, typed: TypedDate, date: LunarDate) -> Bool {
  date.month.year == typed.year
    and date.month.number == typed.month
    and date.day == typed.day
    and (date.month.is_leap or not typed.is_leap)
    and calendar.to_solar(date) is not none
}

// The same day of an ordinary month and of its leap month, in that order.
pub spec fn are_twins(ordinary: LunarDate, leap: LunarDate) -> Bool {
  not ordinary.month.is_leap
    and leap == LunarDate { ..ordinary, month: LunarMonth { ..ordinary.month, is_leap: true } }
}

// The days that fit what was said.
type Found = one(LunarDate) | two(ordinary: LunarDate, leap: LunarDate)

// Families often leave out the 閏, so a month that isn't marked could be either.
fn find_month(calendar: Calendar, said: LunarDate) -> Found? {
  // Nobody guesses: a date is only settled if no other day fits what was said.
  claim if result is some(:one(chosen)) { only_fits(calendar, said, chosen) }

  // Nobody is asked needlessly, or refused a date that exists.
  claim if result is some(:two(ordinary, leap)) {
    fits(calendar, said, ordinary)
      and fits(calendar, said, leap)
      and leap.month.is_leap
      and not ordinary.month.is_leap
  }

  claim if result is none {
    every date: LunarDate { not fits(calendar, said, date) }
  }

  leap = LunarDate { ..said, month: LunarMonth { ..said.month, is_leap: true } }
  may_be_ordinary = not said.month.is_leap and calendar.to_solar(said) is not none
  may_be_leap = calendar.to_solar(leap) is not none
  match (may_be_ordinary, may_be_leap) {
    (true, true) => :two(said, leap)
    (true, false) => :one(said)
    (false, true) => :one(leap)
    (false, false) => none
  }
}

// Whether `date` is a day in the table that a relative might have meant by `said`.
spec fn fits(calendar: Calendar, said: LunarDate, date: LunarDate) -> Bool {
  date.month.year == said.month.year
    and date.month.number == said.month.number
    and date.day == said.day
    and (date.month.is_leap or not said.month.is_leap)
    and any span in calendar.spans {
      span.month == date.month and date.day <= span.end - span.first
    }
}

spec fn only_fits(calendar: Calendar, said: LunarDate, date: LunarDate) -> Bool {
  fits(calendar, said, date) and every other: LunarDate {
    if fits(calendar, said, other) { other == date }
  }
}

// Whether `day` is the day that was given, in both calendars, and no other day could be meant.
pub spec fn means(calendar: Calendar, given: BirthDate, day: Birthday) -> Bool {
  calendar.to_lunar(day.solar) == day.lunar
    and calendar.to_solar(day.lunar) == day.solar
    and match given {
      :solar(date) => day.solar == date
      :lunar(date) => day.lunar == date
      :unmarked(said) => only_fits(calendar, said, day.lunar)
    }
}

// Returns none if the table doesn't have this date, or has been corrected so that two days fit it.
pub fn birthday(calendar: Calendar, given: BirthDate) -> Birthday? {
  claim if result is some(day) { means(calendar, given, day) }
  claim if result is none {
    every day: Birthday { not means(calendar, given, day) }
  }

  match given {
    :solar(solar) => Birthday { solar, lunar: try calendar.to_lunar(solar) }
    :lunar(lunar) => Birthday { solar: try calendar.to_solar(lunar), lunar }
    :unmarked(said) => {
      :one(lunar) = try find_month(calendar, said) else return none
      Birthday { solar: try calendar.to_solar(lunar), lunar }
    }
  }
}

// Every date that the register could have for someone who was born on this day.
pub fn ways_to_give(calendar: Calendar, day: Birthday) -> List<BirthDate> {
  claim every given: BirthDate { result.has(given) == (birthday(calendar, given) == day) }

  without_leap = LunarDate { ..day.lunar, month: LunarMonth { ..day.lunar.month, is_leap: false } }
  ways: List<BirthDate> = [
    :solar(day.solar),
    :lunar(day.lunar),
    :unmarked(day.lunar),
    :unmarked(without_leap),
  ]
  ways.filter(given => birthday(calendar, given) == day)
}
