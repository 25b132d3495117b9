// Zodiac years and traditional ages. A year is numbered by the Western year in which it begins.
import time
import ./almanac { Almanac }
import ./births { BirthDate, Birthday }

// A zodiac year begins on 正月初一 or on the day of 立春, as the temple says.
pub type Boundary = new_year | spring

// Returns none if the answer depends on a 立春 that isn't in the table.
pub fn birth_year(almanac: Almanac, boundary: Boundary, born: Birthday) -> Int? {
  claim if boundary is :new_year { result == born.lunar.month.year }
  claim if boundary is :spring { (result is not none) == almanac.springs.has(born.solar.year) }

  // Each zodiac year runs from its own 立春 until the day before the next.
  claim if boundary is :spring and result is some(year) {
    0 <= born.solar.year - year <= 1
      and (if almanac.springs.get(year) is some(first) { first <= born.solar })
      and (if almanac.springs.get(year + 1) is some(next) { born.solar < next })
  }

  match boundary {
    :new_year => born.lunar.month.year
    :spring => {
      spring = try almanac.springs.get(born.solar.year)
      if born.solar < spring { born.solar.year - 1 } else { born.solar.year }
    }
  }
}

// 虛歲: a baby is one at birth, and everyone gains a year on 正月初一, whatever the zodiac's
// boundary.
pub fn age(born: Birthday, year: Int) -> Int {
  claim result == 1 + (year - born.lunar.month.year)

  year - born.lunar.month.year + 1
}

// Whichever calendars their dates were given in, nobody is younger than someone born after them.
pub proof fn elder_is_never_younger(
  almanac: Almanac,
  elder: BirthDate,
  younger: BirthDate,
  year: time.Year,
) {
  claim if births.birthday(almanac.calendar, elder) is some(first)
      and births.birthday(almanac.calendar, younger) is some(second)
      and first.solar <= second.solar {
    age(first, year) >= age(second, year)
  }
}

// Nor does anyone belong to an earlier zodiac year than someone born before them.
pub proof fn zodiac_years_follow_births(
  almanac: Almanac,
  boundary: Boundary,
  elder: BirthDate,
  younger: BirthDate,
) {
  claim if births.birthday(almanac.calendar, elder) is some(first)
      and births.birthday(almanac.calendar, younger) is some(second)
      and first.solar <= second.solar
      and birth_year(almanac, boundary, first) is some(first_year)
      and birth_year(almanac, boundary, second) is some(second_year) {
    first_year <= second_year
  }
}

const stems = "甲乙丙丁戊己庚辛壬癸".char_list()
const branches = "子丑寅卯辰巳午未申酉戌亥".char_list()
const animals = "鼠牛虎兔龍蛇馬羊猴雞狗豬".char_list()

const cycle_start = 1984  // This was a 甲子 year.

// A year's name in the cycle of sixty, such as 丁未.
pub fn year_name(year: Int) -> Text { "{stems[place_in_cycle(year) % 10]}{branches[sign(year)]}" }

pub fn animal(year: Int) -> Char { animals[sign(year)] }

// A year's place among the twelve signs, from 0 for the Rat.
pub fn sign(year: Int) -> Int { place_in_cycle(year) % 12 }

// The `% 60` changes nothing, except that no year can overflow.
fn place_in_cycle(year: Int) -> Int { (year % 60 - cycle_start).floor_mod(60) }
