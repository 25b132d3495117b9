// What the tests share: the sample temple and its variants, short ways to write dates, and the
// names on a slip.
import json
import time { Date }
import ./almanac { Almanac }
import ./calendar { LunarDate, LunarMonth }
import ./customs { Customs }
import ./temple { Temple }

pub const months_file: [u8] = embed "../temple/months.txt"
pub const customs_file: [u8] = embed "../temple/customs.json"

pub fn sample_customs() -> Customs {
  json.decode_strict<Customs>(customs_file) catch e { panic("{e}") }
}

pub fn sample_almanac() -> Almanac {
  almanac.parse(months_file.utf8_lossy()) catch e { panic("{e}") }
}

pub fn sample_temple() -> Temple {
  Temple { almanac: sample_almanac(), customs: sample_customs() }
}

// The sample's 1987 has a leap sixth month. This table has a leap seventh instead.
pub fn table_with_leap_seventh() -> List<u8> {
  months_file.replace(
    "1987-02-04  30 29 30 29 30 30 +29 30 30 29 30",
    "1987-02-04  30 29 30 29 30 30 29 +29 30 30 30",
  )
}

// The sample's customs, with more lamps at 3600元.
pub fn customs_with(names: [Str], places: Int = 1) -> List<u8> {
  last = `"places": 2 }`
  more = names.map(name => ", \{ \"name\": \"{name}\", \"price\": 3600, \"places\": {places} }")
  customs_file.replace(last, last + more.join(""))
}

pub fn solar(year: Int, month: Int, day: Int) -> Date {
  Date.of(year, month, day) else panic("no such date")
}

pub fn lunar(year: Int, number: Int, day: Int) -> LunarDate {
  LunarDate { month: LunarMonth { year, number }, day }
}

pub fn leap(year: Int, number: Int, day: Int) -> LunarDate {
  LunarDate { month: LunarMonth { year, number, is_leap: true }, day }
}

pub fn printed_names(slips: Str) -> List<Text> {
  slips.lines().filter_map(line => line.strip_prefix("信眾 ")).map(name => "{name}")
}
