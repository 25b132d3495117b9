// What the tests share: the sample temple, and short ways to write dates.
import json
import time { Date }
import ./almanac { Almanac }
import ./calendar { LunarDate, LunarMonth }
import ./customs { Customs }
import ./temple { Temple }

pub const months_file: [u8] = embed "../temple/months.txt"
pub const customs_file: [u8] = embed "../temple/customs.json"

pub fn sample_customs() -> Customs {
  json.decode_strict<Customs>(customs_file) catch e { panic("{e}") }
}

pub fn sample_almanac() -> Almanac {
  almanac.parse(months_file.utf8_lossy()) catch e { panic("{e}") }
}

pub fn sample_temple() -> Temple {
  Temple { almanac: sample_almanac(), customs: sample_customs() }
}

pub fn solar(year: Int, month: Int, day: Int) -> Date {
  Date.of(year, month, day) else panic("no such date")
}

pub fn lunar(year: Int, number: Int, day: Int) -> LunarDate {
  LunarDate { month: LunarMonth { year, number }, day }
}

pub fn leap(year: Int, number: Int, day: Int) -> LunarDate {
  LunarDate { month: LunarMonth { year, number, is_leap: true }, day }
}
