// What a household's birth dates come to in one year. The read-back and the slips both show a
// Sheet.
import ./births { Birthday }
import ./dates
import ./hours { Hour }
import ./household { Address, Household, Member, Name }
import ./temple { Temple }
import ./zodiac

pub data Entry {
  name: Name,
  born: Birthday,
  hour: Hour?,
  zodiac_year: Int,
  age: Int,
  observances: List<Text>,
}

pub data Sheet { year: Int, address: Address, entries: List<Entry> }

// The member at this index has a birth date that the table lacks, or that's after the year.
pub data UnusableDate { index: Size }

pub fn prepare(temple: Temple, family: Household, year: Int) -> Sheet fails UnusableDate {
  claim if succeeds { result.year == year and shows(result, family) }
  claim if succeeds {
    every i, member in family.members { entry_for(temple, member, year) == result.entries[i] }
  }

  var entries = List<Entry>()
  for index, member in family.members {
    entries.push(entry_for(temple, member, year) else fail UnusableDate { index })
  }

  Sheet { year, address: family.address, entries }
}

// The sheet has the household's own address, names and hours, in the household's own order.
pub spec fn shows(sheet: Sheet, family: Household) -> Bool {
  sheet.address == family.address
    and sheet.entries.size == family.members.size
    and every i in 0..family.members.size {
      sheet.entries[i].name == family.members[i].name
        and sheet.entries[i].hour == family.members[i].hour
    }
}

fn entry_for(temple: Temple, member: Member, year: Int) -> Entry? {
  claim if result is some(entry) {
    births.birthday(temple.almanac.calendar, member.born) == entry.born
      and zodiac.birth_year(temple.almanac, temple.customs.zodiac_year_begins, entry.born)
        == entry.zodiac_year
      and entry.age >= 1
  }

  Temple { almanac, customs } = temple
  born = try births.birthday(almanac.calendar, member.born)
  zodiac_year = try zodiac.birth_year(almanac, customs.zodiac_year_begins, born)
  age = zodiac.age(born, year)
  if age < 1 { return none }

  observances = customs.observances_for(year, zodiac_year, age)
  Entry { name: member.name, born, hour: member.hour, zodiac_year, age, observances }
}

// ## Wording that the read-back and the slips share

pub fn Sheet.year_text(self) -> Text { "{dates.year_text(@year)} 歲次{zodiac.year_name(@year)}" }

pub fn Entry.birth_text(self) -> Text { "{dates.lunar_text(@born.lunar)} {hours.text(@hour)}" }

pub fn Entry.standing_text(self) -> Text {
  sign = "{zodiac.year_name(@zodiac_year)} 肖{zodiac.animal(@zodiac_year)}"
  (["{sign} {@age}歲"] + @observances).join(" ")
}
