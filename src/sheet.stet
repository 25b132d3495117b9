// What a household's birth dates come to in one year. The read-back and the slips both show a
// Sheet.
import ./births { BirthDate, Birthday }
import ./dates
import ./hours { Hour }
import ./household { Address, Household, Member, Name }
import ./lamps { Bill, Holder, Lamp, Occupied, Place }
import ./temple { Temple }
import ./zodiac

pub data Entry {
  name: Name,
  born: Birthday,
  hour: Hour?,
  zodiac_year: Int,
  age: Int,
  observances: List<Text>,
  lamps: List<Lamp> = [],
}

pub data Sheet { year: Int, address: Address, entries: List<Entry>, bill: Bill? = none }

// The member at this index has a birth date that the table lacks, or that's after the year.
pub data UnusableDate { index: Size }

pub fn prepare(temple: Temple, family: Household, year: Int) -> Sheet fails UnusableDate {
  claim if succeeds { shows(temple, result, family, year) }

  // Nobody is asked again for a date that will do.
  claim if fails UnusableDate { index } {
    index < family.members.size and not is_usable(temple, family.members[index].born, year)
  }

  var entries = List<Entry>()
  for index, member in family.members {
    entries.push(entry_for(temple, member, year) else fail UnusableDate { index })
  }

  Sheet { year, address: family.address, entries }
}

// `holders` has one for each entry.
pub fn Sheet.with_lamps(self, holders: [Holder], bill: Bill?) -> Sheet {
  claim result.year == @year and result.address == @address and result.bill == bill
  claim result.entries.size == @entries.size and every i in 0..@entries.size {
    result.entries[i] == Entry { ..@entries[i], lamps: holders[i].lamps }
  }

  entries = List.filled_by(@entries.size, i => Entry { ..@entries[i], lamps: holders[i].lamps })
  Sheet { ..self, entries, bill }
}

// A lamp that asked for its old number, and was given another.
pub data Renumbering { person: Name, lamp: Text, asked: Place, given: Place }

// Compares a read-back with the same sheet once its lamps have places.
pub fn Sheet.renumberings(self, placed: Sheet) -> List<Renumbering> {
  // Everyone who didn't get the number that they asked for is told, and nobody else is.
  claim every change: Renumbering {
    result.has(change)
      == any i in 0..@entries.size { is_renumbered(@entries[i], placed.entries[i], change) }
  }

  List.filled_by(@entries.size, i => @entries[i].renumberings(placed.entries[i])).flat_map(it => it)
}

fn Entry.renumberings(self, placed: Entry) -> List<Renumbering> {
  claim every change: Renumbering { result.has(change) == is_renumbered(self, placed, change) }

  @lamps.flat_map(wanted => placed.lamps.filter_map(lit => {
    asked = try wanted.wish
    given = try lit.place
    if lit.key != wanted.key or given == asked { return none }
    Renumbering { person: @name, lamp: wanted.name, asked, given }
  }))
}

spec fn is_renumbered(read: Entry, placed: Entry, change: Renumbering) -> Bool {
  change.person == read.name and change.given != change.asked and any wanted in read.lamps {
    wanted.name == change.lamp
      and wanted.wish == change.asked
      and any lit in placed.lamps { lit.key == wanted.key and lit.place == change.given }
  }
}

// The sheet is this household's for this year, with an entry for each member, in their order.
pub spec fn shows(temple: Temple, sheet: Sheet, family: Household, year: Int) -> Bool {
  sheet.year == year
    and sheet.address == family.address
    and sheet.entries.size == family.members.size
    and every i in 0..family.members.size {
      describes(temple, sheet.entries[i], family.members[i], year)
    }
}

// Everything in the entry is this member's own.
spec fn describes(temple: Temple, entry: Entry, member: Member, year: Int) -> Bool {
  Temple { almanac, customs } = temple
  entry.name == member.name
    and entry.hour == member.hour
    and births.birthday(almanac.calendar, member.born) == entry.born
    and zodiac.birth_year(almanac, customs.zodiac_year_begins, entry.born) == entry.zodiac_year
    and entry.age == 1 + (year - entry.born.lunar.month.year)
    and entry.age >= 1
    and entry.observances == customs.names_due(year, entry.zodiac_year, entry.age)
}

// The table places this date and its zodiac year, and the person is born by the end of `year`.
pub spec fn is_usable(temple: Temple, given: BirthDate, year: Int) -> Bool {
  births.birthday(temple.almanac.calendar, given) is some(day)
    and zodiac.birth_year(temple.almanac, temple.customs.zodiac_year_begins, day) is not none
    and day.lunar.month.year <= year
}

fn entry_for(temple: Temple, member: Member, year: Int) -> Entry? {
  claim (result is not none) == is_usable(temple, member.born, year)
  claim if result is some(entry) { describes(temple, entry, member, year) }

  Temple { almanac, customs } = temple
  born = try births.birthday(almanac.calendar, member.born)
  zodiac_year = try zodiac.birth_year(almanac, customs.zodiac_year_begins, born)
  age = zodiac.age(born, year)
  if age < 1 { return none }

  observances = customs.observances_for(year, zodiac_year, age)
  Entry { name: member.name, born, hour: member.hour, zodiac_year, age, observances }
}

// ## Wording that the read-back and the slips share

pub fn Sheet.year_text(self) -> Text {
  claim result == @year_words()

  "{dates.year_text(@year)} 歲次{zodiac.year_name(@year)}"
}

pub fn Entry.birth_text(self) -> Text {
  claim result == @birth_words()

  "{dates.lunar_text(@born.lunar)} {hours.text(@hour)}"
}

pub fn Entry.standing_text(self) -> Text {
  claim result == @standing_words()

  sign = "{zodiac.year_name(@zodiac_year)} 肖{zodiac.animal(@zodiac_year)}"
  var text = "{sign} {@age}歲"
  for name in @observances { text.add(" {name}") }

  text
}

// This is a whole line, or nothing for someone who has no lamps. `occupied` only matters to a lamp
// that has no place yet, so a slip needs none.
pub fn Entry.lamps_line(self, indent: Str, occupied: Occupied) -> Text {
  if @lamps.is_empty() { return "" }

  var text = "{indent}點燈"
  for lamp in @lamps { text.add(" {lamp.name}{place_text(lamp, occupied)}") }

  text + "\n"
}

fn place_text(lamp: Lamp, occupied: Occupied) -> Text {
  if lamp.place is some(place) { return "第{place}號" }
  wish = lamp.wish else return "待配"
  if occupied.has((lamp.key, wish)) { "待配(原第{wish}號已有人)" } else { "續第{wish}號" }
}

// This is a whole line, or nothing if there's no bill.
pub fn Sheet.bill_line(self) -> Text {
  Bill { total, due } = @bill else return ""
  if due < 0 {
    "燈金 合計{total}元 本次應退{-due}元\n"
  } else {
    "燈金 合計{total}元 本次應收{due}元\n"
  }
}

pub spec fn Sheet.year_words(self) -> [u8] {
  dates.year_text(@year).bytes + " 歲次".bytes + zodiac.year_name(@year).bytes
}

pub spec fn Entry.birth_words(self) -> [u8] {
  dates.lunar_text(@born.lunar).bytes + " ".bytes + hours.text(@hour).bytes
}

pub spec fn Entry.standing_words(self) -> [u8] {
  "{zodiac.year_name(@zodiac_year)} 肖{zodiac.animal(@zodiac_year)} {@age}歲".bytes
    + spaced(@observances)
}

spec fn spaced(names: [Text]) -> [u8] {
  last = names.last() else return []
  spaced(names[..names.size - 1]) + " ".bytes + last.bytes
}
