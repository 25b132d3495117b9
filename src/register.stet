// The saved register of households.
import bytes
import sha256
import unicode
import server/saved_state
import server/store
import ./household { Household }
import ./lamps { Holder }
import ./mistake { Mistake }
import ./wall { PersonId }

const max_households = 200_000
const max_matches = 100

// Families quote this number at the counter, so it's short. It counts from 1.
pub type HouseholdNumber = Int

// At least one year, each once, from the earliest.
pub type Years = List<Int> where it.size > 0 and every i in 1..it.size { it[i - 1] < it[i] }

// A household as it was last confirmed, and every year that it has been confirmed for. `people` has
// each member's id, which isn't one of the details that households are compared by.
pub data Record { family: Household, years: Years, people: List<PersonId> }
  where people.size == family.members.size

pub Record is store.Row {
  version = 3
  fn upgrade(take old: RecordV2) -> Record {
    Record { people: first_ids(old.family), family: old.family, years: old.years }
  }
}

fn first_ids(family: Household) -> List<PersonId> { List.filled_by(family.members.size, i => i) }

// Registers from before there were lamps have no ids.
data RecordV2 { family: Household, years: Years }

pub RecordV2 is store.Row {
  version = 2
  fn upgrade(take old: RecordV1) -> RecordV2 { RecordV2 { family: old.family, years: [old.year] } }
}

// Older registers have just the year of the latest slips.
data RecordV1 { family: Household, year: Int }

pub RecordV1 is store.Row

pub fn Record.greatest_year(self) -> Int {
  claim @years.has(result) and every year in @years { year <= result }

  @years[@years.size - 1]
}

// What a counter saw when it opened a household.
pub data Opened { number: HouseholdNumber, family: Household, years: Years, people: List<PersonId> }

// The ids of the people that a counter is saving, now that the household stands like this. It fails
// if another counter has changed the household, unless it made the very same change.
fn Opened.ids_for(self, seen: Opened, family: Household, holders: [Holder]) -> List<PersonId> {
  if @family == seen.family {
    unused = (@people.max() else 0) + 1
    return List.filled_by(holders.size, i => match holders[i].origin {
      some(origin) => @people[origin]
      none => unused + i
    })
  }

  if @family != family { fail Mistake.changed_elsewhere }
  @people
}

data RecordIndexes { fingerprint: store.Index<[u8; 32]>, name: store.Index<Text> }

RecordIndexes is store.Indexes<HouseholdNumber, Record> {
  fn add_keys(edit self, _number: HouseholdNumber, record: Record) {
    @fingerprint.add(fingerprint(record.family))
    for key in Set.of(record.family.members.map(member => search_key(member.name))) {
      @name.add(key)
    }
  }
}

// This covers every detail, so a save needn't look through the households that are merely alike.
fn fingerprint(family: Household) -> [u8; 32] { sha256.sha256(bytes.encode(family)) }

// A search overlooks spaces, case and variant forms, which a volunteer may not know how to type.
fn search_key(name: Str) -> Text {
  var key = ""
  for c in unicode.name_key(unicode.nfkc(name)).chars {
    if not c.is_space() and not unicode.is_default_ignorable(c) { key.push_char(c) }
  }

  key
}

pub type Register {
  households: store.Table<HouseholdNumber, Record, store.InMemory, RecordIndexes> =
    store.Table(max_rows: max_households),
}

pub Register is store.Tables

pub Register is saved_state.Stored {
  fn rules(_before: Register, _after: Register, edit _tx: saved_state.Tx) {}
}

pub const database = saved_state.Database<Register>.new()

pub fn Register.open(self, number: HouseholdNumber) -> Opened {
  claim succeeds == (@households.row(number) is not none)
  claim if succeeds {
    result.number == number
      and @households.row(number)
        == Record { family: result.family, years: result.years, people: result.people }
  }

  record = @households.get(number) else fail Mistake.no_such_household
  Opened { number, family: record.family, years: record.years, people: record.people }
}

// `count` includes the households that there wasn't room to list.
pub data Matches { listed: List<(HouseholdNumber, Record)>, count: Int }

// Finds the households that have a member with this name.
pub fn Register.find(self, name: Str) -> Matches {
  key = search_key(name)
  Matches {
    listed: @households.all_with_key(it => it.name, key).limit(max_matches).to_list(),
    count: @households.count_by(it => it.name, key),
  }
}

// Saves a household. Doing it twice is harmless, so a volunteer who got no answer can try again.
pub fn Register.confirm(
  edit self,
  opened: Opened?,
  family: Household,
  year: Int,
  holders: [Holder],
) -> HouseholdNumber {
  require holders.size == family.members.size
  claim if succeeds {
    @holds(result, family, year) and @households.differs_only_at(old @households, result)
  }

  claim if succeeds and opened is some(seen) { result == seen.number }

  // A counter that's up to date is never refused, and nor is a new household while there's room.
  claim if opened is some(seen) and (old @households).row(seen.number)?.family == seen.family {
    succeeds
  }

  claim if opened is none and (old @households).size() < max_households { succeeds }

  // A saved household only changes for a counter that opened it, and saw it as it now stands.
  claim @overwrites_only(old self, opened)

  // No year is ever forgotten, and the only one that's added is the one that was confirmed.
  claim @keeps_years(old self)
  claim if succeeds { @adds_only(old self, result, year) } else { (old self).keeps_years(self) }

  number = opened?.number
    else @number_of(family)
    else return @add(Record { family, years: [year], people: first_ids(family) })
  current = @open(number)
  people = if opened is some(seen) {
    current.ids_for(seen, family, holders)
  } else {
    current.people
  }

  // The years come from the register as it stands, since another counter may have added one.
  @households.put(number, Record { family, years: with_year(current.years, year), people })
  number
}

fn with_year(years: Years, year: Int) -> Years {
  var all = (years + [year]).sorted()
  all.dedup()
  all
}

pub spec fn Register.holds(self, number: HouseholdNumber, family: Household, year: Int) -> Bool {
  @households.row(number)?.family == family and @has_year(number, year)
}

// No household is gone, and none has other details than before, unless it was opened as it stood.
pub spec fn Register.overwrites_only(self, earlier: Register, opened: Opened?) -> Bool {
  every number: HouseholdNumber {
    if earlier.households.row(number) is some(before) {
      @households.row(number) is some(after)
        and (after.family == before.family
          or (opened?.number == number and opened?.family == before.family))
    }
  }
}

spec fn Register.has_year(self, number: HouseholdNumber, year: Int) -> Bool {
  @households.row(number) is some(record) and record.years.has(year)
}

// Every household still has every year that it had.
pub spec fn Register.keeps_years(self, earlier: Register) -> Bool {
  every number: HouseholdNumber, year: Int {
    if earlier.has_year(number, year) { @has_year(number, year) }
  }
}

// No household has a year that it lacked, apart from this one year of this one household.
pub spec fn Register.adds_only(
  self,
  earlier: Register,
  confirmed: HouseholdNumber,
  added: Int,
) -> Bool {
  every number: HouseholdNumber, year: Int {
    if @has_year(number, year) {
      earlier.has_year(number, year) or (number == confirmed and year == added)
    }
  }
}

// Finds a household that's the same in every detail.
fn Register.number_of(self, family: Household) -> HouseholdNumber? {
  for row in @households.all_with_key(it => it.fingerprint, fingerprint(family)) {
    if row.value().family == family { return row.key() }
  }

  none
}

fn Register.add(edit self, record: Record) -> HouseholdNumber {
  if @households.size() >= max_households { fail Mistake.register_full }
  number = @households.size() + 1
  @households.insert(number, record)
  number
}
