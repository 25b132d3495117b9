// A household's row in the register, and the rows that earlier builds saved.
import server/store
import ./household { Household }
import ./person_ids { PersonId }

// Families quote this number at the counter, so it's short. It counts from 1.
pub type HouseholdNumber = Int

// At least one year, each once, from the earliest.
pub type Years = List<Int> where it.size > 0 and every i in 1..it.size { it[i - 1] < it[i] }

// A household as it was last confirmed, and every year that it has been confirmed for. `people` has
// each member's id, which isn't one of the details that households are compared by.
pub data Record { family: Household, years: Years, people: List<PersonId> }
  where people.size == family.members.size

pub fn Record.greatest_year(self) -> Int {
  claim @years.has(result) and every year in @years { year <= result }

  @years[@years.size - 1]
}

pub fn with_year(years: Years, year: Int) -> Years {
  claim every it: Int { result.has(it) == (years.has(it) or it == year) }

  var all = (years + [year]).sorted()
  all.dedup()
  all
}

// ## Earlier builds' rows

pub Record is store.Row {
  version = 3
  fn upgrade(take old: RecordV2) -> Record {
    Record { people: person_ids.first_ids(old.family), family: old.family, years: old.years }
  }
}

// Registers from before there were lamps have no ids.
data RecordV2 { family: Household, years: Years }

pub RecordV2 is store.Row {
  version = 2
  fn upgrade(take old: RecordV1) -> RecordV2 { RecordV2 { family: old.family, years: [old.year] } }
}

// Older registers have just the year of the latest slips.
data RecordV1 { family: Household, year: Int }

pub RecordV1 is store.Row
