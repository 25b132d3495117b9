// The saved register of households and their lamps. Its parts have the searches, the save, and what
// the save's claims mean.
part searching, confirming, register_rules

import bytes
import sha256
import unicode
import server/saved_state
import server/store
import ./births { BirthDate }
import ./calendar { Calendar }
import ./household { Household, Name }
import ./lamps { Holder, Offer }
import ./mistake { Mistake }
import ./opening { Opened }
import ./person_ids { PersonId }
import ./records { HouseholdNumber, Record }
import ./sheet { Entry }
import ./wall { Light, LightId, Request, Roll, Spot, Wall }

const max_households = 200_000

pub type Register {
  households: store.Table<HouseholdNumber, Record, store.InMemory, RecordIndexes> =
    store.Table(max_rows: max_households),
  wall: Wall = Wall(),
}

pub Register is store.Tables

pub Register is saved_state.Stored {
  fn rules(_before: Register, _after: Register, edit _tx: saved_state.Tx) {}
}

pub const database = saved_state.Database<Register>.new()

pub fn Register.is_empty(self) -> Bool { @households.size() == 0 }

pub fn Register.open(self, number: HouseholdNumber) -> Opened {
  claim succeeds == (@households.row(number) is not none)
  claim if succeeds {
    result.number == number
      and @households.row(number)
        == Record { family: result.family, years: result.years, people: result.people }
  }

  claim if succeeds { @has_just_lights_of(result) }

  record = @households.get(number) else fail Mistake.no_such_household
  lights = @wall.lights_of(number)
  Opened {
    number,
    family: record.family,
    years: record.years,
    people: record.people,
    lights,
    occupied_by_others: @occupied_by_others(number, lights),
  }
}

// The places that another household has in the year after this one had them. It covers every year,
// since the counter may choose another once it has opened the household.
fn Register.occupied_by_others(
  self,
  number: HouseholdNumber,
  lights: [(LightId, Light)],
) -> List<Spot> {
  lights
    .map(((id, _)) => Spot { ..id.spot(), year: id.year + 1 })
    .filter(spot => @wall.is_anothers(spot, number))
}

pub fn Register.roll(self, offers: [Offer], key: Str, year: Int) -> Roll {
  @wall.roll(offers, key, year)
}
