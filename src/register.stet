// The saved register of households.
part register_rules

import bytes
import sha256
import unicode
import server/saved_state
import server/store
import ./births { BirthDate }
import ./calendar { Calendar }
import ./household { Household, Name }
import ./lamps { Holder, Offer }
import ./mistake { Mistake }
import ./opening { Opened }
import ./person_ids { PersonId }
import ./records { HouseholdNumber, Record }
import ./sheet { Entry }
import ./wall { Light, Request, Roll, Spot, Wall }

const max_households = 200_000
const max_matches = 100
const max_duplicates = 5

data RecordIndexes {
  fingerprint: store.Index<[u8; 32]>,
  name: store.Index<Text>,
  person: store.Index<[u8; 32]>,
}

RecordIndexes is store.Indexes<HouseholdNumber, Record> {
  fn add_keys(edit self, _number: HouseholdNumber, record: Record) {
    @fingerprint.add(fingerprint(record.family))
    people = record.family.members.map(member => (search_key(member.name), member.born))
    for key in Set.of(people.map(((name, _)) => name)) { @name.add(key) }
    for key in Set.of(people.map(((name, born)) => person_key(name, born))) { @person.add(key) }
  }
}

// This covers every detail, so a save needn't look through the households that are merely alike.
fn fingerprint(family: Household) -> [u8; 32] { sha256.sha256(bytes.encode(family)) }

// `name` is a search key, which can be long. The date is as it was given, since the temple's table
// may be corrected.
fn person_key(name: Str, born: BirthDate) -> [u8; 32] { sha256.sha256("{born} {name}") }

// A search overlooks spaces, case and variant forms, which a volunteer may not know how to type.
fn search_key(name: Str) -> Text {
  var key = ""
  for c in unicode.name_key(unicode.nfkc(name)).chars {
    if not c.is_space() and not unicode.is_default_ignorable(c) { key.push_char(c) }
  }

  key
}

pub type Register {
  households: store.Table<HouseholdNumber, Record, store.InMemory, RecordIndexes> =
    store.Table(max_rows: max_households),
  wall: Wall = Wall(),
}

pub Register is store.Tables

pub Register is saved_state.Stored {
  fn rules(_before: Register, _after: Register, edit _tx: saved_state.Tx) {}
}

pub const database = saved_state.Database<Register>.new()

pub fn Register.is_empty(self) -> Bool { @households.size() == 0 }

pub fn Register.open(self, number: HouseholdNumber) -> Opened {
  claim succeeds == (@households.row(number) is not none)
  claim if succeeds {
    result.number == number
      and @households.row(number)
        == Record { family: result.family, years: result.years, people: result.people }
  }

  claim if succeeds { @has_just_lights_of(result) }

  record = @households.get(number) else fail Mistake.no_such_household
  lights = @wall.lights_of(number)
  lost = lights
    .map(((spot, _)) => Spot { ..spot.current(), year: spot.year + 1 })
    .filter(spot => @wall.is_anothers(spot, number))
  Opened { number, family: record.family, years: record.years, people: record.people, lights, lost }
}

// `count` includes the households that there wasn't room to list.
pub data Matches { listed: List<(HouseholdNumber, Record)>, count: Int }

// Finds the households that have a member with this name.
pub fn Register.find(self, name: Str) -> Matches {
  key = search_key(name)
  Matches {
    listed: @households.all_with_key(it => it.name, key).limit(max_matches).to_list(),
    count: @households.count_by(it => it.name, key),
  }
}

// A saved household that has some of a read-back's people, as the read-back names and orders them.
pub data Duplicate { number: HouseholdNumber, shared: List<Name> }

// Finds the first few households that have one of these people's name and day of birth.
pub fn Register.duplicates(self, calendar: Calendar, people: [Entry]) -> List<Duplicate> {
  // One of the first few overall is among the first few of each person that it shares.
  homes = people.map(person => (person.name, @first_homes(calendar, person)))
  numbers = Set.of(homes.flat_map(((_, numbers)) => numbers)).keys().sorted()
  numbers.first_items(max_duplicates).map(number => Duplicate {
    number,
    shared: homes.filter(((_, theirs)) => theirs.has(number)).map(((name, _)) => name),
  })
}

fn Register.first_homes(self, calendar: Calendar, person: Entry) -> List<HouseholdNumber> {
  name = search_key(person.name)
  births.ways_to_give(calendar, person.born).flat_map(
    born => @households
      .all_with_key(it => it.person, person_key(name, born))
      .limit(max_duplicates)
      .keys()
  )
}

pub fn Register.roll(self, offers: [Offer], key: Str, year: Int) -> Roll {
  @wall.roll(offers, key, year)
}

// Saves a household and its lamps for one year. Doing it twice is harmless, so a volunteer who got
// no answer can try again.
pub fn Register.confirm(
  edit self,
  opened: Opened?,
  family: Household,
  year: Int,
  holders: [Holder],
  offers: [Offer],
) -> HouseholdNumber {
  require holders.size == family.members.size
  claim if succeeds {
    @holds(result, family, year) and @households.differs_only_at(old @households, result)
  }

  claim if succeeds and opened is some(seen) { result == seen.number }

  // A counter that's up to date is only refused for want of places. So is a new household while
  // there's room, unless it matches one that has lamps.
  claim if opened is some(seen) and (old self).is_up_to_date(seen, year) {
    succeeds or (fails Mistake.lamps_full(_, _) and lamps.wants_any(holders))
  }

  claim if opened is none and (old @households).size() < max_households {
    succeeds
      or (fails Mistake.lamps_full(_, _) and lamps.wants_any(holders))
      or (fails Mistake.has_lamps(number)
        and (old self).open(number) returns alike
        and alike.family == family
        and alike.has_lamps(year))
  }

  // A saved household only changes for a counter that opened it, and saw it as it now stands.
  claim @overwrites_only(old self, opened)

  // No year is ever forgotten, and the only one that's added is the one that was confirmed.
  claim @keeps_years(old self)
  claim if succeeds { @adds_only(old self, result, year) } else { (old self).keeps_years(self) }

  // A lamp keeps its place, its person and its price until its own family gives it up.
  claim @keeps_places(old self, opened, year, holders)

  // No other year's place or price changes, whoever's it is.
  claim every spot: Spot {
    if spot.year != year { wall.is_same_holding(@wall.at(spot), (old @wall).at(spot)) }
  }

  // The bill was worked out from the lamps that the counter saw, so those have to be the present
  // ones.
  claim if succeeds and opened is some(seen) {
    (old self).open(seen.number) returns before and before.holdings(year) == seen.holdings(year)
  }

  // Each lamp that was chosen gets a place, at the price that was read back, and no other does.
  claim if succeeds { @lights_as_chosen(old self, opened, result, year, holders) }
  claim if succeeds { @grants_wishes(old self, opened, result, year, holders) }
  claim @resells_nothing(old self, opened, year, holders)
  claim if fails {
    every spot: Spot { @wall.at(spot) == (old @wall).at(spot) }
  }

  // Once a household has lamps, its members keep their ids, and so their lamps for every year.
  claim if succeeds and opened is some(seen) and (old self).has_any_light(seen.number) {
    every i in 0..holders.size {
      if holders[i].origin is some(origin) { @id_at(result, i) == seen.people.get(origin) }
    }
  }

  Plan { standing, people, given_up } = @plan(opened, family, year, holders)
  @wall.check_room(offers, year, lamps.unplaced(holders), given_up)

  number = @put_household(standing, family, year, people)
  @wall.give_up(given_up)
  @wall.rename(number, people, family.members.map(member => member.name))
  prove every spot: Spot {
    (@wall.at(spot) is none)
      == if (old @wall).at(spot) is some(light) { is_given_up(opened, year, holders, spot, light) }
  }

  prove every spot: Spot {
    @wall.is_free(spot) == (old self).is_left_free(opened, year, holders, spot)
  }

  @wall.light_all(year, new_lights(number, family, people, holders))
  number
}

// `standing` is the household as the register has it, and is none if it's not there yet.
data Plan { standing: Opened?, people: List<PersonId>, given_up: List<Spot> = [] }

fn Register.plan(self, opened: Opened?, family: Household, year: Int, holders: [Holder]) -> Plan {
  claim if succeeds
      and opened is some(seen)
      and @has_any_light(seen.number)
      and result.people.size == holders.size {
    every i in 0..holders.size {
      if holders[i].origin is some(origin) { seen.people.get(origin) == result.people[i] }
    }
  }

  seen = opened else {
    alike = @match_for(family, year)
    return Plan { standing: alike, people: alike?.people else person_ids.first_ids(family) }
  }

  standing = @open(seen.number)
  if standing.holdings(year) != seen.holdings(year) { fail Mistake.changed_elsewhere }
  Plan {
    standing,
    people: person_ids.for_save(standing, seen, family, holders),
    given_up: standing.given_up(seen, year, holders),
  }
}

fn Register.put_household(
  edit self,
  standing: Opened?,
  family: Household,
  year: Int,
  people: List<PersonId>,
) -> HouseholdNumber {
  claim @keeps_years(old self)
  claim if succeeds { @adds_only(old self, result, year) }
  claim if succeeds {
    every i: Int { @id_at(result, i) == people.get(i) }
  }

  number = standing?.number else return @add(Record { family, years: [year], people })

  // The years come from the register as it stands, since another counter may have added one.
  @households.put(number, Record {
    family,
    years: records.with_year(@open(number).years, year),
    people,
  })

  number
}

// The lamps that have no place yet, in the family's order.
fn new_lights(
  number: HouseholdNumber,
  family: Household,
  people: [PersonId],
  holders: [Holder],
) -> List<Request> {
  claim every request in result {
    request.light.household == number and any i in 0..holders.size {
      people.get(i) == request.light.person and any lamp in holders[i].lamps {
        lamp.place is none
          and lamp.key == request.key
          and lamp.price == request.light.price
          and lamp.wish == request.wish
      }
    }
  }

  claim every i in 0..holders.size {
    every lamp in holders[i].lamps {
      if lamp.place is none {
        any request in result {
          request.key == lamp.key
            and request.wish == lamp.wish
            and request.light.household == number
            and people.get(i) == request.light.person
            and request.light.price == lamp.price
        }
      }
    }
  }

  var wanted = List<Request>()
  for index, holder in holders {
    for lamp in holder.lamps {
      if lamp.place is not none { continue }
      light = Light {
        household: number,
        person: people[index],
        person_name: family.members[index].name,
        lamp_name: lamp.name,
        price: lamp.price,
      }

      wanted.push(Request { key: lamp.key, wish: lamp.wish, light })
    }
  }

  wanted
}

pub spec fn Register.holds(self, number: HouseholdNumber, family: Household, year: Int) -> Bool {
  @households.row(number)?.family == family and @has_year(number, year)
}

// No household is gone, and none has other details than before, unless it was opened as it stood.
pub spec fn Register.overwrites_only(self, earlier: Register, opened: Opened?) -> Bool {
  every number: HouseholdNumber {
    if earlier.households.row(number) is some(before) {
      @households.row(number) is some(after)
        and (after.family == before.family
          or (opened?.number == number and opened?.family == before.family))
    }
  }
}

spec fn Register.has_year(self, number: HouseholdNumber, year: Int) -> Bool {
  @households.row(number) is some(record) and record.years.has(year)
}

// Every household still has every year that it had.
pub spec fn Register.keeps_years(self, earlier: Register) -> Bool {
  every number: HouseholdNumber, year: Int {
    if earlier.has_year(number, year) { @has_year(number, year) }
  }
}

// No household has a year that it lacked, apart from this one year of this one household.
pub spec fn Register.adds_only(
  self,
  earlier: Register,
  confirmed: HouseholdNumber,
  added: Int,
) -> Bool {
  every number: HouseholdNumber, year: Int {
    if @has_year(number, year) {
      earlier.has_year(number, year) or (number == confirmed and year == added)
    }
  }
}

// Finds the first household that's the same in every detail as a new one. If any has lamps for the
// year, the family has to be shown them, so that it isn't charged twice.
fn Register.match_for(self, family: Household, year: Int) -> Opened? {
  claim if succeeds and result is some(alike) { @households.row(alike.number)?.family == family }
  claim if fails {
    fails Mistake.has_lamps(number)
      and @open(number) returns alike
      and alike.family == family
      and alike.has_lamps(year)
  }

  var first: Opened? = none
  for row in @households.all_with_key(it => it.fingerprint, fingerprint(family)) {
    saved = @open(row.key())
    if saved.family != family { continue }
    if saved.has_lamps(year) { fail Mistake.has_lamps(saved.number) }
    if first is none { first = saved }
  }

  first
}

fn Register.add(edit self, record: Record) -> HouseholdNumber {
  if @households.size() >= max_households { fail Mistake.register_full }
  number = @households.size() + 1
  @households.insert(number, record)
  number
}
