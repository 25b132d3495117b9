// The one change that's made to the register: saving a household that has been confirmed.
part of register

// Saves a household and its lamps for one year. Doing it twice is harmless, so a volunteer who got
// no answer can try again.
pub fn Register.confirm(
  edit self,
  opened: Opened?,
  family: Household,
  year: Int,
  holders: [Holder],
  offers: [Offer],
) -> HouseholdNumber {
  require holders.size == family.members.size
  claim if succeeds {
    @holds(result, family, year) and @households.differs_only_at(old @households, result)
  }

  claim if succeeds and opened is some(seen) { result == seen.number }

  // A counter that's up to date is only refused for want of places. So is a new household while
  // there's room, unless it matches one that has lamps.
  claim if opened is some(seen) and (old self).is_up_to_date(seen, year) {
    succeeds or (fails Mistake.lamps_full(_, _) and lamps.wants_any(holders))
  }

  claim if opened is none and (old @households).size() < max_households {
    succeeds
      or (fails Mistake.lamps_full(_, _) and lamps.wants_any(holders))
      or (fails Mistake.has_lamps(number)
        and (old self).open(number) returns alike
        and alike.family == family
        and alike.has_lamps(year))
  }

  // A saved household only changes for a counter that opened it, and saw it as it now stands.
  claim @overwrites_only(old self, opened)

  // No year is ever forgotten, and the only one that's added is the one that was confirmed.
  claim @keeps_years(old self)
  claim if succeeds {
    @adds_just_year(old self, result, year)
  } else {
    (old self).keeps_years(self)
  }

  // A lamp keeps its place, its person and its price until its own family gives it up.
  claim @keeps_places(old self, opened, year, holders)

  // No other year's place or price changes, whoever's it is.
  claim every id: LightId {
    if id.year != year { wall.is_same_sale(@wall.at(id), (old @wall).at(id)) }
  }

  // The bill was worked out from the lamps that the counter saw, so those have to be the present
  // ones.
  claim if succeeds and opened is some(seen) {
    (old self).open(seen.number) returns before and before.sales(year) == seen.sales(year)
  }

  // Each lamp that was chosen gets a place, at the price that was read back, and no other does.
  claim if succeeds { @lights_as_chosen(old self, opened, result, year, holders) }
  claim if succeeds { @grants_wishes(old self, opened, result, year, holders) }
  claim @resells_nothing(old self, opened, year, holders)
  claim if fails {
    every id: LightId { @wall.at(id) == (old @wall).at(id) }
  }

  // Once a household has lamps, its members keep their ids, and so their lamps for every year.
  claim if succeeds and opened is some(seen) and (old self).has_any_light(seen.number) {
    every i in 0..holders.size {
      if holders[i].origin is some(origin) { @id_at(result, i) == seen.people.get(origin) }
    }
  }

  Plan { standing, people, given_up } = @plan(opened, family, year, holders)
  @wall.check_room(offers, year, lamps.unplaced(holders), given_up)

  number = @put_household(standing, family, year, people)
  @wall.give_up(given_up)
  @wall.rename(number, people, family.members.map(member => member.name))
  prove every id: LightId {
    (@wall.at(id) is none)
      == if (old @wall).at(id) is some(light) { is_given_up(opened, year, holders, id, light) }
  }

  prove every spot: Spot {
    @wall.is_free(spot) == (old self).is_left_free(opened, year, holders, spot)
  }

  @wall.light_all(year, new_lights(number, family, people, holders))
  number
}

// `standing` is the household as the register has it, and is none if it's not there yet.
data Plan { standing: Opened?, people: List<PersonId>, given_up: List<LightId> = [] }

fn Register.plan(self, opened: Opened?, family: Household, year: Int, holders: [Holder]) -> Plan {
  // The counter saw this year's sales as they stand, so what it gives up is what the wall has.
  claim if succeeds {
    every id: LightId {
      result.given_up.has(id)
        == (@wall.at(id) is some(light) and is_given_up(opened, year, holders, id, light))
    }
  }

  claim if succeeds
      and opened is some(seen)
      and @has_any_light(seen.number)
      and result.people.size == holders.size {
    every i in 0..holders.size {
      if holders[i].origin is some(origin) { seen.people.get(origin) == result.people[i] }
    }
  }

  seen = opened else {
    alike = @match_for(family, year)
    return Plan { standing: alike, people: alike?.people else person_ids.first_ids(family) }
  }

  standing = @open(seen.number)
  if standing.sales(year) != seen.sales(year) { fail Mistake.changed_elsewhere }

  prove every (id, light) in seen.lights {
    if id.year == year { standing.sales(year).has((id, light.person, light.price)) }
  }

  prove every (id, light) in standing.lights {
    if id.year == year { seen.sales(year).has((id, light.person, light.price)) }
  }

  prove every (id, light) in seen.lights {
    if id.year == year {
      @wall.at(id) is some(sold) and sold.household == seen.number and sold.person == light.person
    }
  }

  prove every id: LightId {
    if id.year == year and @wall.at(id) is some(sold) and sold.household == seen.number {
      any (held, light) in seen.lights { held == id and light.person == sold.person }
    }
  }

  Plan {
    standing,
    people: person_ids.for_save(standing, seen, family, holders),
    given_up: seen.given_up(year, holders),
  }
}

fn Register.put_household(
  edit self,
  standing: Opened?,
  family: Household,
  year: Int,
  people: List<PersonId>,
) -> HouseholdNumber {
  claim @keeps_years(old self)
  claim if succeeds { @adds_just_year(old self, result, year) }
  claim if succeeds {
    every i: Int { @id_at(result, i) == people.get(i) }
  }

  number = standing?.number else return @add(Record { family, years: [year], people })

  // The years come from the register as it stands, since another counter may have added one.
  @households.put(number, Record {
    family,
    years: records.with_year(@open(number).years, year),
    people,
  })

  number
}

// The lamps that have no place yet, in the family's order.
fn new_lights(
  number: HouseholdNumber,
  family: Household,
  people: [PersonId],
  holders: [Holder],
) -> List<Request> {
  claim every request in result {
    request.light.household == number and any i in 0..holders.size {
      people.get(i) == request.light.person and any lamp in holders[i].lamps {
        lamp.place is none
          and lamp.key == request.key
          and lamp.price == request.light.price
          and lamp.wish == request.wish
      }
    }
  }

  claim every i in 0..holders.size {
    every lamp in holders[i].lamps {
      if lamp.place is none {
        any request in result {
          request.key == lamp.key
            and request.wish == lamp.wish
            and request.light.household == number
            and people.get(i) == request.light.person
            and request.light.price == lamp.price
        }
      }
    }
  }

  var wanted = List<Request>()
  for index, holder in holders {
    for lamp in holder.lamps {
      if lamp.place is not none { continue }
      light = Light {
        household: number,
        person: people[index],
        person_name: family.members[index].name,
        lamp_name: lamp.name,
        price: lamp.price,
      }

      wanted.push(Request { key: lamp.key, wish: lamp.wish, light })
    }
  }

  wanted
}

fn Register.add(edit self, record: Record) -> HouseholdNumber {
  if @households.size() >= max_households { fail Mistake.register_full }
  number = @households.size() + 1
  @households.insert(number, record)
  number
}
