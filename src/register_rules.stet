// What the register's claims mean. None of this runs.
part of register

// ## Households and their years

pub spec fn Register.holds(self, number: HouseholdNumber, family: Household, year: Int) -> Bool {
  @households.row(number)?.family == family and @has_year(number, year)
}

// No household is gone, and none has other details than before, unless it was opened as it stood.
pub spec fn Register.overwrites_only(self, earlier: Register, opened: Opened?) -> Bool {
  every number: HouseholdNumber {
    if earlier.households.row(number) is some(before) {
      @households.row(number) is some(after)
        and (after.family == before.family
          or (opened?.number == number and opened?.family == before.family))
    }
  }
}

spec fn Register.has_year(self, number: HouseholdNumber, year: Int) -> Bool {
  @households.row(number) is some(record) and record.years.has(year)
}

// Every household still has every year that it had.
pub spec fn Register.keeps_years(self, earlier: Register) -> Bool {
  every number: HouseholdNumber, year: Int {
    if earlier.has_year(number, year) { @has_year(number, year) }
  }
}

// No household has a year that it lacked, apart from this one year of this one household.
pub spec fn Register.adds_just_year(
  self,
  earlier: Register,
  confirmed: HouseholdNumber,
  added: Int,
) -> Bool {
  every number: HouseholdNumber, year: Int {
    if @has_year(number, year) {
      earlier.has_year(number, year) or (number == confirmed and year == added)
    }
  }
}

spec fn Register.id_at(self, number: HouseholdNumber, index: Int) -> PersonId? {
  (try @households.row(number)).people.get(index)
}

// Other years' lamps may have changed. It only matters who is who if there are any lamps.
spec fn Register.is_up_to_date(self, seen: Opened, year: Int) -> Bool {
  @open(seen.number) returns standing
    and standing.family == seen.family
    and standing.sales(year) == seen.sales(year)
    and (standing.lights.is_empty() or standing.people == seen.people)
}

// ## Lamps

pub spec fn Register.has_just_lights_of(self, opened: Opened) -> Bool {
  every id: LightId, light: Light {
    opened.lights.has((id, light)) == (@wall.at(id) == light and light.household == opened.number)
  }
}

spec fn is_given_up(
  opened: Opened?,
  year: Int,
  holders: [Holder],
  id: LightId,
  light: Light,
) -> Bool {
  opened is some(seen)
    and light.household == seen.number
    and seen.gives_up(year, holders, id, light.person)
}

pub spec fn Register.keeps_places(
  self,
  earlier: Register,
  opened: Opened?,
  year: Int,
  holders: [Holder],
) -> Bool {
  every id: LightId {
    if earlier.wall.at(id) is some(light) and not is_given_up(opened, year, holders, id, light) {
      wall.is_same_sale(@wall.at(id), light)
    }
  }
}

// Every light is one that was kept or one that was chosen, and every lamp that was chosen is lit.
pub spec fn Register.lights_as_chosen(
  self,
  earlier: Register,
  opened: Opened?,
  number: HouseholdNumber,
  year: Int,
  holders: [Holder],
) -> Bool {
  (every id: LightId {
    if @wall.at(id) is some(light) {
      (wall.is_same_sale(earlier.wall.at(id), light)
          and not is_given_up(opened, year, holders, id, light))
        or (light.household == number and id.year == year and any i in 0..holders.size {
          @id_at(number, i) == light.person and wants(holders[i], id.new_spot().lamp, light.price)
        })
    }
  })
    and every i in 0..holders.size {
      every lamp in holders[i].lamps {
        if lamp.place is none {
          any spot: Spot {
            spot.lamp == lamp.key
              and spot.year == year
              and @wall.at(spot.new_id()) is some(light)
              and light.household == number
              and @id_at(number, i) == light.person
              and light.price == lamp.price
          }
        }
      }
    }
}

// A number that's asked for, and that nobody keeps, goes to a member who asked for it.
pub spec fn Register.grants_wishes(
  self,
  earlier: Register,
  opened: Opened?,
  number: HouseholdNumber,
  year: Int,
  holders: [Holder],
) -> Bool {
  every spot: Spot {
    if spot.year == year
        and (any holder in holders { wishes_for(holder, spot) })
        and earlier.is_left_free(opened, year, holders, spot) {
      @wall.at(spot.new_id()) is some(light)
        and light.household == number
        and any i in 0..holders.size {
          @id_at(number, i) == light.person and wishes_for(holders[i], spot)
        }
    }
  }
}

// A place that someone keeps gets no new holder.
pub spec fn Register.resells_nothing(
  self,
  earlier: Register,
  opened: Opened?,
  year: Int,
  holders: [Holder],
) -> Bool {
  every id: LightId {
    if @wall.at(id) is some(light) {
      wall.is_same_sale(earlier.wall.at(id), light)
        or earlier.is_left_free(opened, year, holders, id.new_spot())
    }
  }
}

// Anyone who has this place is giving it up.
spec fn Register.is_left_free(
  self,
  opened: Opened?,
  year: Int,
  holders: [Holder],
  spot: Spot,
) -> Bool {
  opaque
  every id: LightId {
    if id.is_at(spot) and @wall.at(id) is some(light) {
      is_given_up(opened, year, holders, id, light)
    }
  }
}

spec fn wishes_for(holder: Holder, spot: Spot) -> Bool {
  any lamp in holder.lamps {
    lamp.place is none and lamp.key == spot.lamp and lamp.wish == spot.place
  }
}

spec fn wants(holder: Holder, key: Str, price: Int) -> Bool {
  any lamp in holder.lamps {
    lamp.place is none and lamp.key == key and lamp.price == price
  }
}

spec fn Register.has_any_light(self, number: HouseholdNumber) -> Bool {
  any id: LightId { @wall.at(id)?.household == number }
}
