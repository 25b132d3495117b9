// A saved household as a counter saw it, which its read-backs and its save go by.
import ./household { Household }
import ./lamps { Holder, Lamp, Occupied, Offer, Price }
import ./person_ids { PersonId }
import ./records { HouseholdNumber, Years }
import ./wall { Light, Spot }

// What a counter saw when it opened a household.
pub data Opened {
  number: HouseholdNumber,
  family: Household,
  years: Years,
  people: List<PersonId>,
  lights: List<(Spot, Light)> = [],     // for every year
  occupied_by_others: List<Spot> = [],  // See `occupied`.
}

pub fn Opened.has_lamps(self, year: Int) -> Bool {
  claim result == any (spot, _) in @lights { spot.year == year }

  @lights.any(((spot, _)) => spot.year == year)
}

// The confirmed lamps of the member at this index.
pub fn Opened.lamps_of(self, index: Size, year: Int) -> List<Lamp> {
  claim every lamp: Lamp { result.has(lamp) == @is_lamp_of(index, year, lamp) }

  @lights
    .filter(((spot, light)) => spot.year == year and light.person == @people[index])
    .map(((spot, light)) => Lamp {
      key: spot.current().lamp,
      name: light.lamp_name,
      price: light.price,
      place: spot.place,
      saved_key: spot.lamp,
    })
}

// Each member, with their confirmed lamps in the temple's order.
pub fn Opened.holders(self, offers: [Offer], year: Int) -> List<Holder> {
  claim result.size == @family.members.size and every i in 0..result.size {
    result[i].origin == i
      and every lamp: Lamp { result[i].lamps.has(lamp) == @is_lamp_of(i, year, lamp) }
  }

  List.filled_by(@family.members.size, i => Holder {
    origin: i,
    lamps: lamps.in_order(offers, @lamps_of(i, year)),
  })
}

// What the members' lamps for this year came to.
pub fn Opened.charged(self, year: Int) -> Int {
  claim result == @paid_for(year)

  @lights
    .filter(((spot, light)) => spot.year == year and @people.has(light.person))
    .sum(((_, light)) => light.price)
}

// An old number is occupied if someone else has it for the year in which `again` would ask for it.
// That's another household, as `Register.open` found, or one of this household's people who would
// keep it if `holders` were saved.
pub fn Opened.occupied(self, year: Int, holders: [Holder]) -> Occupied {
  freed = Set.of(@given_up(year, holders))
  kept = @lights.map(((spot, _)) => spot).filter(spot => spot.year == year and not freed.has(spot))
  spots = @occupied_by_others.filter(spot => spot.year == year) + kept.map(spot => spot.current())
  Set.of(spots.map(spot => (spot.lamp, spot.place)))
}

// The lamps for this year that a member was seen with, and that `holders` no longer have.
// Someone who had been removed already keeps theirs, since the family wasn't shown them.
pub fn Opened.given_up(self, year: Int, holders: [Holder]) -> List<Spot> {
  claim every spot: Spot {
    result.has(spot) == any (held, light) in @lights {
      held == spot and @gives_up(year, holders, spot, light.person)
    }
  }

  @lights
    .filter(
      ((spot, light)) => spot.year == year
        and @people.has(light.person)
        and not holders.any(holder => @is_kept(holder, light.person, spot))
    )
    .map(((spot, _)) => spot)
}

fn Opened.is_kept(self, holder: Holder, person: PersonId, spot: Spot) -> Bool {
  @id_of(holder) == person
    and holder.lamps.any(lamp => lamp.saved_key == spot.lamp and lamp.place == spot.place)
}

pub fn Opened.id_of(self, holder: Holder) -> PersonId? { @people[try holder.origin] }

// Who has which place in this year, and at what price. A corrected name doesn't change it.
pub fn Opened.sales(self, year: Int) -> List<(Spot, PersonId, Price)> {
  claim every spot: Spot, person: PersonId, price: Price {
    result.has((spot, person, price))
      == (spot.year == year and any (held, light) in @lights {
        held == spot and light.person == person and light.price == price
      })
  }

  @lights
    .filter(((spot, _)) => spot.year == year)
    .map(((spot, light)) => (spot, light.person, light.price))
}

// ## What the claims mean

pub spec fn Opened.is_lamp_of(self, index: Int, year: Int, lamp: Lamp) -> Bool {
  any (spot, light) in @lights {
    spot.year == year
      and @people.get(index) == light.person
      and lamp == Lamp {
        key: lamps.key_of(spot.lamp),
        name: light.lamp_name,
        price: light.price,
        place: spot.place,
        saved_key: spot.lamp,
      }
  }
}

pub spec fn Opened.paid_for(self, year: Int) -> Int {
  @lights.sum(((spot, light)) => if spot.year == year and @people.has(light.person) {
    light.price
  } else {
    0
  })
}

// The counter saw this person in the household, and they no longer have the lamp in this spot.
pub spec fn Opened.gives_up(
  self,
  year: Int,
  holders: [Holder],
  spot: Spot,
  person: PersonId,
) -> Bool {
  spot.year == year and @people.has(person) and every holder in holders {
    if holder.origin is some(origin) and @people.get(origin) == person {
      every lamp in holder.lamps { lamp.saved_key != spot.lamp or lamp.place != spot.place }
    }
  }
}
