// A saved household as a counter saw it, which its read-backs and its save go by.
import ./household { Household }
import ./lamps { Holder, Lamp, Occupied, Offer, Price }
import ./person_ids { PersonId }
import ./records { HouseholdNumber, Years }
import ./wall { Light, LightId, Spot }

// What a counter saw when it opened a household.
pub data Opened {
  number: HouseholdNumber,
  family: Household,
  years: Years,
  people: List<PersonId>,
  lights: List<(LightId, Light)> = [],  // for every year
  occupied_by_others: List<Spot> = [],  // See `occupied`.
}

pub fn Opened.has_lamps(self, year: Int) -> Bool {
  claim result == any (id, _) in @lights { id.year == year }

  @lights.any(((id, _)) => id.year == year)
}

// The confirmed lamps of the member at this index.
pub fn Opened.lamps_of(self, index: Size, year: Int) -> List<Lamp> {
  claim every lamp: Lamp { result.has(lamp) == @is_lamp_of(index, year, lamp) }

  @lights
    .filter(((id, light)) => id.year == year and light.person == @people[index])
    .map(((id, light)) => Lamp {
      key: id.spot().lamp,
      name: light.lamp_name,
      price: light.price,
      place: id.place,
      id,
    })
}

// Each member, with their confirmed lamps in the temple's order.
pub fn Opened.holders(self, offers: [Offer], year: Int) -> List<Holder> {
  claim result.size == @family.members.size and every i in 0..result.size {
    result[i].origin == i
      and every lamp: Lamp { result[i].lamps.has(lamp) == @is_lamp_of(i, year, lamp) }
  }

  List.filled_by(@family.members.size, i => Holder {
    origin: i,
    lamps: lamps.in_order(offers, @lamps_of(i, year)),
  })
}

// What the members' lamps for this year came to.
pub fn Opened.charged(self, year: Int) -> Int {
  claim result == @paid_for(year)

  @lights
    .filter(((id, light)) => id.year == year and @people.has(light.person))
    .sum(((_, light)) => light.price)
}

// An old number is occupied if someone else has it for the year in which `again` would ask for it.
// That's another household, as `Register.open` found, or one of this household's people who would
// keep it if `holders` were saved.
pub fn Opened.occupied(self, year: Int, holders: [Holder]) -> Occupied {
  freed = Set.of(@given_up(year, holders))
  kept = @lights.map(((id, _)) => id).filter(id => id.year == year and not freed.has(id))
  spots = @occupied_by_others.filter(spot => spot.year == year) + kept.map(id => id.spot())
  Set.of(spots.map(spot => (spot.lamp, spot.place)))
}

// The lamps for this year that a member was seen with, and that `holders` no longer have.
// Someone who had been removed already keeps theirs, since the family wasn't shown them.
pub fn Opened.given_up(self, year: Int, holders: [Holder]) -> List<LightId> {
  claim every id: LightId {
    result.has(id)
      == any (held, light) in @lights { held == id and @gives_up(year, holders, id, light.person) }
  }

  @lights
    .filter(
      ((id, light)) => id.year == year
        and @people.has(light.person)
        and not holders.any(holder => @is_kept(holder, light.person, id))
    )
    .map(((id, _)) => id)
}

fn Opened.is_kept(self, holder: Holder, person: PersonId, id: LightId) -> Bool {
  @person_of(holder) == person and holder.lamps.any(lamp => lamp.id == id)
}

pub fn Opened.person_of(self, holder: Holder) -> PersonId? { @people[try holder.origin] }

// Who has which place in this year, and at what price. A corrected name doesn't change it.
pub fn Opened.sales(self, year: Int) -> List<(LightId, PersonId, Price)> {
  claim every id: LightId, person: PersonId, price: Price {
    result.has((id, person, price))
      == (id.year == year and any (held, light) in @lights {
        held == id and light.person == person and light.price == price
      })
  }

  @lights.filter(((id, _)) => id.year == year).map(((id, light)) => (id, light.person, light.price))
}

// ## What the claims mean

pub spec fn Opened.is_lamp_of(self, index: Int, year: Int, lamp: Lamp) -> Bool {
  any (id, light) in @lights {
    id.year == year
      and @people.get(index) == light.person
      and lamp == Lamp {
        key: id.spot().lamp,
        name: light.lamp_name,
        price: light.price,
        place: id.place,
        id,
      }
  }
}

pub spec fn Opened.paid_for(self, year: Int) -> Int {
  @lights.sum(((id, light)) => if id.year == year and @people.has(light.person) {
    light.price
  } else {
    0
  })
}

// The counter saw this person in the household, and they no longer have this lamp.
pub spec fn Opened.gives_up(
  self,
  year: Int,
  holders: [Holder],
  id: LightId,
  person: PersonId,
) -> Bool {
  id.year == year and @people.has(person) and every holder in holders {
    if holder.origin is some(origin) and @people.get(origin) == person {
      every lamp in holder.lamps { lamp.id != id }
    }
  }
}
