// The saved places on the wall, and whose lamp is in each.
part light_ids

import server/store
import ./household { Name }
import ./lamps { Lamp, Offer, Place, Price }
import ./mistake { Mistake }
import ./person_ids { PersonId }
import ./records { HouseholdNumber }

// One place of one lamp in one year. `lamp` is the lamp's key.
pub data Spot is Ordered { lamp: Text, year: Int, place: Place }

// A lamp that has been confirmed. It has all that's needed to show it, since the temple may drop
// the lamp, and the family may remove the person.
pub data Light {
  household: HouseholdNumber,
  person: PersonId,
  person_name: Name,
  lamp_name: Text,
  price: Price,
}

// A place has one holder because `light_all` is the only way to add a light, and only uses a spot
// that's free.
pub type Wall { lights: store.Table<LightId, Light, store.InMemory, LightIndexes> = store.Table() }

pub Wall is store.Tables

pub fn Wall.new() -> Wall { Wall {} }

// A household's lights for every year, including those of people who have been removed.
pub fn Wall.lights_of(self, number: HouseholdNumber) -> List<(LightId, Light)> {
  claim every (id, light) in result { @at(id) == light and light.household == number }
  claim every id: LightId {
    if @at(id) is some(light) and light.household == number { result.has((id, light)) }
  }

  @lights.all_with_key(it => it.household, number).to_list()
}

// Whether some other household than this one has the place.
pub fn Wall.is_anothers(self, spot: Spot, number: HouseholdNumber) -> Bool {
  @ids_at(spot).any(id => @lights.get(id)?.household != number)
}

// One lamp's lights in one year, from the lowest place.
pub data Roll { lamp_name: Text, year: Int, free: Int, lights: List<(LightId, Light)> }

// A lamp that the temple has dropped has a roll for as long as anyone has it, in any year.
pub fn Wall.roll(self, offers: [Offer], key: Str, year: Int) -> Roll {
  lights = @lights_in(Spot { lamp: key, year, place: 1 }, lamps.max_places)
  if lamps.find(offers, key) is some(offer) {
    return Roll { lamp_name: offer.name, year, free: @free_count(offer, year), lights }
  }

  sold = @any_light_of(key) else fail Mistake.no_such_lamp
  Roll { lamp_name: sold.lamp_name, year, free: 0, lights }
}

// Refuses the `wanted` lamps unless each will find a place, once `given_up` has been freed.
pub fn Wall.check_room(self, offers: [Offer], year: Int, wanted: [Lamp], given_up: [LightId]) {
  claim if fails { fails Mistake.lamps_full(_, _) and not wanted.is_empty() }

  leaving = Set.of(given_up)
  emptied =
    Set.of(given_up.map(id => id.spot())).filter(spot => @ids_at(spot).all(id => leaving.has(id)))
  for offer in offers {
    key = offer.key()
    count = wanted.count(lamp => lamp.key == key)
    if count == 0 { continue }

    freed = emptied.count(spot => spot.lamp == key and spot.place <= offer.places)
    free = @free_count(offer, year) + freed
    if count > free { fail Mistake.lamps_full(offer.name, free) }
  }
}

pub fn Wall.give_up(edit self, ids: [LightId]) {
  claim every id: LightId {
    @at(id) == if ids.has(id) { none } else { (old self).at(id) }
  }

  for id in ids { @lights.remove(id) }
}

// A light that needs a place, with its lamp's key and any number that it asks for.
pub data Request { key: Text, wish: Place?, light: Light } where lamps.key_of(key) == key

// `check_room` has to have found room for them.
pub fn Wall.light_all(edit self, year: Int, wanted: [Request]) {
  // They take one spot each, and only spots that were free.
  claim @lights.size() == (old @lights).size() + wanted.size
  claim every request in wanted { @has_placed(old self, year, request) }
  claim @adds_just_lights(old self, year, wanted)

  // A number that's asked for, and free, goes to a light that asked for it.
  claim every request in wanted {
    if request.spot(year) is some(spot) and (old self).is_free(spot) {
      any asker in wanted {
        asker.spot(year) == spot and @at(spot.new_id()) == asker.light
      }
    }
  }

  // Wishes go first, or a relative's lamp could take one as the lowest free place.
  var waiting = List<Request>()
  for done, request in wanted {
    invariant @lights.size() + waiting.size == (old @lights).size() + done
    invariant @adds_just_lights(old self, year, wanted)
    invariant every it in waiting { wanted.has(it) }
    invariant every it in wanted[..done] { waiting.has(it) or @has_placed(old self, year, it) }
    invariant every it in wanted[..done] {
      if it.spot(year) is some(spot) and (old self).is_free(spot) { @at(spot.new_id()) is not none }
    }

    invariant every spot: Spot {
      @at(spot.new_id()) == (old self).at(spot.new_id()) or any asker in wanted {
        asker.spot(year) == spot and @at(spot.new_id()) == asker.light
      }
    }

    if @wished_spot(request, year) is some(spot) {
      @lights.insert(spot.new_id(), request.light)
    } else {
      waiting.push(request)
    }
  }

  spec granted = self
  for done, request in waiting {
    invariant @lights.size() == granted.lights.size() + done
    invariant @adds_just_lights(granted, year, waiting)
    invariant every it in waiting[..done] { @has_placed(granted, year, it) }

    @light(request.key, year, request.light)
  }
}

// This is none if someone has that place already, since it's theirs until they give it up.
fn Wall.wished_spot(self, request: Request, year: Int) -> Spot? {
  claim result == if request.spot(year) is some(spot) and @is_free(spot) { spot } else { none }

  spot = Spot { lamp: request.key, year, place: try request.wish }
  if @ids_at(spot).is_empty() { spot } else { none }
}

fn Wall.light(edit self, key: Str, year: Int, take light: Light) {
  @lights.insert(@lowest_free(key, year).new_id(), light)
}

// Gives a household's lights, for every year, the names of those who are still in it.
pub fn Wall.rename(edit self, number: HouseholdNumber, people: [PersonId], names: [Name]) {
  claim every id: LightId { is_same_sale(@at(id), (old self).at(id)) }

  for (id, light) in @lights_of(number) {
    index = people.find(light.person) else continue
    if light.person_name != names[index] {
      @lights.put(id, Light { ..light, person_name: names[index] })
    }
  }
}

// A light that's beyond today's last place takes none of today's places.
fn Wall.free_count(self, offer: Offer, year: Int) -> Int {
  offer.places - @count_taken(Spot { lamp: offer.key(), year, place: 1 }, offer.places)
}

fn Wall.lowest_free(self, key: Str, year: Int) -> Spot {
  claim result.lamp == key and result.year == year and @is_free(result)

  var spot = Spot { lamp: key, year, place: 1 }
  while @ids_at(spot).first() is some(id) { spot.place = @next_gap(id) }
  spot
}

// ## What the claims mean

pub spec fn Wall.at(self, id: LightId) -> Light? { @lights.row(id) }

// Nobody has this place.
pub spec fn Wall.is_free(self, spot: Spot) -> Bool {
  opaque
  every id: LightId {
    if id.is_at(spot) { @at(id) is none }
  }
}

pub spec fn Request.spot(self, year: Int) -> Spot? { Spot { lamp: @key, year, place: try @wish } }

spec fn Wall.has_placed(self, earlier: Wall, year: Int, request: Request) -> Bool {
  any spot: Spot {
    spot.lamp == request.key
      and spot.year == year
      and earlier.at(spot.new_id()) is none
      and @at(spot.new_id()) == request.light
  }
}

// Every light is as it was, or else is one of these, in a spot that was free.
spec fn Wall.adds_just_lights(self, earlier: Wall, year: Int, wanted: [Request]) -> Bool {
  every id: LightId {
    @at(id) == earlier.at(id)
      or (earlier.at(id) is none
        and earlier.is_free(id.new_spot())
        and id.year == year
        and @at(id) is some(light)
        and any request in wanted { request.key == id.new_spot().lamp and request.light == light })
  }
}

// They're the same person's at the same price, or else neither is there.
pub spec fn is_same_sale(a: Light?, b: Light?) -> Bool {
  a?.household == b?.household and a?.person == b?.person and a?.price == b?.price
}
