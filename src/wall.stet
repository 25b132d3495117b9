// The saved places on the wall, and whose lamp is in each.
import server/store
import ./household { Name }
import ./lamps { Lamp, Offer, Place, Price }
import ./mistake { LampMistake, Mistake }
import ./register { HouseholdNumber }

// Tells one household's people apart, whatever their names, details and order.
pub type PersonId = Int

// One place of one lamp in one year. `lamp` is the lamp's key.
pub data Spot is Ordered { lamp: Text, year: Int, place: Place }

// A lamp that has been confirmed. It has all that's needed to show it, since the temple may drop
// the lamp, and the family may remove the person.
pub data Light {
  household: HouseholdNumber,
  person: PersonId,
  person_name: Name,
  lamp_name: Text,
  price: Price,
}

data LightIndexes { household: store.Index<HouseholdNumber> }

LightIndexes is store.Indexes<Spot, Light> {
  fn add_keys(edit self, _spot: Spot, light: Light) { @household.add(light.household) }
}

// A spot is a key, so it can't have two lights.
pub type Wall { lights: store.Table<Spot, Light, store.InMemory, LightIndexes> = store.Table() }

pub Wall is store.Tables

pub fn Wall.new() -> Wall { Wall {} }

// A household's lights for every year, including those of people who have been removed.
pub fn Wall.lights_of(self, number: HouseholdNumber) -> List<(Spot, Light)> {
  claim every (spot, light) in result { @at(spot) == light and light.household == number }
  claim every spot: Spot {
    if @at(spot) is some(light) and light.household == number { result.has((spot, light)) }
  }

  @lights.all_with_key(it => it.household, number).to_list()
}

// Whether some other household than this one has the place.
pub fn Wall.is_anothers(self, spot: Spot, number: HouseholdNumber) -> Bool {
  @lights.get(spot) is some(light) and light.household != number
}

// One lamp's taken places in one year, from the lowest.
pub data Roll { lamp_name: Text, year: Int, free: Int, taken: List<(Spot, Light)> }

// A lamp that the temple has dropped has a roll for as long as anyone has it, in any year.
pub fn Wall.roll(self, offers: [Offer], key: Str, year: Int) -> Roll {
  first = Spot { lamp: key, year, place: 1 }
  taken = @lights.all().from(first).through(Spot { ..first, place: lamps.max_places }).to_list()
  if lamps.find(offers, key) is some(offer) {
    return Roll { lamp_name: offer.name, year, free: @free_count(offer, year), taken }
  }

  earliest = Spot { ..first, year: Int.min_value() }
  for row in @lights.all().from(earliest).limit(1) {
    if row.key().lamp == key {
      return Roll { lamp_name: row.value().lamp_name, year, free: 0, taken }
    }
  }

  fail Mistake.no_such_lamp
}

// Refuses the `wanted` lamps unless each will find a place, once `given_up` has been freed.
pub fn Wall.check_room(self, offers: [Offer], year: Int, wanted: [Lamp], given_up: [Spot]) {
  claim if fails { fails LampMistake.lamps_full(_, _) and not wanted.is_empty() }

  for offer in offers {
    key = offer.key()
    count = wanted.count(lamp => lamp.key == key)
    if count == 0 { continue }

    freed = given_up.count(spot => spot.lamp == key and spot.place <= offer.places)
    free = @free_count(offer, year) + freed
    if count > free { fail LampMistake.lamps_full(offer.name, free) }
  }
}

pub fn Wall.give_up(edit self, spots: [Spot]) {
  claim every spot: Spot {
    @at(spot) == if spots.has(spot) { none } else { (old self).at(spot) }
  }

  for spot in spots { @lights.remove(spot) }
}

// A light that needs a place, with its lamp's key and any number that it asks for.
pub data Request { key: Text, wish: Place?, light: Light }

// `check_room` has to have found room for them.
pub fn Wall.light_all(edit self, year: Int, wanted: [Request]) {
  // They take one spot each, and only spots that were free.
  claim @lights.size() == (old @lights).size() + wanted.size
  claim every request in wanted { @has_placed(old self, year, request) }
  claim @adds_only(old self, year, wanted)

  // A number that's asked for, and free, goes to a light that asked for it.
  claim every request in wanted {
    if request.spot(year) is some(spot) and (old self).at(spot) is none {
      any asker in wanted { asker.spot(year) == spot and @at(spot) == asker.light }
    }
  }

  // Wishes go first, or a relative's lamp could take one as the lowest free place.
  var waiting = List<Request>()
  for done, request in wanted {
    invariant @lights.size() + waiting.size == (old @lights).size() + done
    invariant @adds_only(old self, year, wanted)
    invariant every it in waiting { wanted.has(it) }
    invariant every it in wanted[..done] { waiting.has(it) or @has_placed(old self, year, it) }
    invariant every it in wanted[..done] {
      if it.spot(year) is some(spot) { @at(spot) is not none }
    }

    invariant every spot: Spot {
      @at(spot) == (old self).at(spot)
        or any asker in wanted { asker.spot(year) == spot and @at(spot) == asker.light }
    }

    if @wished_spot(request, year) is some(spot) {
      @lights.insert(spot, request.light)
    } else {
      waiting.push(request)
    }
  }

  spec granted = self
  for done, request in waiting {
    invariant @lights.size() == granted.lights.size() + done
    invariant @adds_only(granted, year, waiting)
    invariant every it in waiting[..done] { @has_placed(granted, year, it) }

    @light(request.key, year, request.light)
  }
}

// This is none if someone has that place already, since it's theirs until they give it up.
fn Wall.wished_spot(self, request: Request, year: Int) -> Spot? {
  spot = Spot { lamp: request.key, year, place: try request.wish }
  if @lights.has(spot) { none } else { spot }
}

fn Wall.light(edit self, key: Str, year: Int, take light: Light) {
  @lights.insert(Spot { lamp: key, year, place: @lowest_free(key, year) }, light)
}

// Gives a household's lights, for every year, the names of those who are still in it.
pub fn Wall.rename(edit self, number: HouseholdNumber, people: [PersonId], names: [Name]) {
  claim every spot: Spot { is_same_holding(@at(spot), (old self).at(spot)) }

  for (spot, light) in @lights_of(number) {
    index = people.find(light.person) else continue
    if light.person_name != names[index] {
      @lights.put(spot, Light { ..light, person_name: names[index] })
    }
  }
}

// A light that's beyond today's last place takes none of today's places.
fn Wall.free_count(self, offer: Offer, year: Int) -> Int {
  offer.places - @taken_count(offer.key(), year, offer.places)
}

// The store counts rows without visiting them, so this is quick even on a wall that's nearly full.
fn Wall.lowest_free(self, key: Str, year: Int) -> Place {
  var low: Place = 1, high: Place = lamps.max_places
  while low < high {
    middle = (low + high) / 2
    if @taken_count(key, year, middle) == middle { low = middle + 1 } else { high = middle }
  }

  low
}

fn Wall.taken_count(self, key: Str, year: Int, last: Place) -> Int {
  first = Spot { lamp: key, year, place: 1 }
  @lights.all().from(first).through(Spot { ..first, place: last }).count()
}

// ## What the claims mean

pub spec fn Wall.at(self, spot: Spot) -> Light? { @lights.row(spot) }

pub spec fn Request.spot(self, year: Int) -> Spot? { Spot { lamp: @key, year, place: try @wish } }

spec fn Wall.has_placed(self, earlier: Wall, year: Int, request: Request) -> Bool {
  any spot: Spot {
    spot.lamp == request.key
      and spot.year == year
      and earlier.at(spot) is none
      and @at(spot) == request.light
  }
}

// Every spot is as it was, or else was free and now has one of these lights.
spec fn Wall.adds_only(self, earlier: Wall, year: Int, wanted: [Request]) -> Bool {
  every spot: Spot {
    @at(spot) == earlier.at(spot)
      or (earlier.at(spot) is none
        and spot.year == year
        and @at(spot) is some(light)
        and any request in wanted { request.key == spot.lamp and request.light == light })
  }
}

// They're the same person's at the same price, or else neither is there.
pub spec fn is_same_holding(a: Light?, b: Light?) -> Bool {
  a?.household == b?.household and a?.person == b?.person and a?.price == b?.price
}
