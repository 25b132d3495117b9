// The saved places on the wall, and whose lamp is in each.
import server/store
import ./household { Name }
import ./lamps { Lamp, Offer, Place, Price }
import ./mistake { Mistake }
import ./person_ids { PersonId }
import ./records { HouseholdNumber }

// One place of one lamp in one year. `lamp` is the lamp's key.
pub data Spot is Ordered { lamp: Text, year: Int, place: Place }

// The same place, by today's key. Earlier builds left capitals beyond A to Z in a key. Their lights
// stay where they were saved, since two spellings of a lamp may each have a light in one place.
pub fn Spot.current(self) -> Spot { Spot { ..self, lamp: lamps.key_of(@lamp) } }

// A lamp that has been confirmed. It has all that's needed to show it, since the temple may drop
// the lamp, and the family may remove the person.
pub data Light {
  household: HouseholdNumber,
  person: PersonId,
  person_name: Name,
  lamp_name: Text,
  price: Price,
}

// `older` finds a light that has an earlier build's key by its current spot.
data LightIndexes { household: store.Index<HouseholdNumber>, older: store.Index<Spot> }

LightIndexes is store.Indexes<Spot, Light> {
  fn add_keys(edit self, spot: Spot, light: Light) {
    @household.add(light.household)
    if spot.current() != spot { @older.add(spot.current()) }
  }
}

// A spot is a key, so it can't have two lights.
pub type Wall { lights: store.Table<Spot, Light, store.InMemory, LightIndexes> = store.Table() }

pub Wall is store.Tables

pub fn Wall.new() -> Wall { Wall {} }

// A household's lights for every year, including those of people who have been removed.
pub fn Wall.lights_of(self, number: HouseholdNumber) -> List<(Spot, Light)> {
  claim every (spot, light) in result { @at(spot) == light and light.household == number }
  claim every spot: Spot {
    if @at(spot) is some(light) and light.household == number { result.has((spot, light)) }
  }

  @lights.all_with_key(it => it.household, number).to_list()
}

// Whether some other household than this one has the place.
pub fn Wall.is_anothers(self, spot: Spot, number: HouseholdNumber) -> Bool {
  @holding(spot).any(held => @lights.get(held)?.household != number)
}

// The saved spots that have a light in this place.
fn Wall.holding(self, spot: Spot) -> List<Spot> {
  claim every held in result { held.stands_for(spot) and @at(held) is not none }
  claim every held: Spot {
    if held.stands_for(spot) and @at(held) is not none { result.has(held) }
  }

  older = @lights.all_with_key(it => it.older, spot).keys()
  if @lights.has(spot) { older + [spot] } else { older }
}

// One lamp's lights in one year, from the lowest place.
pub data Roll { lamp_name: Text, year: Int, free: Int, lights: List<(Spot, Light)> }

// A lamp that the temple has dropped has a roll for as long as anyone has it, in any year.
pub fn Wall.roll(self, offers: [Offer], key: Str, year: Int) -> Roll {
  first = Spot { lamp: key, year, place: 1 }
  last = Spot { ..first, place: lamps.max_places }
  older = @lights.all_by(it => it.older).from(first).through(last).to_list()
  var lights = @lights.all().from(first).through(last).to_list()
  if not older.is_empty() {
    lights = (older + lights).sorted_by(((spot, _)) => spot.place)
  }

  if lamps.find(offers, key) is some(offer) {
    return Roll { lamp_name: offer.name, year, free: @free_count(offer, year), lights }
  }

  earliest = Spot { ..first, year: Int.min_value() }
  next = @lights.all().from(earliest).limit(1).to_list()
    + @lights.all_by(it => it.older).from(earliest).limit(1).to_list()
  for (spot, light) in next {
    if spot.current().lamp == key {
      return Roll { lamp_name: light.lamp_name, year, free: 0, lights }
    }
  }

  fail Mistake.no_such_lamp
}

// Refuses the `wanted` lamps unless each will find a place, once `given_up` has been freed.
pub fn Wall.check_room(self, offers: [Offer], year: Int, wanted: [Lamp], given_up: [Spot]) {
  claim if fails { fails Mistake.lamps_full(_, _) and not wanted.is_empty() }

  leaving = Set.of(given_up)
  emptied = Set.of(given_up.map(spot => spot.current()))
    .filter(spot => @holding(spot).all(held => leaving.has(held)))
  for offer in offers {
    key = offer.key()
    count = wanted.count(lamp => lamp.key == key)
    if count == 0 { continue }

    freed = emptied.count(spot => spot.lamp == key and spot.place <= offer.places)
    free = @free_count(offer, year) + freed
    if count > free { fail Mistake.lamps_full(offer.name, free) }
  }
}

pub fn Wall.give_up(edit self, spots: [Spot]) {
  claim every spot: Spot {
    @at(spot) == if spots.has(spot) { none } else { (old self).at(spot) }
  }

  for spot in spots { @lights.remove(spot) }
}

// A light that needs a place, with its lamp's key and any number that it asks for.
pub data Request { key: Text, wish: Place?, light: Light } where lamps.key_of(key) == key

// `check_room` has to have found room for them.
pub fn Wall.light_all(edit self, year: Int, wanted: [Request]) {
  // They take one spot each, and only spots that were free.
  claim @lights.size() == (old @lights).size() + wanted.size
  claim every request in wanted { @has_placed(old self, year, request) }
  claim @adds_just_lights(old self, year, wanted)

  // A number that's asked for, and free, goes to a light that asked for it.
  claim every request in wanted {
    if request.spot(year) is some(spot) and (old self).is_free(spot) {
      any asker in wanted { asker.spot(year) == spot and @at(spot) == asker.light }
    }
  }

  // Wishes go first, or a relative's lamp could take one as the lowest free place.
  var waiting = List<Request>()
  for done, request in wanted {
    invariant @lights.size() + waiting.size == (old @lights).size() + done
    invariant @adds_just_lights(old self, year, wanted)
    invariant every it in waiting { wanted.has(it) }
    invariant every it in wanted[..done] { waiting.has(it) or @has_placed(old self, year, it) }
    invariant every it in wanted[..done] {
      if it.spot(year) is some(spot) and (old self).is_free(spot) { @at(spot) is not none }
    }

    invariant every spot: Spot {
      @at(spot) == (old self).at(spot)
        or any asker in wanted { asker.spot(year) == spot and @at(spot) == asker.light }
    }

    if @wished_spot(request, year) is some(spot) {
      @lights.insert(spot, request.light)
    } else {
      waiting.push(request)
    }
  }

  spec granted = self
  for done, request in waiting {
    invariant @lights.size() == granted.lights.size() + done
    invariant @adds_just_lights(granted, year, waiting)
    invariant every it in waiting[..done] { @has_placed(granted, year, it) }

    @light(request.key, year, request.light)
  }
}

// This is none if someone has that place already, since it's theirs until they give it up.
fn Wall.wished_spot(self, request: Request, year: Int) -> Spot? {
  claim result == if request.spot(year) is some(spot) and @is_free(spot) { spot } else { none }

  spot = Spot { lamp: request.key, year, place: try request.wish }
  if @holding(spot).is_empty() { spot } else { none }
}

fn Wall.light(edit self, key: Str, year: Int, take light: Light) {
  @lights.insert(@lowest_free(key, year), light)
}

// Gives a household's lights, for every year, the names of those who are still in it.
pub fn Wall.rename(edit self, number: HouseholdNumber, people: [PersonId], names: [Name]) {
  claim every spot: Spot { is_same_sale(@at(spot), (old self).at(spot)) }

  for (spot, light) in @lights_of(number) {
    index = people.find(light.person) else continue
    if light.person_name != names[index] {
      @lights.put(spot, Light { ..light, person_name: names[index] })
    }
  }
}

// A light that's beyond today's last place takes none of today's places, and a place that has two
// counts once.
fn Wall.free_count(self, offer: Offer, year: Int) -> Int {
  first = Spot { lamp: offer.key(), year, place: 1 }
  last = Spot { ..first, place: offer.places }
  older =
    Set.of(@lights.all_by(it => it.older).from(first).through(last).map(row => row.walk_key()))
  offer.places - @count_from(first, offer.places) - older.count(spot => not @lights.has(spot))
}

fn Wall.lowest_free(self, key: Str, year: Int) -> Spot {
  claim result.lamp == key and result.year == year and @is_free(result)

  var spot = Spot { lamp: key, year, place: 1 }
  while @holding(spot).first() is some(held) { spot.place = @next_gap(held) }
  spot
}

// The first place after this one that has no light under the same saved key. The store counts rows
// without visiting them, so this is quick even on a wall that's nearly full.
fn Wall.next_gap(self, held: Spot) -> Place {
  var low: Place = held.place + 1, high: Place = lamps.max_places
  while low < high {
    middle = (low + high) / 2
    if @count_from(held, middle) == middle - held.place + 1 {
      low = middle + 1
    } else {
      high = middle
    }
  }

  low
}

fn Wall.count_from(self, first: Spot, last: Place) -> Int {
  @lights.all().from(first).through(Spot { ..first, place: last }).count()
}

// ## What the claims mean

pub spec fn Wall.at(self, spot: Spot) -> Light? { @lights.row(spot) }

// A light that's saved in this spot has that place.
pub spec fn Spot.stands_for(self, spot: Spot) -> Bool {
  opaque
  self == spot or (@current() returns _ and @current() == spot)
}

// Nobody has this place, under any spelling of its lamp.
pub spec fn Wall.is_free(self, spot: Spot) -> Bool {
  opaque
  every held: Spot {
    if held.stands_for(spot) { @at(held) is none }
  }
}

pub spec fn Request.spot(self, year: Int) -> Spot? { Spot { lamp: @key, year, place: try @wish } }

spec fn Wall.has_placed(self, earlier: Wall, year: Int, request: Request) -> Bool {
  any spot: Spot {
    spot.lamp == request.key
      and spot.year == year
      and earlier.at(spot) is none
      and @at(spot) == request.light
  }
}

// Every spot is as it was, or else was free and now has one of these lights.
spec fn Wall.adds_just_lights(self, earlier: Wall, year: Int, wanted: [Request]) -> Bool {
  every spot: Spot {
    @at(spot) == earlier.at(spot)
      or (earlier.at(spot) is none
        and earlier.is_free(spot)
        and spot.year == year
        and @at(spot) is some(light)
        and any request in wanted { request.key == spot.lamp and request.light == light })
  }
}

// They're the same person's at the same price, or else neither is there.
pub spec fn is_same_sale(a: Light?, b: Light?) -> Bool {
  a?.household == b?.household and a?.person == b?.person and a?.price == b?.price
}
