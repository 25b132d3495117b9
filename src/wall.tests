const dipper = Offer { name: "斗燈", price: 3600, places: 3 }

fn light_for(household: HouseholdNumber, person: PersonId = 0) -> Light {
  Light { household, person, person_name: "甲", lamp_name: "斗燈", price: 3600 }
}

fn spot(place: Place) -> Spot { Spot { lamp: "斗燈", year: 2027, place } }

fn wanting(count: Size) -> List<Lamp> { List.filled(count, dipper.unplaced()) }

// Household 1 has these places for 2027. Household 2 has a place of another lamp, and of another
// year.
fn wall_with(taken: [Place]) -> Wall {
  var wall = Wall()
  for place in taken { wall.lights.put(spot(place), light_for(1)) }
  wall.light("斗燈", 2026, light_for(2))
  wall.light("斗燈王", 2027, light_for(2))
  wall
}

type LowPlace = Int where 1 <= it <= 8

test "a light takes the lowest free place of its own lamp and year" (taken: List<LowPlace>) {
  var wall = wall_with(taken.map(place => Place(place)))
  wall.light("斗燈", 2027, light_for(3))

  var lowest = 1
  while taken.any(place => place == lowest) { lowest += 1 }
  expect wall.lights_of(3) == [(spot(lowest), light_for(3))]
}

test "a lamp whose number is taken waits its turn with those that asked for none" {
  var wall = wall_with([2])
  wishes: List<Place?> = [none, 2, none, 1, 4]
  wall.light_all(2027, List.filled_by(wishes.size, person => Request {
    key: "斗燈",
    wish: wishes[person],
    light: light_for(3, person),
  }))

  expect wall.lights_of(3).sorted_by(it => it.1.person).map(it => it.0.place) == [3, 5, 6, 1, 4]
  expect wall.lights_of(1) == [(spot(2), light_for(1))]
}

test "the largest wall fills to its last place, and a gap in it is found again" {
  set_time_limit(120s)
  largest = Offer { ..dipper, places: 50_000 }
  var wall = wall_with(List.filled_by(49_999, i => Place(i + 1)))
  wall.check_room([largest], 2027, wanting(1), [])
  wall.light("斗燈", 2027, light_for(3))
  expect wall.check_room([largest], 2027, wanting(1), []) fails :lamps_full("斗燈", 0)

  wall.give_up([spot(31_416)])
  wall.light("斗燈", 2027, light_for(3))
  expect wall.lights_of(3).map(it => it.0.place) == [31_416, 50_000]
}

test "only places within today's customs are free, even once they're given up" {
  wall = wall_with([2, 3, 4])
  wall.check_room([dipper], 2027, wanting(1), [])
  wall.check_room([dipper], 2027, wanting(2), [spot(3)])
  expect wall.check_room([dipper], 2027, wanting(2), []) fails :lamps_full("斗燈", 1)
  expect wall.check_room([dipper], 2027, wanting(2), [spot(4)]) fails :lamps_full("斗燈", 1)
  expect wall.check_room([dipper], 2027, wanting(3), [spot(3)]) fails :lamps_full("斗燈", 2)
}

test "a new name reaches that person's lights for every year, and nobody else's" {
  var wall = wall_with([1])
  wall.light("斗燈", 2027, light_for(2, person: 1))
  wall.rename(2, [5, 0], ["丙", "乙"])
  expect wall.lights_of(2).map(it => "{it.1.person}{it.1.person_name}") == ["0乙", "1甲", "0乙"]
  expect wall.lights_of(1) == [(spot(1), light_for(1))]
}

// ## Lights that earlier builds saved

// The first is today's key. Earlier builds saved the others too, when the temple wrote Á or Ū.
table SavedKey   | text: Str {
  lower          | "táū燈"
  first_capital  | "tÁū燈"
  second_capital | "táŪ燈"
}

data Saved { key: SavedKey, place: LowPlace, is_given_up: Bool }

test "a place is taken as long as anyone has it under any spelling" (
  saved: List<Saved>,
  wish: LowPlace,
) {
  offer = Offer { name: "Táū燈", price: 3600, places: 6 }
  rows = Map.of(saved, it => (Spot { ..spot(it.place), lamp: it.key.text }, it.is_given_up))
  var wall = Wall()
  for held, _ in rows {
    wall.lights.put(held, light_for(1))
    wall.lights.put(Spot { ..held, year: 2026, place: 9 - held.place }, light_for(2))
  }

  all_places = List.filled_by(10, i => i + 1)
  listed = wall.roll([offer], offer.key(), 2027)
  expect listed.lights.map(it => it.0.place) == rows.keys().map(it => it.place).sorted()
  expect listed.free
    == all_places[..6].count(place => not rows.any((held, _) => held.place == place))
  if not rows.is_empty() {
    expect wall.roll([], offer.key(), 2027).lights == listed.lights
  }

  given_up = rows.filter_map((held, is_given_up) => if is_given_up { held } else { none })
  free =
    all_places.filter(place => rows.all((held, is_given_up) => is_given_up or held.place != place))
  room = free.count(place => place <= 6)
  expect wall.check_room(
    [offer],
    2027,
    List.filled(7, offer.unplaced()),
    given_up,
  ) fails :lamps_full("Táū燈", room)

  wall.give_up(given_up)
  wall.light_all(2027, [Request { key: offer.key(), wish, light: light_for(3) }])
  expect wall.lights_of(3).map(it => it.0.place) == [if free.has(wish) { wish } else { free[0] }]
}
