const dipper = Offer { name: "斗燈", price: 3600, places: 3 }

fn light_for(household: HouseholdNumber, person: PersonId = 0) -> Light {
  Light { household, person, person_name: "甲", lamp_name: "斗燈", price: 3600 }
}

fn id_at(place: Place) -> LightId { Spot { lamp: "斗燈", year: 2027, place }.new_id() }

fn wanting(count: Size) -> List<Lamp> { List.filled(count, dipper.unplaced()) }

// Household 1 has these places for 2027. Household 2 has a place of another lamp, and of another
// year.
fn wall_with(taken: [Place]) -> Wall {
  var wall = Wall()
  for place in taken { wall.lights.put(id_at(place), light_for(1)) }
  wall.light("斗燈", 2026, light_for(2))
  wall.light("斗燈王", 2027, light_for(2))
  wall
}

type LowPlace = Int where 1 <= it <= 8

test "a light takes the lowest free place of its own lamp and year" (taken: List<LowPlace>) {
  var wall = wall_with(taken.map(place => Place(place)))
  wall.light("斗燈", 2027, light_for(3))

  var lowest = 1
  while taken.any(place => place == lowest) { lowest += 1 }
  expect wall.lights_of(3) == [(id_at(lowest), light_for(3))]
}

test "a lamp whose number is taken waits its turn with those that asked for none" {
  var wall = wall_with([2])
  wishes: List<Place?> = [none, 2, none, 1, 4]
  wall.light_all(2027, List.filled_by(wishes.size, person => Request {
    key: "斗燈",
    wish: wishes[person],
    light: light_for(3, person),
  }))

  expect wall.lights_of(3).sorted_by(it => it.1.person).map(it => it.0.place) == [3, 5, 6, 1, 4]
  expect wall.lights_of(1) == [(id_at(2), light_for(1))]
}

test "the largest wall fills to its last place, and a gap in it is found again" {
  set_time_limit(120s)
  largest = Offer { ..dipper, places: 50_000 }
  var wall = wall_with(List.filled_by(49_999, i => Place(i + 1)))
  wall.check_room([largest], 2027, wanting(1), [])
  wall.light("斗燈", 2027, light_for(3))
  expect wall.check_room([largest], 2027, wanting(1), []) fails :lamps_full("斗燈", 0)

  wall.give_up([id_at(31_416)])
  wall.light("斗燈", 2027, light_for(3))
  expect wall.lights_of(3).map(it => it.0.place) == [31_416, 50_000]
}

test "only places within today's customs are free, even once they're given up" {
  wall = wall_with([2, 3, 4])
  wall.check_room([dipper], 2027, wanting(1), [])
  wall.check_room([dipper], 2027, wanting(2), [id_at(3)])
  expect wall.check_room([dipper], 2027, wanting(2), []) fails :lamps_full("斗燈", 1)
  expect wall.check_room([dipper], 2027, wanting(2), [id_at(4)]) fails :lamps_full("斗燈", 1)
  expect wall.check_room([dipper], 2027, wanting(3), [id_at(3)]) fails :lamps_full("斗燈", 2)
}

test "a new name reaches that person's lights for every year, and nobody else's" {
  var wall = wall_with([1])
  wall.light("斗燈", 2027, light_for(2, person: 1))
  wall.rename(2, [5, 0], ["丙", "乙"])
  expect wall.lights_of(2).map(it => "{it.1.person}{it.1.person_name}") == ["0乙", "1甲", "0乙"]
  expect wall.lights_of(1) == [(id_at(1), light_for(1))]
}
