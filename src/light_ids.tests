// The first is today's key. Earlier builds saved the others too, when the temple wrote Á or Ū.
table SavedKey   | text: Str {
  lower          | "táū燈"
  first_capital  | "tÁū燈"
  second_capital | "táŪ燈"
}

data Saved { key: SavedKey, place: LowPlace, is_given_up: Bool }

test "a place is taken as long as anyone has it under any spelling" (
  saved: List<Saved>,
  wish: LowPlace,
) {
  offer = Offer { name: "Táū燈", price: 3600, places: 6 }
  rows = Map.of(saved, it => (LightId { ..id_at(it.place), lamp: it.key.text }, it.is_given_up))
  var wall = Wall()
  for held, _ in rows {
    wall.lights.put(held, light_for(1))
    wall.lights.put(LightId { ..held, year: 2026, place: 9 - held.place }, light_for(2))
  }

  all_places = List.filled_by(10, i => i + 1)
  listed = wall.roll([offer], offer.key(), 2027)
  expect listed.lights.map(it => it.0.place) == rows.keys().map(it => it.place).sorted()
  expect listed.free
    == all_places[..6].count(place => not rows.any((held, _) => held.place == place))
  if not rows.is_empty() {
    expect wall.roll([], offer.key(), 2027).lights == listed.lights
  }

  given_up = rows.filter_map((held, is_given_up) => if is_given_up { held } else { none })
  free =
    all_places.filter(place => rows.all((held, is_given_up) => is_given_up or held.place != place))
  room = free.count(place => place <= 6)
  expect wall.check_room(
    [offer],
    2027,
    List.filled(7, offer.unplaced()),
    given_up,
  ) fails :lamps_full("Táū燈", room)

  wall.give_up(given_up)
  wall.light_all(2027, [Request { key: offer.key(), wish, light: light_for(3) }])
  expect wall.lights_of(3).map(it => it.0.place) == [if free.has(wish) { wish } else { free[0] }]
}
