// How the wall's rows are keyed and found by place. This is the only code that knows about the keys
// that earlier builds saved.
//
// A light is saved under its lamp's key, its year and its place. Earlier builds left capitals
// beyond A to Z in a key, so they took Táu燈 and TÁU燈 for two lamps, and could sell one place
// under each. Those rows can't be given today's key, since two of them could then collide. So they
// stay as they were saved, and the index `older` finds them by today's key.
part of wall

// Names one confirmed lamp. `lamp` is the key that it was saved under, which may be an earlier
// build's, so other files use `spot().lamp` instead.
pub data LightId is Ordered { lamp: Text, year: Int, place: Place }

pub fn LightId.spot(self) -> Spot {
  Spot { lamp: lamps.key_of(@lamp), year: @year, place: @place }
}

// The id that a light gets if it's put here today.
pub fn Spot.new_id(self) -> LightId {
  claim result.new_spot() == self

  LightId { lamp: @lamp, year: @year, place: @place }
}

data LightIndexes { household: store.Index<HouseholdNumber>, older: store.Index<Spot> }

LightIndexes is store.Indexes<LightId, Light> {
  fn add_keys(edit self, id: LightId, light: Light) {
    @household.add(light.household)
    spot = id.spot()
    if spot.lamp != id.lamp { @older.add(spot) }
  }
}

// ## Who has which places
//
// Each of these takes the rows that `older` finds, and then those that have today's key.

// The lights in one place. It looks the place up by itself, which a proof can follow.
fn Wall.ids_at(self, spot: Spot) -> List<LightId> {
  claim every id in result { id.is_at(spot) and @at(id) is not none }
  claim every id: LightId {
    if id.is_at(spot) and @at(id) is not none { result.has(id) }
  }

  older = @lights.all_with_key(it => it.older, spot).keys()
  usual = spot.new_id()
  if @lights.has(usual) { older + [usual] } else { older }
}

// One lamp's lights in one year, from the `first` place through the `last`.
fn Wall.lights_in(self, first: Spot, last: Place) -> List<(LightId, Light)> {
  older = @older_rows(first, last).to_list()
  usual = @rows_from(first.new_id(), last).to_list()
  if older.is_empty() { usual } else { (older + usual).sorted_by(((id, _)) => id.place) }
}

// How many places those lights take up. The store counts rows without visiting them, so only
// earlier builds' are visited.
fn Wall.count_taken(self, first: Spot, last: Place) -> Int {
  older = Set.of(@older_rows(first, last).map(row => row.walk_key()))
  @rows_from(first.new_id(), last).count() + older.count(spot => not @lights.has(spot.new_id()))
}

fn Wall.older_rows(
  self,
  first: Spot,
  last: Place,
) -> store.Iter<LightId, Light, store.InMemory, store.ByIndex<Spot>> {
  @lights.all_by(it => it.older).from(first).through(Spot { ..first, place: last })
}

// The rows that have the same saved key and year as `first`.
fn Wall.rows_from(self, first: LightId, last: Place) -> store.Iter<LightId, Light> {
  @lights.all().from(first).through(LightId { ..first, place: last })
}

// ## Searches

// The first place after this light's that may be free. It skips the lights that follow on under the
// same saved key by counting them, so it's quick even on a wall that's nearly full.
fn Wall.next_gap(self, id: LightId) -> Place {
  var low: Place = id.place + 1, high: Place = lamps.max_places
  while low < high {
    middle = (low + high) / 2
    if @rows_from(id, middle).count() == middle - id.place + 1 {
      low = middle + 1
    } else {
      high = middle
    }
  }

  low
}

// Some light of this lamp, from any year.
fn Wall.any_light_of(self, key: Str) -> Light? {
  earliest = Spot { lamp: key, year: Int.min_value(), place: 1 }
  next = @lights.all().from(earliest.new_id()).limit(1).to_list()
    + @lights.all_by(it => it.older).from(earliest).limit(1).to_list()
  next.first_where(((id, _)) => id.spot().lamp == key)?.1
}

// ## What the claims mean

// A light with this id has that place.
pub spec fn LightId.is_at(self, spot: Spot) -> Bool {
  opaque
  self == spot.new_id() or (@spot() returns _ and @spot() == spot)
}

// The inverse of `new_id`, for a light that has just been added.
pub spec fn LightId.new_spot(self) -> Spot { Spot { lamp: @lamp, year: @year, place: @place } }
