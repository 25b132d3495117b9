// The lamps that a temple offers, and those that people have or want.
import unicode
import ./household
import ./typing { fold }
import ./wall { LightId }

pub const max_places = 50_000

pub type Price = Int where 0 <= it <= 1_000_000  // in whole 元
pub type Place = Int where 1 <= it <= max_places

type OneWord = Text where is_one_word(it), "has to be one printable word"

// A lamp's places are numbered from 1 to `places`, afresh each year.
pub data Offer { name: OneWord, price: Price, places: Place }

// They're in the temple's order.
pub type Offers = List<Offer> where has_distinct_keys(it), "can't list a lamp's name twice"

// One person's lamp for one year. It has no place and no id until it's confirmed, and until then
// `wish` is the number that it asks for, if any.
pub data Lamp {
  key: Text,
  name: Text,
  price: Price,
  place: Place?,
  wish: Place? = none,
  id: LightId? = none,
}

// The old numbers that someone else has for one year, each as its lamp's key and its place.
pub type Occupied = Set<(Text, Place)>

// One member of a household that's being entered, and their lamps for its year. `origin` is the
// index that they had when it was opened, and is none for a newcomer.
pub data Holder { origin: Size? = none, lamps: List<Lamp> = [] }

// `total` covers the lamps that are shown. `due` is its rise since they were last confirmed, so
// it's negative for a refund.
pub data Bill { total: Int, due: Int }

pub fn unplaced(holders: [Holder]) -> List<Lamp> {
  claim if not wants_any(holders) { result.is_empty() }

  holders.flat_map(holder => holder.lamps.filter(lamp => lamp.place is none))
}

pub spec fn wants_any(holders: [Holder]) -> Bool {
  any holder in holders {
    any lamp in holder.lamps { lamp.place is none }
  }
}

pub fn find(offers: [Offer], key: Str) -> Offer? { offers.first_where(offer => offer.key() == key) }

// Lamps that the temple has dropped come after those that it lists.
pub fn in_order(offers: [Offer], lamps: [Lamp]) -> List<Lamp> {
  claim result.size == lamps.size and every lamp: Lamp { result.has(lamp) == lamps.has(lamp) }

  keys = offers.map(offer => offer.key())
  lamps.sorted_by(lamp => (keys.find(lamp.key) else keys.size, lamp.key[..]))
}

// A lamp is known by its name, whatever the case or width of its letters. Folding alone would keep
// a dotless ı apart from its capital, I.
pub fn key_of(name: Str) -> Text {
  unicode.nfkc(unicode.fold_full(unicode.upper(unicode.nfkd(name))))
}

pub fn Offer.key(self) -> Text { key_of(@name) }

pub fn Offer.unplaced(self) -> Lamp {
  Lamp { key: @key(), name: @name, price: @price, place: none }
}

fn is_one_word(name: Str) -> Bool {
  household.is_printable(name) and fold(name).char_list().all(c => not c.is_space())
}

fn has_distinct_keys(offers: [Offer]) -> Bool {
  Set.of(offers.map(offer => offer.key())).size == offers.size
}
