// One temple's own customs, as its customs.json states them.
import json { Json }
import time
import ./calendar { LunarDate }
import ./household
import ./lamps { Offers }
import ./zodiac { Boundary }

type Wording = Text where household.is_printable(it), "can't be blank or unprintable"
type SignCount = Int where 0 <= it < 12
type Age = Int where it >= 1
pub type NamesPerSlip = Int where 1 <= it <= household.max_members

// Who an observance is for. With `signs_after_year`, 0 is the year's own sign and 6 its opposite.
pub type Due = everyone | signs_after_year(List<SignCount>) | ages(List<Age>)

pub data Observance { name: Wording, due: Due }

pub data Customs is Json {
  name: Wording,
  zodiac_year_begins: Boundary,
  next_year_opens_in_month: time.Month,
  names_per_slip: NamesPerSlip,
  blessing: Wording,  // The last line of each slip.
  observances: List<Observance>,
  lamps: Offers = [],
}

// The year that slips are for, unless a volunteer says otherwise. Families come before it begins,
// unless the temple opens it in its own first month.
pub fn Customs.usual_year(self, today: LunarDate) -> Int {
  // No temple works a whole year ahead, or gives slips for a year that's over.
  claim if today.month.number == 1 { result == today.month.year }
  claim today.month.year <= result <= today.month.year + 1

  month = today.month
  if @next_year_opens_in_month == 1 { return month.year }
  if month.number >= @next_year_opens_in_month { month.year + 1 } else { month.year }
}

// The observances for one person in `year`, in the temple's order.
pub fn Customs.observances_for(self, year: Int, zodiac_year: Int, age: Int) -> List<Text> {
  // Nobody misses an observance of their own, or is given one that isn't.
  claim result == @names_due(year, zodiac_year, age)

  signs_after = (zodiac_year - year).floor_mod(12)
  @observances.filter(observance => observance.due.includes(signs_after, age)).map(it => it.name)
}

pub spec fn Customs.names_due(self, year: Int, zodiac_year: Int, age: Int) -> [Wording] {
  @observances.filter(it => is_due(it.due, year, zodiac_year, age)).map(it => it.name)
}

// A sign is `count` after the year's if the year that's `count` years later will have that sign.
spec fn is_due(due: Due, year: Int, zodiac_year: Int, age: Int) -> Bool {
  match due {
    :everyone => true
    :signs_after_year(counts) => any count in counts {
      (year + count).floor_mod(12) == zodiac_year.floor_mod(12)
    }
    :ages(ages) => any listed in ages { listed == age }
  }
}

fn Due.includes(self, signs_after: SignCount, age: Int) -> Bool {
  match self {
    :everyone => true
    :signs_after_year(counts) => counts.any(count => count == signs_after)
    :ages(ages) => ages.any(listed => listed == age)
  }
}
