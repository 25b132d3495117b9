// Finding saved households: by a name, by a person, or by every detail.
part of register

const max_matches = 100
const max_duplicates = 5

// `count` includes the households that there wasn't room to list.
pub data Matches { listed: List<(HouseholdNumber, Record)>, count: Int }

// Finds the households that have a member with this name.
pub fn Register.find(self, name: Str) -> Matches {
  key = search_key(name)
  Matches {
    listed: @households.all_with_key(it => it.name, key).limit(max_matches).to_list(),
    count: @households.count_by(it => it.name, key),
  }
}

// A saved household that has some of a read-back's people, as the read-back names and orders them.
pub data Duplicate { number: HouseholdNumber, shared: List<Name> }

// Finds the first few households that have one of these people's name and day of birth.
pub fn Register.duplicates(self, calendar: Calendar, people: [Entry]) -> List<Duplicate> {
  // One of the first few overall is among the first few of each person that it shares.
  homes = people.map(person => (person.name, @first_homes(calendar, person)))
  numbers = Set.of(homes.flat_map(((_, numbers)) => numbers)).keys().sorted()
  numbers.first_items(max_duplicates).map(number => Duplicate {
    number,
    shared: homes.filter(((_, theirs)) => theirs.has(number)).map(((name, _)) => name),
  })
}

fn Register.first_homes(self, calendar: Calendar, person: Entry) -> List<HouseholdNumber> {
  name = search_key(person.name)
  births.ways_to_give(calendar, person.born).flat_map(
    born => @households
      .all_with_key(it => it.person, person_key(name, born))
      .limit(max_duplicates)
      .keys()
  )
}

// Finds the first household that's the same in every detail as a new one. If any has lamps for the
// year, the family has to be shown them, so that it isn't charged twice.
fn Register.match_for(self, family: Household, year: Int) -> Opened? {
  claim if succeeds and result is some(alike) { @households.row(alike.number)?.family == family }
  claim if fails {
    fails Mistake.has_lamps(number)
      and @open(number) returns alike
      and alike.family == family
      and alike.has_lamps(year)
  }

  var first: Opened? = none
  for row in @households.all_with_key(it => it.fingerprint, fingerprint(family)) {
    saved = @open(row.key())
    if saved.family != family { continue }
    if saved.has_lamps(year) { fail Mistake.has_lamps(saved.number) }
    if first is none { first = saved }
  }

  first
}

// ## The indexes

data RecordIndexes {
  fingerprint: store.Index<[u8; 32]>,
  name: store.Index<Text>,
  person: store.Index<[u8; 32]>,
}

RecordIndexes is store.Indexes<HouseholdNumber, Record> {
  fn add_keys(edit self, _number: HouseholdNumber, record: Record) {
    @fingerprint.add(fingerprint(record.family))
    people = record.family.members.map(member => (search_key(member.name), member.born))
    for key in Set.of(people.map(((name, _)) => name)) { @name.add(key) }
    for key in Set.of(people.map(((name, born)) => person_key(name, born))) { @person.add(key) }
  }
}

// This covers every detail, so a save needn't look through the households that are merely alike.
fn fingerprint(family: Household) -> [u8; 32] { sha256.sha256(bytes.encode(family)) }

// `name` is a search key, which can be long. The date is as it was given, since the temple's table
// may be corrected.
fn person_key(name: Str, born: BirthDate) -> [u8; 32] { sha256.sha256("{born} {name}") }

// A search overlooks spaces, case and variant forms, which a volunteer may not know how to type.
fn search_key(name: Str) -> Text {
  var key = ""
  for c in unicode.name_key(unicode.nfkc(name)).chars {
    if not c.is_space() and not unicode.is_default_ignorable(c) { key.push_char(c) }
  }

  key
}
