// The hidden number that each person has, which is what their lamps belong to.
import ./household { Household }
import ./lamps { Holder }
import ./mistake { Mistake }
import ./opening { Opened }

// Tells one household's people apart, whatever their names, details and order.
pub type PersonId = Int

pub fn first_ids(family: Household) -> List<PersonId> {
  List.filled_by(family.members.size, i => i)
}

// The ids of the people that a counter is saving. It opened the household as `seen`, and the
// register now has it as `standing`. This fails if another counter has changed the household,
// unless it made the very same change.
pub fn for_save(
  standing: Opened,
  seen: Opened,
  family: Household,
  holders: [Holder],
) -> List<PersonId> {
  // Only lamps make it matter which of two people who are alike in every detail is which.
  has_no_lamps = standing.lights.is_empty()
  if standing.family == seen.family and (has_no_lamps or standing.people == seen.people) {
    unused = first_unused(standing)
    return List.filled_by(holders.size, i => standing.person_of(holders[i]) else (unused + i))
  }

  if standing.family == family and (has_no_lamps or has_become(seen, standing.people, holders)) {
    return standing.people
  }

  fail Mistake.changed_elsewhere
}

// Whether these are the ids that saving `holders` would have led to.
fn has_become(seen: Opened, people: [PersonId], holders: [Holder]) -> Bool {
  for index, person in people {
    if seen.people.find(person) != holders[index].origin { return false }
  }

  true
}

// Neither this id nor a greater one is a member's, or on a lamp that a removed person still has.
fn first_unused(standing: Opened) -> PersonId {
  ((standing.people + standing.lights.map(((_, light)) => light.person)).max() else 0) + 1
}
