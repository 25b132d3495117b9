// What the dialogue's claims mean. None of this runs, and it doesn't call the dialogue's helpers.
part of dialogue

// The question fits the household as it now stands.
pub spec fn is_sound(temple: Temple, stage: Stage) -> Bool {
  :entering(draft, question) = stage else return true
  members = draft.family.members
  match question {
    :next_name | :corrected_address => true
    :birth_date(person) | :which_calendar(person, _) => belongs(person, members)
    :which_month(person, ordinary, leap) =>
      belongs(person, members) and births.are_twins(ordinary, leap)
    :birth_hour(person, given, day) =>
      belongs(person, members) and births.birthday(temple.almanac.calendar, given) == day
    :read_back(read) => sheet.shows(temple, read, draft.family, draft.year)
    :replacement_date(person) => person.index < members.size
      and belongs(person, members)
      and not sheet.is_usable(temple, members[person.index].born, draft.year)
    :corrected_name(index) => index < members.size
  }
}

// The person is the member in that place, or else a newcomer that there's room for.
spec fn belongs(person: Person, members: [Member]) -> Bool {
  if person.index < members.size {
    person.name == members[person.index].name
  } else {
    person.index == members.size and members.size < household.max_members
  }
}

// Slips are for this lunar year or the next.
spec fn is_open_year(desk: Desk, year: Int) -> Bool {
  desk.temple.almanac.calendar.to_lunar(desk.today) is some(today)
    and (year == today.month.year or year == today.month.year + 1)
}
