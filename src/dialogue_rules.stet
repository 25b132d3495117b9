// What the dialogue's claims mean. None of this runs, and it doesn't call the dialogue's helpers.
part of dialogue

// The question fits the household as it now stands.
pub spec fn is_sound(temple: Temple, stage: Stage) -> Bool {
  :entering(draft, question) = stage else return true
  members = draft.family.members
  draft.holders.size == members.size and match question {
    :next_name | :corrected_address => true
    :birth_date(person) | :which_calendar(person, _) => belongs(person, members)
    :which_month(person, ordinary, leap) =>
      belongs(person, members) and births.are_twins(ordinary, leap)
    :birth_hour(person, given, day) =>
      belongs(person, members) and births.birthday(temple.almanac.calendar, given) == day
    :read_back(read) =>
      sheet.shows(temple, read, draft.family, draft.year) and shows_lamps(read, draft)
    :replacement_date(person) => person.index < members.size
      and belongs(person, members)
      and not sheet.is_usable(temple, members[person.index].born, draft.year)
    :corrected_name(index) => index < members.size
  }
}

// The person is the member in that place, or else a newcomer that there's room for.
spec fn belongs(person: Person, members: [Member]) -> Bool {
  if person.index < members.size {
    person.name == members[person.index].name
  } else {
    person.index == members.size and members.size < household.max_members
  }
}

// Slips are for this lunar year or the next.
spec fn is_open_year(desk: Desk, year: Int) -> Bool {
  desk.temple.almanac.calendar.to_lunar(desk.today) is some(today)
    and (year == today.month.year or year == today.month.year + 1)
}

// ## What an answer changes
//
// `exact` is the answer without the whitespace at its ends, and `said` is its folded form.

// The answer changes just what was asked about. Everyone else stays as they were, in their order.
spec fn changes_as_asked(
  desk: Desk,
  before: Draft,
  question: Question,
  exact: Str,
  said: Str,
  after: Draft,
) -> Bool {
  were = before.family.members
  now = after.family.members
  match question {
    :next_name | :birth_date(_) | :which_calendar(_, _) | :which_month(_, _, _) => after == before
    :birth_hour(person, born, _) => only_members_differ(before, after)
      and hours.read(said) returns hour
      and now.size == max(were.size, person.index + 1)
      and now[person.index] == Member { name: person.name, born, hour }
      and others_stay(were, now, person.index)
      and after.holders == before.holders + if person.index < were.size { [] } else { [Holder {}] }
    :corrected_name(index) => only_members_differ(before, after)
      and now.size == were.size
      and now[index].name == exact
      and now[index].born == were[index].born
      and now[index].hour == were[index].hour
      and others_stay(were, now, index)
      and after.holders == before.holders
    :corrected_address => after.family.address == exact
      and now == were
      and after.year == before.year
      and after.holders == before.holders
    :replacement_date(person) => if said == "remove" {
      leaves_out(before, after, person.index)
    } else {
      after == before
    }
    :read_back(_) => corrects_as_asked(desk, before, said.words().list(), after)
  }
}

spec fn corrects_as_asked(desk: Desk, before: Draft, words: [Str], after: Draft) -> Bool {
  were = before.family.members
  now = after.family.members
  match words {
    ["remove", word] => place(word, were) is some(index) and leaves_out(before, after, index)
    ["order", ..] => only_members_differ(before, after)
      and now.size == were.size
      and after.holders.size == were.size
      and words.size == were.size + 1
      and (every i in 0..now.size {
        place(words[i + 1], were) is some(index)
          and now[i] == were[index]
          and after.holders[i] == before.holders[index]
      })
      and every member in were { now.has(member) }
    ["year", word] => after.family == before.family
      and dates.read_year(word) == after.year
      and is_open_year(desk, after.year)
      and if after.year == before.year { after == before } else { drops_choices(before, after) }
    ["again" | "照去年"] => repeats(desk.temple.customs.lamps, before, after)
    ["light", who, lamp] =>
      lights(desk.temple.customs.lamps, before, who, lamps.key_of(lamp), after)
    ["unlight", who, lamp] => unlights(before, who, lamps.key_of(lamp), after)
    else => after == before
  }
}

spec fn only_members_differ(before: Draft, after: Draft) -> Bool {
  after.family.address == before.family.address and after.year == before.year
}

spec fn others_stay(were: [Member], now: [Member], index: Int) -> Bool {
  every i in 0..were.size {
    if i != index { now[i] == were[i] }
  }
}

spec fn leaves_out(before: Draft, after: Draft, index: Int) -> Bool {
  only_members_differ(before, after)
    and after.family.members == before.family.members.without(index)
    and after.holders == before.holders.without(index)
    and after.family.members.size > 0
}

// The index of the member that the read-back gives this number.
spec fn place(word: Str, members: [Member]) -> Int? {
  number = try word.parse_digits(10)
  if 1 <= number <= members.size { number - 1 } else { none }
}

// ## Lamps

// Each person is read back with their own lamps, and the bill is for those.
pub spec fn shows_lamps(read: Sheet, draft: Draft) -> Bool {
  read.entries.size == draft.holders.size
    and (every i in 0..draft.holders.size { read.entries[i].lamps == draft.holders[i].lamps })
    and is_bill_for(draft, read.bill)
}

// There's no bill only if there's nothing to pay or refund.
spec fn is_bill_for(draft: Draft, bill: Bill?) -> Bool {
  opaque
  shown = draft.holders.sum(holder => holder.lamps.sum(lamp => lamp.price))
  paid = if draft.opened is some(seen) { seen.paid_for(draft.year) } else { 0 }
  match bill {
    some(stated) => stated.total == shown and stated.due == shown - paid
    none => paid == 0 and every holder in draft.holders { holder.lamps.is_empty() }
  }
}

// The register had this lamp, at this place and price, for the person who was opened at `origin`.
spec fn was_confirmed(opened: Opened?, origin: Size?, year: Int, lamp: Lamp) -> Bool {
  opened is some(seen) and origin is some(index) and seen.is_lamp_of(index, year, lamp)
}

// Everyone has all the lamps that were confirmed for them, and no others.
spec fn has_just_confirmed(draft: Draft) -> Bool {
  every holder in draft.holders {
    every lamp: Lamp {
      holder.lamps.has(lamp) == was_confirmed(draft.opened, holder.origin, draft.year, lamp)
    }
  }
}

spec fn drops_choices(before: Draft, after: Draft) -> Bool {
  opaque
  has_same_people(before, after) and has_just_confirmed(after)
}

spec fn has_same_people(before: Draft, after: Draft) -> Bool {
  after.family == before.family
    and after.holders.size == before.holders.size
    and every i in 0..before.holders.size { after.holders[i].origin == before.holders[i].origin }
}

spec fn is_named(who: Str, index: Int) -> Bool { who == "all" or who.parse_digits(10) == index + 1 }

// Each person who is named gains this one lamp, unless they have it already.
spec fn lights(offers: [Offer], before: Draft, who: Str, key: Str, after: Draft) -> Bool {
  opaque
  has_same_people(before, after)
    and after.year == before.year
    and every i in 0..before.holders.size {
      if is_named(who, i) {
        gains(offers, before, before.holders[i], key, after.holders[i].lamps)
      } else {
        after.holders[i].lamps == before.holders[i].lamps
      }
    }
}

spec fn gains(offers: [Offer], draft: Draft, holder: Holder, key: Str, now: [Lamp]) -> Bool {
  opaque
  if holder.lamps.any(lamp => lamp.key == key) { return now == holder.lamps }

  now.size == holder.lamps.size + 1
    and (every lamp in holder.lamps { now.has(lamp) })
    and any lamp in now {
      lamp.key == key
        and is_newly_lit(offers, draft, holder.origin, lamp)
        and every other in now { other == lamp or holder.lamps.has(other) }
    }
}

// It's the lamp that was confirmed for them if there is one, and otherwise a new one at today's
// price. It asks for no number.
spec fn is_newly_lit(offers: [Offer], draft: Draft, origin: Size?, lamp: Lamp) -> Bool {
  was_confirmed(draft.opened, origin, draft.year, lamp)
    or (lamp.place is none
      and lamp.wish is none
      and (any offer in offers {
        offer.key() == lamp.key and offer.name == lamp.name and offer.price == lamp.price
      })
      and every other: Lamp {
        if was_confirmed(draft.opened, origin, draft.year, other) { other.key != lamp.key }
      })
}

spec fn unlights(before: Draft, who: Str, key: Str, after: Draft) -> Bool {
  opaque
  has_same_people(before, after)
    and after.year == before.year
    and every i in 0..before.holders.size {
      had = before.holders[i].lamps
      after.holders[i].lamps
        == if is_named(who, i) { had.filter(lamp => lamp.key != key) } else { had }
    }
}

// ## The same as last year

spec fn repeats(offers: [Offer], before: Draft, after: Draft) -> Bool {
  opaque
  has_same_people(before, after)
    and after.year == before.year
    and every i in 0..before.holders.size {
      is_harmless(before, before.holders[i], after.holders[i].lamps)
        and renews(offers, before, before.holders[i], after.holders[i].lamps)
    }
}

// None of my lamps is taken away, moved or repriced. Any other lamp is one that I myself had last
// year, and so is any number that's newly asked for.
spec fn is_harmless(draft: Draft, holder: Holder, now: [Lamp]) -> Bool {
  opaque
  (every was in holder.lamps {
    any lamp in now { lamp == Lamp { ..was, wish: lamp.wish } }
  })
    and every lamp in now {
      holder.lamps.has(lamp) or any last: Lamp {
        was_confirmed(draft.opened, holder.origin, draft.year - 1, last)
          and last.key == lamp.key
          and (lamp.wish is none or lamp.wish == last.place)
      }
    }
}

// Each lamp from last year is lit as `light` would light it, and asks for its number. The person's
// other lamps are as they were.
spec fn renews(offers: [Offer], draft: Draft, holder: Holder, now: [Lamp]) -> Bool {
  opaque
  (every last: Lamp {
    if is_repeatable(offers, draft, holder, last) {
      any lamp in now { lamp.key == last.key }
    }
  })
    and every lamp in now {
      if can_repeat(offers, draft, holder, lamp.key) {
        is_renewed(offers, draft, holder, lamp)
      } else {
        holder.lamps.has(lamp)
      }
    }
}

spec fn is_renewed(offers: [Offer], draft: Draft, holder: Holder, lamp: Lamp) -> Bool {
  opaque
  any lit: Lamp, last: Lamp {
    is_repeatable(offers, draft, holder, last)
      and last.key == lit.key
      and is_kept_or_lit(offers, draft, holder, lit)
      and asks_for(offers, last, lit, lamp)
  }
}

// This person had the lamp last year, and the temple still lists it.
spec fn is_repeatable(offers: [Offer], draft: Draft, holder: Holder, last: Lamp) -> Bool {
  was_confirmed(draft.opened, holder.origin, draft.year - 1, last)
    and any offer in offers { offer.key() == last.key }
}

spec fn can_repeat(offers: [Offer], draft: Draft, holder: Holder, key: Str) -> Bool {
  any last: Lamp {
    last.key == key and is_repeatable(offers, draft, holder, last)
  }
}

spec fn is_kept_or_lit(offers: [Offer], draft: Draft, holder: Holder, lamp: Lamp) -> Bool {
  holder.lamps.has(lamp)
    or (is_newly_lit(offers, draft, holder.origin, lamp)
      and every was in holder.lamps { was.key != lamp.key })
}

// `lamp` is `lit`, asking for last year's number unless it has a place or that's beyond the wall.
spec fn asks_for(offers: [Offer], last: Lamp, lit: Lamp, lamp: Lamp) -> Bool {
  last.place is some(number) and any offer in offers {
    offer.key() == lit.key
      and lamp
        == if lit.place is none and number <= offer.places {
          Lamp { ..lit, wish: number }
        } else {
          lit
        }
  }
}

// ## What's asked next

// The next question is about the same person, and carries what has been said about them so far.
spec fn follows_on(
  desk: Desk,
  members: [Member],
  question: Question,
  exact: Str,
  said: Str,
  next: Question,
) -> Bool {
  match question {
    :next_name if exact.is_empty() => members.size > 0 and is_review(next)
    :next_name =>
      next is :birth_date(person) and person.index == members.size and person.name == exact
    :replacement_date(_) if said == "remove" => is_review(next)
    :birth_date(person) | :replacement_date(person) => dates.read(said) is some(typed)
      and match typed.kind {
        none => next == :which_calendar(person, typed)
        some(kind) => follows_date(desk, person, kind, typed, next)
      }
    :which_calendar(person, typed) => (CalendarKind.solar.words.has(said)
        and follows_date(desk, person, :solar, typed, next))
      or (CalendarKind.lunar.words.has(said) and follows_date(desk, person, :lunar, typed, next))
    :which_month(person, ordinary, leap) => month_chosen(said, ordinary, leap) is some(chosen)
      and asks_hour(desk, person, :lunar(chosen), next)
    :birth_hour(person, _, _) => if person.index < members.size {
      is_review(next)
    } else {
      next is :next_name
    }
    :corrected_name(_) | :corrected_address => is_review(next)
    :read_back(_) => follows_correction(members, said.words().list(), next)
  }
}

spec fn follows_date(
  desk: Desk,
  person: Person,
  kind: CalendarKind,
  typed: TypedDate,
  next: Question,
) -> Bool {
  births.interpret(desk.temple.almanac.calendar, kind, typed) returns reading and match reading {
    :settled(given) => asks_hour(desk, person, given, next)
    :either(ordinary, leap) => next == :which_month(person, ordinary, leap)
  }
}

// There's no default, so any other answer chooses neither.
spec fn month_chosen(said: Str, ordinary: LunarDate, leap: LunarDate) -> LunarDate? {
  if said is "leap" | "閏" | "閏月" { return leap }
  if said is "ordinary" | "平" | "平月" { ordinary } else { none }
}

spec fn asks_hour(desk: Desk, person: Person, given: BirthDate, next: Question) -> Bool {
  next is :birth_hour(who, born, _)
    and who == person
    and born == given
    and is_past_birth(desk, given)
}

// The table places this date and its zodiac year, and the day has come.
spec fn is_past_birth(desk: Desk, given: BirthDate) -> Bool {
  Temple { almanac, customs } = desk.temple
  births.birthday(almanac.calendar, given) is some(day)
    and day.solar <= desk.today
    and zodiac.birth_year(almanac, customs.zodiac_year_begins, day) is not none
}

spec fn follows_correction(members: [Member], words: [Str], next: Question) -> Bool {
  match words {
    ["add"] => next is :next_name
    ["address"] => next is :corrected_address
    ["name", word] => next is :corrected_name(index) and place(word, members) == index
    ["birth", word] => next is :birth_date(person) and place(word, members) == person.index
    ["hour", word] => next is :birth_hour(person, born, _)
      and place(word, members) == person.index
      and born == members[person.index].born
    else => is_review(next)
  }
}

// The household is read back, unless a date has to be replaced first.
spec fn is_review(question: Question) -> Bool { question is :read_back(_) | :replacement_date(_) }

// /back keeps hold of the person whose date was being settled.
spec fn goes_back(question: Question, next: Question) -> Bool {
  match question {
    :which_calendar(person, _) | :which_month(person, _, _) | :birth_hour(person, _, _) =>
      next == :birth_date(person)
    else => next is :next_name or is_review(next)
  }
}

// ## What has to be accepted
//
// A dialogue that refused every answer would keep all of the rules above.

spec fn is_good_answer(
  desk: Desk,
  members: [Member],
  question: Question,
  exact: Str,
  said: Str,
) -> Bool {
  match question {
    :next_name if exact.is_empty() => members.size > 0
    :next_name => Name.of(exact) is not none and members.size < household.max_members
    :replacement_date(_) if said == "remove" => members.size > 1
    :birth_date(_) | :replacement_date(_) => dates.read(said) is some(typed)
      and if typed.kind is some(kind) { is_good_date(desk, kind, typed) }
    :which_calendar(_, typed) => (said == "solar" and is_good_date(desk, :solar, typed))
      or (said == "lunar" and is_good_date(desk, :lunar, typed))
    :which_month(_, ordinary, leap) =>
      month_chosen(said, ordinary, leap) is some(chosen) and is_past_birth(desk, :lunar(chosen))
    :birth_hour(_, _, _) => hours.read(said) succeeds
    :corrected_name(_) => Name.of(exact) is not none
    :corrected_address => Address.of(exact) is not none
    :read_back(_) => match said.words().list() {
      [] | ["add" | "address"] => true
      ["name" | "birth" | "hour", word] => place(word, members) is not none
      ["remove", word] => place(word, members) is not none and members.size > 1
      else => false
    }
  }
}

spec fn is_good_date(desk: Desk, kind: CalendarKind, typed: TypedDate) -> Bool {
  births.interpret(desk.temple.almanac.calendar, kind, typed) returns reading
    and if reading is :settled(given) { is_past_birth(desk, given) }
}
