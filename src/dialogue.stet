// The counter's dialogue: where each answer leads. Nothing here waits or saves.
part choosing, dialogue_rules

import time { Date }
import unicode
import ./births { BirthDate, Birthday }
import ./calendar { LunarDate }
import ./dates { CalendarKind, TypedDate }
import ./hours
import ./household { Address, Household, Member, Name }
import ./lamps { Bill, Holder, Lamp, Occupied, Offer }
import ./mistake { Mistake }
import ./opening { Opened }
import ./records { HouseholdNumber }
import ./sheet { Sheet, UnusableDate }
import ./temple { Temple }
import ./typing { fold }
import ./zodiac

// What answers are judged by.
pub data Desk { temple: read Temple, today: Date }

// A household that's being entered, and the year that its slips will be for.
pub data Draft {
  family: Household,
  year: Int,
  holders: List<Holder> = [],  // There's one for each member, in the same order.
  opened: Opened? = none,      // This is none for a new household.
}

// Who is being asked about. A newcomer's index is just past the last member's.
pub data Person { index: Size, name: Name }

pub type Question =
  | next_name
  | birth_date(Person)
  | which_calendar(Person, TypedDate)
  | which_month(Person, ordinary: LunarDate, leap: LunarDate)
  | birth_hour(Person, given: BirthDate, day: Birthday)
  | read_back(Sheet)
  | replacement_date(Person)  // The table can't place the date that's on record.
  | corrected_name(index: Size)
  | corrected_address

pub type Stage = counter | new_address(year: Int) | entering(Draft, Question)

// What an answer calls for.
pub type Step =
  | ask(Stage)
  | open(HouseholdNumber)
  | find(name: Text)
  | roll(lamp: Text, year: Int)
  | confirm(Draft, Sheet)
  | quit

// An answer in two forms. Chinese keyboards often type full-width letters and digits, which are
// plain in `folded`. Names and addresses come from `exact`.
data Answer { exact: Text, folded: Text }

pub fn hear(desk: Desk, stage: Stage, line: Str) -> Step {
  proved require is_sound(desk.temple, stage)

  spec trimmed = unicode.trim(line)
  spec said = fold(trimmed)

  // Only a "yes" confirms, and only what was read back.
  claim if succeeds and result is :confirm(draft, sheet) {
    stage == :entering(draft, :read_back(sheet)) and said == "yes"
  }

  claim if succeeds and result is :ask(next) { is_sound(desk.temple, next) }

  // An answer reaches the person who was asked about, and leaves everyone else as they were.
  claim if succeeds and stage is :entering(before, asked) and not said.starts_with("/") {
    result is :confirm(_, _)
      or (result is :ask(:entering(after, next))
        and after.opened == before.opened
        and changes_as_asked(desk, before, asked, trimmed, said, after)
        and follows_on(desk, before.family.members, asked, trimmed, said, next))
  }

  // Besides /cancel, the only command is /back, which changes nothing.
  claim if succeeds and said.starts_with("/") and result is :ask(:entering(after, next)) {
    said == "/back"
      and stage is :entering(before, asked)
      and after == before
      and goes_back(asked, next)
  }

  // A new household starts out empty, and isn't taken for one that was opened.
  claim if succeeds and stage is not :entering(_, _) and result is :ask(:entering(draft, next)) {
    stage == :new_address(draft.year)
      and draft.family.address == trimmed
      and draft.family.members.is_empty()
      and draft.opened is none
      and next is :next_name
  }

  // Its slips are for this year or the next, and going back to its address keeps that year.
  claim if succeeds and result is :ask(:new_address(year)) {
    if stage is :entering(draft, _) { year == draft.year } else { is_open_year(desk, year) }
  }

  // Going back from the first name doesn't lead to a read-back of nobody.
  claim if said == "/back"
      and stage is :entering(draft, :next_name)
      and draft.family.members.is_empty() {
    succeeds and result is :ask(:new_address(_))
  }

  // The leap month goes to those who said so, and to nobody else.
  claim if succeeds
      and stage is :entering(_, :which_month(_, _, _))
      and result is :ask(:entering(_, :birth_hour(_, _, day))) {
    day.lunar.month.is_leap == (said is "leap" | "閏" | "閏月")
  }

  // A "yes" and a good answer are always accepted, and only /cancel drops the people so far.
  claim if stage is :entering(draft, :read_back(sheet)) and said == "yes" {
    succeeds and result == :confirm(draft, sheet)
  }

  claim if stage is :entering(draft, asked) and not said.starts_with("/") {
    if is_good_answer(desk, draft.family.members, asked, trimmed, said) { succeeds }
  }

  claim if succeeds and stage is :entering(draft, _) and draft.family.members.size > 0 {
    said == "/cancel" or result is :ask(:entering(_, _)) | :confirm(_, _)
  }

  exact = unicode.trim(line)
  answer = Answer { exact, folded: fold(exact) }
  if answer.folded == "/cancel" { return :ask(:counter) }
  if answer.folded == "/back" { return :ask(go_back(desk, stage)) }
  if answer.folded.starts_with("/") { fail Mistake.not_a_choice }

  match stage {
    :counter => hear_at_counter(desk, answer)
    :new_address(year) => {
      family = Household { address: read_address(answer) }
      :ask(:entering(Draft { family, year }, :next_name))
    }
    :entering(draft, :read_back(sheet)) if answer.folded == "yes" => :confirm(draft, sheet)
    :entering(draft, question) => :ask(hear_about_household(desk, draft, question, answer))
  }
}

fn hear_at_counter(desk: Desk, answer: Answer) -> Step {
  words = answer.folded.words().list()
  match words {
    ["new"] => :ask(:new_address(desk.usual_year()))
    ["open", number] => :open(number.parse_digits(10) else fail Mistake.no_such_household)
    ["find", _, ..] => :find(words[1..].join(" "))
    ["roll", lamp] => :roll(lamps.key_of(lamp), desk.usual_year())
    ["roll", lamp, year] =>
      :roll(lamps.key_of(lamp), dates.read_year(year) else fail Mistake.bad_year(:roll))
    ["quit"] => :quit
    else => fail Mistake.not_a_choice
  }
}

// A family that comes back starts at the read-back, for the year that slips are now for.
pub fn reopen(desk: Desk, opened: Opened) -> Stage {
  claim succeeds == (desk.temple.almanac.calendar.to_lunar(desk.today) is not none)
  claim if succeeds {
    is_sound(desk.temple, result)
      and result is :entering(draft, next)
      and is_review(next)
      and draft.family == opened.family
      and draft.opened == opened
      and is_open_year(desk, draft.year)
  }

  // Everyone starts as themselves, with their own lamps.
  claim if succeeds and result is :entering(draft, _) {
    has_just_confirmed(draft) and every i in 0..draft.holders.size { draft.holders[i].origin == i }
  }

  year = desk.usual_year()
  holders = opened.holders(desk.offers(), year)
  read_back(desk, Draft { family: opened.family, year, holders, opened })
}

fn hear_about_household(desk: Desk, draft: Draft, question: Question, answer: Answer) -> Stage {
  proved require is_sound(desk.temple, :entering(draft, question))
  claim if succeeds { is_sound(desk.temple, result) }
  claim if succeeds {
    result is :entering(after, _)
      and after.opened == draft.opened
      and changes_as_asked(desk, draft, question, answer.exact, answer.folded, after)
  }

  claim if succeeds and result is :entering(_, next) {
    follows_on(desk, draft.family.members, question, answer.exact, answer.folded, next)
  }

  claim if is_good_answer(desk, draft.family.members, question, answer.exact, answer.folded) {
    succeeds
  }

  match question {
    :next_name => hear_next_name(desk, draft, answer)
    :replacement_date(person) if answer.folded == "remove" => leave_out(desk, draft, person.index)
    :birth_date(person) | :replacement_date(person) => {
      typed = dates.read(answer.folded) else fail Mistake.bad_date
      kind = typed.kind else return :entering(draft, :which_calendar(person, typed))
      :entering(draft, after_date(desk, person, kind, typed))
    }
    :which_calendar(person, typed) => {
      kind = CalendarKind.all.first_where(it => it.words.has(answer.folded))
        else fail Mistake.not_a_choice
      :entering(draft, after_date(desk, person, kind, typed))
    }
    :which_month(person, ordinary, leap) => {
      chosen = match answer.folded {
        "ordinary" | "平" | "平月" => ordinary
        "leap" | "閏" | "閏月" => leap
        else => fail Mistake.not_a_choice
      }

      :entering(draft, ask_hour(desk, person, :lunar(chosen)))
    }
    :birth_hour(person, born, _) => {
      member = Member { name: person.name, born, hour: hours.read(answer.folded) }
      if draft.has_member(person) {
        return correct(desk, draft, family => family.members[person.index] = member)
      }

      var next = draft
      next.family.members.push(member)
      next.holders.push(Holder {})
      :entering(next, :next_name)
    }
    :read_back(sheet) => hear_correction(desk, draft, sheet, answer)
    :corrected_name(index) => {
      name = read_name(answer)
      correct(desk, draft, family => family.members[index].name = name)
    }
    :corrected_address => {
      address = read_address(answer)
      correct(desk, draft, family => family.address = address)
    }
  }
}

fn hear_correction(desk: Desk, draft: Draft, shown: Sheet, answer: Answer) -> Stage {
  proved require is_sound(desk.temple, :entering(draft, :read_back(shown)))
  claim if succeeds { is_sound(desk.temple, result) }
  claim if succeeds {
    result is :entering(after, _)
      and after.opened == draft.opened
      and corrects_as_asked(desk, draft, answer.folded.words().list(), after)
  }

  claim if succeeds and result is :entering(_, next) {
    follows_correction(draft.family.members, answer.folded.words().list(), next)
  }

  words = answer.folded.words().list()
  match words {
    [] => read_back(desk, draft)
    ["add"] => :entering(draft, :next_name)
    ["address"] => :entering(draft, :corrected_address)
    ["name", number] => :entering(draft, :corrected_name(draft.index_of(number)))
    ["birth", number] => :entering(draft, :birth_date(draft.person(draft.index_of(number))))
    ["hour", number] => {
      index = draft.index_of(number)
      given = draft.family.members[index].born
      :entering(draft, :birth_hour(draft.person(index), given, shown.entries[index].born))
    }
    ["remove", number] => leave_out(desk, draft, draft.index_of(number))
    ["order", ..] => {
      order = words[1..].map(number => draft.index_of(number))
      family = draft.family.reordered(order)
      read_back(desk, Draft { ..draft, family, holders: order.map(index => draft.holders[index]) })
    }
    ["year", word] => {
      year = dates.read_year(word) else fail Mistake.bad_year(:slips)
      if not (0 <= year - desk.lunar_today().month.year <= 1) { fail Mistake.bad_year(:slips) }
      read_back(desk, if year == draft.year { draft } else { draft.starting(desk.offers(), year) })
    }
    ["again" | "照去年"] => read_back(desk, draft.with_last_years_lamps(desk.offers()))
    ["light", who, lamp] => read_back(desk, draft.with_lamp(desk.offers(), who, lamps.key_of(lamp)))
    ["unlight", who, lamp] =>
      read_back(desk, draft.without_lamp(desk.offers(), who, lamps.key_of(lamp)))
    else => fail Mistake.not_a_choice
  }
}

fn leave_out(desk: Desk, draft: Draft, index: Size) -> Stage {
  if draft.family.members.size == 1 { fail Mistake.nobody }
  var next = draft
  _ = next.family.members.remove(index)
  _ = next.holders.remove(index)
  read_back(desk, next)
}

// Every correction is followed by a new read-back.
fn correct(desk: Desk, draft: Draft, change: fn(edit Household)) -> Stage {
  var next = draft
  change(edit next.family)
  read_back(desk, next)
}

// Goes back to the person's birth date, or from there to where they were named.
fn go_back(desk: Desk, stage: Stage) -> Stage {
  :entering(draft, question) = stage else return :counter
  match question {
    :which_calendar(person, _) | :which_month(person, _, _) | :birth_hour(person, _, _) =>
      :entering(draft, :birth_date(person))
    :birth_date(person) => if draft.has_member(person) {
      read_back(desk, draft)
    } else {
      :entering(draft, :next_name)
    }
    :corrected_name(_) | :corrected_address => read_back(desk, draft)
    :next_name => if draft.family.members.is_empty() {
      :new_address(draft.year)
    } else {
      read_back(desk, draft)
    }
    :read_back(_) | :replacement_date(_) => fail Mistake.not_a_choice
  }
}

// A blank line ends the list of names.
fn hear_next_name(desk: Desk, draft: Draft, answer: Answer) -> Stage {
  count = draft.family.members.size
  if answer.exact.is_empty() {
    if count == 0 { fail Mistake.nobody }
    return read_back(desk, draft)
  }

  if count >= household.max_members { fail Mistake.household_full }
  :entering(draft, :birth_date(Person { index: count, name: read_name(answer) }))
}

fn after_date(desk: Desk, person: Person, kind: CalendarKind, typed: TypedDate) -> Question {
  match births.interpret(desk.temple.almanac.calendar, kind, typed) {
    :settled(given) => ask_hour(desk, person, given)
    :either(ordinary, leap) => :which_month(person, ordinary, leap)
  }
}

fn ask_hour(desk: Desk, person: Person, given: BirthDate) -> Question {
  Temple { almanac, customs } = desk.temple
  day = births.birthday(almanac.calendar, given) else fail Mistake.outside_table
  if day.solar > desk.today { fail Mistake.future_date }
  if zodiac.birth_year(almanac, customs.zodiac_year_begins, day) is none {
    fail Mistake.outside_table
  }

  :birth_hour(person, given, day)
}

fn read_back(desk: Desk, draft: Draft) -> Stage {
  require draft.holders.size == draft.family.members.size
  claim is_sound(desk.temple, result)
  claim result is :entering(same, next) and same == draft and is_review(next)

  prepared = sheet.prepare(desk.temple, draft.family, draft.year) catch UnusableDate { index } {
    return :entering(draft, :replacement_date(draft.person(index)))
  }

  :entering(draft, :read_back(prepared.with_lamps(draft.holders, draft.bill())))
}

// The read-back numbers people from 1.
fn Draft.index_of(self, word: Str) -> Size {
  number = word.parse_digits(10) else fail Mistake.bad_number
  if not (1 <= number <= @family.members.size) { fail Mistake.bad_number }
  number - 1
}

fn Draft.person(self, index: Size) -> Person { Person { index, name: @family.members[index].name } }

fn Draft.has_member(self, person: Person) -> Bool { person.index < @family.members.size }

fn Desk.offers(self) -> [Offer] { @temple.customs.lamps }

fn Desk.usual_year(self) -> Int { @temple.customs.usual_year(@lunar_today()) }

fn Desk.lunar_today(self) -> LunarDate {
  @temple.almanac.calendar.to_lunar(@today) else fail Mistake.table_ended
}

fn read_name(answer: Answer) -> Name { Name.of(answer.exact) else fail Mistake.bad_name }

fn read_address(answer: Answer) -> Address {
  Address.of(answer.exact) else fail Mistake.bad_address
}
