// Handles one counter's connection: it reads each answer, and does what the dialogue calls for.
// The rules that its claims keep are numbered as in NOTES.md.
import error
import net
import server/listener
import server/rules
import server/saved_state
import ./dialogue { Desk, Draft, Stage }
import ./lamps { Offer }
import ./mistake { Mistake }
import ./opening { Opened }
import ./records { HouseholdNumber }
import ./register { database, Duplicate, Register }
import ./screen
import ./sheet { Sheet }
import ./slips
import ./temple { Temple }

const max_line_size = 1_024

// A family may take a while to phone a relative about a date.
pub const options: listener.Options = listener.Options {
  idle_timeout: 1h,
  shutdown_timeout: 4s,
  files_per_connection: 0,
  memory_per_connection: 256 << 10,
}

type Reply = next(text: Text, stage: Stage) | goodbye

pub fn handle_connection(edit connection: listener.Connection, site: Temple) {
  // Each answer is the line that was last read, and is taken as the answer to the last question.
  claim before respond(_, asked, line) {
    last read_answer(_) returned line and last screen.question(_, asked) returned _
  }

  // The next question is the one that the last reply called for.
  claim before screen.question(_, asked) {
    if last respond(_, _, _) returned :next(_, next) { asked == next }
  }

  // Each question and each reply is handed whole to the connection.
  claim after screen.question(_, _) returned text { listener.Connection.send(_, text) called }
  claim after respond(_, _, _) returned :next(text, _) { listener.Connection.send(_, text) called }

  var stage = Stage.counter
  connection.send(screen.greeting(site.customs.name, database.state().is_empty()))
  loop {
    // Whatever has been answered or refused so far, the question fits its household.
    invariant dialogue.is_sound(site, stage)

    connection.send(screen.question(site.customs.lamps, stage))
    connection.mark_idle()  // A shutdown doesn't wait for a volunteer's answer.
    reply = respond(site, stage, read_answer(edit connection)) catch failure {
      connection.send(match failure {
        Mistake(mistake) => screen.refusal(mistake)
        listener.EndReason(reason) => fail reason
      })

      continue
    }

    :next(text, next_stage) = reply else return connection.send(screen.goodbye)
    connection.send(text)
    stage = next_stage
  }
}

fn read_answer(edit connection: listener.Connection) -> Text {
  claim if succeeds { listener.Connection.read_line(_, _) returned result.bytes }

  line = connection.read_line(max_line_size) catch :too_long {
    connection.skip_line()
    fail Mistake.line_too_long
  }

  line.into_text() else fail Mistake.not_utf8
}

fn respond(site: Temple, stage: Stage, line: Str) -> Reply {
  // The question fits its household, before the answer and after it.
  proved require dialogue.is_sound(site, stage)
  claim if succeeds and result is :next(_, next) { dialogue.is_sound(site, next) }

  // The dialogue hears this line as the answer to this question, and hears nothing else.
  claim dialogue.hear(_, stage, line) called
  claim before dialogue.hear(desk, asked, answer) {
    identical(desk.temple, site) and asked == stage and answer == line
  }

  // Whatever it calls for is done, and gives the reply. No other step puts up a read-back.
  claim after dialogue.hear(_, _, _) returned step {
    match step {
      :ask(next) =>
        succeeds and last introduce(site, next) returned text and result == :next(text, next)
      :open(number) => if succeeds { open_household(_, number) returned result }
      :confirm(draft, confirmed) => confirm(site, draft, confirmed) called
      :find(_) | :roll(_, _) | :quit => if succeeds { result is :next(_, :counter) | :goodbye }
    }
  }

  claim every confirm(_, _, _) returned reply { succeeds and result == reply }

  // Rules 6 and 7: a household is only saved on a "yes" to its read-back, and only opened on
  // request.
  claim before confirm(served, draft, confirmed) {
    dialogue.hear(_, stage, line) returned :confirm(_, _)
      and identical(served, site)
      and stage == :entering(draft, :read_back(confirmed))
  }

  claim before open_household(_, number) { dialogue.hear(_, stage, line) returned :open(number) }

  desk = Desk { temple: site, today: temple.date_at(Clock.now()) }
  match dialogue.hear(desk, stage, line) {
    :ask(next) => :next(introduce(site, next), next)
    :open(number) => open_household(desk, number)
    :confirm(draft, confirmed) => confirm(site, draft, confirmed)
    :find(name) => :next(screen.matches(database.state().find(name)), :counter)
    :roll(lamp, year) =>
      :next(screen.roll(database.state().roll(site.customs.lamps, lamp, year)), :counter)
    :quit => :goodbye
  }
}

// What's shown on reaching a stage.
fn introduce(site: Temple, stage: Stage) -> Text {
  // Rule 6: no sheet is put up for a "yes" without being read back.
  claim if stage is :entering(draft, :read_back(shown)) {
    last duplicates_at(site, stage) returned found
      and result == screen.read_back_words(shown, draft.occupied(), found)
  }

  screen.introduction(stage, duplicates_at(site, stage))
}

// Each read-back of a new household asks the register afresh, since other counters add to it.
fn duplicates_at(site: Temple, stage: Stage) -> List<Duplicate> {
  // A household that was opened is never warned of itself, or of any other.
  claim if stage is :entering(draft, _) and draft.opened is not none { result.is_empty() }

  :entering(draft, :read_back(shown)) = stage else return []
  if draft.opened is not none { return [] }
  database.state().duplicates(site.almanac.calendar, shown.entries)
}

fn open_household(desk: Desk, number: HouseholdNumber) -> Reply {
  // Rule 7: what the counter is taken to have seen is what the register had under this number.
  claim before dialogue.reopen(_, opened) { Register.open(_, number) returned opened }

  // The reply is that household's years on record, and then its read-back.
  claim if succeeds {
    last dialogue.reopen(_, opened) returned next
      and last introduce(desk.temple, next) returned shown
      and result is :next(text, reached)
      and reached == next
      and text == screen.years_on_record(opened).bytes + shown.bytes
  }

  opened = database.state().open(number)
  next = dialogue.reopen(desk, opened)
  :next(screen.years_on_record(opened) + introduce(desk.temple, next), next)
}

// Saves a household whose read-back was `confirmed`, and prints its slips.
fn confirm(site: Temple, draft: Draft, confirmed: Sheet) -> Reply {
  proved require dialogue.is_sound(site, :entering(draft, :read_back(confirmed)))

  // This household is saved, and no other. Once it has been, nothing is refused.
  claim save(draft, _) called
  claim before save(saving, _) { saving == draft }
  claim if save(_, _) returned _ { succeeds }

  // Rules 5 and 6: slips are only printed after the save. They show the sheet that was confirmed,
  // with the number and the places that the register gave it.
  claim before slips.print(customs, number, printed) {
    last save(draft, _) returned saved
      and customs == site.customs
      and number == saved.number
      and printed
        == confirmed.with_lamps(saved.holders(site.customs.lamps, draft.year), confirmed.bill)
      and sheet.shows(site, printed, draft.family, draft.year)
  }

  // Rules 11 and 13: the reply is the receipt for those slips, and then the slips.
  claim if succeeds {
    last slips.print(_, number, printed) returned text
      and result is :next(reply, :counter)
      and reply == screen.receipt_words(number, confirmed, printed) + text.bytes
  }

  saved = save(draft, site.customs.lamps)
  placed = confirmed.with_lamps(saved.holders(site.customs.lamps, draft.year), confirmed.bill)
  receipt = screen.receipt(saved.number, confirmed, placed)
  :next(receipt + slips.print(site.customs, saved.number, placed), :counter)
}

// Returns the household as it was saved, once it's on disk.
fn save(draft: Draft, offers: [Offer]) -> Opened {
  // The one change that's made saves this household and year, under the number that's returned.
  claim saved_state.Database.change.calls.size <= 1
  claim before Register.confirm(_, opened, family, year, holders, _) {
    opened == draft.opened
      and family == draft.family
      and year == draft.year
      and holders == draft.holders
  }

  claim if succeeds {
    saved_state.Database<Register>.change<Opened>(_, _) returned result
      and Register.confirm(
        _, draft.opened, draft.family, draft.year, draft.holders, offers,
      ) returned result.number
  }

  database.change(rules.no_caller(), (state, _) => {
    // These are about the state that the store then writes. Rules 6 and 7:
    claim if succeeds { state.holds(result.number, draft.family, draft.year) }
    claim state.overwrites_only(old state, draft.opened)

    // Rule 8:
    claim state.keeps_years(old state)
    claim if succeeds { state.adds_just_year(old state, result.number, draft.year) }

    // Rules 9 to 11, and the places that the slips will show:
    claim if succeeds { state.has_just_lights_of(result) }
    claim state.keeps_places(old state, draft.opened, draft.year, draft.holders)
    claim state.resells_nothing(old state, draft.opened, draft.year, draft.holders)
    claim if succeeds {
      state.lights_as_chosen(old state, draft.opened, result.number, draft.year, draft.holders)
    }

    claim if succeeds {
      state.grants_wishes(old state, draft.opened, result.number, draft.year, draft.holders)
    }

    number = state.confirm(draft.opened, draft.family, draft.year, draft.holders, offers)
    state.open(number)
  }) catch error.Error(failure) {
    Log.line("can't save a household: {failure}")
    fail if failure.had_no_effect() { Mistake.not_saved } else { Mistake.maybe_saved }
  }
}

pub fn send_goodbye(socket: net.Conn, reason: listener.EndReason) {
  if screen.closing(reason) is some(line) { _ = Net.write(socket, line) }
}
