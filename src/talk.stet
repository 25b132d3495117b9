// Handles one counter's connection: it reads each answer, and does what the dialogue calls for.
import error
import net
import server/listener
import server/rules
import server/saved_state
import ./dialogue { Desk, Draft, Stage }
import ./lamps { Offer }
import ./mistake { Mistake }
import ./opening { Opened }
import ./register { database, Duplicate, Register }
import ./screen
import ./sheet
import ./slips
import ./temple { Temple }

const max_line_size = 1_024

// A family may take a while to phone a relative about a date.
pub const options: listener.Options = listener.Options {
  idle_timeout: 1h,
  shutdown_timeout: 4s,
  files_per_connection: 0,
  memory_per_connection: 256 << 10,
}

type Reply = next(text: Text, stage: Stage) | goodbye

pub fn handle_connection(edit connection: listener.Connection, site: Temple) {
  // Each answer is the line that was last read, and is taken as the answer to the last question.
  claim before respond(_, asked, line) {
    last read_answer(_) returned line and last screen.question(_, asked) returned _
  }

  // The next question is the one that the last reply called for.
  claim before screen.question(_, asked) {
    if last respond(_, _, _) returned :next(_, next) { asked == next }
  }

  // Each question and each reply is handed whole to the connection.
  claim after screen.question(_, _) returned text { listener.Connection.send(_, text) called }
  claim after respond(_, _, _) returned :next(text, _) { listener.Connection.send(_, text) called }

  var stage = Stage.counter
  connection.send(screen.greeting(site.customs.name, database.state().is_empty()))
  loop {
    // Whatever has been answered or refused so far, the question fits its household.
    invariant dialogue.is_sound(site, stage)

    connection.send(screen.question(site.customs.lamps, stage))
    connection.mark_idle()  // A shutdown doesn't wait for a volunteer's answer.
    reply = respond(site, stage, read_answer(edit connection)) catch failure {
      connection.send(match failure {
        Mistake(mistake) => screen.refusal(mistake)
        listener.EndReason(reason) => fail reason
      })

      continue
    }

    :next(text, next_stage) = reply else return connection.send(screen.goodbye)
    connection.send(text)
    stage = next_stage
  }
}

fn read_answer(edit connection: listener.Connection) -> Text {
  claim if succeeds { listener.Connection.read_line(_, _) returned result.bytes }

  line = connection.read_line(max_line_size) catch :too_long {
    connection.skip_line()
    fail Mistake.line_too_long
  }

  line.into_text() else fail Mistake.not_utf8
}

fn respond(site: Temple, stage: Stage, line: Str) -> Reply {
  proved require dialogue.is_sound(site, stage)
  claim if succeeds and result is :next(_, next) { dialogue.is_sound(site, next) }

  // Every line reaches the dialogue. What it accepts isn't refused here, and a "yes" isn't dropped.
  claim dialogue.hear(_, stage, line) called
  claim if dialogue.hear(_, _, _) returned :ask(_) { succeeds }
  claim after dialogue.hear(_, _, _) returned :confirm(draft, _) { save(draft, _) called }
  claim if save(_, _) returned _ { succeeds }

  // The counter goes on to just the stage that the dialogue called for.
  claim if succeeds {
    every dialogue.hear(_, _, _) returned step {
      if step is :ask(next) { result is :next(_, reached) and reached == next }
    }
  }

  claim if succeeds {
    every dialogue.reopen(_, _) returned next { result is :next(_, reached) and reached == next }
  }

  claim before dialogue.hear(desk, asked, answer) {
    identical(desk.temple, site) and asked == stage and answer == line
  }

  // No sheet is put up for a "yes" without being shown. Only `open` has anything before it.
  claim if succeeds
      and result is :next(text, reached)
      and reached is :entering(draft, :read_back(shown)) {
    if last screen.years_on_record(_) returned heading {
      text == heading.bytes + screen.read_back_words(shown, draft.occupied(), [])
    } else {
      last duplicates_at(site, reached) returned found
        and text == screen.read_back_words(shown, draft.occupied(), found)
    }
  }

  // The reply to `open`, and no other, begins with the years that the register had for that number.
  claim before screen.years_on_record(opened) {
    dialogue.hear(_, stage, line) returned :open(opened.number)
      and Register.open(_, opened.number) returned opened
  }

  claim if succeeds {
    after dialogue.hear(_, _, _) returned :open(_) {
      result is :next(text, _)
        and any screen.years_on_record(_) returned heading { text.starts_with(heading) }
    }
  }

  // Nothing is saved without a "yes" to its read-back.
  claim before save(draft, _) {
    dialogue.hear(_, stage, line) returned :confirm(_, _)
      and stage is :entering(confirmed, :read_back(_))
      and draft == confirmed
  }

  // A slip is only printed for the sheet that was just confirmed, and once it's been saved. That
  // sheet shows the very household and year that were saved.
  claim before slips.print(customs, number, printed) {
    stage is :entering(draft, :read_back(confirmed))
      and last save(draft, _) returned saved
      and printed
        == confirmed.with_lamps(saved.holders(site.customs.lamps, draft.year), confirmed.bill)
      and customs == site.customs
      and sheet.shows(site, printed, draft.family, draft.year)
      and dialogue.hear(_, stage, line) returned :confirm(_, _)
      and saved.number == number
  }

  // A household that's been saved gets its slips.
  claim if succeeds {
    after save(_, _) returned _ {
      result is :next(reply, :counter)
        and any slips.print(_, _, _) returned text { reply.ends_with(text) }
    }
  }

  // They come after the very bill that was read back, and each number on them that isn't the one
  // that was asked for.
  claim if succeeds and stage is :entering(_, :read_back(confirmed)) {
    every slips.print(_, number, printed) returned text {
      result is :next(reply, _)
        and reply
          == screen.registered(number).bytes
            + confirmed.bill_line().bytes
            + screen.renumbered(confirmed.renumberings(printed)).bytes
            + text.bytes
    }
  }

  // What a counter is taken to have seen is what the register had under the number that it gave.
  claim before dialogue.reopen(_, opened) {
    dialogue.hear(_, stage, line) returned :open(opened.number)
      and Register.open(_, opened.number) returned opened
  }

  desk = Desk { temple: site, today: temple.date_at(Clock.now()) }
  match dialogue.hear(desk, stage, line) {
    :ask(next) => :next(screen.introduction(next, duplicates_at(site, next)), next)
    :open(number) => {
      opened = database.state().open(number)
      next = dialogue.reopen(desk, opened)
      :next(screen.years_on_record(opened) + screen.introduction(next), next)
    }
    :find(name) => :next(screen.matches(database.state().find(name)), :counter)
    :roll(lamp, year) =>
      :next(screen.roll(database.state().roll(site.customs.lamps, lamp, year)), :counter)
    :confirm(draft, confirmed) => {
      saved = save(draft, site.customs.lamps)
      placed = confirmed.with_lamps(saved.holders(site.customs.lamps, draft.year), confirmed.bill)
      receipt = screen.registered(saved.number)
        + confirmed.bill_line()
        + screen.renumbered(confirmed.renumberings(placed))
      :next(receipt + slips.print(site.customs, saved.number, placed), :counter)
    }
    :quit => :goodbye
  }
}

// Each read-back of a new household asks the register afresh, since other counters add to it.
fn duplicates_at(site: Temple, stage: Stage) -> List<Duplicate> {
  :entering(draft, :read_back(shown)) = stage else return []
  if draft.opened is not none { return [] }
  database.state().duplicates(site.almanac.calendar, shown.entries)
}

// Returns the household as it was saved, once it's on disk.
fn save(draft: Draft, offers: [Offer]) -> Opened {
  // The one change that's made saves this household and year, under the number that's returned.
  claim saved_state.Database.change.calls.size <= 1
  claim before Register.confirm(_, opened, family, year, holders, _) {
    opened == draft.opened
      and family == draft.family
      and year == draft.year
      and holders == draft.holders
  }

  claim if succeeds {
    saved_state.Database<Register>.change<Opened>(_, _) returned result
      and Register.confirm(
        _, draft.opened, draft.family, draft.year, draft.holders, offers,
      ) returned result.number
  }

  database.change(rules.no_caller(), (state, _) => {
    // These are about the state that the store then writes.
    claim if succeeds { state.holds(result.number, draft.family, draft.year) }
    claim state.overwrites_only(old state, draft.opened)
    claim state.keeps_years(old state)
    claim if succeeds { state.adds_just_year(old state, result.number, draft.year) }
    claim if succeeds { state.has_just_lights_of(result) }
    claim state.keeps_places(old state, draft.opened, draft.year, draft.holders)
    claim state.resells_nothing(old state, draft.opened, draft.year, draft.holders)
    claim if succeeds {
      state.lights_as_chosen(old state, draft.opened, result.number, draft.year, draft.holders)
    }

    claim if succeeds {
      state.grants_wishes(old state, draft.opened, result.number, draft.year, draft.holders)
    }

    number = state.confirm(draft.opened, draft.family, draft.year, draft.holders, offers)
    state.open(number)
  }) catch error.Error(failure) {
    Log.line("can't save a household: {failure}")
    fail if failure.had_no_effect() { Mistake.not_saved } else { Mistake.maybe_saved }
  }
}

pub fn send_goodbye(socket: net.Conn, reason: listener.EndReason) {
  if screen.closing(reason) is some(line) { _ = Net.write(socket, line) }
}
