// Which year a household's slips are for, and the years that the register keeps.
import tasks
import server/scenarios { power_loss, start }
import ../main { with_server }
import ../samples { customs_file, printed_names, solar }
import ./families { alone, mr_chen }
import ./steps { asked, Counter, Ending, enter, register, restart, say, set_clock }

with scenarios

// ## The usual year

fn customs_opening_in(month: Int) -> List<u8> {
  setting = `"next_year_opens_in_month"`
  customs_file.replace("{setting}: 10", "{setting}: {month}")
}

test "a new or an opened household starts at the usual year for the temple's own setting" {
  (opens, today, usual) = each(
    (1, solar(2027, 1, 9), 115),
    (1, solar(2027, 2, 5), 115),
    (1, solar(2027, 2, 6), 116),
    (1, solar(2027, 3, 8), 116),
    (10, solar(2026, 11, 8), 115),
    (10, solar(2026, 11, 9), 116),
    (10, solar(2027, 2, 6), 116),
  )
  with_server(() => {
    restart(customs: customs_opening_in(opens))
    set_clock(today.start_of_day())
    expect enter("a", alone("陳金水")).contains("年度 民國{usual}年")
    expect say("a", ["yes", "open 1"]).contains("年度 民國{usual}年")
  })
}

test "a temple that waits for the New Year can still choose next year, and no later" {
  with_server(() => {
    restart(customs: customs_opening_in(1))
    _ = enter("a", alone("陳金水"))
    expect say("a", ["year 116"]).contains("年度 民國116年")
    expect say("a", ["year 117"]).starts_with("! bad_year")
  })
}

// ## The years on record

// Years are the Republic's, as on the screen.
pub fn register_for(year: Int) {
  expect register(mr_chen, ["year {year}"]).contains(slip_for(year))
}

pub fn slip_for(year: Int) -> Text {
  "民國{year}年 歲次{if year == 115 { "丙午" } else { "丁未" }} 第1戶 第1張"
}

// The line that `find` gives for the household of `register_for`.
pub fn found_line() -> Text {
  say("reader", ["find 陳金水"]).lines().first_where(it => it.starts_with("第")) else "not found"
}

// The line that `open 1` begins with.
pub fn years_line() -> Text {
  _ = say("reader", ["/cancel"])
  line: Text = say("reader", ["open 1"]).cut('\n').0
  _ = say("reader", ["/cancel"])
  line
}

test "opening a household gives its years once, and then the read-back for the usual year" {
  year = each(115, 116)
  with_server(() => {
    register_for(year)
    read_back = enter("a", mr_chen)
    reply = say("first", ["open 1"])
    again = say("first", [""])
    expect reply == "第1戶 已登記民國{year}年\n{again}"
    expect again.starts_with("請向家屬覆誦 Read this back to the family:\n年度 民國116年 ")
    warning = "可能重複 第1戶 陳金水 (若是同一戶 If it's the same family: /cancel, open 1)\n"
    expect read_back.ends_with(again.replace("更正 Corrections", "{warning}更正 Corrections"))
    expect not say("first", ["address", mr_chen.home, "year 115", "yes"]).contains("已登記民國")
    expect say("first", ["open 2"]).starts_with("! no_such_household")
  })
}

test "each year is kept once, however often it's confirmed, and through a restart" {
  with_server(() => {
    register_for(116)
    for year in [115, 116, 115] {
      expect say("a", ["open 1", "year {year}", "yes"]).contains(slip_for(year))
      expect found_line() == "第1戶 陳金水 共1人 {mr_chen.home} 上次登記民國116年"
      expect years_line() == "第1戶 已登記民國115、116年"
    }

    restart()
    scenarios.close("reader")
    expect found_line() == "第1戶 陳金水 共1人 {mr_chen.home} 上次登記民國116年"
    expect years_line() == "第1戶 已登記民國115、116年"
  })
}

test "a household that's retyped for another year has both years" {
  with_server(() => {
    register_for(116)
    register_for(115)
    expect years_line() == "第1戶 已登記民國115、116年"
  })
}

test "a yes that's refused for another counter's change adds no year" {
  with_server(() => {
    register_for(115)
    for counter in ["a", "b"] { _ = say(counter, ["open 1"]) }
    expect say("a", ["address", "民生路2號", "year 115", "yes"]).contains(slip_for(115))
    expect say("b", ["yes"]).starts_with("! changed_elsewhere")
    expect years_line() == "第1戶 已登記民國115年"
  })
}

test "counters that confirm different years at once both get slips, and both years are kept" {
  with_server(() => {
    set_clock(solar(2026, 1, 9).start_of_day())
    _ = enter("first", mr_chen)
    _ = say("first", ["year 114", "yes"])

    set_clock(solar(2027, 1, 9).start_of_day())
    years: List<Int> = [115, 116]
    for year in years { _ = say("for-{year}", ["open 1", "year {year}"]) }
    replies = simulate(only: [], () => tasks.map(years, year => say("for-{year}", ["yes"])))
    for i, year in years { expect replies[i].contains(slip_for(year)) }
    expect years_line() == "第1戶 已登記民國114、115、116年"
  })
}

test "whatever fails, the earlier year stays, and slips or a refusal tell if the new one was added" {
  with_server(() => {
    register_for(116)
    _ = say("a", ["open 1", "year 115"])
    reply = simulate(() => say("a", ["yes"]))

    power_loss()
    start([])
    line = years_line()
    expect line is "第1戶 已登記民國116年" | "第1戶 已登記民國115、116年"
    if reply.contains("信眾") { expect line.contains("115") }
    if reply.contains("! not_saved") { expect not line.contains("115") }
  })
}

test "slips for one year don't wipe out the year that another counter confirmed" {
  with_server(() => {
    register_for(115)
    for counter in ["a", "b"] { _ = say(counter, ["open 1"]) }
    expect say("a", ["yes"]).contains(slip_for(116))
    expect say("b", ["year 115", "yes"]).contains(slip_for(115))
    expect found_line() == "第1戶 陳金水 共1人 {mr_chen.home} 上次登記民國116年"
    expect years_line() == "第1戶 已登記民國115、116年"
  })
}

// ## Against a plain list

type Start = opened | moved | retyped

type Errand =
  | begin(Counter, Start)
  | finish(Counter, is_for_next_year: Bool, Ending)
  | power_cut
  | year_passes

type Errands = List<Errand> where it.size <= 10

// The plain version of a household. It lists the year of every slip, in the order of printing.
data Kept { home: Text, years: List<Int> }

// What a counter would save, and the address that it saw if it opened household 1.
data Pending { home: Text, seen: Text? }

fn expect_on_record(saved: [Kept]) {
  found = say("reader", ["find 陳金水"])
  expect found.contains("找到{saved.size}戶")
  for index, kept in saved {
    greatest = kept.years.max() else panic("no year")
    expect found.contains("\n第{index + 1}戶 陳金水 共1人 {kept.home} 上次登記民國{greatest}年\n")

    listed = List.filled_by(greatest + 1, year => year).filter(year => kept.years.has(year))
    expect say("reader", ["open {index + 1}", "/cancel"])
      .starts_with("第{index + 1}戶 已登記民國{listed.map(year => "{year}").join("、")}年\n請向")
  }
}

test "whatever counters do, the years on record are those that had slips" (errands: Errands) {
  with_server(() => {
    register_for(115)
    var saved: List<Kept> = [Kept { home: mr_chen.home, years: [115] }]
    var pending = Map<Text, Pending>(), this_year = 115

    // Both counters begin with the household open and end with a yes, so that they often collide.
    for step, errand in [Errand.begin(:east, :opened), :begin(:west, :opened)]
        + errands
        + [:finish(:east, true, :confirmed), :finish(:west, false, :confirmed)] {
      match errand {
        :begin(counter, how) => {
          var work = Pending { home: saved[0].home, seen: saved[0].home }
          _ = say(counter.name, ["/cancel"])
          if how is :moved { work.home = "民生路{step}號" }
          if how is :retyped { work.seen = none }
          reply = match how {
            :opened => say(counter.name, ["open 1"])
            :moved => say(counter.name, ["open 1", "address", work.home])
            :retyped => enter(counter.name, mr_chen.at(work.home))
          }

          expect asked(reply) == "confirm"
          pending[counter.name] = work
        }
        :finish(counter, is_for_next_year, ending) => {
          work = pending.swap_remove(counter.name) else continue
          year = if is_for_next_year { this_year + 1 } else { this_year }
          expect say(counter.name, ["year {year}"]).contains("年度 民國{year}年")
          if ending is :disk_full { scenarios.set_disk_fault(:full, optional: true) }
          reply = say(counter.name, [if ending is :canceled { "/cancel" } else { "yes" }])
          scenarios.set_disk_fault(:ok)

          is_stale = work.seen is some(seen) and seen != saved[0].home
          index = if work.seen is none { saved.find_where(it => it.home == work.home) } else { 0 }
          if ending is :canceled {
            expect asked(reply) == "counter" and printed_names(reply).is_empty()
          } else if is_stale {
            expect reply.starts_with("! changed_elsewhere")
          } else if ending is :disk_full {
            expect reply.starts_with("! not_saved")
          } else {
            if index is none { saved.push(Kept { home: work.home, years: [] }) }
            place = index else saved.size - 1
            expect reply.contains("household {place + 1}.") and reply.contains("\n民國{year}年 ")
            saved[place] = Kept { home: work.home, years: saved[place].years + [year] }
          }
        }
        :power_cut => {
          power_loss()
          start([])
          pending.clear()
          for counter in ["east", "west", "reader"] {
            scenarios.close(counter)
            expect asked(say(counter, [])) == "counter"
          }
        }
        :year_passes => {
          this_year += 1
          set_clock(solar(1912 + this_year, 1, 9).start_of_day())
        }
      }

      expect_on_record(saved)
    }
  })
}
