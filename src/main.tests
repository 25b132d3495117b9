// These tests run the real main on a simulated network, disk and clock.
import tasks
import server/scenarios { power_loss, send_sigterm, start }
import ./samples { customs_file, customs_with, months_file, printed_names, solar }
import ./scenes/families { alone, Family, mr_chen, mrs_wang, the_chens, the_lins }
import ./scenes/steps {
  answer_to, asked, Counter, Ending, enter, lamp_lines, register, reply_after, restart, say,
  set_clock,
}

with scenarios

pub const listen: [Str; 2] = ["--listen", "127.0.0.1:8090"]

// Runs the sample temple's server, on a day shortly before the New Year of 2027.
pub fn with_server(scenario: fn()) {
  files = [("temple/months.txt", months_file), ("temple/customs.json", customs_file)]
  scenarios.run(main, settings: listen, files: files, () => {
    set_clock(solar(2027, 1, 9).start_of_day())
    scenario()
  })
}

test "the server doesn't start if the temple's files have a slip" {
  (months, customs, complaint) = each(
    (months_file.replace("2027-02-06", "2027-02-07"), copy customs_file, "months.txt, line 124"),
    (copy months_file, customs_file.replace("spring", "autumn"), "zodiac_year_begins"),
    (copy months_file, customs_file.replace("文昌燈", "斗燈"), "a lamp's name twice"),
  )
  files = [("temple/months.txt", months[..]), ("temple/customs.json", customs[..])]
  scenarios.run(main, autostart: false, files: files, () => {
    ended = scenarios.run_command(listen.join(" "))
    expect ended.exit_code == 2 and ended.stderr.contains(complaint)
  })
}

fn customs_opening_in(month: Int) -> List<u8> {
  setting = `"next_year_opens_in_month"`
  customs_file.replace("{setting}: 10", "{setting}: {month}")
}

test "a new or an opened household starts at the usual year for the temple's own setting" {
  (opens, today, usual) = each(
    (1, solar(2027, 1, 9), 115),
    (1, solar(2027, 2, 5), 115),
    (1, solar(2027, 2, 6), 116),
    (1, solar(2027, 3, 8), 116),
    (10, solar(2026, 11, 8), 115),
    (10, solar(2026, 11, 9), 116),
    (10, solar(2027, 2, 6), 116),
  )
  with_server(() => {
    restart(customs: customs_opening_in(opens))
    set_clock(today.start_of_day())
    expect enter("a", alone("陳金水")).contains("年度 民國{usual}年")
    expect say("a", ["yes", "open 1"]).contains("年度 民國{usual}年")
  })
}

test "a temple that waits for the New Year can still choose next year, and no later" {
  with_server(() => {
    restart(customs: customs_opening_in(1))
    _ = enter("a", alone("陳金水"))
    expect say("a", ["year 116"]).contains("年度 民國116年")
    expect say("a", ["year 117"]).starts_with("! bad_year")
  })
}

// ## The years on record

// Years are the Republic's, as on the screen.
fn register_for(year: Int) {
  expect register(mr_chen, ["year {year}"]).contains(slip_for(year))
}

fn slip_for(year: Int) -> Text {
  "民國{year}年 歲次{if year == 115 { "丙午" } else { "丁未" }} 第1戶 第1張"
}

// The line that `find` gives for that household.
fn found_line() -> Text {
  say("reader", ["find 陳金水"]).lines().first_where(it => it.starts_with("第")) else "not found"
}

// The line that `open 1` begins with.
fn years_line() -> Text {
  _ = say("reader", ["/cancel"])
  line: Text = say("reader", ["open 1"]).cut('\n').0
  _ = say("reader", ["/cancel"])
  line
}

test "opening a household gives its years once, and then the read-back for the usual year" {
  year = each(115, 116)
  with_server(() => {
    register_for(year)
    read_back = enter("a", mr_chen)
    reply = say("first", ["open 1"])
    again = say("first", [""])
    expect reply == "第1戶 已登記民國{year}年\n{again}"
    expect again.starts_with("請向家屬覆誦 Read this back to the family:\n年度 民國116年 ")
    warning = "可能重複 第1戶 陳金水 (若是同一戶 If it's the same family: /cancel, open 1)\n"
    expect read_back.ends_with(again.replace("更正 Corrections", "{warning}更正 Corrections"))
    expect not say("first", ["address", mr_chen.home, "year 115", "yes"]).contains("已登記民國")
    expect say("first", ["open 2"]).starts_with("! no_such_household")
  })
}

test "each year is kept once, however often it's confirmed, and through a restart" {
  with_server(() => {
    register_for(116)
    for year in [115, 116, 115] {
      expect say("a", ["open 1", "year {year}", "yes"]).contains(slip_for(year))
      expect found_line() == "第1戶 陳金水 共1人 {mr_chen.home} 上次登記民國116年"
      expect years_line() == "第1戶 已登記民國115、116年"
    }

    restart()
    scenarios.close("reader")
    expect found_line() == "第1戶 陳金水 共1人 {mr_chen.home} 上次登記民國116年"
    expect years_line() == "第1戶 已登記民國115、116年"
  })
}

test "a household that's retyped for another year has both years" {
  with_server(() => {
    register_for(116)
    register_for(115)
    expect years_line() == "第1戶 已登記民國115、116年"
  })
}

test "a yes that's refused for another counter's change adds no year" {
  with_server(() => {
    register_for(115)
    for counter in ["a", "b"] { _ = say(counter, ["open 1"]) }
    expect say("a", ["address", "民生路2號", "year 115", "yes"]).contains(slip_for(115))
    expect say("b", ["yes"]).starts_with("! changed_elsewhere")
    expect years_line() == "第1戶 已登記民國115年"
  })
}

test "counters that confirm different years at once both get slips, and both years are kept" {
  with_server(() => {
    set_clock(solar(2026, 1, 9).start_of_day())
    _ = enter("first", mr_chen)
    _ = say("first", ["year 114", "yes"])

    set_clock(solar(2027, 1, 9).start_of_day())
    years: List<Int> = [115, 116]
    for year in years { _ = say("for-{year}", ["open 1", "year {year}"]) }
    replies = simulate(only: [], () => tasks.map(years, year => say("for-{year}", ["yes"])))
    for i, year in years { expect replies[i].contains(slip_for(year)) }
    expect years_line() == "第1戶 已登記民國114、115、116年"
  })
}

test "whatever fails, the earlier year stays, and slips or a refusal tell if the new one was added" {
  with_server(() => {
    register_for(116)
    _ = say("a", ["open 1", "year 115"])
    reply = simulate(() => say("a", ["yes"]))

    power_loss()
    start([])
    line = years_line()
    expect line is "第1戶 已登記民國116年" | "第1戶 已登記民國115、116年"
    if reply.contains("信眾") { expect line.contains("115") }
    if reply.contains("! not_saved") { expect not line.contains("115") }
  })
}

test "slips for one year don't wipe out the year that another counter confirmed" {
  with_server(() => {
    register_for(115)
    for counter in ["a", "b"] { _ = say(counter, ["open 1"]) }
    expect say("a", ["yes"]).contains(slip_for(116))
    expect say("b", ["year 115", "yes"]).contains(slip_for(115))
    expect found_line() == "第1戶 陳金水 共1人 {mr_chen.home} 上次登記民國116年"
    expect years_line() == "第1戶 已登記民國115、116年"
  })
}

// The build that kept one year wrote this, when README.md's household was confirmed for 116.
const one_year_register: [(Str, [u8])] = embed "../test/one_year_register/"

test "a register that kept just one year for each household opens with that year" {
  with_server(() => {
    restart(data: one_year_register)
    expect found_line() == "第1戶 陳金水 共1人 {mr_chen.home} 上次登記民國116年"
    expect years_line() == "第1戶 已登記民國116年"
    expect say("a", ["open 1", "year 115", "yes"]).contains(slip_for(115))

    power_loss()
    start([])
    scenarios.close("reader")
    expect found_line() == "第1戶 陳金水 共1人 {mr_chen.home} 上次登記民國116年"
    expect years_line() == "第1戶 已登記民國115、116年"
    register_for(116)  // Retyping it still finds its number.
  })
}

// The last build without lamps wrote this, when that household was confirmed for 115 and 116, and
// its slips were as below.
const lampless_register: [(Str, [u8])] = embed "../test/lampless_register/"

const lampless_slip = """
  已登記 Registered as household 1.

  ================================================
  臺南示範宮 點燈祈福疏
  民國116年 歲次丁未 第1戶 第1張 共1張
  地址 臺南市中西區府前路一段1號

  信眾 陳金水
       農曆民國41年閏五月十三 時辰不詳
       壬辰 肖龍 76歲 光明燈
  信眾 陳林美玉
       農曆民國44年正月初九 辰時
       甲午 肖馬 73歲 光明燈

  伏願　闔家平安　元辰光彩
  ================================================
  ? counter
  """

test "a register from before there were lamps opens with all its years, and the same slips" {
  with_server(() => {
    restart(data: lampless_register)
    expect years_line() == "第1戶 已登記民國115、116年"
    _ = say("a", ["open 1"])
    expect say("a", ["yes"]).starts_with(lampless_slip)
  })
}

type Start = opened | moved | retyped

type Errand =
  | begin(Counter, Start)
  | finish(Counter, is_for_next_year: Bool, Ending)
  | power_cut
  | year_passes

type Errands = List<Errand> where it.size <= 10

// The plain version of a household. It lists the year of every slip, in the order of printing.
data Kept { home: Text, years: List<Int> }

// What a counter would save, and the address that it saw if it opened household 1.
data Pending { home: Text, seen: Text? }

fn expect_on_record(saved: [Kept]) {
  found = say("reader", ["find 陳金水"])
  expect found.contains("找到{saved.size}戶")
  for index, kept in saved {
    greatest = kept.years.max() else panic("no year")
    expect found.contains("\n第{index + 1}戶 陳金水 共1人 {kept.home} 上次登記民國{greatest}年\n")

    listed = List.filled_by(greatest + 1, year => year).filter(year => kept.years.has(year))
    expect say("reader", ["open {index + 1}", "/cancel"])
      .starts_with("第{index + 1}戶 已登記民國{listed.map(year => "{year}").join("、")}年\n請向")
  }
}

test "whatever counters do, the years on record are those that had slips" (errands: Errands) {
  with_server(() => {
    register_for(115)
    var saved: List<Kept> = [Kept { home: mr_chen.home, years: [115] }]
    var pending = Map<Text, Pending>(), this_year = 115

    // Both counters begin with the household open and end with a yes, so that they often collide.
    for step, errand in [Errand.begin(:east, :opened), :begin(:west, :opened)]
        + errands
        + [:finish(:east, true, :confirmed), :finish(:west, false, :confirmed)] {
      match errand {
        :begin(counter, how) => {
          var work = Pending { home: saved[0].home, seen: saved[0].home }
          _ = say(counter.name, ["/cancel"])
          if how is :moved { work.home = "民生路{step}號" }
          if how is :retyped { work.seen = none }
          reply = match how {
            :opened => say(counter.name, ["open 1"])
            :moved => say(counter.name, ["open 1", "address", work.home])
            :retyped => enter(counter.name, mr_chen.at(work.home))
          }

          expect asked(reply) == "confirm"
          pending[counter.name] = work
        }
        :finish(counter, is_for_next_year, ending) => {
          work = pending.swap_remove(counter.name) else continue
          year = if is_for_next_year { this_year + 1 } else { this_year }
          expect say(counter.name, ["year {year}"]).contains("年度 民國{year}年")
          if ending is :disk_full { scenarios.set_disk_fault(:full, optional: true) }
          reply = say(counter.name, [if ending is :canceled { "/cancel" } else { "yes" }])
          scenarios.set_disk_fault(:ok)

          is_stale = work.seen is some(seen) and seen != saved[0].home
          index = if work.seen is none { saved.find_where(it => it.home == work.home) } else { 0 }
          if ending is :canceled {
            expect asked(reply) == "counter" and printed_names(reply).is_empty()
          } else if is_stale {
            expect reply.starts_with("! changed_elsewhere")
          } else if ending is :disk_full {
            expect reply.starts_with("! not_saved")
          } else {
            if index is none { saved.push(Kept { home: work.home, years: [] }) }
            place = index else saved.size - 1
            expect reply.contains("household {place + 1}.") and reply.contains("\n民國{year}年 ")
            saved[place] = Kept { home: work.home, years: saved[place].years + [year] }
          }
        }
        :power_cut => {
          power_loss()
          start([])
          pending.clear()
          for counter in ["east", "west", "reader"] {
            scenarios.close(counter)
            expect asked(say(counter, [])) == "counter"
          }
        }
        :year_passes => {
          this_year += 1
          set_clock(solar(1912 + this_year, 1, 9).start_of_day())
        }
      }

      expect_on_record(saved)
    }
  })
}

// ## Lamps

test "the reply to yes repeats the bill, and the slip has the places that were taken" {
  with_server(() => {
    _ = enter("a", mr_chen)
    expect say("a", ["light 1 斗燈", "light 1 光明燈"])
      .contains("\n燈金 合計4200元 本次應收4200元\n")
    expect say("a", ["yes"]).starts_with("""
      已登記 Registered as household 1.
      燈金 合計4200元 本次應收4200元

      ================================================
      臺南示範宮 點燈祈福疏
      民國116年 歲次丁未 第1戶 第1張 共1張
      地址 臺南市中西區府前路一段1號

      信眾 陳金水
           農曆民國41年閏五月十三 時辰不詳
           壬辰 肖龍 76歲 光明燈
           點燈 光明燈第1號 斗燈第1號

      伏願　闔家平安　元辰光彩
      """)
  })
}

test "a roll is for the usual year unless another is given, however it's written" {
  with_server(() => {
    _ = enter("a", mr_chen)
    _ = say("a", ["year 115", "light 1 斗燈", "yes"])
    expect answer_to("roll 斗燈") == "民國116年 斗燈 已點0盞 尚餘2位 燈金0元\n"
    expect answer_to(each("roll 斗燈 115", "ＲＯＬＬ　斗燈　２０２６"))
      == "民國115年 斗燈 已點1盞 尚餘1位 燈金3600元\n第1號 陳金水 第1戶\n"
    expect answer_to("roll 斗燈 去年").starts_with("! bad_year")
    expect answer_to("roll").starts_with("! not_a_choice")
    expect say("a", [""]).contains("roll LAMP")
  })
}

test "a lamp that the temple drops is still shown, rolled and given up" {
  with_server(() => {
    _ = enter("a", mr_chen)
    _ = say("a", ["light 1 斗燈", "yes"])
    restart(customs: concat([customs_file.cut_bytes(",\n  \"lamps\"").0, "}"]))

    expect answer_to("roll 斗燈")
      == "民國116年 斗燈 已點1盞 尚餘0位 燈金3600元\n第1號 陳金水 第1戶\n"
    expect answer_to("roll 斗燈 115") == "民國115年 斗燈 已點0盞 尚餘0位 燈金0元\n"
    expect answer_to("roll 光明燈").starts_with("! no_such_lamp")
    expect say("b", ["open 1", "yes"]).contains("\n     點燈 斗燈第1號\n")
    expect say("b", ["open 1", "unlight 1 斗燈", "yes"])
      .contains("household 1.\n燈金 合計0元 本次應退3600元\n")
    expect answer_to("roll 斗燈").starts_with("! no_such_lamp")
  })
}

test "a lamp's name is matched whatever its case or width, and shown as the temple wrote it" {
  with_server(() => {
    restart(customs: customs_file.replace("斗燈", "LED燈"))
    _ = enter("a", mr_chen)
    expect say("a", ["light 1 LED燈", "light 1 ｌｅｄ燈", "yes"])
      .contains("\n     點燈 LED燈第1號\n")

    restart(customs: customs_file.replace("斗燈", "Ｌｅｄ燈"))
    expect answer_to("roll LED燈").starts_with("民國116年 Ｌｅｄ燈 已點1盞 尚餘1位")
  })
}

// ## One day's lamps
//
// Each of these scenes goes on from the one before it, on the same register.

fn light_a_new_household() {
  _ = enter("a", the_chens)
  expect lamp_lines(reply_after("a", ["light 2 斗燈", "light all 光明燈", "light 1 光明燈"])) == [
    "1. 陳金水",
    "點燈 光明燈待配",
    "2. 陳林美玉",
    "點燈 光明燈待配 斗燈待配",
    "3. 陳志明",
    "點燈 光明燈待配",
    "燈金 合計5400元 本次應收5400元",
  ]
  expect lamp_lines(say("a", ["yes"])) == [
    "燈金 合計5400元 本次應收5400元",
    "信眾 陳金水",
    "點燈 光明燈第1號",
    "信眾 陳林美玉",
    "點燈 光明燈第2號 斗燈第1號",
    "信眾 陳志明",
    "點燈 光明燈第3號",
  ]
  expect answer_to("roll 光明燈") == """
    民國116年 光明燈 已點3盞 尚餘2997位 燈金1800元
    第1號 陳金水 第1戶
    第2號 陳林美玉 第1戶
    第3號 陳志明 第1戶

    """
}

fn reorder_and_rename() {
  expected: List<Text> = [
    "1. 陳誌明",
    "點燈 光明燈第3號",
    "2. 陳林美玉",
    "點燈 光明燈第2號 斗燈第1號",
    "3. 陳金水",
    "點燈 光明燈第1號",
    "燈金 合計5400元 本次應收0元",
  ]
  expect lamp_lines(reply_after("a", [
    "open 1", "order 3 2 1", "name 1", "陳誌明", "unlight 2 光明燈", "light 2 光明燈",
  ])) == expected
  expect say("a", ["yes"]).contains("Registered")

  restart()
  scenarios.close("a")
  expect lamp_lines(answer_to("open 1")) == expected
  expect answer_to("roll 光明燈").ends_with("\n第3號 陳誌明 第1戶\n")
}

fn reuse_a_freed_place() {
  expect reply_after("a", ["open 1", "unlight 2 光明燈"])
    .contains("\n燈金 合計4800元 本次應退600元\n")
  expect say("a", ["yes"]).contains("\n燈金 合計4800元 本次應退600元\n")

  _ = enter("a", the_lins)
  reply = reply_after("a", ["light all 光明燈", "yes"])
  expect reply.contains("household 2.")
  expect lamp_lines(reply)[1..]
    == ["信眾 林淑芬", "點燈 光明燈第2號", "信眾 林大川", "點燈 光明燈第4號"]
}

fn run_out_of_places() {
  refusal =
    reply_after("a", ["open 2", "address", "臺南市安平區安北路3號", "light all 斗燈", "yes"])
  expect refusal.starts_with(
    "! lamps_full: 斗燈 尚餘1位，請更正。 斗燈 has 1 place free.\n? confirm"
  )
  expect answer_to("find 林淑芬").contains("臺南市安平區安北路2號")
  expect answer_to("roll 斗燈").starts_with("民國116年 斗燈 已點1盞 尚餘1位 燈金3600元\n")
  expect lamp_lines(reply_after("a", ["unlight 2 斗燈", "yes"]))[..3]
    == ["燈金 合計4800元 本次應收3600元", "信眾 林淑芬", "點燈 光明燈第2號 斗燈第2號"]
}

fn change_years_and_remove() {
  for_115 = reply_after("a", ["open 1", "light 1 文昌燈", "year 115"])
  expect not for_115.contains("點燈") and not for_115.contains("燈金")
  expect not lamp_lines(say("a", ["year 116"])).any(line => line.contains("文昌燈"))
  expect lamp_lines(reply_after("a", ["year 115", "light 3 光明燈", "yes"]))[3..]
    == ["信眾 陳金水", "點燈 光明燈第1號"]

  expect reply_after("a", ["open 1", "remove 3"]).contains("\n燈金 合計4200元 本次應退600元\n")
  expect say("a", ["yes"]).contains("Registered")
  expect answer_to("roll 光明燈").lines()[1..]
    == ["第2號 林淑芬 第2戶", "第3號 陳誌明 第1戶", "第4號 林大川 第2戶"]
  expect answer_to("roll 光明燈 115").ends_with("\n第1號 陳金水 第1戶\n")
}

fn collide_at_three_counters() {
  for counter in ["a", "b", "c"] { _ = say(counter, ["open 2"]) }
  expect reply_after("a", ["light 1 文昌燈", "yes"]).contains(" 文昌燈第1號 ")
  expect reply_after("b", ["light 1 文昌燈", "yes"]).starts_with("! changed_elsewhere")
  expect lamp_lines(reply_after("c", ["year 115", "order 2 1", "yes"]))
    == ["信眾 林大川", "信眾 林淑芬"]
  expect lamp_lines(answer_to("open 2"))[2..4]
    == ["2. 林淑芬", "點燈 光明燈第2號 文昌燈第1號 斗燈第2號"]

  _ = enter("c", Family { home: "臺南市安平區安北路3號", people: the_lins.people.reversed() })
  refusal = say("c", ["yes"])
  expect refusal.starts_with("! has_lamps: 第2戶") and refusal.contains("open 2.\n? confirm")
}

fn change_the_price_and_places() {
  restart(
    customs: customs_file.replace(`"price": 600, "places": 3000`, `"price": 700, "places": 3`)
  )
  listed = answer_to("roll 光明燈")
  expect listed.starts_with("民國116年 光明燈 已點3盞 尚餘1位 燈金1800元\n")
  expect listed.ends_with("\n第4號 林大川 第2戶\n")
  expect reply_after("d", ["open 1", "light 2 光明燈"])
    .contains("\n燈金 合計4900元 本次應收700元\n")
  expect lamp_lines(say("d", ["yes"]))[3..] == ["信眾 陳林美玉", "點燈 光明燈第1號 斗燈第1號"]
}

fn name_what_is_not_there() {
  expect reply_after("d", ["open 1", "light 1 平安燈"]).starts_with("! no_such_lamp")
  expect say("d", ["light 9 光明燈"]).starts_with("! bad_number")
  expect answer_to("roll 平安燈").starts_with("! no_such_lamp")
  expect answer_to("roll 文昌燈 114") == "民國114年 文昌燈 已點0盞 尚餘500位 燈金0元\n"
}

test "two families' lamps are lit, corrected, given up and rolled" {
  with_server(() => {
    light_a_new_household()
    reorder_and_rename()
    reuse_a_freed_place()
    run_out_of_places()
    change_years_and_remove()
    collide_at_three_counters()
    change_the_price_and_places()
    name_what_is_not_there()

    // The lamp of someone who was removed isn't shown, and so a yes doesn't give it up.
    expect lamp_lines(reply_after("d", ["year 115", "yes"]))
      == ["燈金 合計0元 本次應收0元", "信眾 陳誌明", "信眾 陳林美玉"]
    expect answer_to("roll 光明燈 115").ends_with("\n第1號 陳金水 第1戶\n")
  })
}

// ## Lamps, at once and through failures

test "when three families want the last two places at once, two get one each" {
  with_server(() => {
    for i in 0..3 {
      _ = enter("counter-{i}", alone("陳{i}"))
      _ = say("counter-{i}", ["light 1 斗燈"])
    }

    replies = simulate(only: [], () => tasks.map_index(3, i => say("counter-{i}", ["yes"])))
    expect replies.count(it => it.starts_with("! lamps_full: 斗燈 尚餘0位")) == 1
    for place in 1..=2 {
      winner =
        replies.find_where(it => it.contains("點燈 斗燈第{place}號\n")) else panic("nobody has it")
      expect answer_to("roll 斗燈").contains("\n第{place}號 陳{winner} ")
    }

    expect answer_to("open 3").starts_with("! no_such_household")
  })
}

test "when two counters light or give up the same lamp at once, the money changes hands once" {
  (choice, bill, count) =
    each(("light 1 光明燈", "應收600元", 1), ("unlight 1 斗燈", "應退3600元", 0))
  with_server(() => {
    _ = enter("first", alone("陳金水"))
    _ = say("first", ["light 1 斗燈", "yes"])
    for counter in ["a", "b"] { _ = say(counter, ["open 1", choice]) }
    replies = simulate(only: [], () => tasks.map(["a", "b"], counter => say(counter, ["yes"])))

    expect replies.count(it => it.contains(bill)) == 1
    expect replies.count(it => it.starts_with("! changed_elsewhere")) == 1
    expect answer_to("roll {choice.cut_last(' ').1 else panic("no lamp")}")
      .contains("已點{count}盞")
  })
}

const one_lit = "民國116年 光明燈 已點1盞 尚餘2999位 燈金600元\n第1號 陳金水 第1戶\n"

// Reads back one person with a new 光明燈, in a new household or in household 1.
fn choose_one_lamp(counter: Str, is_new: Bool) {
  _ = if is_new { enter(counter, alone("陳金水")) } else { say(counter, ["open 1"]) }
  _ = say(counter, ["light 1 光明燈"])
}

test "confirming again after a save that failed takes one place, and charges for it" {
  is_new = each(true, false)
  (fault, refusal) =
    each((scenarios.DiskFault.error, "! maybe_saved"), (scenarios.DiskFault.full, "! not_saved"))
  with_server(() => {
    if not is_new { _ = register(alone("陳金水")) }
    choose_one_lamp("a", is_new)
    scenarios.set_disk_fault(fault)
    expect say("a", ["yes"]).starts_with(refusal)

    scenarios.set_disk_fault(:ok)
    expect lamp_lines(say("a", ["yes"]))
      == ["燈金 合計600元 本次應收600元", "信眾 陳金水", "點燈 光明燈第1號"]
    power_loss()
    start([])
    expect answer_to("roll 光明燈") == one_lit
  })
}

test "whatever fails, trying again takes no second place, and nobody is charged twice" {
  is_new = each(true, false)
  with_server(() => {
    if not is_new { _ = register(alone("陳金水")) }
    choose_one_lamp("a", is_new)
    replies = simulate(() => say("a", ["yes"]) + say("a", ["yes"]))

    power_loss()
    start([])
    if replies.contains("信眾") { expect answer_to("roll 光明燈") == one_lit }
    choose_one_lamp("b", is_new)
    expect (replies + say("b", ["yes"])).count("本次應收600元") <= 1
    expect answer_to("roll 光明燈") == one_lit
  })
}

// ## The same lamps as last year
//
// These scenes also go on from each other.

// They get 光明燈's first six places for 115.
fn register_three_families() {
  _ = register(the_lins, ["year 115", "light all 光明燈"])
  _ = register(the_chens, ["year 115", "light all 光明燈", "light 2 斗燈"])
  _ = register(mrs_wang, ["year 115", "light all 光明燈", "light 1 文昌燈"])
}

const roll_for_115 = """
  民國115年 光明燈 已點6盞 尚餘2994位 燈金3600元
  第1號 林淑芬 第1戶
  第2號 林大川 第1戶
  第3號 陳金水 第2戶
  第4號 陳林美玉 第2戶
  第5號 陳志明 第2戶
  第6號 王阿好 第3戶

  """

fn ask_for_the_same_numbers() {
  read_back = reply_after("a", ["open 2", "again"])
  expect lamp_lines(read_back) == [
    "1. 陳金水",
    "點燈 光明燈續第3號",
    "2. 陳林美玉",
    "點燈 光明燈續第4號 斗燈續第1號",
    "3. 陳志明",
    "點燈 光明燈續第5號",
    "燈金 合計5400元 本次應收5400元",
  ]
  expect answer_to("roll 光明燈") == "民國116年 光明燈 已點0盞 尚餘3000位 燈金0元\n"
  for answer in ["again", "light 1 光明燈"] { expect say("a", [answer]) == read_back }
}

fn get_the_same_numbers() {
  expect lamp_lines(say("a", ["yes"])) == [
    "燈金 合計5400元 本次應收5400元",
    "信眾 陳金水",
    "點燈 光明燈第3號",
    "信眾 陳林美玉",
    "點燈 光明燈第4號 斗燈第1號",
    "信眾 陳志明",
    "點燈 光明燈第5號",
  ]
  expect answer_to("roll 光明燈") == """
    民國116年 光明燈 已點3盞 尚餘2997位 燈金1800元
    第3號 陳金水 第2戶
    第4號 陳林美玉 第2戶
    第5號 陳志明 第2戶

    """
  expect answer_to("roll 光明燈 115") == roll_for_115
}

fn repeat_what_is_confirmed_or_was_never_lit() {
  restart(customs: customs_file.replace(`"price": 600`, `"price": 700`))
  lines = lamp_lines(reply_after("b", ["open 2", "unlight 1 光明燈", "照去年"]))
  expect lines[..2] == ["1. 陳金水", "點燈 光明燈第3號"]
  expect lines.last() == "燈金 合計5400元 本次應收0元"

  refusal = reply_after("b", ["year 115", "again"])
  expect refusal.starts_with("! nothing_to_repeat: ") and asked(refusal) == "confirm"
  _ = say("b", ["/cancel"])
  _ = enter("b", alone("李小美"))
  expect say("b", ["again"]) == refusal
  _ = say("b", ["/cancel"])
}

fn repeat_after_corrections() {
  _ = reply_after("b", ["open 1", "order 2 1", "name 1", "林大全"])
  _ = reply_after("b", ["add", "林小安", "國曆2015-09-09", "?", ""])
  expect lamp_lines(reply_after("b", ["light 3 文昌燈", "again"])) == [
    "1. 林大全",
    "點燈 光明燈續第2號",
    "2. 林淑芬",
    "點燈 光明燈續第1號",
    "3. 林小安",
    "點燈 文昌燈待配",
    "燈金 合計2200元 本次應收2200元",
  ]
  expect lamp_lines(reply_after("b", ["year 115", "year 116"]))
    == ["1. 林大全", "2. 林淑芬", "3. 林小安"]
  _ = say("b", ["/cancel"])
}

fn mix_again_with_light_and_unlight() {
  expect lamp_lines(reply_after("b", ["open 1", "light 1 光明燈"]))[..3]
    == ["1. 林淑芬", "點燈 光明燈待配", "2. 林大川"]
  expect lamp_lines(say("b", ["again"]))[..2] == ["1. 林淑芬", "點燈 光明燈續第1號"]
  expect lamp_lines(reply_after("b", ["unlight 2 光明燈", "light 2 光明燈"]))[2..4]
    == ["2. 林大川", "點燈 光明燈待配"]
  expect lamp_lines(reply_after("b", ["unlight 2 光明燈", "yes"]))
    == ["燈金 合計700元 本次應收700元", "信眾 林淑芬", "點燈 光明燈第1號", "信眾 林大川"]
}

fn repeat_on_a_smaller_wall() {
  restart(
    customs: customs_file
      .replace(`"price": 600, "places": 3000`, `"price": 700, "places": 5`)
      .replace(`{ "name": "文昌燈", "price": 800, "places": 500 },`, "")
  )
  expect lamp_lines(reply_after("c", ["open 3", "again"]))
    == ["1. 王阿好", "點燈 光明燈待配", "燈金 合計700元 本次應收700元"]
  expect lamp_lines(say("c", ["yes"]))[1..] == ["信眾 王阿好", "點燈 光明燈第2號"]
  expect answer_to("roll 光明燈").starts_with("民國116年 光明燈 已點5盞 尚餘0位 燈金3200元\n")
  expect answer_to("roll 光明燈 115").ends_with("\n第6號 王阿好 第3戶\n")
}

test "three families ask for the same lamps as last year" {
  with_server(() => {
    register_three_families()
    ask_for_the_same_numbers()
    get_the_same_numbers()
    repeat_what_is_confirmed_or_was_never_lit()
    repeat_after_corrections()
    mix_again_with_light_and_unlight()
    repeat_on_a_smaller_wall()
  })
}

// ## Last year's number, when others want it

test "a number that another family has taken stays theirs, and the lamp gets the lowest free one" {
  is_taken_before_again = each(true, false)
  with_server(() => {
    register_three_families()
    if not is_taken_before_again { _ = reply_after("a", ["open 1", "again"]) }
    _ = reply_after("b", ["open 3", "light 1 光明燈", "yes"])
    if is_taken_before_again { _ = reply_after("a", ["open 1", "again"]) }

    expect lamp_lines(say("a", ["yes"])) == [
      "燈金 合計1200元 本次應收1200元",
      "改號 林淑芬 光明燈 原第1號 改第3號",
      "信眾 林淑芬",
      "點燈 光明燈第3號",
      "信眾 林大川",
      "點燈 光明燈第2號",
    ]
    expect answer_to("roll 光明燈").lines()[1..]
      == ["第1號 王阿好 第3戶", "第2號 林大川 第1戶", "第3號 林淑芬 第1戶"]
    expect answer_to("roll 光明燈 115") == roll_for_115
  })
}

test "a number that was read back as taken is still given, if it's free by the yes" {
  with_server(() => {
    register_three_families()
    _ = reply_after("b", ["open 3", "light 1 斗燈", "yes"])
    expect reply_after("a", ["open 2", "again"]).contains(" 斗燈待配(原第1號已有人)\n")
    _ = reply_after("b", ["open 3", "unlight 1 斗燈", "yes"])
    expect say("a", [""]).contains(" 斗燈待配(原第1號已有人)\n")

    reply = say("a", ["yes"])
    expect reply.contains(" 斗燈第1號\n") and not reply.contains("改號")
  })
}

test "when its old owner and a newcomer confirm at once, just one gets a number, as the slips say" {
  with_server(() => {
    register_three_families()
    _ = reply_after("陳林美玉", ["open 2", "again"])
    _ = reply_after("王阿好", ["open 3", "light 1 斗燈"])
    names: List<Str> = ["陳林美玉", "王阿好"]
    replies = simulate(only: [], () => tasks.map(names, name => say(name, ["yes"])))

    for place in 1..=2 {
      winner =
        replies.find_where(it => it.contains(" 斗燈第{place}號\n")) else panic("nobody has it")
      expect answer_to("roll 斗燈").contains("\n第{place}號 {names[winner]} ")
    }

    expect replies[0].contains("\n改號 陳林美玉 斗燈 原第1號 改第2號\n")
      == replies[0].contains(" 斗燈第2號\n")
  })
}

test "another counter's change to last year's lamps doesn't refuse a yes, and isn't undone by it" {
  with_server(() => {
    register_three_families()
    _ = reply_after("a", ["open 3", "again"])
    _ = reply_after("b", ["open 3", "year 115", "unlight 1 光明燈", "yes"])
    expect say("a", ["yes"]).contains("點燈 光明燈第6號 文昌燈第1號\n")
    expect answer_to("roll 光明燈 115").ends_with("\n第5號 陳志明 第2戶\n")
  })
}

test "whatever fails, trying again gets last year's number, and is charged once" {
  with_server(() => {
    register_three_families()
    _ = reply_after("a", ["open 3", "again"])
    replies = simulate(() => say("a", ["yes"]) + say("a", ["yes"]))

    power_loss()
    start([])
    reply = reply_after("b", ["open 3", "again", "yes"])
    expect reply.contains("點燈 光明燈第6號 文昌燈第1號\n")
    expect (replies + reply).count("本次應收1400元") <= 1
    expect answer_to("roll 光明燈")
      == "民國116年 光明燈 已點1盞 尚餘2999位 燈金600元\n第6號 王阿好 第3戶\n"
    expect answer_to("roll 光明燈 115") == roll_for_115
  })
}

// ## What the counter mustn't pass over in silence

// Whether a new connection is told that the register is empty.
fn is_greeted_as_empty() -> Bool {
  greeting = say("visitor", [])
  scenarios.close("visitor")
  expect asked(greeting) == "counter"
  greeting.lines().any(line => line.starts_with("登記簿是空的"))
}

test "the greeting says that the register is empty until a family is saved, and not after a restart" {
  with_server(() => {
    expect is_greeted_as_empty()
    expect not enter("first", the_lins).contains("可能重複")
    expect lamp_lines(reply_after("first", ["year 115", "light all 光明燈", "yes"]))[1..]
      == ["信眾 林淑芬", "點燈 光明燈第1號", "信眾 林大川", "點燈 光明燈第2號"]
    expect not is_greeted_as_empty()

    restart()
    expect not is_greeted_as_empty()
  })
}

test "a family is told of an old number that went before its read-back, and of one that went after" {
  with_server(() => {
    _ = register(the_lins, ["year 115", "light all 光明燈"])
    newcomer = register(mrs_wang, ["light 1 光明燈"])
    expect newcomer.contains("household 2.") and newcomer.contains("點燈 光明燈第1號\n")
    expect lamp_lines(reply_after("a", ["open 1", "again"]))[..4]
      == ["1. 林淑芬", "點燈 光明燈待配(原第1號已有人)", "2. 林大川", "點燈 光明燈續第2號"]

    latecomer = register(alone("陳志明"), ["light 1 光明燈"])
    expect latecomer.contains("household 3.") and latecomer.contains("點燈 光明燈第2號\n")
    reply = say("a", ["yes"])
    expect reply.starts_with("""
      已登記 Registered as household 1.
      燈金 合計1200元 本次應收1200元
      改號 林淑芬 光明燈 原第1號 改第3號
      改號 林大川 光明燈 原第2號 改第4號

      ====
      """)

    slip: List<Text> = ["信眾 林淑芬", "點燈 光明燈第3號", "信眾 林大川", "點燈 光明燈第4號"]
    expect lamp_lines(reply)[3..] == slip
    repeated = reply_after("a", ["open 1", "again", "yes"])
    expect lamp_lines(repeated) == ["燈金 合計1200元 本次應收0元"] + slip
    expect not repeated.contains("改號")
  })
}

test "a relative's hold on an old number is read back, until the same read-back gives it up" {
  with_server(() => {
    expect register(the_chens.first(2), ["year 115", "light 1 文昌燈"]).contains("household 1.")
    expect reply_after("a", ["open 1", "light 2 文昌燈", "yes"]).contains("點燈 文昌燈第1號\n")
    expect lamp_lines(reply_after("a", ["open 1", "again"]))[..2]
      == ["1. 陳金水", "點燈 文昌燈待配(原第1號已有人)"]
    expect lamp_lines(say("a", ["unlight 2 文昌燈"]))
      == ["1. 陳金水", "點燈 文昌燈續第1號", "2. 陳林美玉", "燈金 合計800元 本次應收0元"]

    reply = say("a", ["yes"])
    expect lamp_lines(reply)[1..] == ["信眾 陳金水", "點燈 文昌燈第1號", "信眾 陳林美玉"]
    expect not reply.contains("改號")
  })
}

test "respelling Táu燈 frees no place and charges nobody, and customs can't list both spellings" {
  with_server(() => {
    _ = register(mrs_wang, ["light 1 光明燈"])
    restart(customs: customs_with(["Táu燈"]))
    expect lamp_lines(reply_after("c", ["open 1", "light 1 TÁU燈", "yes"]))
      == ["燈金 合計4200元 本次應收3600元", "信眾 王阿好", "點燈 光明燈第1號 Táu燈第1號"]

    restart(customs: customs_with(["TÁU燈"]))
    expect answer_to("roll táu燈").starts_with("民國116年 TÁU燈 已點1盞 尚餘0位 燈金3600元\n")
    expect lamp_lines(reply_after("d", ["open 1", "light 1 TÁU燈"]))
      == ["1. 王阿好", "點燈 光明燈第1號 Táu燈第1號", "燈金 合計4200元 本次應收0元"]

    send_sigterm()
    scenarios.write_file("temple/customs.json", customs_with(["Táu燈", "TÁU燈"]))
    ended = scenarios.run_command(listen.join(" "))
    expect ended.exit_code == 2 and ended.stderr.contains("a lamp's name twice")
  })
}

// ## A lamp that's respelled

// The last build that only overlooked the case of A to Z wrote this, when 王阿好 got TÁU燈第1號.
const capitals_register: [(Str, [u8])] = embed "../test/capitals_register/"

test "a lamp that an earlier build confirmed keeps its place and price, however it's spelled now" {
  name = each("Táu燈", "TÁU燈")
  with_server(() => {
    restart(data: capitals_register, customs: customs_with([name]))
    expect answer_to("roll {name}")
      == "民國116年 {name} 已點1盞 尚餘0位 燈金3600元\n第1號 王阿好 第1戶\n"
    expect lamp_lines(reply_after("a", ["open 1", "light 1 {name}", "yes"]))
      == ["燈金 合計3600元 本次應收0元", "信眾 王阿好", "點燈 TÁU燈第1號"]
  })
}

// That build wrote this too. As TÁU燈, at 3600元, 甲 of household 1 got 第1號, and 乙 and 丙 of
// household 2 got the next two. As Táu燈, at 3000元, 甲 got 第1號 again, and 丁 of household 3 got
// 第2號.
const two_spellings_register: [(Str, [u8])] = embed "../test/two_spellings_register/"

fn with_two_spellings(scenario: fn()) {
  name = each("Táu燈", "TÁU燈")
  with_server(() => {
    restart(data: two_spellings_register, customs: customs_with([name], places: 4))
    scenario()
  })
}

test "a register with both spellings loses no lamp, and sells none of their places again" {
  with_two_spellings(() => {
    expect answer_to("roll táu燈").ends_with("""
      燈 已點5盞 尚餘1位 燈金16800元
      第1號 甲 第1戶
      第1號 甲 第1戶
      第2號 乙 第2戶
      第2號 丁 第3戶
      第3號 丙 第2戶

      """)
    expect lamp_lines(reply_after("a", ["open 1", "light 1 táu燈", "yes"]))
      == ["燈金 合計6600元 本次應收0元", "信眾 甲", "點燈 TÁU燈第1號 Táu燈第1號"]

    // 丁 gives up 第2號, which 乙 still has.
    expect reply_after("a", ["open 3", "unlight 1 TÁU燈", "yes"]).contains("本次應退3000元")
    _ = enter("a", the_lins)
    expect reply_after("a", ["light all táu燈", "yes"]).contains(" 尚餘1位，")
    expect reply_after("a", ["unlight 2 táu燈", "yes"]).contains("燈第4號\n")
  })
}

test "someone who paid under both spellings is refunded for just the lamps that they give up" {
  (is_lit_again, bill, heading) = each(
    (false, "合計0元 本次應退6600元", "已點3盞 尚餘2位 燈金10200元"),
    (true, "合計3600元 本次應退3000元", "已點4盞 尚餘1位 燈金13800元"),
  )
  with_two_spellings(() => {
    _ = say("a", ["open 1", "unlight 1 táu燈"])
    if is_lit_again { _ = say("a", ["light 1 táu燈"]) }
    expect say("a", ["yes"]).contains(bill)
    expect answer_to("roll táu燈").contains(heading)
  })
}

test "next year, a lamp of either spelling is repeated once, and its number has one holder" {
  with_two_spellings(() => {
    set_clock(solar(2028, 1, 9).start_of_day())
    expect reply_after("a", ["open 1", "again", "yes"])
      .contains("燈金 合計3600元 本次應收3600元\n\n")
    expect reply_after("a", ["open 3", "again", "yes"]).contains("燈第2號\n")
    expect reply_after("a", ["open 2", "again"]).contains("燈待配(原第2號已有人)\n")
    expect say("a", ["yes"]).contains("燈 原第2號 改第4號\n\n")
  })
}

test "a lamp of either spelling that the temple drops is still rolled and given up" {
  with_server(() => {
    restart(data: each(capitals_register, two_spellings_register))
    expect answer_to("roll Táu燈").contains("\n第1號 ")
    expect reply_after("a", ["open 1", "unlight 1 Táu燈", "yes"]).contains("合計0元 本次應退")
    expect not answer_to("roll Táu燈").contains("\n第1號 ")
  })
}

// ## The data folder

type Event = visit(Ending) | power_cut | restart(on_other_folder: Bool)
type Events = List<Event> where it.size <= 8

test "the greeting warns just when the next family would be given 第1戶" (events: Events) {
  with_server(() => {
    var folder: Text = "data", in_use = Set<Text>()
    for step, event in events + [Event.visit(:confirmed)] {
      match event {
        :visit(ending) => {
          is_warned = is_greeted_as_empty()
          _ = enter("counter-{step}", alone("陳{step}"))
          if ending is :disk_full { scenarios.set_disk_fault(:full) }
          reply = say("counter-{step}", [if ending is :canceled { "/cancel" } else { "yes" }])
          scenarios.set_disk_fault(:ok)
          if ending is :confirmed {
            expect reply.contains("household 1.") == is_warned
            in_use.add(folder)
          }
        }
        :power_cut => {
          power_loss()
          start([])
        }
        :restart(on_other_folder) => {
          folder = if on_other_folder { "other" } else { "data" }
          start([listen[0], listen[1], "--data", folder])
        }
      }

      expect is_greeted_as_empty() == not in_use.has(folder)
    }
  })
}

test "the daily start refuses a folder that has no register, and opens one that has" {
  with_server(() => {
    _ = register(alone("陳金水"))
    start(["DATA_THERE=1"])
    expect answer_to("find 陳金水").contains("Found 1 household.")

    send_sigterm()
    ended = scenarios.run_command("DATA_THERE=1 {listen.join(" ")} --data other")
    expect ended.exit_code == 2 and ended.stderr.contains("DATA_THERE")
  })
}
