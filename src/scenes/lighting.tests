// Lighting lamps and giving them up: their places, their bills and their rolls.
import tasks
import server/scenarios { power_loss, start }
import ../main { with_server }
import ../samples { customs_file }
import ./families { alone, Family, mr_chen, the_chens, the_lins, the_twins }
import ./steps { answer_to, enter, lamp_lines, register, reply_after, restart, say }

with scenarios

test "the reply to yes repeats the bill, and the slip has the places that were taken" {
  with_server(() => {
    _ = enter("a", mr_chen)
    expect say("a", ["light 1 斗燈", "light 1 光明燈"])
      .contains("\n燈金 合計4200元 本次應收4200元\n")
    expect say("a", ["yes"]).starts_with("""
      已登記 Registered as household 1.
      燈金 合計4200元 本次應收4200元

      ================================================
      臺南示範宮 點燈祈福疏
      民國116年 歲次丁未 第1戶 第1張 共1張
      地址 臺南市中西區府前路一段1號

      信眾 陳金水
           農曆民國41年閏五月十三 時辰不詳
           壬辰 肖龍 76歲 光明燈
           點燈 光明燈第1號 斗燈第1號

      伏願　闔家平安　元辰光彩
      """)
  })
}

test "a roll is for the usual year unless another is given, however it's written" {
  with_server(() => {
    _ = enter("a", mr_chen)
    _ = say("a", ["year 115", "light 1 斗燈", "yes"])
    expect answer_to("roll 斗燈") == "民國116年 斗燈 已點0盞 尚餘2位 燈金0元\n"
    expect answer_to(each("roll 斗燈 115", "ＲＯＬＬ　斗燈　２０２６"))
      == "民國115年 斗燈 已點1盞 尚餘1位 燈金3600元\n第1號 陳金水 第1戶\n"
    expect answer_to("roll 斗燈 去年").starts_with("! bad_year")
    expect answer_to("roll").starts_with("! not_a_choice")
    expect say("a", [""]).contains("roll LAMP")
  })
}

test "a roll can be for any year, so its bad_year isn't worded as the read-back's is" {
  with_server(() => {
    _ = register(the_twins, ["year 115", "light all 文昌燈", "light all 光明燈"])
    expect answer_to("roll 光明燈 1900") == "西元1900年 光明燈 已點0盞 尚餘3000位 燈金0元\n"
    expect answer_to("roll 光明燈 民國115年")
      == "! bad_year: 請輸入年份，如 115。 Give a year, such as 115.\n"
    expect reply_after("a", ["open 1", "year 117"]).starts_with(
      "! bad_year: 只能登記今年或明年。 Slips are for this lunar year or the next.\n? "
    )
  })
}

// ## Two families' lamps, over many visits
//
// Each visit goes on from the one before it, in the test at the end of this section.

fn light_a_new_household() {
  _ = enter("a", the_chens)
  expect lamp_lines(reply_after("a", ["light 2 斗燈", "light all 光明燈", "light 1 光明燈"])) == [
    "1. 陳金水",
    "點燈 光明燈待配",
    "2. 陳林美玉",
    "點燈 光明燈待配 斗燈待配",
    "3. 陳志明",
    "點燈 光明燈待配",
    "燈金 合計5400元 本次應收5400元",
  ]
  expect lamp_lines(say("a", ["yes"])) == [
    "燈金 合計5400元 本次應收5400元",
    "信眾 陳金水",
    "點燈 光明燈第1號",
    "信眾 陳林美玉",
    "點燈 光明燈第2號 斗燈第1號",
    "信眾 陳志明",
    "點燈 光明燈第3號",
  ]
  expect answer_to("roll 光明燈") == """
    民國116年 光明燈 已點3盞 尚餘2997位 燈金1800元
    第1號 陳金水 第1戶
    第2號 陳林美玉 第1戶
    第3號 陳志明 第1戶

    """
}

fn reorder_and_rename() {
  expected: List<Text> = [
    "1. 陳誌明",
    "點燈 光明燈第3號",
    "2. 陳林美玉",
    "點燈 光明燈第2號 斗燈第1號",
    "3. 陳金水",
    "點燈 光明燈第1號",
    "燈金 合計5400元 本次應收0元",
  ]
  expect lamp_lines(reply_after("a", [
    "open 1", "order 3 2 1", "name 1", "陳誌明", "unlight 2 光明燈", "light 2 光明燈",
  ])) == expected
  expect say("a", ["yes"]).contains("Registered")

  restart()
  scenarios.close("a")
  expect lamp_lines(answer_to("open 1")) == expected
  expect answer_to("roll 光明燈").ends_with("\n第3號 陳誌明 第1戶\n")
}

fn reuse_a_freed_place() {
  expect reply_after("a", ["open 1", "unlight 2 光明燈"])
    .contains("\n燈金 合計4800元 本次應退600元\n")
  expect say("a", ["yes"]).contains("\n燈金 合計4800元 本次應退600元\n")

  _ = enter("a", the_lins)
  reply = reply_after("a", ["light all 光明燈", "yes"])
  expect reply.contains("household 2.")
  expect lamp_lines(reply)[1..]
    == ["信眾 林淑芬", "點燈 光明燈第2號", "信眾 林大川", "點燈 光明燈第4號"]
}

fn run_out_of_places() {
  refusal =
    reply_after("a", ["open 2", "address", "臺南市安平區安北路3號", "light all 斗燈", "yes"])
  expect refusal.starts_with(
    "! lamps_full: 斗燈 尚餘1位，請更正。 斗燈 has 1 place free.\n? confirm"
  )
  expect answer_to("find 林淑芬").contains("臺南市安平區安北路2號")
  expect answer_to("roll 斗燈").starts_with("民國116年 斗燈 已點1盞 尚餘1位 燈金3600元\n")
  expect lamp_lines(reply_after("a", ["unlight 2 斗燈", "yes"]))[..3]
    == ["燈金 合計4800元 本次應收3600元", "信眾 林淑芬", "點燈 光明燈第2號 斗燈第2號"]
}

fn change_years_and_remove() {
  for_115 = reply_after("a", ["open 1", "light 1 文昌燈", "year 115"])
  expect not for_115.contains("點燈") and not for_115.contains("燈金")
  expect not lamp_lines(say("a", ["year 116"])).any(line => line.contains("文昌燈"))
  expect lamp_lines(reply_after("a", ["year 115", "light 3 光明燈", "yes"]))[3..]
    == ["信眾 陳金水", "點燈 光明燈第1號"]

  expect reply_after("a", ["open 1", "remove 3"]).contains("\n燈金 合計4200元 本次應退600元\n")
  expect say("a", ["yes"]).contains("Registered")
  expect answer_to("roll 光明燈").lines()[1..]
    == ["第2號 林淑芬 第2戶", "第3號 陳誌明 第1戶", "第4號 林大川 第2戶"]
  expect answer_to("roll 光明燈 115").ends_with("\n第1號 陳金水 第1戶\n")
}

fn collide_at_three_counters() {
  for counter in ["a", "b", "c"] { _ = say(counter, ["open 2"]) }
  expect reply_after("a", ["light 1 文昌燈", "yes"]).contains(" 文昌燈第1號 ")
  expect reply_after("b", ["light 1 文昌燈", "yes"]).starts_with("! changed_elsewhere")
  expect lamp_lines(reply_after("c", ["year 115", "order 2 1", "yes"]))
    == ["信眾 林大川", "信眾 林淑芬"]
  expect lamp_lines(answer_to("open 2"))[2..4]
    == ["2. 林淑芬", "點燈 光明燈第2號 文昌燈第1號 斗燈第2號"]

  _ = enter("c", Family { home: "臺南市安平區安北路3號", people: the_lins.people.reversed() })
  refusal = say("c", ["yes"])
  expect refusal.starts_with("! has_lamps: 第2戶") and refusal.contains("open 2.\n? confirm")
}

fn change_the_price_and_places() {
  restart(
    customs: customs_file.replace(`"price": 600, "places": 3000`, `"price": 700, "places": 3`)
  )
  listed = answer_to("roll 光明燈")
  expect listed.starts_with("民國116年 光明燈 已點3盞 尚餘1位 燈金1800元\n")
  expect listed.ends_with("\n第4號 林大川 第2戶\n")
  expect reply_after("d", ["open 1", "light 2 光明燈"])
    .contains("\n燈金 合計4900元 本次應收700元\n")
  expect lamp_lines(say("d", ["yes"]))[3..] == ["信眾 陳林美玉", "點燈 光明燈第1號 斗燈第1號"]
}

fn name_what_is_not_there() {
  expect reply_after("d", ["open 1", "light 1 平安燈"]).starts_with("! no_such_lamp")
  expect say("d", ["light 9 光明燈"]).starts_with("! bad_number")
  expect answer_to("roll 平安燈").starts_with("! no_such_lamp")
  expect answer_to("roll 文昌燈 114") == "民國114年 文昌燈 已點0盞 尚餘500位 燈金0元\n"
}

test "two families' lamps are lit, corrected, given up and rolled" {
  with_server(() => {
    light_a_new_household()
    reorder_and_rename()
    reuse_a_freed_place()
    run_out_of_places()
    change_years_and_remove()
    collide_at_three_counters()
    change_the_price_and_places()
    name_what_is_not_there()

    // The lamp of someone who was removed isn't shown, and so a yes doesn't give it up.
    expect lamp_lines(reply_after("d", ["year 115", "yes"]))
      == ["燈金 合計0元 本次應收0元", "信眾 陳誌明", "信眾 陳林美玉"]
    expect answer_to("roll 光明燈 115").ends_with("\n第1號 陳金水 第1戶\n")
  })
}

// ## At once, and through failures

test "when three families want the last two places at once, two get one each" {
  with_server(() => {
    for i in 0..3 {
      _ = enter("counter-{i}", alone("陳{i}"))
      _ = say("counter-{i}", ["light 1 斗燈"])
    }

    replies = simulate(only: [], () => tasks.map_index(3, i => say("counter-{i}", ["yes"])))
    expect replies.count(it => it.starts_with("! lamps_full: 斗燈 尚餘0位")) == 1
    for place in 1..=2 {
      winner =
        replies.find_where(it => it.contains("點燈 斗燈第{place}號\n")) else panic("nobody has it")
      expect answer_to("roll 斗燈").contains("\n第{place}號 陳{winner} ")
    }

    expect answer_to("open 3").starts_with("! no_such_household")
  })
}

test "when two counters light or give up the same lamp at once, the money changes hands once" {
  (choice, bill, count) =
    each(("light 1 光明燈", "應收600元", 1), ("unlight 1 斗燈", "應退3600元", 0))
  with_server(() => {
    _ = enter("first", alone("陳金水"))
    _ = say("first", ["light 1 斗燈", "yes"])
    for counter in ["a", "b"] { _ = say(counter, ["open 1", choice]) }
    replies = simulate(only: [], () => tasks.map(["a", "b"], counter => say(counter, ["yes"])))

    expect replies.count(it => it.contains(bill)) == 1
    expect replies.count(it => it.starts_with("! changed_elsewhere")) == 1
    expect answer_to("roll {choice.cut_last(' ').1 else panic("no lamp")}")
      .contains("已點{count}盞")
  })
}

const one_lit = "民國116年 光明燈 已點1盞 尚餘2999位 燈金600元\n第1號 陳金水 第1戶\n"

// Reads back one person with a new 光明燈, in a new household or in household 1.
fn choose_one_lamp(counter: Str, is_new: Bool) {
  _ = if is_new { enter(counter, alone("陳金水")) } else { say(counter, ["open 1"]) }
  _ = say(counter, ["light 1 光明燈"])
}

test "confirming again after a save that failed takes one place, and charges for it" {
  is_new = each(true, false)
  (fault, refusal) =
    each((scenarios.DiskFault.error, "! maybe_saved"), (scenarios.DiskFault.full, "! not_saved"))
  with_server(() => {
    if not is_new { _ = register(alone("陳金水")) }
    choose_one_lamp("a", is_new)
    scenarios.set_disk_fault(fault)
    expect say("a", ["yes"]).starts_with(refusal)

    scenarios.set_disk_fault(:ok)
    expect lamp_lines(say("a", ["yes"]))
      == ["燈金 合計600元 本次應收600元", "信眾 陳金水", "點燈 光明燈第1號"]
    power_loss()
    start([])
    expect answer_to("roll 光明燈") == one_lit
  })
}

test "whatever fails, trying again takes no second place, and nobody is charged twice" {
  is_new = each(true, false)
  with_server(() => {
    if not is_new { _ = register(alone("陳金水")) }
    choose_one_lamp("a", is_new)
    replies = simulate(() => say("a", ["yes"]) + say("a", ["yes"]))

    power_loss()
    start([])
    if replies.contains("信眾") { expect answer_to("roll 光明燈") == one_lit }
    choose_one_lamp("b", is_new)
    expect (replies + say("b", ["yes"])).count("本次應收600元") <= 1
    expect answer_to("roll 光明燈") == one_lit
  })
}
