// Restarting on another months.txt, with households already saved.
import server/scenarios { power_loss, start }
import ../main { with_server }
import ../samples { months_file, printed_names, table_with_leap_seventh }
import ./families { alone, mrs_wang, the_twins, three_around }
import ./steps { answer_to, asked, enter, register, restart, say }

with scenarios

// What comes before the name of someone whose saved date is asked for again.
const replacing = "can't place the date on record.\n"
  + "請重新輸入，或以 remove 刪除此人。 Give it again, or type remove to leave them out.\n? birth: "

test "after the table is corrected, a saved date keeps the calendar that it was given in" {
  (birth, before, after) = each(
    ("solar 1987-8-1", "閏六月初七 午時 (國曆1987-08-01)", "七月初七 午時 (國曆1987-08-01)"),
    ("lunar 1987-8-7", "八月初七 午時 (國曆1987-09-29)", "八月初七 午時 (國曆1987-09-28)"),
  )
  with_server(() => {
    _ = register(three_around([birth, "午"]))
    expect say("a", ["open 1"]).contains("2. 乙\n   農曆民國76年{before}\n")

    restart(months: table_with_leap_seventh())
    expect say("b", ["open 1"]).contains("2. 乙\n   農曆民國76年{after}\n")
    expect say("b", ["yes"]).contains("信眾 乙\n     農曆民國76年{after.cut(' ').0} 午時\n")
  })
}

test "a corrected 立春 changes a saved person's zodiac year and observances" {
  with_server(() => {
    _ = register(three_around(["solar 1985-2-4", "午"]))
    expect say("a", ["open 1"]).contains("乙丑 肖牛 44歲 光明燈 安太歲\n")

    restart(months: months_file.replace("1985-02-04", "1985-02-05"))
    expect say("b", ["open 1", "yes"]).contains("午時\n     甲子 肖鼠 44歲 光明燈\n信眾 丙")
  })
}

test "a saved date that the corrected table lacks is asked for again, and the answer is saved" {
  with_server(() => {
    _ = register(three_around(["lunar 1987-leap6-7", "午"]))
    restart(months: table_with_leap_seventh())

    question = "{replacing}乙 "
    expect say("a", ["open 1"]).contains(question)
    for (answer, refusal) in [
      ("yes", "bad_date"),
      ("/back", "not_a_choice"),
      ("lunar 1987-leap6-7", "no_such_date"),
    ] {
      expect say("a", [answer]).starts_with("! {refusal}")
    }

    // Going back from a new date doesn't get round the question.
    expect say("a", ["solar 1987-8-2", "/back", "/back"]).contains(question)
    expect say("a", ["lunar 1987-7-7", "ordinary", "午", "yes"]).contains("""
      第1戶 第1張 共1張
      地址 府前路1號

      信眾 甲
           農曆民國41年二月十三 辰時
           壬辰 肖龍 76歲 光明燈
      信眾 乙
           農曆民國76年七月初七 午時
           丁卯 肖兔 41歲 光明燈 制白虎
      信眾 丙
           農曆民國44年七月十五 時辰不詳
           乙未 肖羊 73歲 光明燈 安太歲

      """)

    power_loss()
    start([])
    expect say("b", ["open 1"]).contains("2. 乙\n   農曆民國76年七月初七 午時 (國曆1987-08-01)\n")
  })
}

test "each date that a shorter table lacks is asked for, and canceling leaves the record alone" {
  with_server(() => {
    _ = register(three_around(["solar 1987-8-1", "午"]))
    before = say("a", ["open 1"])

    restart(months: months_file[months_file.find_bytes("1960-01-28") else panic("no 1960")..])
    expect say("b", ["find 丙"]).contains("Found 1 household.")
    expect say("b", ["open 1"]).contains("? birth: 甲 ")
    expect say("b", ["solar 1962-3-8", "辰"]).contains("{replacing}丙 ")
    expect asked(say("b", ["/cancel"])) == "counter"

    restart(months: months_file)
    expect say("c", ["open 1"]) == before
  })
}

test "a month that only comes twice in the corrected table is asked about, and not guessed" {
  with_server(() => {
    _ = register(three_around(["lunar 1987-7-7", "午"]))
    restart(months: table_with_leap_seventh())

    expect say("a", ["open 1"]).contains("? birth: 乙 ")
    expect asked(say("a", ["lunar 1987-7-7"])) == "leap"
    expect say("a", ["leap", "午", "yes"]).contains("信眾 乙\n     農曆民國76年閏七月初七 午時\n")
    expect asked(say("a", ["open 1"])) == "confirm"
  })
}

test "a date and an hour that are asked for again are shown as they were confirmed" {
  with_server(() => {
    _ = register(three_around(["lunar 1987-7-7", "午"]))
    restart(months: table_with_leap_seventh())
    _ = say("a", [])  // the greeting
    reply = say("a", ["open 1"])
    expect reply.starts_with("第1戶 已登記民國116年\n原有資料")
    expect reply.contains("農曆民國76年七月初七 午時")
  })
}

test "a month that the family chose isn't asked about again" {
  with_server(() => {
    _ = register(three_around(["lunar 1987-6-7", "ordinary", "午"]))
    restart(months: each(table_with_leap_seventh(), copy months_file))
    expect say("a", ["open 1"]).contains("2. 乙\n   農曆民國76年六月初七 午時 (國曆1987-07-02)\n")
  })
}

test "a thirtieth that was taken without asking follows the corrected table" {
  (lengths, expected) = each(("30 +29 29 30", "年六月三十 午時"), ("30 +30 29 29", "? birth: 乙 "))
  first_months = "2017-02-03  29 30 29 30 29"
  with_server(() => {
    _ = register(three_around(["lunar 2017-6-30", "午"]))
    expect say("a", ["open 1"]).contains("年閏六月三十 午時")

    restart(months: months_file.replace("{first_months} 29 +30 29 30", "{first_months} {lengths}"))
    expect say("b", ["open 1"]).contains(expected)
  })
}

test "a family that can't replace someone's date can leave them out, and still get its slips" {
  with_server(() => {
    _ = register(three_around(["lunar 1987-7-7", "午"]))
    restart(months: table_with_leap_seventh())

    expect asked(say("a", ["open 1", "lunar 1987-7-7"])) == "leap"
    expect asked(say("a", ["/back", "/back", "remove"])) == "confirm"
    expect printed_names(say("a", ["yes"])) == ["甲", "丙"]
  })
}

test "a birth whose 立春 isn't in the table is refused at once, and the entry goes on" {
  with_server(() => {
    restart(months: months_file[..months_file.find_bytes("2027-02-06") else panic("no 2027")])
    _ = enter("a", alone("陳金水"))
    expect say("a", ["add", "陳小寶", "solar 2027-1-5"]).contains("! outside_table")
    expect say("a", ["/back", "", "yes"]).contains("信眾 陳金水\n")
  })
}

test "a table that has ended refuses what needs today's date, and still finds and rolls" {
  with_server(() => {
    _ = register(the_twins, ["year 115", "light all 文昌燈", "light all 光明燈"])
    _ = register(mrs_wang, ["light 1 光明燈", "light 1 文昌燈"])
    restart(months: months_file[..months_file.find_bytes("2026-02-17") else panic("no 2026")])

    for command in ["new", "open 1", "roll 光明燈"] {
      expect answer_to(command).starts_with("! table_ended: ")
    }

    expect answer_to("find 王阿好").contains("\n第2戶 王阿好 ")
    expect answer_to("roll 光明燈 115")
      .starts_with("民國115年 光明燈 已點2盞 尚餘2998位 燈金1200元\n")
  })
}
