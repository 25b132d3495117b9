// Finding and opening a household that comes back.
import server/scenarios { power_loss, start }
import ../main { with_server }
import ../samples { solar }
import ./families { alone, Family, mrs_wang, the_twins }
import ./steps { answer_to, asked, enter, register, say, set_clock }

with scenarios

test "a family that comes back next year keeps its names, order and unknown hours" {
  with_server(() => {
    _ = enter("a", alone("陳金水"))
    _ = say("a", ["add", "林秀英", "lunar 44-3-1", "leap", "?", "", "order 2 1", "yes"])

    power_loss()
    start([])
    set_clock(solar(2028, 1, 9).start_of_day())
    expect asked(say("b", ["open 1"])) == "confirm"
    expect say("b", ["yes"]).contains("""
      民國117年 歲次戊申 第1戶 第1張 共1張
      地址 府前路1號

      信眾 林秀英
           農曆民國44年閏三月初一 時辰不詳
           乙未 肖羊 74歲 光明燈
      信眾 陳金水
           農曆民國41年二月十三 辰時
           壬辰 肖龍 77歲 光明燈 制白虎
      """)
    expect say("b", [each("open 2", "open 0", "open x")]).starts_with("! no_such_household")
  })
}

test "a household is found by any member's present name" {
  with_server(() => {
    _ = register(alone("陳金水"))
    _ = register(alone("王阿美"))
    _ = say("a", ["open 2", "add", "陳金水", "solar 1980-1-1", "?", "", "yes"])
    expect say("a", ["find 陳金水"]).starts_with("""
      找到2戶 Found 2 households.
      第1戶 陳金水 共1人 府前路1號 上次登記民國116年
      第2戶 王阿美 共2人 府前路1號 上次登記民國116年
      """)

    _ = say("a", ["open 1", "name 1", "陳金木", "yes"])
    expect say("a", ["find 陳金水"]).contains("Found 1 household.\n第2戶")
    expect say("a", ["find 陳"]).contains("Found 0 households.")
  })
}

test "find tells 峯 from 峰, and gives a household's first name, size, address and last year" {
  with_server(() => {
    _ = register(the_twins, ["year 115", "light all 文昌燈", "light all 光明燈"])
    expect answer_to("find 林文峯")
      == "找到1戶 Found 1 household.\n第1戶 林文峯 共2人 臺南市南區金華路1號 上次登記民國115年\n"
    expect answer_to("find 林文峰") == "找到0戶 Found 0 households.\n"
  })
}

test "find lists the first hundred households, and says that there are more" {
  with_server(() => {
    for family in [the_twins, mrs_wang] { _ = register(family) }
    for number in 3..=103 {
      _ = register(Family { home: "民生路{number}號", people: [["陳怡君", "國曆1990-01-01", "?"]] })
    }

    listed =
      List.filled_by(100, i => "第{i + 3}戶 陳怡君 共1人 民生路{i + 3}號 上次登記民國116年\n")
    expect answer_to("find 陳怡君")
      == "找到101戶 Found 101 households.\n"
        + listed.join("")
        + "未全部列出，請改查其他家人。 Not all are listed. Try another relative's name.\n"
  })
}
