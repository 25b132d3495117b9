// Entering a new household, as far as its slips. ../dialogue.tests has each question in detail.
import server/scenarios { move_clock, power_loss, start, write_bytes }
import ../main { with_server }
import ../samples { customs_file, solar }
import ./families { alone, the_twins }
import ./steps { asked, enter, reply_after, restart, say, set_clock }

with scenarios

test "a household is read back, and registered once it's confirmed" {
  with_server(() => {
    read_back = enter("a", alone("陳金水"))
    expect read_back.contains("年度 民國116年 歲次丁未\n地址 府前路1號\n1. 陳金水\n")
    expect asked(read_back) == "confirm"
    expect say("a", ["ｙｅｓ"]).contains("household 1.")

    power_loss()
    start([])
    _ = enter("b", alone("王阿美"))
    expect say("b", ["yes"]).contains("household 2.")
  })
}

test "a canceled entry isn't registered" {
  with_server(() => {
    _ = enter("a", alone("陳金水"))
    expect asked(say("a", ["/cancel"])) == "counter"
    expect say("a", ["yes"]).starts_with("! not_a_choice")
    _ = enter("a", alone("王阿美"))
    expect say("a", ["yes"]).contains("household 1.")
  })
}

test "/back is refused at the read-back, which still stands" {
  with_server(() => {
    _ = enter("a", the_twins)
    expect say("a", ["/back"]).starts_with("! not_a_choice: ")
    expect reply_after("a", ["year 115", "light all 文昌燈", "light all 光明燈", "yes"])
      .contains("household 1.\n燈金 合計2800元 本次應收2800元\n")
  })
}

// ## Names

test "a name that can't be printed is refused, and asked for again" {
  with_server(() => {
    _ = say("a", ["new", "府前路1號"])
    for name in ["陳\u{1b}[2J", "陳\u{8}林", "陳\r林", "\u{200b}", "陳\u{fffd}", "\u{202e}陳"] {
      expect say("a", [name]).starts_with("! bad_name")
    }

    big5: List<u8> = [0xb3, 0xaf, '\n']
    expect write_bytes("a", big5, 1s).bytes().starts_with("! not_utf8")
    expect say("a", ["陳".repeat(67)]).starts_with("! bad_name")
    expect say("a", ["陳".repeat(5_000)]).starts_with("! line_too_long")
    reply = say("a", [""])
    expect reply.starts_with("! nobody") and asked(reply) == "name"
  })
}

test "a name reaches the slip byte for byte" {
  // A compatibility ideograph, a variation selector, a private-use character, a rare character, a
  // combining mark, full-width letters, an inner space and words of the dialogue.
  name = each(
    "\u{f9f4}美",
    "葛\u{e0100}明",
    "王\u{e000}",
    "陳𪜶",
    "Ta\u{302}n  Bí-lē",
    "Ａｍｙ",
    "王\u{3000}明",
    "yes",
    "? counter",
  )
  with_server(() => {
    expect enter("a", alone(" {name}\u{3000}\r")).contains("\n1. {name}\n")
    expect say("a", ["yes"]).contains("\n信眾 {name}\n")
  })
}

// ## Birth dates

test "today is the day in Tainan" {
  with_server(() => {
    set_clock(solar(2027, 1, 9).start_of_day() + 15h + 59m)
    expect say("a", ["new", "府前路1號", "陳小寶", "solar 2027-1-10"]).contains("! future_date")
    move_clock(2m)
    expect asked(say("a", ["solar 2027-1-10"])) == "hour"
  })
}

test "a date that's worded as lunar is refused as solar, and the same question is asked again" {
  with_server(() => {
    _ = say("a", ["new", "府前路1號", "甲"])
    for date in ["國曆41年臘月初八", "國曆41年正月9日", "solar 41年冬月22日", "國曆41年3月初八"] {
      refusal = say("a", [date])
      expect refusal.starts_with("! lunar_words: ") and asked(refusal) == "birth"
    }

    expect asked(say("a", ["41年臘月初八"])) == "calendar"
    refusal = say("a", ["solar"])
    expect refusal.starts_with("! lunar_words: ") and asked(refusal) == "calendar"
    expect say("a", ["lunar"]).starts_with("國曆1953-01-22 = 農曆民國41年十二月初八\n")
    expect reply_after("a", ["?", "乙", "國曆41年元月廿二日"])
      .starts_with("國曆1952-01-22 = 農曆民國40年十二月廿六\n")
    expect asked(say("a", ["/cancel"])) == "counter"
  })
}

test "the slips follow the boundary in the temple's own file" {
  (boundary, expected) =
    each(("spring", "乙丑 肖牛 44歲 光明燈 安太歲"), ("new_year", "甲子 肖鼠 44歲 光明燈"))
  with_server(() => {
    restart(customs: customs_file.replace("spring", boundary))
    reply = say("a", ["new", "府前路1號", "甲", "solar 1985-2-4", "?", "", "yes"])
    expect reply.contains("信眾 甲\n     農曆民國73年十二月十五 時辰不詳\n     {expected}\n")
  })
}
