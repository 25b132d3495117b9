// Registers that earlier builds wrote, which are kept in test/.
import server/scenarios { power_loss, start }
import ../main { with_server }
import ../samples { customs_with, solar }
import ./families { mr_chen, the_lins }
import ./steps { answer_to, enter, lamp_lines, reply_after, restart, say, set_clock }
import ./years { found_line, register_for, slip_for, years_line }

with scenarios

// ## Older records

// The build that kept one year wrote this, when `mr_chen` was confirmed for 116.
const one_year_register: [(Str, [u8])] = embed "../../test/one_year_register/"

test "a register that kept just one year for each household opens with that year" {
  with_server(() => {
    restart(data: one_year_register)
    expect found_line() == "第1戶 陳金水 共1人 {mr_chen.home} 上次登記民國116年"
    expect years_line() == "第1戶 已登記民國116年"
    expect say("a", ["open 1", "year 115", "yes"]).contains(slip_for(115))

    power_loss()
    start([])
    scenarios.close("reader")
    expect found_line() == "第1戶 陳金水 共1人 {mr_chen.home} 上次登記民國116年"
    expect years_line() == "第1戶 已登記民國115、116年"
    register_for(116)  // Retyping it still finds its number.
  })
}

// The last build without lamps wrote this, when he and his wife were confirmed for 115 and 116, and
// their slips were as below.
const lampless_register: [(Str, [u8])] = embed "../../test/lampless_register/"

const lampless_slip = """
  已登記 Registered as household 1.

  ================================================
  臺南示範宮 點燈祈福疏
  民國116年 歲次丁未 第1戶 第1張 共1張
  地址 臺南市中西區府前路一段1號

  信眾 陳金水
       農曆民國41年閏五月十三 時辰不詳
       壬辰 肖龍 76歲 光明燈
  信眾 陳林美玉
       農曆民國44年正月初九 辰時
       甲午 肖馬 73歲 光明燈

  伏願　闔家平安　元辰光彩
  ================================================
  ? counter
  """

test "a register from before there were lamps opens with all its years, and the same slips" {
  with_server(() => {
    restart(data: lampless_register)
    expect years_line() == "第1戶 已登記民國115、116年"
    _ = say("a", ["open 1"])
    expect say("a", ["yes"]).starts_with(lampless_slip)
  })
}

// ## Lamps that were saved with capitals

// The last build that only overlooked the case of A to Z wrote this, when 王阿好 got TÁU燈第1號.
const capitals_register: [(Str, [u8])] = embed "../../test/capitals_register/"

test "a lamp that an earlier build confirmed keeps its place and price, however it's spelled now" {
  name = each("Táu燈", "TÁU燈")
  with_server(() => {
    restart(data: capitals_register, customs: customs_with([name]))
    expect answer_to("roll {name}")
      == "民國116年 {name} 已點1盞 尚餘0位 燈金3600元\n第1號 王阿好 第1戶\n"
    expect lamp_lines(reply_after("a", ["open 1", "light 1 {name}", "yes"]))
      == ["燈金 合計3600元 本次應收0元", "信眾 王阿好", "點燈 TÁU燈第1號"]
  })
}

// That build wrote this too. As TÁU燈, at 3600元, 甲 of household 1 got 第1號, and 乙 and 丙 of
// household 2 got the next two. As Táu燈, at 3000元, 甲 got 第1號 again, and 丁 of household 3 got
// 第2號.
const two_spellings_register: [(Str, [u8])] = embed "../../test/two_spellings_register/"

fn with_two_spellings(scenario: fn()) {
  name = each("Táu燈", "TÁU燈")
  with_server(() => {
    restart(data: two_spellings_register, customs: customs_with([name], places: 4))
    scenario()
  })
}

test "a register with both spellings loses no lamp, and sells none of their places again" {
  with_two_spellings(() => {
    expect answer_to("roll táu燈").ends_with("""
      燈 已點5盞 尚餘1位 燈金16800元
      第1號 甲 第1戶
      第1號 甲 第1戶
      第2號 乙 第2戶
      第2號 丁 第3戶
      第3號 丙 第2戶

      """)
    expect lamp_lines(reply_after("a", ["open 1", "light 1 táu燈", "yes"]))
      == ["燈金 合計6600元 本次應收0元", "信眾 甲", "點燈 TÁU燈第1號 Táu燈第1號"]

    // 丁 gives up 第2號, which 乙 still has.
    expect reply_after("a", ["open 3", "unlight 1 TÁU燈", "yes"]).contains("本次應退3000元")
    _ = enter("a", the_lins)
    expect reply_after("a", ["light all táu燈", "yes"]).contains(" 尚餘1位，")
    expect reply_after("a", ["unlight 2 táu燈", "yes"]).contains("燈第4號\n")
  })
}

test "someone who paid under both spellings is refunded for just the lamps that they give up" {
  (is_lit_again, bill, heading) = each(
    (false, "合計0元 本次應退6600元", "已點3盞 尚餘2位 燈金10200元"),
    (true, "合計3600元 本次應退3000元", "已點4盞 尚餘1位 燈金13800元"),
  )
  with_two_spellings(() => {
    _ = say("a", ["open 1", "unlight 1 táu燈"])
    if is_lit_again { _ = say("a", ["light 1 táu燈"]) }
    expect say("a", ["yes"]).contains(bill)
    expect answer_to("roll táu燈").contains(heading)
  })
}

test "next year, a lamp of either spelling is repeated once, and its number has one holder" {
  with_two_spellings(() => {
    set_clock(solar(2028, 1, 9).start_of_day())
    expect reply_after("a", ["open 1", "again", "yes"])
      .contains("燈金 合計3600元 本次應收3600元\n\n")
    expect reply_after("a", ["open 3", "again", "yes"]).contains("燈第2號\n")
    expect reply_after("a", ["open 2", "again"]).contains("燈待配(原第2號已有人)\n")
    expect say("a", ["yes"]).contains("燈 原第2號 改第4號\n\n")
  })
}

test "a lamp of either spelling that the temple drops is still rolled and given up" {
  with_server(() => {
    restart(data: each(capitals_register, two_spellings_register))
    expect answer_to("roll Táu燈").contains("\n第1號 ")
    expect reply_after("a", ["open 1", "unlight 1 Táu燈", "yes"]).contains("合計0元 本次應退")
    expect not answer_to("roll Táu燈").contains("\n第1號 ")
  })
}
