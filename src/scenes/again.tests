// `again`, which asks for last year's lamps and their old numbers.
import tasks
import server/scenarios { power_loss, start }
import ../main { with_server }
import ../samples { customs_file }
import ./families { alone, mrs_wang, the_chens, the_lins, the_twins }
import ./steps { answer_to, asked, enter, lamp_lines, register, reply_after, restart, say }

with scenarios

// They get 光明燈's first six places for 115.
fn register_three_families() {
  _ = register(the_lins, ["year 115", "light all 光明燈"])
  _ = register(the_chens, ["year 115", "light all 光明燈", "light 2 斗燈"])
  _ = register(mrs_wang, ["year 115", "light all 光明燈", "light 1 文昌燈"])
}

const roll_for_115 = """
  民國115年 光明燈 已點6盞 尚餘2994位 燈金3600元
  第1號 林淑芬 第1戶
  第2號 林大川 第1戶
  第3號 陳金水 第2戶
  第4號 陳林美玉 第2戶
  第5號 陳志明 第2戶
  第6號 王阿好 第3戶

  """

// ## Three families come back
//
// Each visit goes on from the one before it, in the test at the end of this section.

fn ask_for_the_same_numbers() {
  read_back = reply_after("a", ["open 2", "again"])
  expect lamp_lines(read_back) == [
    "1. 陳金水",
    "點燈 光明燈續第3號",
    "2. 陳林美玉",
    "點燈 光明燈續第4號 斗燈續第1號",
    "3. 陳志明",
    "點燈 光明燈續第5號",
    "燈金 合計5400元 本次應收5400元",
  ]
  expect answer_to("roll 光明燈") == "民國116年 光明燈 已點0盞 尚餘3000位 燈金0元\n"
  for answer in ["again", "light 1 光明燈"] { expect say("a", [answer]) == read_back }
}

fn get_the_same_numbers() {
  expect lamp_lines(say("a", ["yes"])) == [
    "燈金 合計5400元 本次應收5400元",
    "信眾 陳金水",
    "點燈 光明燈第3號",
    "信眾 陳林美玉",
    "點燈 光明燈第4號 斗燈第1號",
    "信眾 陳志明",
    "點燈 光明燈第5號",
  ]
  expect answer_to("roll 光明燈") == """
    民國116年 光明燈 已點3盞 尚餘2997位 燈金1800元
    第3號 陳金水 第2戶
    第4號 陳林美玉 第2戶
    第5號 陳志明 第2戶

    """
  expect answer_to("roll 光明燈 115") == roll_for_115
}

fn repeat_what_is_confirmed_or_was_never_lit() {
  restart(customs: customs_file.replace(`"price": 600`, `"price": 700`))
  lines = lamp_lines(reply_after("b", ["open 2", "unlight 1 光明燈", "照去年"]))
  expect lines[..2] == ["1. 陳金水", "點燈 光明燈第3號"]
  expect lines.last() == "燈金 合計5400元 本次應收0元"

  refusal = reply_after("b", ["year 115", "again"])
  expect refusal.starts_with("! nothing_to_repeat: ") and asked(refusal) == "confirm"
  _ = say("b", ["/cancel"])
  _ = enter("b", alone("李小美"))
  expect say("b", ["again"]) == refusal
  _ = say("b", ["/cancel"])
}

fn repeat_after_corrections() {
  _ = reply_after("b", ["open 1", "order 2 1", "name 1", "林大全"])
  _ = reply_after("b", ["add", "林小安", "國曆2015-09-09", "?", ""])
  expect lamp_lines(reply_after("b", ["light 3 文昌燈", "again"])) == [
    "1. 林大全",
    "點燈 光明燈續第2號",
    "2. 林淑芬",
    "點燈 光明燈續第1號",
    "3. 林小安",
    "點燈 文昌燈待配",
    "燈金 合計2200元 本次應收2200元",
  ]
  expect lamp_lines(reply_after("b", ["year 115", "year 116"]))
    == ["1. 林大全", "2. 林淑芬", "3. 林小安"]
  _ = say("b", ["/cancel"])
}

fn mix_again_with_light_and_unlight() {
  expect lamp_lines(reply_after("b", ["open 1", "light 1 光明燈"]))[..3]
    == ["1. 林淑芬", "點燈 光明燈待配", "2. 林大川"]
  expect lamp_lines(say("b", ["again"]))[..2] == ["1. 林淑芬", "點燈 光明燈續第1號"]
  expect lamp_lines(reply_after("b", ["unlight 2 光明燈", "light 2 光明燈"]))[2..4]
    == ["2. 林大川", "點燈 光明燈待配"]
  expect lamp_lines(reply_after("b", ["unlight 2 光明燈", "yes"]))
    == ["燈金 合計700元 本次應收700元", "信眾 林淑芬", "點燈 光明燈第1號", "信眾 林大川"]
}

fn repeat_on_a_smaller_wall() {
  restart(
    customs: customs_file
      .replace(`"price": 600, "places": 3000`, `"price": 700, "places": 5`)
      .replace(`{ "name": "文昌燈", "price": 800, "places": 500 },`, "")
  )
  expect lamp_lines(reply_after("c", ["open 3", "again"]))
    == ["1. 王阿好", "點燈 光明燈待配", "燈金 合計700元 本次應收700元"]
  expect lamp_lines(say("c", ["yes"]))[1..] == ["信眾 王阿好", "點燈 光明燈第2號"]
  expect answer_to("roll 光明燈").starts_with("民國116年 光明燈 已點5盞 尚餘0位 燈金3200元\n")
  expect answer_to("roll 光明燈 115").ends_with("\n第6號 王阿好 第3戶\n")
}

test "three families ask for the same lamps as last year" {
  with_server(() => {
    register_three_families()
    ask_for_the_same_numbers()
    get_the_same_numbers()
    repeat_what_is_confirmed_or_was_never_lit()
    repeat_after_corrections()
    mix_again_with_light_and_unlight()
    repeat_on_a_smaller_wall()
  })
}

// ## An old number that someone else has

test "a family is told of an old number that went before its read-back, and of one that went after" {
  with_server(() => {
    _ = register(the_lins, ["year 115", "light all 光明燈"])
    newcomer = register(mrs_wang, ["light 1 光明燈"])
    expect newcomer.contains("household 2.") and newcomer.contains("點燈 光明燈第1號\n")
    expect lamp_lines(reply_after("a", ["open 1", "again"]))[..4]
      == ["1. 林淑芬", "點燈 光明燈待配(原第1號已有人)", "2. 林大川", "點燈 光明燈續第2號"]

    latecomer = register(alone("陳志明"), ["light 1 光明燈"])
    expect latecomer.contains("household 3.") and latecomer.contains("點燈 光明燈第2號\n")
    reply = say("a", ["yes"])
    expect reply.starts_with("""
      已登記 Registered as household 1.
      燈金 合計1200元 本次應收1200元
      改號 林淑芬 光明燈 原第1號 改第3號
      改號 林大川 光明燈 原第2號 改第4號

      ====
      """)

    slip: List<Text> = ["信眾 林淑芬", "點燈 光明燈第3號", "信眾 林大川", "點燈 光明燈第4號"]
    expect lamp_lines(reply)[3..] == slip
    repeated = reply_after("a", ["open 1", "again", "yes"])
    expect lamp_lines(repeated) == ["燈金 合計1200元 本次應收0元"] + slip
    expect not repeated.contains("改號")
  })
}

test "one person's changed numbers are in the temple's order, and follow them through a reordering" {
  with_server(() => {
    _ = register(the_twins, ["year 115", "light all 文昌燈", "light all 光明燈"])
    _ = register(mrs_wang, ["light 1 光明燈", "light 1 文昌燈"])
    expect lamp_lines(reply_after("a", ["open 1", "again", "order 2 1", "unlight 1 文昌燈"])) == [
      "1. 林秀月",
      "點燈 光明燈續第2號",
      "2. 林文峯",
      "點燈 光明燈待配(原第1號已有人) 文昌燈待配(原第1號已有人)",
      "燈金 合計2000元 本次應收2000元",
    ]
    expect lamp_lines(say("a", ["yes"])) == [
      "燈金 合計2000元 本次應收2000元",
      "改號 林文峯 光明燈 原第1號 改第3號",
      "改號 林文峯 文昌燈 原第1號 改第2號",
      "信眾 林秀月",
      "點燈 光明燈第2號",
      "信眾 林文峯",
      "點燈 光明燈第3號 文昌燈第2號",
    ]
  })
}

test "a relative's hold on an old number is read back, until the same read-back gives it up" {
  with_server(() => {
    expect register(the_chens.first(2), ["year 115", "light 1 文昌燈"]).contains("household 1.")
    expect reply_after("a", ["open 1", "light 2 文昌燈", "yes"]).contains("點燈 文昌燈第1號\n")
    expect lamp_lines(reply_after("a", ["open 1", "again"]))[..2]
      == ["1. 陳金水", "點燈 文昌燈待配(原第1號已有人)"]
    expect lamp_lines(say("a", ["unlight 2 文昌燈"]))
      == ["1. 陳金水", "點燈 文昌燈續第1號", "2. 陳林美玉", "燈金 合計800元 本次應收0元"]

    reply = say("a", ["yes"])
    expect lamp_lines(reply)[1..] == ["信眾 陳金水", "點燈 文昌燈第1號", "信眾 陳林美玉"]
    expect not reply.contains("改號")
  })
}

test "a number that another family has taken stays theirs, and the lamp gets the lowest free one" {
  is_taken_before_again = each(true, false)
  with_server(() => {
    register_three_families()
    if not is_taken_before_again { _ = reply_after("a", ["open 1", "again"]) }
    _ = reply_after("b", ["open 3", "light 1 光明燈", "yes"])
    if is_taken_before_again { _ = reply_after("a", ["open 1", "again"]) }

    expect lamp_lines(say("a", ["yes"])) == [
      "燈金 合計1200元 本次應收1200元",
      "改號 林淑芬 光明燈 原第1號 改第3號",
      "信眾 林淑芬",
      "點燈 光明燈第3號",
      "信眾 林大川",
      "點燈 光明燈第2號",
    ]
    expect answer_to("roll 光明燈").lines()[1..]
      == ["第1號 王阿好 第3戶", "第2號 林大川 第1戶", "第3號 林淑芬 第1戶"]
    expect answer_to("roll 光明燈 115") == roll_for_115
  })
}

test "a number that was read back as taken is still given, if it's free by the yes" {
  with_server(() => {
    register_three_families()
    _ = reply_after("b", ["open 3", "light 1 斗燈", "yes"])
    expect reply_after("a", ["open 2", "again"]).contains(" 斗燈待配(原第1號已有人)\n")
    _ = reply_after("b", ["open 3", "unlight 1 斗燈", "yes"])
    expect say("a", [""]).contains(" 斗燈待配(原第1號已有人)\n")

    reply = say("a", ["yes"])
    expect reply.contains(" 斗燈第1號\n") and not reply.contains("改號")
  })
}

// ## At once, and through failures

test "when its old owner and a newcomer confirm at once, just one gets a number, as the slips say" {
  with_server(() => {
    register_three_families()
    _ = reply_after("陳林美玉", ["open 2", "again"])
    _ = reply_after("王阿好", ["open 3", "light 1 斗燈"])
    names: List<Str> = ["陳林美玉", "王阿好"]
    replies = simulate(only: [], () => tasks.map(names, name => say(name, ["yes"])))

    for place in 1..=2 {
      winner =
        replies.find_where(it => it.contains(" 斗燈第{place}號\n")) else panic("nobody has it")
      expect answer_to("roll 斗燈").contains("\n第{place}號 {names[winner]} ")
    }

    expect replies[0].contains("\n改號 陳林美玉 斗燈 原第1號 改第2號\n")
      == replies[0].contains(" 斗燈第2號\n")
  })
}

test "another counter's change to last year's lamps doesn't refuse a yes, and isn't undone by it" {
  with_server(() => {
    register_three_families()
    _ = reply_after("a", ["open 3", "again"])
    _ = reply_after("b", ["open 3", "year 115", "unlight 1 光明燈", "yes"])
    expect say("a", ["yes"]).contains("點燈 光明燈第6號 文昌燈第1號\n")
    expect answer_to("roll 光明燈 115").ends_with("\n第5號 陳志明 第2戶\n")
  })
}

test "whatever fails, trying again gets last year's number, and is charged once" {
  with_server(() => {
    register_three_families()
    _ = reply_after("a", ["open 3", "again"])
    replies = simulate(() => say("a", ["yes"]) + say("a", ["yes"]))

    power_loss()
    start([])
    reply = reply_after("b", ["open 3", "again", "yes"])
    expect reply.contains("點燈 光明燈第6號 文昌燈第1號\n")
    expect (replies + reply).count("本次應收1400元") <= 1
    expect answer_to("roll 光明燈")
      == "民國116年 光明燈 已點1盞 尚餘2999位 燈金600元\n第6號 王阿好 第3戶\n"
    expect answer_to("roll 光明燈 115") == roll_for_115
  })
}
