// Choosing lamps at the read-back. `after` and the other helpers are in dialogue.tests.
import ./samples { sample_temple, solar }
import ./screen
import ./wall { Light, LightId, Spot }

// ## Who is who

// Household 1 has three people who are alike in every detail. For 116, the first has 光明燈 at an
// old price, and the second has a lamp that the temple has dropped. For 115, the third has 斗燈.
fn triplets() -> Opened {
  members = List.filled(3, Member { name: "甲", born: :solar(solar(1952, 3, 8)), hour: none })
  Opened {
    number: 1,
    family: Household { address: "府前路1號", members },
    years: [2026, 2027],
    people: [0, 1, 2],
    lights: [lit(0, "光明燈", 2027, 500), lit(1, "七星燈", 2027, 70), lit(2, "斗燈", 2026, 3600)],
  }
}

fn lit(
  person: Int,
  lamp: Str,
  year: Int,
  price: lamps.Price,
  place: lamps.Place = 9,
) -> (LightId, Light) {
  (
    Spot { lamp, year, place }.new_id(),
    Light { household: 1, person, person_name: "甲", lamp_name: lamp, price },
  )
}

fn origins(answers: [Str]) -> Text {
  :entering(draft, _) = after(answers, triplets()) else panic("nobody canceled")
  draft.holders.map(it => "{it.origin else -1}").join(" ")
}

expect origins(["name 1", "乙", "birth 2", "solar 2000-1-1", "?", "hour 3", "辰"]) == "0 1 2"
expect origins(["order 3 1 2", "remove 2", "year 115"]) == "2 1"
expect origins(["remove 3", "add", "甲", "solar 1952-3-8", "?", "", "order 3 1 2"]) == "-1 0 1"

// ## Choosing lamps

// The read-back's lines about lamps and money, and the number of each person.
fn chosen(answers: [Str], opened: Opened = triplets()) -> Text {
  lines = screen.introduction(after(answers, opened), []).lines()
  lines
    .filter(line => line.starts_with("   點燈 ") or line.starts_with("燈金 ") or line[0].is_digit())
    .map(line => line.trim().trim_suffix(" 甲"))
    .join(" ")
}

const as_confirmed = "1. 點燈 光明燈第9號 2. 點燈 七星燈第9號 3. 燈金 合計570元 本次應收0元"

expect chosen([]) == as_confirmed

test "a person's lamps come last under them, and the bill comes after the last person" {
  expect after_name(["lunar 41-5-13", "leap", "?", "", "light 1 斗燈", "light 1 光明燈"])
    .contains("""
         壬辰 肖龍 76歲 光明燈
         點燈 光明燈待配 斗燈待配
      燈金 合計4200元 本次應收4200元
      更正
      """)
}

test "a lamp that's confirmed keeps its price, and a dropped one comes last" {
  expect chosen(["light all 光明燈"])
    == "1. 點燈 光明燈第9號 2. 點燈 光明燈待配 七星燈第9號 3. 點燈 光明燈待配 燈金 合計1770元 本次應收1200元"
}

test "repeating a choice changes nothing" {
  choice = each("light 3 斗燈", "light all 文昌燈", "unlight 1 光明燈", "unlight all 七星燈")
  expect after([choice, choice], triplets()) == after([choice], triplets())
  expect chosen([each("light 1 光明燈", "light 2 七星燈", "unlight 3 七星燈", "unlight all 斗燈")])
    == as_confirmed
}

test "a lamp that's given up and lit again keeps its place and price, but not for someone else" {
  expect chosen(["unlight all 光明燈", "unlight all 七星燈"])
    == "1. 2. 3. 燈金 合計0元 本次應退570元"
  expect chosen(["unlight all 光明燈", "unlight 2 七星燈", "light 2 七星燈", "light 1 光明燈"])
    == as_confirmed
  expect chosen(["unlight 1 光明燈", "order 3 2 1", "light 1 光明燈"])
    == "1. 點燈 光明燈待配 2. 點燈 七星燈第9號 3. 燈金 合計670元 本次應收100元"
}

test "lamps stay with their person through corrections, and go when they're removed" {
  expect chosen(["birth 1", "solar 2000-1-1", "?", "hour 2", "辰", "address", "民生路2號"])
    == as_confirmed
  expect chosen(["light 3 斗燈", "order 3 1 2", "remove 2", "add", "甲", "solar 1952-3-8", "?", ""])
    == "1. 點燈 斗燈待配 2. 點燈 七星燈第9號 3. 燈金 合計3670元 本次應收3100元"
}

test "changing the year drops the choices, and naming the same year doesn't" {
  choices: List<Str> = ["light 1 文昌燈", "unlight 1 光明燈"]
  expect chosen(choices + ["year 115"]) == "1. 2. 3. 點燈 斗燈第9號 燈金 合計3600元 本次應收0元"
  expect chosen(choices + ["year 115", "year 116"]) == as_confirmed
  expect chosen(choices + ["year 116"]) == chosen(choices)
  expect chosen(["remove 3", "year 115"]) == "1. 2. 燈金 合計0元 本次應退3600元"
}

expect chosen([
  each("light 1 平安燈", "unlight all 平安燈", "light 1 七星燈", "light all 七星燈"),
]) fails :no_such_lamp

expect chosen([each("light 4 斗燈", "unlight 0 斗燈", "light 斗燈 1")]) fails :bad_number
expect chosen([each("light", "light 1", "unlight 1 斗燈 光明燈")]) fails :not_a_choice
expect chosen(["ＬＩＧＨＴ　ＡＬＬ　斗燈"]) == chosen(["light all 斗燈"])

test "the question names the commands, the lamps and their prices" {
  expect screen.question(sample_temple().customs.lamps, after(three_people)).ends_with(
    "| light N LAMP 加燈 | unlight N LAMP 退燈 (N 可為 all) | 光明燈 600元 | 文昌燈 800元 | 斗燈 3600元\n"
  )
}

// ## The same as last year

// The triplets have just these lights.
fn chosen_with(lights: List<(LightId, Light)>, answers: [Str]) -> Text {
  chosen(answers, Opened { ..triplets(), lights })
}

// For 115, the first two had 光明燈 at an old price. The second has another place for 116.
fn returning(answers: [Str]) -> Text {
  chosen_with(
    [lit(0, "光明燈", 2026, 400, 4), lit(1, "光明燈", 2026, 400, 5), lit(1, "光明燈", 2027, 500)],
    answers,
  )
}

const as_last_year = "1. 點燈 光明燈續第4號 2. 點燈 光明燈第9號 3. 燈金 合計1100元 本次應收600元"

test "a repeated lamp asks for its number at today's price, and a confirmed one stays as it is" {
  expect returning([each("again", "照去年", "ＡＧＡＩＮ")]) == as_last_year
  expect returning([each("again", "light 1 光明燈", "unlight all 光明燈"), "again"]) == as_last_year
  expect returning(["again", each("light 1 光明燈", "year 116")]) == as_last_year
}

test "again leaves a person's other choices, whether they lit a lamp or gave one up" {
  expect returning(["light 1 斗燈", "light 3 光明燈", "again"])
    == "1. 點燈 光明燈續第4號 斗燈待配 2. 點燈 光明燈第9號 3. 點燈 光明燈待配 燈金 合計5300元 本次應收4800元"
  expect chosen(["unlight 1 光明燈", "again"])
    == "1. 2. 點燈 七星燈第9號 3. 點燈 斗燈待配 燈金 合計3670元 本次應收3100元"
}

test "unlight and a change of year drop a repeated lamp, and light doesn't ask for its number" {
  expect returning(["again", "unlight 1 光明燈"]) == returning([])
  expect returning(["again", "year 115", "year 116"]) == returning([])
  expect returning(["again", "unlight 1 光明燈", "light 1 光明燈"])
    .starts_with("1. 點燈 光明燈待配 2.")
}

test "last year's lamps follow their people, and a newcomer who is just like them had none" {
  changes: List<Str> = ["name 1", "乙", "birth 1", "solar 2000-1-1", "?", "order 3 2 1"]
  expect returning(each(changes + ["again"], ["again"] + changes))
    == "1. 2. 點燈 光明燈第9號 3. 乙 點燈 光明燈續第4號 燈金 合計1100元 本次應收600元"
  expect returning(["remove 1", "add", "甲", "solar 1952-3-8", "?", "", "order 3 1 2", "again"])
    == "1. 2. 點燈 光明燈第9號 3. 燈金 合計500元 本次應收0元"
}

test "the wall's last number is asked for, and one beyond it isn't" {
  expect chosen_with([lit(0, "斗燈", 2026, 1, 2), lit(1, "斗燈", 2026, 1, 3)], ["again"])
    == "1. 點燈 斗燈續第2號 2. 點燈 斗燈待配 3. 燈金 合計7200元 本次應收7200元"
}

test "a number is free once its holder is removed, unless they were removed on an earlier visit" {
  last_year = lit(0, "光明燈", 2026, 1)
  taken = "1. 點燈 光明燈待配(原第9號已有人) 2."
  expect chosen_with([last_year, lit(each(1, 7), "光明燈", 2027, 1)], ["again"]).starts_with(taken)
  expect chosen_with([last_year, lit(7, "光明燈", 2027, 1)], ["again", "unlight 2 光明燈"])
    .starts_with(taken)
  expect chosen_with([last_year, lit(1, "光明燈", 2027, 1)], ["again", "remove 2"])
    .starts_with("1. 點燈 光明燈續第9號 2.")
}

test "again doesn't light a dropped lamp, or take one away" {
  lights = [lit(0, "七星燈", 2026, 70), lit(0, "七星燈", 2027, 70), lit(0, "文昌燈", 2026, 1)]
  expect chosen_with(lights, ["again"]).starts_with("1. 點燈 文昌燈續第9號 七星燈第9號 2.")
  expect chosen_with(lights, ["unlight 1 七星燈", "again"]).starts_with("1. 點燈 文昌燈續第9號 2.")
}

test "last year is the one before the read-back's" {
  lights = [lit(0, "光明燈", 2025, 1, 3), lit(1, "光明燈", 2026, 1, 4)]
  expect chosen_with(lights, ["again"]).starts_with("1. 2. 點燈 光明燈續第4號 3. 燈金")
  expect chosen_with(lights, ["year 115", "again"])
    .starts_with("1. 點燈 光明燈續第3號 2. 點燈 光明燈第4號 3. 燈金")
}

test "there's nothing to repeat in a dropped lamp, another year's or a removed person's" {
  light = each(
    lit(0, "七星燈", 2026, 1),
    lit(0, "光明燈", 2025, 1),
    lit(0, "光明燈", 2027, 1),
    lit(7, "光明燈", 2026, 1),
  )
  expect chosen_with([light], ["again"]) fails :nothing_to_repeat
}

expect returning(["remove 1", "remove 1", "again"]) fails :nothing_to_repeat
expect summary(["light all 光明燈", "again"]) fails :nothing_to_repeat
expect returning([each("again 1", "照去年 光明燈")]) fails :not_a_choice
expect screen.question([], after(three_people)).contains(" | again 照去年 | ")
