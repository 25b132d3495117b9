import ./samples { leap, lunar, sample_temple, solar }
import ./screen
import ./wall { Light, Spot }

// Gives the answers in turn, from the counter's first question, on 2027-01-09.
fn after(answers: [Str]) -> Stage {
  site = sample_temple()
  desk = Desk { temple: site, today: solar(2027, 1, 9) }
  var stage = Stage.counter
  for answer in answers {
    :ask(next) = hear(desk, stage, answer) else panic("{answer} ended the dialogue")
    stage = next
  }

  stage
}

fn shown(stage: Stage) -> Text { screen.introduction(stage) + screen.question([], stage) }

// What's on the screen after these answers about a household's first member.
fn after_name(answers: [Str]) -> Text { shown(after(["new", "府前路1號", "陳金水"] + answers)) }

test "the read-back has both dates, the zodiac year, the age and the observances" {
  expect after_name(["國曆　１９８５\u{ff0f}２\u{ff0f}４", "23:30", ""]).contains("""
    1. 陳金水
       農曆民國73年十二月十五 夜子時 (國曆1985-02-04)
       乙丑 肖牛 44歲 光明燈 安太歲
    """)
}

test "a date with no calendar is asked about" {
  expect after_name(["41-2-13"]).starts_with("? calendar")
  expect after_name(["41-2-13", "lunar"]).starts_with("國曆1952-03-08 = 農曆民國41年二月十三\n")
  expect after_name(["41-2-13", "國曆"]).starts_with("國曆1952-02-13 = 農曆民國41年正月十八\n")
  expect after_name(["41-2-13", each("", "yes")]) fails :not_a_choice
}

table MonthWord | word: Str  | number: Int | is_lunar: Bool {
  digits        | "12"       | 12          | false
  numeral       | "十一"     | 11          | false
  first         | "元"       | 1           | false
  upright       | "正"       | 1           | true
  winter        | "冬"       | 11          | true
  last          | "臘"       | 12          | true
  last_variant  | "\u{f926}" | 12          | true
}

table DayWord | word: Str | number: Int | is_lunar: Bool {
  digits      | "8"       | 8           | false
  numeral     | "十五"    | 15          | false
  twenties    | "廿二"    | 22          | false
  thirty      | "卅"      | 30          | false
  early       | "初十"    | 10          | true
  early_digit | "初８"    | 8           | true
}

type SolarWord = Int where 0 <= it < 5

test "a date is taken as solar just when none of its words is lunar" (
  month: MonthWord,
  day: DayWord,
  label: SolarWord,
  has_units: Bool,
  is_label_asked_for: Bool,
  is_correction: Bool,
) {
  // In 1921, each of these months had a thirtieth in both calendars.
  date = if has_units { "10年{month.word}月{day.word}日" } else { "10/{month.word}/{day.word}" }
  word = CalendarKind.solar.words[label]
  labeled = word + date
  answers: List<Str> = if is_label_asked_for { [date, word] } else { [labeled] }
  before: List<Str> = if is_correction { ["birth 2"] } else { ["add", "丁"] }
  if month.is_lunar or day.is_lunar {
    expect after(three_people + before + answers) fails :lunar_words
  } else {
    expect shown(after(three_people + before + answers))
      .starts_with("國曆{solar(1921, month.number, day.number)} = ")
  }

  expect shown(after(three_people + before + [date, "lunar"]))
    .contains(" = {dates.lunar_text(lunar(1921, month.number, day.number))}\n")
}

test "a month that came twice is asked about, and there's no default" {
  expect after_name(["lunar 41-5-13"]).starts_with("? leap")
  expect after_name(["41-5-13", "lunar"]).starts_with("? leap")
  expect after_name(["lunar 41-5-13", "ordinary"])
    .starts_with("國曆1952-06-05 = 農曆民國41年五月十三")
  expect after_name(["lunar 41-5-13", "閏"]).starts_with("國曆1952-07-04 = 農曆民國41年閏五月十三")
  expect after_name(["lunar 41-5-13", each("", "?", "yes")]) fails :not_a_choice
}

test "/back asks for the date again, and then for the name" {
  expect after_name([each("41-5-13", "lunar 41-5-13", "solar 41-5-13"), "/back"])
    .starts_with("? birth")
  expect after_name(["/back"]).starts_with("? name: 第1位")
  expect after_name(["/back", "/back"]).starts_with("? address")
  expect after_name(["/back", "/back", "/back"]).starts_with("? counter")
}

test "names and addresses are taken up to their limits, unless they begin with a slash" {
  expect after(["new", "a".repeat(600), "b".repeat(200)]) is :entering(_, :birth_date(_))
  expect after(["new", each("", "a".repeat(601))]) fails :bad_address
  expect after(["new", "府前路1號", "b".repeat(201)]) fails :bad_name
  expect after(["new", "府前路1號", each("/陳", "\u{ff0f}陳")]) fails :not_a_choice
}

expect after_name(["solar 41-3-8", "？", ""]).contains("二月十三 時辰不詳")
expect after_name(["solar 41-3-8", ""]) fails :bad_hour
expect after_name(["solar 1911-3-8"]) fails :outside_table
expect after_name([each("solar 2027-1-10", "lunar 2026-12-3")]) fails :future_date
expect after_name(["lunar 2026-12-2", "?", ""]).contains("丙午 肖馬 2歲")

test "no household is started once the table has run out" {
  site = sample_temple()
  expect hear(Desk { temple: site, today: solar(2052, 1, 1) }, :counter, "new") fails :table_ended
}

// ## Corrections

const three_people: List<Str> = [
  "new", "府前路1號",
  "甲", "solar 1952-3-8", "辰",
  "乙", "lunar 1955-7-15", "?",
  "丙", "solar 1985-2-4", "午",
  "",
]

// The sheet that's read back after these answers to the read-back of three people.
fn corrected(answers: [Str]) -> Sheet {
  :entering(_, :read_back(read)) = after(three_people + answers) else panic("no read-back")
  read
}

fn summary(answers: [Str]) -> Text {
  people = corrected(answers).entries
  people.map(it => "{it.name}{it.born.solar.year}{hours.text(it.hour)}").join(" ")
}

expect summary([""]) == "甲1952辰時 乙1955時辰不詳 丙1985午時"
expect summary(["order 3 1 2"]) == "丙1985午時 甲1952辰時 乙1955時辰不詳"
expect summary(["name 2", "丁"]) == "甲1952辰時 丁1955時辰不詳 丙1985午時"

expect corrected(["birth 2", "lunar 1955-3-1", "leap", "?"]).entries[1].born.solar
  == solar(1955, 4, 22)

expect summary(["birth 1", "solar 1950-1-1", "卯"]) == "甲1950卯時 乙1955時辰不詳 丙1985午時"
expect summary(["hour 1", "?", "hour 2", "亥"]) == "甲1952時辰不詳 乙1955亥時 丙1985午時"

expect summary(["remove 1", "add", "丙", "solar 2000-1-1", "?", ""])
  == "乙1955時辰不詳 丙1985午時 丙2000時辰不詳"

expect corrected(["address", "民生路2號"]).address == "民生路2號"
expect corrected(["year 115", "year {each(116, 2027)}"]) == corrected([])
expect corrected(["year {each(115, 2026)}"]).entries.map(it => it.age) == [75, 72, 43]

expect summary([each("order", "order 1 2", "order 1 1 2", "order 1 2 3 3")]) fails :bad_order
expect summary([each("order 1 2 4", "name 0", "hour 4", "remove -1", "birth x")]) fails :bad_number
expect summary([each("year 114", "year 2028", "year next")]) fails :bad_year
expect summary(["remove 1", "remove 1", "remove 1"]) fails :nobody

// A volunteer answers by these words, so a slip in them would get a wrong answer past every proof.
test "each question names the right person, and puts the right words beside each choice" {
  cases: List<(List<Str>, Str)> = [
    (["add"], "name: 第4位姓名"),
    (["name 2"], "name: 第2位的正確姓名 The right name for number 2\n"),
    (["birth 2"], "birth: 乙 的生日"),
    (["birth 2", "41-5-13"], "calendar: solar 國曆 | lunar 農曆\n"),
    (
      ["birth 2", "lunar 41-5-13"],
      "leap: 該年有閏月 That month came twice. ordinary 平月 (五月) | leap 閏月 (閏五月)\n",
    ),
  ]
  for (answers, wording) in cases {
    expect screen.question([], after(three_people + answers)).starts_with("? {wording}")
  }
}

test "/back from a correction of the hour asks for that person's date, and then reads back" {
  expect shown(after(three_people + ["hour 2", "/back"])).starts_with("? birth: 乙 ")
  expect corrected(["hour 2", "/back", "/back"]) == corrected([])
}

test "a correction that's abandoned changes nothing" {
  expect corrected([each("name 1", "birth 1", "address", "add"), "/back"]) == corrected([])
  expect corrected(["birth 1", "solar 1950-1-1", "/back", "/back"]) == corrected([])
}

test "a date that the table can't place is asked for again, and nothing is read back" {
  site = sample_temple()
  member = Member {
    name: "甲",
    born: :solar(each(solar(1900, 1, 1), solar(2030, 1, 1))),
    hour: none,
  }

  family = Household { address: "府前路1號", members: [member] }
  draft = Draft { family, year: 2027, holders: [Holder {}] }
  desk = Desk { temple: site, today: solar(2027, 1, 9) }
  stage = read_back(desk, draft)
  expect stage is :entering(_, :replacement_date(Person { index: 0, .. }))
  expect hear(desk, stage, "remove") fails :nobody
}

const likely_answers: List<Str> = [
  "", "new", "yes", "add", "address", "/back", "丁", "41-5-13", "lunar", "solar", "leap",
  "ordinary", "solar 2000-1-1", "?", "辰", "name 3", "birth 1", "birth 4", "hour 2", "remove 1",
  "remove 3", "order 2 1", "order 3 2 1", "year 115",
]

test "whatever is typed, a read-back shows the household that would be saved" (picks: List<u8>) {
  site = sample_temple()
  desk = Desk { temple: site, today: solar(2027, 1, 9) }
  var stage = after(three_people)
  for pick in picks {
    step = hear(desk, stage, likely_answers[pick % likely_answers.size]) catch _ { continue }
    if step is :ask(next) { stage = next }
    expect shown(stage).lines().count(line => line.starts_with("? ")) == 1
    if stage is :entering(draft, :read_back(read)) {
      expect not read.entries.is_empty() and read == sheet.prepare(site, draft.family, draft.year)
    }
  }
}

// How a saved date stands with the table.
table Saved        | words: Str {
  placed           | "國曆1952-03-08"
  before_the_table | "國曆1900-01-01"
  no_such_month    | "農曆民國76年閏七月初七"
  now_ambiguous    | "農曆民國41年五月十三"
}

fn Saved.date(self) -> BirthDate {
  match self {
    :placed => :solar(solar(1952, 3, 8))
    :before_the_table => :solar(solar(1900, 1, 1))
    :no_such_month => :lunar(leap(1987, 7, 7))
    :now_ambiguous => :unmarked(lunar(1952, 5, 13))
  }
}

const likely_changes: List<List<Str>> = [
  ["solar 2000-1-1", "?"],
  ["lunar 41-5-13", "leap", "?"],
  ["remove"],
  ["/back"],
  ["remove 1"],
  ["birth 2"],
  ["hour 3", "?"],
  ["name 1", "丁"],
  ["solar 2000-1-1"],
]

test "nobody's saved details are changed or dropped before the counter has been shown them" (
  saved: [Saved; 3],
  picks: List<u8>,
) {
  site = sample_temple()
  desk = Desk { temple: site, today: solar(2027, 1, 9) }
  members =
    List.filled_by(3, i => Member { name: "陳{i}", born: saved[i].date(), hour: hours.Hour.all[i] })
  var stage = reopen(desk, Opened {
    number: 1,
    family: Household { address: "府前路1號", members },
    years: [2027],
    people: [0, 1, 2],
  })

  var seen = shown(stage)
  for answer in picks.flat_map(pick => likely_changes[pick % likely_changes.size]) {
    :ask(next) = (hear(desk, stage, answer) catch _ { continue }) else panic("nobody said yes")
    :entering(draft, _) = next else panic("nobody canceled")
    for i, member in members {
      if draft.family.members.has(member) { continue }
      hour = hours.text(member.hour)
      expect seen.contains(member.name)
      expect seen.lines().any(line => line.contains(saved[i].words) and line.contains(hour))
    }

    stage = next
    seen.add(shown(stage))
  }
}

// ## Who is who

// Household 1 has three people who are alike in every detail. For 116, the first has 光明燈 at an
// old price, and the second has a lamp that the temple has dropped. For 115, the third has 斗燈.
fn triplets() -> Opened {
  members = List.filled(3, Member { name: "甲", born: :solar(solar(1952, 3, 8)), hour: none })
  Opened {
    number: 1,
    family: Household { address: "府前路1號", members },
    years: [2026, 2027],
    people: [0, 1, 2],
    lights: [lit(0, "光明燈", 2027, 500), lit(1, "七星燈", 2027, 70), lit(2, "斗燈", 2026, 3600)],
  }
}

fn lit(
  person: Int,
  lamp: Str,
  year: Int,
  price: lamps.Price,
  place: lamps.Place = 9,
) -> (Spot, Light) {
  (
    Spot { lamp, year, place },
    Light { household: 1, person, person_name: "甲", lamp_name: lamp, price },
  )
}

fn triplets_after(answers: [Str], opened: Opened = triplets()) -> Stage {
  site = sample_temple()
  desk = Desk { temple: site, today: solar(2027, 1, 9) }
  var stage = reopen(desk, opened)
  for answer in answers {
    :ask(next) = hear(desk, stage, answer) else panic("{answer} ended the dialogue")
    stage = next
  }

  stage
}

fn origins(answers: [Str]) -> Text {
  :entering(draft, _) = triplets_after(answers) else panic("nobody canceled")
  draft.holders.map(it => "{it.origin else -1}").join(" ")
}

expect origins(["name 1", "乙", "birth 2", "solar 2000-1-1", "?", "hour 3", "辰"]) == "0 1 2"
expect origins(["order 3 1 2", "remove 2", "year 115"]) == "2 1"
expect origins(["remove 3", "add", "甲", "solar 1952-3-8", "?", "", "order 3 1 2"]) == "-1 0 1"

// ## Choosing lamps

// The read-back's lines about lamps and money, and the number of each person.
fn chosen(answers: [Str], opened: Opened = triplets()) -> Text {
  lines = screen.introduction(triplets_after(answers, opened)).lines()
  lines
    .filter(line => line.starts_with("   點燈 ") or line.starts_with("燈金 ") or line[0].is_digit())
    .map(line => line.trim().trim_suffix(" 甲"))
    .join(" ")
}

const as_confirmed = "1. 點燈 光明燈第9號 2. 點燈 七星燈第9號 3. 燈金 合計570元 本次應收0元"

expect chosen([]) == as_confirmed

test "a person's lamps come last under them, and the bill comes after the last person" {
  expect after_name(["lunar 41-5-13", "leap", "?", "", "light 1 斗燈", "light 1 光明燈"])
    .contains("""
         壬辰 肖龍 76歲 光明燈
         點燈 光明燈待配 斗燈待配
      燈金 合計4200元 本次應收4200元
      更正
      """)
}

test "a lamp that's confirmed keeps its price, and a dropped one comes last" {
  expect chosen(["light all 光明燈"])
    == "1. 點燈 光明燈第9號 2. 點燈 光明燈待配 七星燈第9號 3. 點燈 光明燈待配 燈金 合計1770元 本次應收1200元"
}

test "repeating a choice changes nothing" {
  choice = each("light 3 斗燈", "light all 文昌燈", "unlight 1 光明燈", "unlight all 七星燈")
  expect triplets_after([choice, choice]) == triplets_after([choice])
  expect chosen([each("light 1 光明燈", "light 2 七星燈", "unlight 3 七星燈", "unlight all 斗燈")])
    == as_confirmed
}

test "a lamp that's given up and lit again keeps its place and price, but not for someone else" {
  expect chosen(["unlight all 光明燈", "unlight all 七星燈"])
    == "1. 2. 3. 燈金 合計0元 本次應退570元"
  expect chosen(["unlight all 光明燈", "unlight 2 七星燈", "light 2 七星燈", "light 1 光明燈"])
    == as_confirmed
  expect chosen(["unlight 1 光明燈", "order 3 2 1", "light 1 光明燈"])
    == "1. 點燈 光明燈待配 2. 點燈 七星燈第9號 3. 燈金 合計670元 本次應收100元"
}

test "lamps stay with their person through corrections, and go when they're removed" {
  expect chosen(["birth 1", "solar 2000-1-1", "?", "hour 2", "辰", "address", "民生路2號"])
    == as_confirmed
  expect chosen(["light 3 斗燈", "order 3 1 2", "remove 2", "add", "甲", "solar 1952-3-8", "?", ""])
    == "1. 點燈 斗燈待配 2. 點燈 七星燈第9號 3. 燈金 合計3670元 本次應收3100元"
}

test "changing the year drops the choices, and naming the same year doesn't" {
  choices: List<Str> = ["light 1 文昌燈", "unlight 1 光明燈"]
  expect chosen(choices + ["year 115"]) == "1. 2. 3. 點燈 斗燈第9號 燈金 合計3600元 本次應收0元"
  expect chosen(choices + ["year 115", "year 116"]) == as_confirmed
  expect chosen(choices + ["year 116"]) == chosen(choices)
  expect chosen(["remove 3", "year 115"]) == "1. 2. 燈金 合計0元 本次應退3600元"
}

expect chosen([
  each("light 1 平安燈", "unlight all 平安燈", "light 1 七星燈", "light all 七星燈"),
]) fails :no_such_lamp

expect chosen([each("light 4 斗燈", "unlight 0 斗燈", "light 斗燈 1")]) fails :bad_number
expect chosen([each("light", "light 1", "unlight 1 斗燈 光明燈")]) fails :not_a_choice
expect chosen(["ＬＩＧＨＴ　ＡＬＬ　斗燈"]) == chosen(["light all 斗燈"])

test "the question names the commands, the lamps and their prices" {
  expect screen.question(sample_temple().customs.lamps, after(three_people)).ends_with(
    "| light N LAMP 加燈 | unlight N LAMP 退燈 (N 可為 all) | 光明燈 600元 | 文昌燈 800元 | 斗燈 3600元\n"
  )
}

// ## The same as last year

// The triplets have just these lights.
fn chosen_with(lights: List<(Spot, Light)>, answers: [Str]) -> Text {
  chosen(answers, Opened { ..triplets(), lights })
}

// For 115, the first two had 光明燈 at an old price. The second has another place for 116.
fn returning(answers: [Str]) -> Text {
  chosen_with(
    [lit(0, "光明燈", 2026, 400, 4), lit(1, "光明燈", 2026, 400, 5), lit(1, "光明燈", 2027, 500)],
    answers,
  )
}

const as_last_year = "1. 點燈 光明燈續第4號 2. 點燈 光明燈第9號 3. 燈金 合計1100元 本次應收600元"

test "a repeated lamp asks for its number at today's price, and a confirmed one stays as it is" {
  expect returning([each("again", "照去年", "ＡＧＡＩＮ")]) == as_last_year
  expect returning([each("again", "light 1 光明燈", "unlight all 光明燈"), "again"]) == as_last_year
  expect returning(["again", each("light 1 光明燈", "year 116")]) == as_last_year
}

test "again leaves a person's other choices, whether they lit a lamp or gave one up" {
  expect returning(["light 1 斗燈", "light 3 光明燈", "again"])
    == "1. 點燈 光明燈續第4號 斗燈待配 2. 點燈 光明燈第9號 3. 點燈 光明燈待配 燈金 合計5300元 本次應收4800元"
  expect chosen(["unlight 1 光明燈", "again"])
    == "1. 2. 點燈 七星燈第9號 3. 點燈 斗燈待配 燈金 合計3670元 本次應收3100元"
}

test "unlight and a change of year drop a repeated lamp, and light doesn't ask for its number" {
  expect returning(["again", "unlight 1 光明燈"]) == returning([])
  expect returning(["again", "year 115", "year 116"]) == returning([])
  expect returning(["again", "unlight 1 光明燈", "light 1 光明燈"])
    .starts_with("1. 點燈 光明燈待配 2.")
}

test "last year's lamps follow their people, and a newcomer who is just like them had none" {
  changes: List<Str> = ["name 1", "乙", "birth 1", "solar 2000-1-1", "?", "order 3 2 1"]
  expect returning(each(changes + ["again"], ["again"] + changes))
    == "1. 2. 點燈 光明燈第9號 3. 乙 點燈 光明燈續第4號 燈金 合計1100元 本次應收600元"
  expect returning(["remove 1", "add", "甲", "solar 1952-3-8", "?", "", "order 3 1 2", "again"])
    == "1. 2. 點燈 光明燈第9號 3. 燈金 合計500元 本次應收0元"
}

test "the wall's last number is asked for, and one beyond it isn't" {
  expect chosen_with([lit(0, "斗燈", 2026, 1, 2), lit(1, "斗燈", 2026, 1, 3)], ["again"])
    == "1. 點燈 斗燈續第2號 2. 點燈 斗燈待配 3. 燈金 合計7200元 本次應收7200元"
}

test "a number is free once its holder is removed, unless they were removed on an earlier visit" {
  last_year = lit(0, "光明燈", 2026, 1)
  taken = "1. 點燈 光明燈待配(原第9號已有人) 2."
  expect chosen_with([last_year, lit(each(1, 7), "光明燈", 2027, 1)], ["again"]).starts_with(taken)
  expect chosen_with([last_year, lit(7, "光明燈", 2027, 1)], ["again", "unlight 2 光明燈"])
    .starts_with(taken)
  expect chosen_with([last_year, lit(1, "光明燈", 2027, 1)], ["again", "remove 2"])
    .starts_with("1. 點燈 光明燈續第9號 2.")
}

test "again doesn't light a dropped lamp, or take one away" {
  lights = [lit(0, "七星燈", 2026, 70), lit(0, "七星燈", 2027, 70), lit(0, "文昌燈", 2026, 1)]
  expect chosen_with(lights, ["again"]).starts_with("1. 點燈 文昌燈續第9號 七星燈第9號 2.")
  expect chosen_with(lights, ["unlight 1 七星燈", "again"]).starts_with("1. 點燈 文昌燈續第9號 2.")
}

test "last year is the one before the read-back's" {
  lights = [lit(0, "光明燈", 2025, 1, 3), lit(1, "光明燈", 2026, 1, 4)]
  expect chosen_with(lights, ["again"]).starts_with("1. 2. 點燈 光明燈續第4號 3. 燈金")
  expect chosen_with(lights, ["year 115", "again"])
    .starts_with("1. 點燈 光明燈續第3號 2. 點燈 光明燈第4號 3. 燈金")
}

test "there's nothing to repeat in a dropped lamp, another year's or a removed person's" {
  light = each(
    lit(0, "七星燈", 2026, 1),
    lit(0, "光明燈", 2025, 1),
    lit(0, "光明燈", 2027, 1),
    lit(7, "光明燈", 2026, 1),
  )
  expect chosen_with([light], ["again"]) fails :nothing_to_repeat
}

expect returning(["remove 1", "remove 1", "again"]) fails :nothing_to_repeat
expect summary(["light all 光明燈", "again"]) fails :nothing_to_repeat
expect returning([each("again 1", "照去年 光明燈")]) fails :not_a_choice
expect screen.question([], after(three_people)).contains(" | again 照去年 | ")
