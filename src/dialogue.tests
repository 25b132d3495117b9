import ./samples { leap, lunar, sample_temple, solar }
import ./screen

// Gives the answers in turn, on 2027-01-09. They begin at the counter's first question, or at the
// read-back of a household that has been `opened`.
fn after(answers: [Str], opened: Opened? = none) -> Stage {
  site = sample_temple()
  desk = Desk { temple: site, today: solar(2027, 1, 9) }
  var stage = if opened is some(seen) { reopen(desk, seen) } else { Stage.counter }
  for answer in answers {
    :ask(next) = hear(desk, stage, answer) else panic("{answer} ended the dialogue")
    stage = next
  }

  stage
}

fn shown(stage: Stage) -> Text { screen.introduction(stage, []) + screen.question([], stage) }

// What's on the screen after these answers about a household's first member.
fn after_name(answers: [Str]) -> Text { shown(after(["new", "府前路1號", "陳金水"] + answers)) }

test "the read-back has both dates, the zodiac year, the age and the observances" {
  expect after_name(["國曆　１９８５\u{ff0f}２\u{ff0f}４", "23:30", ""]).contains("""
    1. 陳金水
       農曆民國73年十二月十五 夜子時 (國曆1985-02-04)
       乙丑 肖牛 44歲 光明燈 安太歲
    """)
}

test "a date with no calendar is asked about" {
  expect after_name(["41-2-13"]).starts_with("? calendar")
  expect after_name(["41-2-13", "lunar"]).starts_with("國曆1952-03-08 = 農曆民國41年二月十三\n")
  expect after_name(["41-2-13", "國曆"]).starts_with("國曆1952-02-13 = 農曆民國41年正月十八\n")
  expect after_name(["41-2-13", each("", "yes")]) fails :not_a_choice
}

table MonthWord | word: Str  | number: Int | is_lunar: Bool {
  digits        | "12"       | 12          | false
  numeral       | "十一"     | 11          | false
  first         | "元"       | 1           | false
  upright       | "正"       | 1           | true
  winter        | "冬"       | 11          | true
  last          | "臘"       | 12          | true
  last_variant  | "\u{f926}" | 12          | true
}

table DayWord | word: Str | number: Int | is_lunar: Bool {
  digits      | "8"       | 8           | false
  numeral     | "十五"    | 15          | false
  twenties    | "廿二"    | 22          | false
  thirty      | "卅"      | 30          | false
  early       | "初十"    | 10          | true
  early_digit | "初８"    | 8           | true
}

type SolarWord = Int where 0 <= it < 5

test "a date is taken as solar just when none of its words is lunar" (
  month: MonthWord,
  day: DayWord,
  label: SolarWord,
  has_units: Bool,
  is_label_asked_for: Bool,
  is_correction: Bool,
) {
  // In 1921, each of these months had a thirtieth in both calendars.
  date = if has_units { "10年{month.word}月{day.word}日" } else { "10/{month.word}/{day.word}" }
  word = CalendarKind.solar.words[label]
  labeled = word + date
  answers: List<Str> = if is_label_asked_for { [date, word] } else { [labeled] }
  before: List<Str> = if is_correction { ["birth 2"] } else { ["add", "丁"] }
  if month.is_lunar or day.is_lunar {
    expect after(three_people + before + answers) fails :lunar_words
  } else {
    expect shown(after(three_people + before + answers))
      .starts_with("國曆{solar(1921, month.number, day.number)} = ")
  }

  expect shown(after(three_people + before + [date, "lunar"]))
    .contains(" = {dates.lunar_text(lunar(1921, month.number, day.number))}\n")
}

test "a month that came twice is asked about, and there's no default" {
  expect after_name(["lunar 41-5-13"]).starts_with("? leap")
  expect after_name(["41-5-13", "lunar"]).starts_with("? leap")
  expect after_name(["lunar 41-5-13", "ordinary"])
    .starts_with("國曆1952-06-05 = 農曆民國41年五月十三")
  expect after_name(["lunar 41-5-13", "閏"]).starts_with("國曆1952-07-04 = 農曆民國41年閏五月十三")
  expect after_name(["lunar 41-5-13", each("", "?", "yes")]) fails :not_a_choice
}

test "/back asks for the date again, and then for the name" {
  expect after_name([each("41-5-13", "lunar 41-5-13", "solar 41-5-13"), "/back"])
    .starts_with("? birth")
  expect after_name(["/back"]).starts_with("? name: 第1位")
  expect after_name(["/back", "/back"]).starts_with("? address")
  expect after_name(["/back", "/back", "/back"]).starts_with("? counter")
}

test "names and addresses are taken up to their limits, unless they begin with a slash" {
  expect after(["new", "a".repeat(600), "b".repeat(200)]) is :entering(_, :birth_date(_))
  expect after(["new", each("", "a".repeat(601))]) fails :bad_address
  expect after(["new", "府前路1號", "b".repeat(201)]) fails :bad_name
  expect after(["new", "府前路1號", each("/陳", "\u{ff0f}陳")]) fails :not_a_choice
}

expect after_name(["solar 41-3-8", "？", ""]).contains("二月十三 時辰不詳")
expect after_name(["solar 41-3-8", ""]) fails :bad_hour
expect after_name(["solar 1911-3-8"]) fails :outside_table
expect after_name([each("solar 2027-1-10", "lunar 2026-12-3")]) fails :future_date
expect after_name(["lunar 2026-12-2", "?", ""]).contains("丙午 肖馬 2歲")

test "no household is started once the table has run out" {
  site = sample_temple()
  expect hear(Desk { temple: site, today: solar(2052, 1, 1) }, :counter, "new") fails :table_ended
}

// ## Corrections

const three_people: List<Str> = [
  "new", "府前路1號",
  "甲", "solar 1952-3-8", "辰",
  "乙", "lunar 1955-7-15", "?",
  "丙", "solar 1985-2-4", "午",
  "",
]

// The sheet that's read back after these answers to the read-back of three people.
fn corrected(answers: [Str]) -> Sheet {
  :entering(_, :read_back(read)) = after(three_people + answers) else panic("no read-back")
  read
}

fn summary(answers: [Str]) -> Text {
  people = corrected(answers).entries
  people.map(it => "{it.name}{it.born.solar.year}{hours.text(it.hour)}").join(" ")
}

expect summary([""]) == "甲1952辰時 乙1955時辰不詳 丙1985午時"
expect summary(["order 3 1 2"]) == "丙1985午時 甲1952辰時 乙1955時辰不詳"
expect summary(["name 2", "丁"]) == "甲1952辰時 丁1955時辰不詳 丙1985午時"

expect corrected(["birth 2", "lunar 1955-3-1", "leap", "?"]).entries[1].born.solar
  == solar(1955, 4, 22)

expect summary(["birth 1", "solar 1950-1-1", "卯"]) == "甲1950卯時 乙1955時辰不詳 丙1985午時"
expect summary(["hour 1", "?", "hour 2", "亥"]) == "甲1952時辰不詳 乙1955亥時 丙1985午時"

expect summary(["remove 1", "add", "丙", "solar 2000-1-1", "?", ""])
  == "乙1955時辰不詳 丙1985午時 丙2000時辰不詳"

expect corrected(["address", "民生路2號"]).address == "民生路2號"
expect corrected(["year 115", "year {each(116, 2027)}"]) == corrected([])
expect corrected(["year {each(115, 2026)}"]).entries.map(it => it.age) == [75, 72, 43]

expect summary([each("order", "order 1 2", "order 1 1 2", "order 1 2 3 3")]) fails :bad_order
expect summary([each("order 1 2 4", "name 0", "hour 4", "remove -1", "birth x")]) fails :bad_number
expect summary([each("year 114", "year 2028", "year next")]) fails :bad_year(:slips)
expect summary(["remove 1", "remove 1", "remove 1"]) fails :nobody

// A volunteer answers by these words, so a slip in them would get a wrong answer past every proof.
test "each question names the right person, and puts the right words beside each choice" {
  cases: List<(List<Str>, Str)> = [
    (["add"], "name: 第4位姓名"),
    (["name 2"], "name: 第2位的正確姓名 The right name for number 2\n"),
    (["birth 2"], "birth: 乙 的生日"),
    (["birth 2", "41-5-13"], "calendar: solar 國曆 | lunar 農曆\n"),
    (
      ["birth 2", "lunar 41-5-13"],
      "leap: 該年有閏月 That month came twice. ordinary 平月 (五月) | leap 閏月 (閏五月)\n",
    ),
  ]
  for (answers, wording) in cases {
    expect screen.question([], after(three_people + answers)).starts_with("? {wording}")
  }
}

test "/back from a correction of the hour asks for that person's date, and then reads back" {
  expect shown(after(three_people + ["hour 2", "/back"])).starts_with("? birth: 乙 ")
  expect corrected(["hour 2", "/back", "/back"]) == corrected([])
}

test "a correction that's abandoned changes nothing" {
  expect corrected([each("name 1", "birth 1", "address", "add"), "/back"]) == corrected([])
  expect corrected(["birth 1", "solar 1950-1-1", "/back", "/back"]) == corrected([])
}

test "a date that the table can't place is asked for again, and nothing is read back" {
  site = sample_temple()
  member = Member {
    name: "甲",
    born: :solar(each(solar(1900, 1, 1), solar(2030, 1, 1))),
    hour: none,
  }

  family = Household { address: "府前路1號", members: [member] }
  draft = Draft { family, year: 2027, holders: [Holder {}] }
  desk = Desk { temple: site, today: solar(2027, 1, 9) }
  stage = read_back(desk, draft)
  expect stage is :entering(_, :replacement_date(Person { index: 0, .. }))
  expect hear(desk, stage, "remove") fails :nobody
}

const likely_answers: List<Str> = [
  "", "new", "yes", "add", "address", "/back", "丁", "41-5-13", "lunar", "solar", "leap",
  "ordinary", "solar 2000-1-1", "?", "辰", "name 3", "birth 1", "birth 4", "hour 2", "remove 1",
  "remove 3", "order 2 1", "order 3 2 1", "year 115",
]

test "whatever is typed, a read-back shows the household that would be saved" (picks: List<u8>) {
  site = sample_temple()
  desk = Desk { temple: site, today: solar(2027, 1, 9) }
  var stage = after(three_people)
  for pick in picks {
    step = hear(desk, stage, likely_answers[pick % likely_answers.size]) catch _ { continue }
    if step is :ask(next) { stage = next }
    expect shown(stage).lines().count(line => line.starts_with("? ")) == 1
    if stage is :entering(draft, :read_back(read)) {
      expect not read.entries.is_empty() and read == sheet.prepare(site, draft.family, draft.year)
    }
  }
}

// How a saved date stands with the table.
table Saved        | words: Str {
  placed           | "國曆1952-03-08"
  before_the_table | "國曆1900-01-01"
  no_such_month    | "農曆民國76年閏七月初七"
  now_ambiguous    | "農曆民國41年五月十三"
}

fn Saved.date(self) -> BirthDate {
  match self {
    :placed => :solar(solar(1952, 3, 8))
    :before_the_table => :solar(solar(1900, 1, 1))
    :no_such_month => :lunar(leap(1987, 7, 7))
    :now_ambiguous => :unmarked(lunar(1952, 5, 13))
  }
}

const likely_changes: List<List<Str>> = [
  ["solar 2000-1-1", "?"],
  ["lunar 41-5-13", "leap", "?"],
  ["remove"],
  ["/back"],
  ["remove 1"],
  ["birth 2"],
  ["hour 3", "?"],
  ["name 1", "丁"],
  ["solar 2000-1-1"],
]

test "nobody's saved details are changed or dropped before the counter has been shown them" (
  saved: [Saved; 3],
  picks: List<u8>,
) {
  site = sample_temple()
  desk = Desk { temple: site, today: solar(2027, 1, 9) }
  members =
    List.filled_by(3, i => Member { name: "陳{i}", born: saved[i].date(), hour: hours.Hour.all[i] })
  var stage = reopen(desk, Opened {
    number: 1,
    family: Household { address: "府前路1號", members },
    years: [2027],
    people: [0, 1, 2],
  })

  var seen = shown(stage)
  for answer in picks.flat_map(pick => likely_changes[pick % likely_changes.size]) {
    :ask(next) = (hear(desk, stage, answer) catch _ { continue }) else panic("nobody said yes")
    :entering(draft, _) = next else panic("nobody canceled")
    for i, member in members {
      if draft.family.members.has(member) { continue }
      hour = hours.text(member.hour)
      expect seen.contains(member.name)
      expect seen.lines().any(line => line.contains(saved[i].words) and line.contains(hour))
    }

    stage = next
    seen.add(shown(stage))
  }
}
