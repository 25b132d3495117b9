import ./samples { sample_temple, solar }
import ./screen

// Gives the answers in turn, from the counter's first question, on 2027-01-09.
fn after(answers: [Str]) -> Stage {
  site = sample_temple()
  desk = Desk { temple: site, today: solar(2027, 1, 9) }
  var stage = Stage.counter
  for answer in answers {
    :ask(next) = hear(desk, stage, answer) else panic("{answer} ended the dialogue")
    stage = next
  }

  stage
}

fn shown(stage: Stage) -> Text { screen.introduction(stage) + screen.question(stage) }

// What's on the screen after these answers about a household's first member.
fn after_name(answers: [Str]) -> Text { shown(after(["new", "府前路1號", "陳金水"] + answers)) }

test "the read-back has both dates, the zodiac year, the age and the observances" {
  expect after_name(["國曆　１９８５\u{ff0f}２\u{ff0f}４", "23:30", ""]).contains("""
    1. 陳金水
       農曆民國73年十二月十五 夜子時 (國曆1985-02-04)
       乙丑 肖牛 44歲 光明燈 安太歲
    """)
}

test "a date with no calendar is asked about" {
  expect after_name(["41-2-13"]).starts_with("? calendar")
  expect after_name(["41-2-13", "lunar"]).starts_with("國曆1952-03-08 = 農曆民國41年二月十三\n")
  expect after_name(["41-2-13", "國曆"]).starts_with("國曆1952-02-13 = 農曆民國41年正月十八\n")
  expect after_name(["41-2-13", each("", "yes")]) fails :not_a_choice
}

test "a month that came twice is asked about, and there's no default" {
  expect after_name(["lunar 41-5-13"]).starts_with("? leap")
  expect after_name(["41-5-13", "lunar"]).starts_with("? leap")
  expect after_name(["lunar 41-5-13", "ordinary"])
    .starts_with("國曆1952-06-05 = 農曆民國41年五月十三")
  expect after_name(["lunar 41-5-13", "閏"]).starts_with("國曆1952-07-04 = 農曆民國41年閏五月十三")
  expect after_name(["lunar 41-5-13", each("", "?", "yes")]) fails :not_a_choice
}

test "/back asks for the date again, and then for the name" {
  expect after_name([each("41-5-13", "lunar 41-5-13", "solar 41-5-13"), "/back"])
    .starts_with("? birth")
  expect after_name(["/back"]).starts_with("? name: 第1位")
}

expect after_name(["solar 41-3-8", "？", ""]).contains("二月十三 時辰不詳")
expect after_name(["solar 41-3-8", ""]) fails :bad_hour
expect after_name(["solar 1911-3-8"]) fails :outside_table
expect after_name([each("solar 2027-1-10", "lunar 2026-12-3")]) fails :future_date
expect after_name(["lunar 2026-12-2", "?", ""]).contains("丙午 肖馬 2歲")

test "no household is started once the table has run out" {
  site = sample_temple()
  expect hear(Desk { temple: site, today: solar(2052, 1, 1) }, :counter, "new") fails :table_ended
}
