test "a clock time falls in its two-hour period" {
  periods = "子丑丑寅寅卯卯辰辰巳巳午午未未申申酉酉戌戌亥亥".char_list()
  hour = each(0..23)
  expect text(read("{hour}:{each("00", "59")}")) == "{periods[hour]}時"
}

test "each period is read by its character and by its name" {
  index = each(0..12)
  name = "zi chou yin mao chen si wu wei shen you xu hai".words().list()[index]
  character = "子丑寅卯辰巳午未申酉戌亥".char_list()[index]
  expect text(read(each("{name}", "{character}", "{character}時"))) == "{character}時"
}

expect text(read(each("23:00", "23:59", "夜子時", "late_zi"))) == "夜子時"
expect read(each("辰", "辰時", "chen", "07:30")) == Hour.chen
expect read(each("子時", "早子時")) == Hour.zi
expect text(read(each("?", "unknown", "不詳", "不知道", "吉時"))) == "時辰不詳"
expect read(each("", "7", "24:00", "7:60", "7:", ":30", "7:30pm", "時", "noon")) fails :bad_hour
