// The reasons that a line is refused. After any of them, the same question is asked again.

pub table Mistake   | chinese: Str                              | english: Str {
  not_utf8          | "請將終端機設為 UTF-8。"                  | "Set the terminal to UTF-8."
  line_too_long     | "這一行太長。"                            | "That line is too long."
  not_a_choice      | "沒有這個選項。"                          | "That isn't one of the choices."
  bad_address       | "地址空白、太長或無法列印。"              | "The address is blank, too long or unprintable."
  bad_name          | "姓名太長或無法列印。"                    | "The name is too long or unprintable."
  bad_date          | "請依序輸入年、月、日。"                  | "Give the year, the month and the day."
  future_date       | "這一天還沒到。"                          | "That day hasn't come yet."
  table_ended       | "本廟的月表沒有今天。"                    | "The temple's table doesn't have today."
  no_such_date      | "該曆沒有這一天。"                        | "That calendar has no such day."
  lunar_words       | "正、冬、臘、初是農曆的說法。"            | "That date is worded as lunar, so it isn't solar."
  outside_table     | "本廟的月表沒有這一天。"                  | "That date is outside the temple's table."
  bad_hour          | "請輸入時辰、24 小時制時間或 ?。"         | "Give a period, a 24-hour time, or ?."
  bad_number        | "沒有這個編號的人。"                      | "Nobody in the read-back has that number."
  bad_order         | "每個編號須各列一次。"                    | "List each person's number exactly once."
  bad_year          | "只能登記今年或明年。"                    | "Slips are for this lunar year or the next."
  nobody            | "一戶至少要有一人。"                      | "A household needs at least one person."
  household_full    | "這一戶人數已滿。"                        | "This household has no room for more."
  no_such_household | "沒有這個戶號。"                          | "No household has that number."
  no_such_lamp      | "本廟沒有這種燈。"                        | "The temple has no such lamp."
  nothing_to_repeat | "去年沒有可續點的燈。"                    | "Nobody here has a lamp from last year to repeat."
  changed_elsewhere | "別的櫃檯改過這一戶，請 /cancel 後重開。" | "Another counter changed it. /cancel and reopen."
  register_full     | "登記簿已滿。"                            | "The register is full."
  not_saved         | "未能存檔，請再確認一次。"                | "It wasn't saved. Confirm again."
  maybe_saved       | "不確定是否已存檔，請再確認一次。"        | "It may not have been saved. Confirm again."
}

// The reasons about lamps that need wording of their own.
pub type LampMistake = lamps_full(lamp: Text, free: Int) | has_lamps(household: Int) | bad_roll_year
