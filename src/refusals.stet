// The wording of every line that begins with "! ".
part of screen

pub table refusal(mistake: Mistake) -> Text {
  :not_utf8               => refused("not_utf8", "請將終端機設為 UTF-8。", "Set the terminal to UTF-8.")
  :line_too_long          => refused("line_too_long", "這一行太長。", "That line is too long.")
  :not_a_choice           => refused("not_a_choice", "沒有這個選項。", "That isn't one of the choices.")
  :bad_address            => refused("bad_address", "地址空白、太長或無法列印。", "The address is blank, too long or unprintable.")
  :bad_name               => refused("bad_name", "姓名太長或無法列印。", "The name is too long or unprintable.")
  :bad_date               => refused("bad_date", "請依序輸入年、月、日。", "Give the year, the month and the day.")
  :future_date            => refused("future_date", "這一天還沒到。", "That day hasn't come yet.")
  :table_ended            => refused("table_ended", "本廟的月表沒有今天。", "The temple's table doesn't have today.")
  :no_such_date           => refused("no_such_date", "該曆沒有這一天。", "That calendar has no such day.")
  :lunar_words            => refused("lunar_words", "正、冬、臘、初是農曆的說法。", "That date is worded as lunar, so it isn't solar.")
  :outside_table          => refused("outside_table", "本廟的月表沒有這一天。", "That date is outside the temple's table.")
  :bad_hour               => refused("bad_hour", "請輸入時辰、24 小時制時間或 ?。", "Give a period, a 24-hour time, or ?.")
  :bad_number             => refused("bad_number", "沒有這個編號的人。", "Nobody in the read-back has that number.")
  :bad_order              => refused("bad_order", "每個編號須各列一次。", "List each person's number exactly once.")
  :bad_year(:slips)       => refused("bad_year", "只能登記今年或明年。", "Slips are for this lunar year or the next.")
  :bad_year(:roll)        => refused("bad_year", "請輸入年份，如 115。", "Give a year, such as 115.")
  :nobody                 => refused("nobody", "一戶至少要有一人。", "A household needs at least one person.")
  :household_full         => refused("household_full", "這一戶人數已滿。", "This household has no room for more.")
  :no_such_household      => refused("no_such_household", "沒有這個戶號。", "No household has that number.")
  :no_such_lamp           => refused("no_such_lamp", "本廟沒有這種燈。", "The temple has no such lamp.")
  :nothing_to_repeat      => refused("nothing_to_repeat", "去年沒有可續點的燈。", "Nobody here has a lamp from last year to repeat.")
  :lamps_full(lamp, free) => refused("lamps_full", "{lamp} 尚餘{free}位，請更正。", "{lamp} has {free.with_noun("place", "places")} free.")
  :has_lamps(number)      => refused("has_lamps", "第{number}戶該年已有燈，請 /cancel 後 open {number}。", "It matches household {number}, which has lamps that year. /cancel and open {number}.")
  :changed_elsewhere      => refused("changed_elsewhere", "別的櫃檯改過這一戶，請 /cancel 後重開。", "Another counter changed it. /cancel and reopen.")
  :register_full          => refused("register_full", "登記簿已滿。", "The register is full.")
  :not_saved              => refused("not_saved", "未能存檔，請再確認一次。", "It wasn't saved. Confirm again.")
  :maybe_saved            => refused("maybe_saved", "不確定是否已存檔，請再確認一次。", "It may not have been saved. Confirm again.")
}

// Why the server is ending a connection. This is none if nothing can be sent, as when a reply may
// have been cut off.
pub table closing(reason: listener.EndReason) -> Text? {
  :full     => refused("full", "櫃檯已滿。", "Too many counters are open.")
  :idle     => refused("idle", "閒置太久，未確認的資料不保留。", "Idle too long. Anything unconfirmed is dropped.")
  :draining => refused("closing", "系統關閉，未確認的資料不保留。", "Closing. Anything unconfirmed is dropped.")
  :too_long or :stopped(_) or :closed or :aborted => none
}

fn refused(word: Str, chinese: Str, english: Str) -> Text { "! {word}: {chinese} {english}\n" }
