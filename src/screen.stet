// What the volunteer sees. Every reply ends with a question, which is a line that begins with "? "
// and a word for what's being asked. What a client typed never begins a line.
part refusals

import server/listener
import ./dates
import ./dialogue { Draft, Question, Stage }
import ./hours
import ./household { Member }
import ./lamps { Occupied, Offer }
import ./mistake { Mistake }
import ./opening { Opened }
import ./records { HouseholdNumber }
import ./register { Duplicate, Matches }
import ./sheet { Entry, Renumbering, Sheet }
import ./wall { Roll }

pub fn greeting(temple_name: Str, is_register_empty: Bool) -> Text {
  warning = if is_register_empty { empty_register } else { "" }
  "{temple_name} 點燈登記 Blessing register\n{warning}"
    + "/back 上一步 go back | /cancel 放棄 drop the entry\n"
}

// A server that's started on the wrong data folder would sell the wall again.
const empty_register = "登記簿是空的。若先前已有登記，請先停下，檢查資料夾。"
  + " The register is empty. If it shouldn't be, stop and check the data folder.\n"

pub const goodbye = "平安 Goodbye.\n"

// What's shown once, on reaching a stage.
pub fn introduction(stage: Stage, duplicates: [Duplicate]) -> Text {
  claim if stage is :entering(draft, :read_back(sheet)) {
    result == read_back_words(sheet, draft.occupied(), duplicates)
  }

  match stage {
    :entering(draft, :read_back(sheet)) => read_back(sheet, draft.occupied(), duplicates)
    :entering(_, :birth_hour(_, _, day)) =>
      "{dates.solar_text(day.solar)} = {dates.lunar_text(day.lunar)}\n"
    :entering(draft, :replacement_date(person)) => on_record(draft.family.members[person.index])
      + "本廟的月表無法推算原有的生日。 The temple's table can't place the date on record.\n"
      + "請重新輸入，或以 remove 刪除此人。 Give it again, or type remove to leave them out.\n"
    else => ""
  }
}

// There's no read-back until the date is replaced, so this is the counter's only sight of it.
fn on_record(member: Member) -> Text {
  date = match member.born {
    :solar(solar) => dates.solar_text(solar)
    :lunar(lunar) | :unmarked(lunar) => dates.lunar_text(lunar)
  }

  "原有資料 On record: {member.name} {date} {hours.text(member.hour)}\n"
}

pub fn question(offers: [Offer], stage: Stage) -> Text {
  wording: Text = match stage {
    :counter => "counter: new 新戶 | find NAME 依姓名查詢 | open N 依戶號開啟"
      + " | roll LAMP [YEAR] 燈位名冊 | quit 離開"
    :new_address(_) => "address: 地址 The household's address"
    :entering(draft, asked) => about_household(offers, draft, asked)
  }

  "? {wording}\n"
}

fn about_household(offers: [Offer], draft: Draft, asked: Question) -> Text {
  match asked {
    :next_name =>
      "name: 第{draft.family.members.size + 1}位姓名，空行結束 Next name, or a blank line to finish"
    :birth_date(person) | :replacement_date(person) =>
      "birth: {person.name} 的生日 Birth date, as 國曆 1952-3-8 or 農曆 41-2-13"
    :which_calendar(_, _) => "calendar: solar 國曆 | lunar 農曆"
    :which_month(_, ordinary, leap) =>
      "leap: 該年有閏月 That month came twice. ordinary 平月 ({dates.month_text(ordinary.month)})"
        + " | leap 閏月 ({dates.month_text(leap.month)})"
    :birth_hour(_, _, _) => "hour: 時辰 Birth hour, as 辰 or 07:30, or ? 不詳 if unknown"
    :read_back(_) => "confirm: yes 確認，或輸入更正 or type a correction"
      + " | again 照去年 | light N LAMP 加燈 | unlight N LAMP 退燈 (N 可為 all)"
      + offers.map(offer => " | {offer.name} {offer.price}元").join("")
    :corrected_name(index) =>
      "name: 第{index + 1}位的正確姓名 The right name for number {index + 1}"
    :corrected_address => "address: 正確地址 The right address"
  }
}

// What comes before the slips in the reply to `yes`. `placed` is the sheet that was `confirmed`,
// once its lamps have their places.
pub fn receipt(number: HouseholdNumber, confirmed: Sheet, placed: Sheet) -> Text {
  claim result == receipt_words(number, confirmed, placed)

  registered(number) + confirmed.bill_line() + renumbered(confirmed.renumberings(placed))
}

fn registered(number: HouseholdNumber) -> Text { "已登記 Registered as household {number}.\n" }

fn renumbered(changes: [Renumbering]) -> Text {
  changes.map(it => "改號 {it.person} {it.lamp} 原第{it.asked}號 改第{it.given}號\n").join("")
}

pub fn years_on_record(opened: Opened) -> Text {
  "第{opened.number}戶 已登記{dates.years_text(opened.years)}\n"
}

pub fn matches(found: Matches) -> Text {
  var text = "找到{found.count}戶 Found {found.count.with_noun("household", "households")}.\n"
  for (number, record) in found.listed {
    first = record.family.members.first() else panic("an empty household is never confirmed")
    people = "{first.name} 共{record.family.members.size}人"
    year = dates.year_text(record.greatest_year())
    text.add("第{number}戶 {people} {record.family.address} 上次登記{year}\n")
  }

  if found.count > found.listed.size {
    text.add("未全部列出，請改查其他家人。 Not all are listed. Try another relative's name.\n")
  }

  text
}

pub fn roll(listed: Roll) -> Text {
  Roll { lamp_name, year, free, lights } = listed
  money = lights.sum(((_, light)) => light.price)
  var text = "{dates.year_text(year)} {lamp_name} 已點{lights.size}盞 尚餘{free}位 燈金{money}元\n"
  for (id, light) in lights {
    text.add("第{id.place}號 {light.person_name} 第{light.household}戶\n")
  }

  text
}

fn read_back(sheet: Sheet, occupied: Occupied, duplicates: [Duplicate]) -> Text {
  claim result == read_back_words(sheet, occupied, duplicates)

  var text = "請向家屬覆誦 Read this back to the family:\n"
  text.add("年度 {sheet.year_text()}\n地址 {sheet.address}\n")
  spec start = text.bytes
  for index, entry in sheet.entries {
    invariant text == start + numbered(sheet.entries[..index], occupied)

    text.add("{index + 1}. {entry.name}\n")
    text.add("   {entry.birth_text()} ({dates.solar_text(entry.born.solar)})\n")
    text.add("   {entry.standing_text()}\n")
    text.add(entry.lamps_line("   ", occupied))
  }

  text + sheet.bill_line() + duplicate_lines(duplicates) + corrections
}

fn duplicate_lines(duplicates: [Duplicate]) -> Text {
  var text = ""
  for Duplicate { number, shared } in duplicates {
    advice = "若是同一戶 If it's the same family: /cancel, open {number}"
    text.add("可能重複 第{number}戶 {shared.join("、")} ({advice})\n")
  }

  text
}

const corrections = """
  更正 Corrections: name N 姓名 | birth N 生日 | hour N 時辰 | remove N 刪除 | add 加人
    order 2 1 3 排序 | address 地址 | year 116 年度 | 空行 a blank line reads it again

  """

// ## What the claims mean

// The very bill that was read back, and each number that isn't the one that was asked for.
pub spec fn receipt_words(number: HouseholdNumber, confirmed: Sheet, placed: Sheet) -> [u8] {
  registered(number).bytes
    + confirmed.bill_line().bytes
    + renumbered(confirmed.renumberings(placed)).bytes
}

// The family hears the same year, address, names and details that its slips will have.
pub spec fn read_back_words(sheet: Sheet, occupied: Occupied, duplicates: [Duplicate]) -> [u8] {
  "請向家屬覆誦 Read this back to the family:\n年度 ".bytes
    + sheet.year_words()
    + "\n地址 {sheet.address}\n".bytes
    + numbered(sheet.entries, occupied)
    + sheet.bill_line().bytes
    + duplicate_lines(duplicates).bytes
    + corrections.bytes
}

spec fn numbered(entries: [Entry], occupied: Occupied) -> [u8] {
  last = entries.last() else return []
  numbered(entries[..entries.size - 1], occupied) + entry_words(entries.size, last, occupied)
}

spec fn entry_words(number: Int, entry: Entry, occupied: Occupied) -> [u8] {
  signed_decimal(number)
    + ". {entry.name}\n   ".bytes
    + entry.birth_words()
    + " ({dates.solar_text(entry.born.solar)})\n   ".bytes
    + entry.standing_words()
    + "\n".bytes
    + entry.lamps_line("   ", occupied).bytes
}
