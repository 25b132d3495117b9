// Lays out a confirmed sheet as the temple's slips. A large household goes on to further slips.
import ./customs { Customs }
import ./records { HouseholdNumber }
import ./sheet { Entry, Sheet }

// People stay apart from the wording around them until the last moment, so that claims can follow
// them there.
type Line = person(Entry) | wording(Text)

const rule = "=".repeat(48)

pub fn print(customs: Customs, number: HouseholdNumber, sheet: Sheet) -> Text {
  claim result == slips_up_to(customs, number, sheet, sheet.entries.size)

  lines = lay_out(customs, number, sheet)
  var text = ""
  for done, line in lines {
    invariant text == spelled(lines[..done])

    text.add(line.text())
  }

  text
}

fn Line.text(self) -> Text {
  claim result == spelling(self)

  match self {
    :person(entry) => "信眾 {entry.name}\n     {entry.birth_text()}\n     {entry.standing_text()}\n"
      + entry.lamps_line("     ", Set())
    :wording(words) => "{words}\n"
  }
}

fn lay_out(customs: Customs, number: HouseholdNumber, sheet: Sheet) -> List<Line> {
  // Across the slips, each person is there once, unchanged and in the family's order.
  claim people_in(result) == sheet.entries
  claim spelled(result) == slips_up_to(customs, number, sheet, sheet.entries.size)

  room = customs.names_per_slip
  count = sheet.entries.size
  var lines = List<Line>()
  for index, entry in sheet.entries {
    invariant people_in(lines) == sheet.entries[..index]
    invariant spelled(lines) == slips_up_to(customs, number, sheet, index)

    spec before = spelled(lines)
    if index % room == 0 {
      lines.push(:wording(heading(customs, number, sheet, index / room + 1)))
    }

    prove spelled(lines) == before + top(customs, number, sheet, index)
    lines.push(:person(entry))
    prove spelled(lines) == before + top(customs, number, sheet, index) + person_lines(entry)
    if (index + 1) % room == 0 or index + 1 == count {
      lines.push(:wording("\n{customs.blessing}\n{rule}"))
    }

    prove spelled(lines)
      == before
        + top(customs, number, sheet, index)
        + person_lines(entry)
        + bottom(customs, sheet, index)
  }

  lines
}

fn heading(customs: Customs, number: HouseholdNumber, sheet: Sheet, page: Int) -> Text {
  claim result == heading_words(customs, number, sheet, page)

  place = "第{number}戶 第{page}張 共{sheet.entries.size.ceil_div(customs.names_per_slip)}張"
  "\n{rule}\n{customs.name} 點燈祈福疏\n{sheet.year_text()} {place}\n地址 {sheet.address}\n"
}

// ## What the claims mean

spec fn people_in(lines: [Line]) -> [Entry] {
  lines.flat_map(line => if line is :person(entry) { [entry] } else { [] })
}

spec fn spelled(lines: [Line]) -> [u8] { lines.flat_map(line => spelling(line)) }

spec fn spelling(line: Line) -> [u8] {
  match line {
    :person(entry) => person_lines(entry)
    :wording(words) => words.bytes + "\n".bytes
  }
}

// Under each name come that person's own birth date, hour, zodiac year, age, observances and lamps.
spec fn person_lines(entry: Entry) -> [u8] {
  opaque
  "信眾 {entry.name}\n     ".bytes
    + entry.birth_words()
    + "\n     ".bytes
    + entry.standing_words()
    + "\n".bytes
    + entry.lamps_line("     ", Set()).bytes
}

spec fn heading_words(customs: Customs, number: HouseholdNumber, sheet: Sheet, page: Int) -> [u8] {
  opaque
  "\n{rule}\n{customs.name} 點燈祈福疏\n".bytes
    + sheet.year_words()
    + " 第{number}戶 第{page}張 共{sheet.entries.size.ceil_div(customs.names_per_slip)}張\n".bytes
    + "地址 {sheet.address}\n".bytes
}

// A slip's heading comes above the first person on it.
spec fn top(customs: Customs, number: HouseholdNumber, sheet: Sheet, index: Int) -> [u8] {
  room = customs.names_per_slip
  if index % room != 0 { return [] }
  heading_words(customs, number, sheet, index / room + 1) + "\n".bytes
}

// The blessing ends a slip that's full, and the last one.
spec fn bottom(customs: Customs, sheet: Sheet, index: Int) -> [u8] {
  if (index + 1) % customs.names_per_slip != 0 and index + 1 < sheet.entries.size { return [] }
  "\n{customs.blessing}\n{rule}\n".bytes
}

// The text of the slips, as far as their first `done` people.
spec fn slips_up_to(customs: Customs, number: HouseholdNumber, sheet: Sheet, done: Int) -> [u8] {
  if not (0 < done <= sheet.entries.size) { return [] }

  index = done - 1
  slips_up_to(customs, number, sheet, index)
    + top(customs, number, sheet, index)
    + person_lines(sheet.entries[index])
    + bottom(customs, sheet, index)
}
