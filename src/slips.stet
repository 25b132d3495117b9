// Lays out a confirmed sheet as the temple's slips. A large household goes on to further slips.
import ./customs { Customs }
import ./household { Name }
import ./register { HouseholdNumber }
import ./sheet { Entry, Sheet }

// Names stay apart from the wording around them until the last moment, so that claims can follow
// them there.
type Line = person(Name) | wording(Text)

const rule = "=".repeat(48)

pub fn print(customs: Customs, number: HouseholdNumber, sheet: Sheet) -> Text {
  lay_out(customs, number, sheet).map(line => line.text()).join("")
}

fn Line.text(self) -> Text {
  match self {
    :person(name) => "信眾 {name}\n"
    :wording(words) => "{words}\n"
  }
}

spec fn names_in(lines: [Line]) -> [Name] {
  lines.flat_map(line => if line is :person(name) { [name] } else { [] })
}

fn lay_out(customs: Customs, number: HouseholdNumber, sheet: Sheet) -> List<Line> {
  // Across the slips, each name is there once, unchanged and in the family's order.
  claim names_in(result) == sheet.entries.map(entry => entry.name)

  room = customs.names_per_slip
  count = sheet.entries.size
  var lines = List<Line>()
  for index, entry in sheet.entries {
    invariant names_in(lines) == sheet.entries[..index].map(it => it.name)

    if index % room == 0 {
      place = "第{number}戶 第{index / room + 1}張 共{count.ceil_div(room)}張"
      lines.push(:wording(heading(customs, sheet, place)))
    }

    lines.push(:person(entry.name))
    lines.push(:wording(details(entry)))
    if (index + 1) % room == 0 or index + 1 == count {
      lines.push(:wording("\n{customs.blessing}\n{rule}"))
    }
  }

  lines
}

fn heading(customs: Customs, sheet: Sheet, place: Str) -> Text {
  "\n{rule}\n{customs.name} 點燈祈福疏\n{sheet.year_text()} {place}\n地址 {sheet.address}\n"
}

fn details(entry: Entry) -> Text { "     {entry.birth_text()}\n     {entry.standing_text()}" }
