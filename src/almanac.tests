import ./samples { leap, lunar, months_file, sample_almanac, solar }

// These are well-known days. Some software has the New Years of 2027 and 2030 a day out, and the
// leap months of 1987 and 2033 in the wrong place.
test "the sample table agrees with known dates" {
  calendar = sample_almanac().calendar
  known = [
    (solar(1912, 2, 18), lunar(1912, 1, 1)),
    (solar(1949, 10, 1), lunar(1949, 8, 10)),
    (solar(1985, 2, 20), lunar(1985, 1, 1)),
    (solar(1987, 7, 26), leap(1987, 6, 1)),
    (solar(1999, 9, 21), lunar(1999, 8, 12)),
    (solar(2000, 1, 1), lunar(1999, 11, 25)),
    (solar(2020, 5, 23), leap(2020, 4, 1)),
    (solar(2024, 9, 17), lunar(2024, 8, 15)),
    (solar(2027, 2, 6), lunar(2027, 1, 1)),
    (solar(2030, 2, 3), lunar(2030, 1, 1)),
    (solar(2033, 12, 22), leap(2033, 11, 1)),
  ]
  for (date, expected) in known {
    expect calendar.to_lunar(date) == expected
    expect calendar.to_solar(expected) == date
  }
}

test "the table that was read can be written out again as the file has it" {
  almanac = sample_almanac()
  var written = List<Text>()
  for span in almanac.calendar.spans {
    if span.month.number == 1 and not span.month.is_leap {
      spring = almanac.springs.get(span.month.year) else panic("no 立春")
      written.push("{Date.from_day_number(span.first)}  {spring} ")
    }

    mark = if span.month.is_leap { "+" } else { "" }
    written[written.size - 1].add(" {mark}{span.end - span.first}")
  }

  lines = months_file.utf8_lossy().lines().filter(line => not line.starts_with("#"))
  expect written.join("\n") == lines.join("\n")
}

const year_2022 = "2022-02-01 2022-02-04 30 29 30 29 30 30 29 30 29 30 29 30"
const year_2023 = "2023-01-22 2023-02-04 29 30 +29 29 30 30 29 30 30 29 30 29 30"

test "a table may have comments, and come from Notepad" {
  read = parse("\u{feff}# 月表\r\n\r\n{year_2022}\r\n{year_2023} # 閏二月\r\n")
  expect read.calendar.spans.size == 25
  expect read.springs.get(2023) == solar(2023, 2, 4)
}

test "a slip in the table is refused, with its line" {
  slips = [
    ("2023-01-22", "2023-01-23", Flaw.not_next),
    ("2023-01-22", "2023-1-22", Flaw.bad_date),
    ("2023-02-04", "02-04", Flaw.bad_date),
    ("2023-02-04", "2023-02-02", Flaw.bad_spring),
    ("2023-02-04", "2023-02-06", Flaw.bad_spring),
    ("2023-02-04", "2023-04-02", Flaw.bad_spring),
    ("2023-02-04", "2024-02-04", Flaw.bad_spring),
    ("+29", "+28", Flaw.bad_length),
    ("+29", "29", Flaw.bad_months),
    ("+29", "+29 +29", Flaw.bad_months),
    ("+29 29", "+29 29 +29", Flaw.bad_months),
    ("+29 29", "+29", Flaw.bad_months),
    ("29 30 +29", "+29 29 30", Flaw.bad_months),
  ]
  for (right, wrong, expected) in slips {
    text = "{year_2022}\n{year_2023.replace(right, wrong)}"
    expect parse(text) fails BadTable { line_number: 2, flaw } and flaw == expected
  }

  expect parse("{year_2022}\n{year_2022}") fails BadTable { line_number: 2, flaw: :not_next }
  expect parse("2022-02-01") fails BadTable { line_number: 1, flaw: :bad_date }
  expect parse("# nothing") fails BadTable { flaw: :no_years, .. }
}
