import ./samples { leap, lunar, sample_almanac, solar }

fn reading(text: Str) -> Reading {
  typed = dates.read(text) else panic("not a date")
  interpret(sample_almanac().calendar, typed.kind else panic("no calendar"), typed)
}

// The day that a date comes to, if there's nothing to ask about it.
fn settled_day(text: Str) -> LunarDate? {
  :settled(given) = reading(text) else return none
  birthday(sample_almanac().calendar, given)?.lunar
}

test "a month that came twice is asked about, unless it was marked as leap" {
  expect reading("lunar 2023-2-29") == :either(lunar(2023, 2, 29), leap(2023, 2, 29))
  expect reading("lunar 2023-leap2-29") == :settled(:lunar(leap(2023, 2, 29)))
  expect reading("lunar 2023-3-29") == :settled(:unmarked(lunar(2023, 3, 29)))
  expect settled_day("lunar 2023-3-29") == lunar(2023, 3, 29)
}

test "a thirtieth isn't asked about if just one of the two months had one" {
  expect settled_day("lunar 2023-2-30") == lunar(2023, 2, 30)
  expect settled_day("lunar 2017-6-30") == leap(2017, 6, 30)
}

test "a day that never was is refused, and not moved to a nearby one" {
  text = each(
    "lunar 2023-1-30",
    "lunar 2023-leap2-30",
    "lunar 2023-leap3-1",
    "lunar 2023-2-31",
    "solar 2023-2-29",
    "solar 2023-leap2-1",
  )
  expect reading(text) fails :no_such_date
}

expect reading(each("lunar 1911-12-1", "lunar 2051-1-1")) fails :outside_table
expect reading("solar 2024-2-29") == :settled(:solar(solar(2024, 2, 29)))
expect birthday(sample_almanac().calendar, :solar(solar(1912, 2, 17))) is none
