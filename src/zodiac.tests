import time { Date }
import ./births
import ./samples { months_file, sample_almanac, solar }

fn born_on(date: Date) -> Birthday {
  births.birthday(sample_almanac().calendar, :solar(date)) else panic("not in the table")
}

fn animals_by_each_boundary(date: Date) -> Text {
  almanac = sample_almanac()
  years = Boundary.all.filter_map(boundary => birth_year(almanac, boundary, born_on(date)))
  years.map(year => "{animal(year)}").join("")
}

test "the boundaries differ between 立春 and a New Year that follows it" {
  expect animals_by_each_boundary(solar(1985, 2, 3)) == "鼠鼠"
  expect animals_by_each_boundary(solar(1985, 2, each(4, 19))) == "鼠牛"
  expect animals_by_each_boundary(solar(1985, 2, 20)) == "牛牛"
}

test "the boundaries differ between a New Year and a 立春 that follows it" {
  expect animals_by_each_boundary(solar(2023, 1, 21)) == "虎虎"
  expect animals_by_each_boundary(each(solar(2023, 1, 22), solar(2023, 2, 3))) == "兔虎"
  expect animals_by_each_boundary(solar(2023, 2, 4)) == "兔兔"
}

expect birth_year(sample_almanac(), :spring, born_on(solar(2051, 2, 5))) is none

test "a baby born on New Year's Eve is two the next day" {
  expect age(born_on(solar(2027, 2, 5)), 2027) == 2
  expect age(born_on(solar(2027, 2, 6)), 2027) == 1
}

expect [1911, 1952, 1984, 2027].map(year => year_name(year)) == ["辛亥", "壬辰", "甲子", "丁未"]

test "the sixty years have their own names and animals, and then come round again" {
  names = List.filled_by(60, i => year_name(1924 + i))
  expect names.first_items(12).join(" ")
    == "甲子 乙丑 丙寅 丁卯 戊辰 己巳 庚午 辛未 壬申 癸酉 甲戌 乙亥"
  expect Set.of(names).size == 60 and names == List.filled_by(60, i => year_name(1984 + i))
  first = each(1912, 2020)
  expect List.filled_by(12, i => "{animal(first + i)}").join("") == "鼠牛虎兔龍蛇馬羊猴雞狗豬"
}

test "on every day of the table, an age is one more than the New Years that have come since" {
  almanac = sample_almanac()

  // These are read straight from the file, and not by way of the calendar.
  new_years = months_file.utf8_lossy().lines().filter_map(line => Date.parse(line.cut(' ').0))
  for date in solar(1912, 2, 18).through(solar(2028, 1, 25)) {
    born = births.birthday(almanac.calendar, :solar(date)) else panic("{date} is missing")
    expect age(born, 2027) == 1 + new_years.count(day => date < day and day.year <= 2027)
  }
}
