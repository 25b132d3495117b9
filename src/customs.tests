import ./samples { customs_file, lunar, sample_customs }

test "in the year of the Goat, each sign has its own observances" {
  due = List.filled_by(12, i => sample_customs().observances_for(2027, 1984 + i, 40).join(" "))
  expect due == [
    "光明燈", "光明燈 安太歲", "光明燈", "光明燈 制白虎", "光明燈", "光明燈 制天狗", "光明燈",
    "光明燈 安太歲", "光明燈", "光明燈", "光明燈", "光明燈 制五鬼",
  ]
}

expect sample_customs().observances_for(2027, 2012, 16) == ["光明燈", "做十六歲"]
expect sample_customs().observances_for(2027, 1979, 49) == ["光明燈", "安太歲", "逢九祈安"]

test "slips are for the coming year from the month that the temple states" {
  expect sample_customs().usual_year(lunar(2026, 9, 30)) == 2026
  expect sample_customs().usual_year(each(lunar(2026, 10, 1), lunar(2027, 1, 1))) == 2027
}

test "the usual year turns in the stated month, or at the New Year if that's the first" {
  opens = each(1..=12)
  customs = Customs { ..sample_customs(), next_year_opens_in_month: opens }
  months_before = if opens == 1 { 12 } else { opens - 1 }
  expect List.filled_by(12, i => customs.usual_year(lunar(2026, i + 1, 1)))
    == List.filled(months_before, 2026) + List.filled(12 - months_before, 2027)
}

test "customs that make no sense are refused" {
  (right, wrong) = each(
    (`"spring"`, `"autumn"`),
    ("[0, 6]", "[0, 12]"),
    (": 6,", ": 0,"),
    (": 10,", ": 0,"),
    (`"next_year_opens_in_month": 10,`, ""),
    ("光明燈", `光明\n燈`),
    ("zodiac_year_begins", "zodiac_begins"),
  )
  expect json.decode_strict<Customs>(customs_file.replace(right, wrong)) fails json.Error { .. }
}

// The sample's customs, with other lamps.
fn with_lamps(listed: Str) -> Customs {
  (before, _) = customs_file.cut_bytes(`"lamps"`)
  json.decode_strict<Customs>(concat([before, `"lamps": [`, listed, "]}"]))
}

fn offer(name: Str, price: Str = "600", places: Str = "10") -> Text {
  "\{\"name\": \"{name}\", \"price\": {price}, \"places\": {places}}"
}

expect sample_customs().lamps.map(it => "{it.name} {it.price} {it.places}")
  == ["光明燈 600 3000", "文昌燈 800 500", "斗燈 3600 2"]

test "customs that don't mention lamps have none" {
  (before, _) = customs_file.cut_bytes(",\n  \"lamps\"")
  expect json.decode_strict<Customs>(concat([before, "}"]))
    == Customs { ..sample_customs(), lamps: [] }
}

test "a lamp's price and places are taken up to their limits" {
  expect with_lamps(offer("LED燈", each("0", "1000000"), each("1", "50000"))).lamps.size == 1
}

test "lamps that make no sense are refused" {
  listed = each(
    offer("斗燈", price: "-1"),
    offer("斗燈", price: "1000001"),
    offer("斗燈", price: "0.5"),
    offer("斗燈", places: "0"),
    offer("斗燈", places: "50001"),
    offer(""),
    offer("斗 燈"),
    offer("斗\u{3000}燈"),
    offer("斗燈\u{fdfa}"),  // The dialogue would hear this character as four words.
    "{offer("斗燈")}, {offer("光明燈")}, {offer("斗燈", price: "1")}",
    "{offer("LED燈")}, {offer("ｌｅｄ燈")}",
  )
  expect with_lamps(listed) fails json.Error { .. }
}
