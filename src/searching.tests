import ./hours { Hour }
import ./samples { solar }

test "a search overlooks how a name was typed, and the record keeps it" {
  (stored, sought) = each(
    ("\u{f9f4}美", "林美"),
    ("葛\u{e0100}明", "葛明"),
    ("王　明", "王明"),
    ("Ａmy Lin", "amy lin"),
  )
  var register = Register {}
  family = family_of("府前路1號", [stored, stored])
  expect register.save(none, family, 2027) == 1
  expect register.find(sought)
    == Matches { listed: [(1, Record { family, years: [2027], people: [0, 1] })], count: 1 }
}

test "a very common name is counted in full, though not listed in full" {
  var register = Register {}
  for i in 1..=101 {
    expect register.save(none, family_of("府前路{i}號", ["陳怡君"]), 2027) == i
  }

  found = register.find("陳怡君")
  expect found.count == 101 and found.listed.size == 100
}

// A scan of the earlier households at each save would take minutes.
test "many households at one address don't slow a save" {
  set_time_limit(30s)
  var register = Register {}
  for i in 1..=40_000 {
    expect register.save(none, family_of("不詳", ["陳{i}"]), 2027) == i
  }
}

type Detail = address | names | dates | hours

// One of many households that differ in just this detail.
fn alike(detail: Detail, index: Size) -> Household {
  var family = family_of("府前路1號", ["甲", "甲", "甲", "甲"])
  if detail is :address { family.address = "府前路{index}號" }
  for place, edit member in family.members {
    digit = index / 12.pow(place) % 12
    match detail {
      :address => {}
      :names => member.name = "甲{digit}"
      :dates => member.born = :solar(solar(1952, 3, digit + 1))
      :hours => member.hour = Hour.all[digit]
    }
  }

  family
}

test "however alike households are, each is quickly given its own number, and keeps it" {
  set_time_limit(60s)
  detail = each(Detail.all)
  var register = Register {}
  for _ in 0..2 {
    for index in 0..20_000 {
      expect register.save(none, alike(detail, index), 2027) == index + 1
    }
  }
}
