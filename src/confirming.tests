import ./lamps { Lamp }

test "a change that's confirmed twice isn't taken for another counter's" {
  var register = Register {}
  opened = register.open(register.save(none, family_of("府前路1號", ["甲"]), 2027))
  for _ in 0..2 {
    expect register.save(opened, family_of("府前路1號", ["乙"]), 2027) == 1
  }

  expect register.save(opened, family_of("府前路1號", ["丙"]), 2027) fails :changed_elsewhere
}

test "a full register refuses a new household, and still serves the ones that it has" {
  set_time_limit(120s)
  var register = Register {}
  for i in 1..=200_000 {
    register.households.insert(i, Record {
      family: Household { address: "{i}" },
      years: [2027],
      people: [],
    })
  }

  family = family_of("府前路1號", ["甲"])
  expect register.save(none, family, 2027) fails :register_full
  expect register.save(register.open(200_000), family, 2027) == 200_000
  expect register.save(none, family, 2027) == 200_000
}

test "namesakes keep their own ids, and a newcomer doesn't get the id of someone they replace" {
  var register = Register {}
  family = family_of("府前路1號", ["甲", "甲", "甲"])
  opened = register.open(register.save(none, family, 2027))
  _ = register.confirm(
    opened,
    family,
    2027,
    [Holder { origin: 1 }, Holder { origin: 0 }, Holder {}],
    [],
  )
  people = register.open(1).people
  expect people[..2] == [1, 0] and not opened.people.has(people[2])
}

// ## Lamps

const dipper = Offer { name: "斗燈", price: 3600, places: 2 }

// The member who was at this index, with the lamps that they had.
fn Opened.kept(self, origin: Size, year: Int) -> Holder {
  Holder { origin, lamps: @lamps_of(origin, year) }
}

fn lighting(origin: Size?) -> Holder { Holder { origin, lamps: [dipper.unplaced()] } }

fn Register.save_as(edit self, opened: Opened?, names: [Name], year: Int, holders: [Holder]) {
  number = @confirm(opened, family_of("府前路1號", names), year, holders, [dipper])
  expect number == 1
}

// Household 1's lights, each as its year, its place, its person's name and their present number.
fn Register.summary(self) -> Text {
  opened = @open(1)
  lights = opened.lights.map(((id, light)) => {
    number = (opened.people.find(light.person) else -1) + 1
    "{id.year}#{id.place}{light.person_name}{number}"
  })

  lights.join(" ")
}

// Household 1 has two people who are alike in every detail. The first has a lamp for 2026.
fn twins() -> Register {
  var register = Register {}
  register.save_as(none, ["甲", "甲"], 2026, [lighting(none), Holder {}])
  register
}

test "a place that's given up is freed before any is taken" {
  var register = Register {}
  register.save_as(none, ["甲", "乙", "丙"], 2027, [Holder {}, lighting(none), lighting(none)])
  opened = register.open(1)
  register.save_as(opened, ["甲", "乙", "丙"], 2027, [
    lighting(0),
    opened.kept(1, 2027),
    Holder { origin: 2 },
  ])
  expect register.summary() == "2027#1乙2 2027#2甲1"
}

test "if a lamp has too few places, nothing changes" {
  var register = twins()
  opened = register.open(1)
  expect register.save_as(opened, ["乙", "丙", "丁"], 2026, [
    lighting(1),
    lighting(none),
    lighting(none),
  ]) fails :lamps_full("斗燈", 2)
  expect register.open(1) == opened
}

test "another year's lamp follows its own twin, and takes their new name" {
  var register = twins()
  register.save_as(register.open(1), ["甲", "乙"], 2027, [
    Holder { origin: 1 },
    Holder { origin: 0 },
  ])
  expect register.summary() == "2026#1乙2"
}

test "a removed person's lamp for another year isn't freed later, or passed to a newcomer" {
  var register = Register {}
  register.save_as(none, ["甲", "乙"], 2026, [Holder {}, lighting(none)])
  register.save_as(register.open(1), ["甲"], 2027, [Holder { origin: 0 }])
  register.save_as(register.open(1), ["丙", "甲"], 2026, [Holder {}, Holder { origin: 0 }])
  expect register.summary() == "2026#1乙0"
}

test "a counter that didn't see twins change places can't correct the wrong one" {
  var register = twins()
  opened = register.open(1)
  register.save_as(opened, ["甲", "甲"], 2027, [Holder { origin: 1 }, Holder { origin: 0 }])
  expect register.save_as(opened, [each("甲", "乙"), "甲"], 2027, [
    Holder { origin: 0 },
    Holder { origin: 1 },
  ]) fails :changed_elsewhere
}

test "counters that add the same person for different years both keep their lamps" {
  var register = twins()
  opened = register.open(1)
  for year in [2026, 2027] {
    register.save_as(opened, ["甲", "甲", "乙"], year, [
      opened.kept(0, year),
      opened.kept(1, year),
      lighting(none),
    ])
  }

  expect register.summary() == "2026#1甲1 2026#2乙3 2027#1乙3"
}

test "counters that remove the same person for different years each give up that year's lamp" {
  var register = twins()
  register.save_as(register.open(1), ["甲", "甲"], 2027, [lighting(0), Holder { origin: 1 }])
  opened = register.open(1)
  register.save_as(opened, ["甲"], 2026, [Holder { origin: 1 }])
  expect register.summary() == "2027#1甲0"
  register.save_as(opened, ["甲"], 2027, [Holder { origin: 1 }])
  expect register.summary() == ""
}

test "a save that's repeated takes no second place" {
  var register = twins()
  expect register.save_as(none, ["甲", "甲"], 2026, [lighting(none), Holder {}]) fails :has_lamps(1)

  opened = register.open(1)
  holders = [lighting(0), Holder { origin: 1 }]
  register.save_as(opened, ["甲", "甲"], 2027, holders)
  expect register.save_as(opened, ["甲", "甲"], 2027, holders) fails :changed_elsewhere
  expect register.summary() == "2026#1甲1 2027#1甲1"
}

test "a retyped household can have lamps for a year that it has none for" {
  var register = twins()
  register.save_as(none, ["甲", "甲"], 2027, [Holder {}, lighting(none)])
  expect register.summary() == "2026#1甲1 2027#1甲2"
}

test "a new household is refused if any household that it matches has lamps, and not just the first" {
  var register = Register {}
  family = family_of("府前路1號", ["甲"])
  _ = register.save(none, family, 2027)
  second = register.open(register.save(none, family_of("府前路2號", ["甲"]), 2027))
  expect register.confirm(second, family, 2027, [lighting(0)], [dipper]) == 2
  expect register.save(none, family, 2027) fails :has_lamps(2)
  expect register.save(none, family, 2026) == 1
}

// ## Lamps that ask for a number

fn wishing(origin: Size?, wish: lamps.Place) -> Holder {
  Holder { origin, lamps: [Lamp { ..dipper.unplaced(), wish }] }
}

test "a lamp gets the number that it asks for, and an earlier relative's lamp doesn't take it" {
  (first, second, expected) = each(
    (Holder {}, wishing(none, 2), "2027#2乙2"),
    (lighting(none), wishing(none, 1), "2027#1乙2 2027#2甲1"),
  )
  var register = Register {}
  register.save_as(none, ["甲", "乙"], 2027, [first, second])
  expect register.summary() == expected
}

test "a number that someone has stays theirs, unless the same save gives it up" {
  var register = twins()
  opened = register.open(1)
  (first, expected) =
    each((opened.kept(0, 2026), "2026#1甲1 2026#2乙2"), (Holder { origin: 0 }, "2026#1乙2"))
  register.save_as(opened, ["甲", "乙"], 2026, [first, wishing(1, 1)])
  expect register.summary() == expected
}

test "lamps that ask for numbers need room like any others" {
  var register = twins()
  opened = register.open(1)
  holders = [opened.kept(0, 2026), wishing(1, 1), wishing(none, 2)]
  expect register.save_as(opened, ["甲", "乙", "丙"], 2026, holders) fails :lamps_full("斗燈", 1)
  expect register.open(1) == opened
}
