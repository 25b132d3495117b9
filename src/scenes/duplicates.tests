// The 可能重複 lines, which point a new household to saved ones that share its people.
import server/scenarios
import ../main { with_server }
import ../samples { table_with_leap_seventh }
import ./families { alone, Family, mrs_wang, the_lins, the_twins, three_around }
import ./steps { enter, register, reply_after, restart, say }

with scenarios

// What each line about a possible duplicate says, before its advice.
fn duplicate_lines(reply: Str) -> List<Text> {
  reply.lines().filter(line => line.starts_with("可能重複")).map(line => "{line.cut_text(" (").0}")
}

test "a read-back names the saved households that share its people, and a yes still saves it" {
  with_server(() => {
    _ = register(the_lins, ["year 115", "light all 光明燈"])
    _ = register(mrs_wang, ["light 1 光明燈"])
    read_back = enter("a", Family {
      home: "台南市安平區安北路2號",
      people: [
        ["王阿好", "國曆1950-06-06", "?"],
        ["林大川", "國曆1978-10-10", "?"],
        ["林淑芬", "農曆69年3月21日", "?"],
      ],
    })

    expect duplicate_lines(read_back) == ["可能重複 第1戶 林大川、林淑芬", "可能重複 第2戶 王阿好"]
    expect duplicate_lines(reply_after("a", ["birth 1", "國曆1950-06-07", "?"]))
      == ["可能重複 第1戶 林大川、林淑芬"]

    reply = say("a", ["yes", "open 3", "/cancel"])
    expect reply.contains("household 3.") and reply.contains("\n第3戶 已登記")
    expect not reply.contains("可能重複")
  })
}

test "each read-back goes by the register as it now stands, and warns after the bill" {
  with_server(() => {
    expect not enter("a", alone("陳金水")).contains("可能重複")
    _ = register(alone("陳金水"))
    warned = say("a", ["light 1 斗燈"])
    expect warned.contains("本次應收3600元\n可能重複 第1戶 陳金水 (")

    _ = reply_after("b", ["open 1", "name 1", "陳金木", "yes"])
    expect not say("a", [""]).contains("可能重複")
    expect not say("b", ["open 1", ""]).contains("可能重複")
  })
}

test "a saved person's day of birth is worked out by today's table" {
  with_server(() => {
    _ = register(three_around(["lunar 1987-8-7", "午"]))
    restart(months: table_with_leap_seventh())
    same_day = Family { home: "民生路2號", people: [["乙", "solar 1987-9-28", "?"]] }
    expect duplicate_lines(enter("a", same_day)) == ["可能重複 第1戶 乙"]
    expect duplicate_lines(reply_after("a", ["birth 1", "solar 1987-9-29", "?"])).is_empty()
  })
}

test "a saved date that today's table can't place matches nobody" {
  with_server(() => {
    _ = register(the_twins)
    restart(months: table_with_leap_seventh())
    read_back = enter("a", Family {
      home: "臺南市南區金華路2號",
      people: [["林秀月", "國曆1987-08-01", "?"], ["林文峯", "國曆1987-08-01", "?"]],
    })

    expect duplicate_lines(read_back) == ["可能重複 第1戶 林文峯"]
  })
}

// ## Against a plain list

// `person` is the same for names that `find` takes for one.
table Spelling | name_typed: Str | person: Int {
  plain        | "林美"          | 0
  spaced       | "林　美"        | 0
  variant      | "\u{f9f4}美"    | 0
  other        | "林美玉"        | 1
}

// `day` is the same for answers that come to one day. 2017's ordinary sixth month had no thirtieth.
table Born          | answers: List<Text>           | day: Int {
  solar_leap        | ["solar 1952-7-4"]            | 0
  marked_leap       | ["lunar 41-leap5-13"]         | 0
  chosen_ordinary   | ["lunar 41-5-13", "ordinary"] | 1
  solar_ordinary    | ["solar 1952-6-5"]            | 1
  same_digits       | ["solar 41-5-13"]             | 2
  unasked           | ["lunar 41-4-20"]             | 2
  unasked_thirtieth | ["lunar 2017-6-30"]           | 3
  marked_thirtieth  | ["lunar 2017-leap6-30"]       | 3
  solar_thirtieth   | ["solar 2017-8-21"]           | 3
}

data Typed { spelling: Spelling, born: Born }

type People = List<Typed> where 1 <= it.size <= 4
type Families = List<People> where it.size <= 9

fn Typed.is_same_as(self, other: Typed) -> Bool {
  @spelling.person == other.spelling.person and @born.day == other.born.day
}

fn expect_duplicates_named(families: [People]) {
  with_server(() => {
    for count, family in families {
      _ = say("a", ["new", "府前路{count}號"])
      for typed in family {
        _ = say("a", [typed.spelling.name_typed])
        for answer in typed.born.answers { _ = say("a", [answer]) }
        _ = say("a", [["?", "辰"][count % 2]])
      }

      var expected = List<Text>()
      for index, saved in families[..count] {
        shared = family.filter(typed => saved.any(it => it.is_same_as(typed)))
        names = shared.map(it => it.spelling.name_typed).join("、")
        if not shared.is_empty() and expected.size < 5 {
          expected.push("可能重複 第{index + 1}戶 {names}")
        }
      }

      expect duplicate_lines(say("a", [""])) == expected
      expect say("a", ["yes"]).starts_with("已登記 Registered as household {count + 1}.")
    }
  })
}

test "a new household is pointed to the first five that share a person" (families: Families) {
  expect_duplicates_named(families)
}

test "a person is known again however their birth was given either time" {
  (saved, retyped) = (each(Born.all), each(Born.all))
  expect_duplicates_named([saved, retyped].map(born => People([Typed { spelling: :plain, born }])))
}

test "the five households are the lowest, whichever people they share" {
  first = Typed { spelling: :plain, born: :unasked }
  second = Typed { spelling: :other, born: :unasked }
  expect_duplicates_named([
    [second],
    [first],
    [second, second],
    [first, second],
    [first],
    [second],
    [first],
    [first, second],
  ])
}
