// Two counters' read-backs, slips, rolls and till are compared with a plain ledger of the lamps.
// The ledger calls none of the server's code, so that one slip can't change both.
import random
import server/scenarios
import ../main { with_server }
import ../samples { customs_file, solar }
import ./steps { Counter, lamp_lines, restart, say, set_clock }

with scenarios

type Nth = Int where 0 <= it < 3

table Kind | word: Str {
  bright   | "光明燈"
  dipper   | "斗燈"
}

type Act =
  | light(Nth, Kind)
  | light_all(Kind)
  | unlight(Nth, Kind)
  | again
  | rotate
  | rename(Nth)
  | remove(Nth)
  | add
  | other_year
  | other_household

data Turn { counter: Counter, act: Act, says_yes: Bool }

type Turns = List<Turn> where it.size <= 12

// ## The ledger

// A tag is never changed or used again.
data Relative { tag: Int, name: Text }

data Entered { house: Size, year: Int, kind: Kind, place: Int, tag: Int, price: Int }

// `chosen` has the tag and the kind of each lamp that's shown, and `wishes` has the numbers that
// some of those ask for. `wall` has every household's lamps as they were when this one was opened.
data Paper {
  house: Size,
  year: Int,
  people: List<Relative>,
  chosen: List<(Int, Kind)>,
  wishes: Map<(Int, Kind), Int> = Map(),
  seen_people: List<Relative>,
  seen: List<Entered>,
  wall: List<Entered>,
}

data Ledger {
  houses: List<List<Relative>>,
  entered: List<Entered>,
  last_names: Map<Int, Text> = Map(),
  is_cut: Bool = false,  // 光明燈 has a new price and fewer places, and 斗燈 has been dropped.
}

fn Ledger.places(self, kind: Kind) -> Int {
  match kind {
    :bright => if @is_cut { 2 } else { 4 }
    :dipper => if @is_cut { 0 } else { 2 }
  }
}

fn Ledger.price(self, kind: Kind) -> Int {
  if kind is :dipper { 3600 } else if @is_cut { 700 } else { 600 }
}

fn Ledger.customs(self) -> List<u8> {
  bright = "\"price\": {@price(:bright)}, \"places\": {@places(:bright)} "
  changed = customs_file.replace(`"price": 600, "places": 3000 `, bright)
  if @is_cut { changed.replace("斗燈", "七星燈") } else { changed }
}

fn Ledger.free(self, year: Int, kind: Kind) -> List<Int> {
  List
    .filled_by(@places(kind), i => i + 1)
    .filter(
      place => not @entered.any(it => it.year == year and it.kind == kind and it.place == place)
    )
}

fn Ledger.open(self, house: Size, year: Int) -> Paper {
  people = @houses[house]
  var paper = Paper {
    house,
    year,
    people,
    chosen: [],
    seen_people: people,
    seen: @entered.filter(it => it.house == house),
    wall: @entered,
  }

  paper.chosen = paper.confirmed().map(it => (it.tag, it.kind))
  paper
}

fn Paper.confirmed(self) -> List<Entered> {
  @seen.filter(it => it.year == @year and @seen_people.any(person => person.tag == it.tag))
}

fn Paper.had(self, tag: Int, kind: Kind) -> Entered? {
  @confirmed().first_where(it => it.tag == tag and it.kind == kind)
}

fn Paper.given_up(self) -> List<Entered> {
  @confirmed()
    .filter(had => not (@people.any(it => it.tag == had.tag) and @chosen.has((had.tag, had.kind))))
}

fn Paper.is_taken(self, kind: Kind, place: Int) -> Bool {
  @wall.any(it => (it.year, it.kind, it.place) == (@year, kind, place) and not @given_up().has(it))
}

// The lines about lamps that the read-back should have, in the form that `lamp_lines` gives.
fn Ledger.read_back(self, paper: Paper) -> List<Text> {
  var lines = List<Text>(), total = 0
  for index, person in paper.people {
    lines.push("{index + 1}. {person.name}")
    var line = "點燈"
    for kind in Kind.all.filter(kind => paper.chosen.has((person.tag, kind))) {
      had = paper.had(person.tag, kind)
      line.add(match (had, paper.wishes.get((person.tag, kind))) {
        (some(it), _) => " {kind.word}第{it.place}號"
        (none, some(wish)) if paper.is_taken(kind, wish) => " {kind.word}待配(原第{wish}號已有人)"
        (none, some(wish)) => " {kind.word}續第{wish}號"
        (none, none) => " {kind.word}待配"
      })

      total += had?.price else @price(kind)
    }

    if line != "點燈" { lines.push(line) }
  }

  if total > 0 or paper.seen.any(it => it.year == paper.year) {
    rise = total - paper.confirmed().sum(it => it.price)
    lines.push("燈金 合計{total}元 本次應{if rise < 0 { "退" } else { "收" }}{rise.abs()}元")
  }

  lines
}

// Does to the paper what the volunteer is about to do, and returns what they type.
fn Ledger.act(self, edit paper: Paper, act: Act, step: Int) -> List<Text> {
  count = paper.people.size
  match act {
    :light(nth, kind) => {
      @choose(edit paper, [paper.people[nth % count].tag], kind)
      ["light {nth % count + 1} {kind.word}"]
    }
    :light_all(kind) => {
      @choose(edit paper, paper.people.map(it => it.tag), kind)
      ["light all {kind.word}"]
    }
    :unlight(nth, kind) => {
      tag = paper.people[nth % count].tag
      paper.chosen.retain(it => it != (tag, kind))
      paper.wishes.swap_remove((tag, kind))
      ["unlight {nth % count + 1} {kind.word}"]
    }
    :again => {
      for last in paper.seen {
        is_shown = paper.people.any(it => it.tag == last.tag)
        if last.year != paper.year - 1 or not is_shown or @places(last.kind) == 0 { continue }
        paper.chosen.push_unique((last.tag, last.kind))
        if last.place <= @places(last.kind) { paper.wishes[(last.tag, last.kind)] = last.place }
      }

      ["again"]
    }
    :rotate => {
      first = paper.people.remove(0)
      paper.people.push(first)
      ["order {List.filled_by(count, i => "{(i + 1) % count + 1}").join(" ")}"]
    }
    :rename(nth) => {
      paper.people[nth % count].name = "乙{step}"
      ["name {nth % count + 1}", "乙{step}"]
    }
    :remove(nth) => {
      if count > 1 { _ = paper.people.remove(nth % count) }
      ["remove {nth % count + 1}"]
    }
    :add => {
      paper.people.push(Relative { tag: 100 + step, name: "丙{step}" })
      ["add", "丙{step}", "solar 1952-3-8", "辰", ""]
    }
    :other_year => {
      paper.year = 115 + 116 - paper.year
      paper.chosen = paper.confirmed().map(it => (it.tag, it.kind))
      paper.wishes.clear()
      ["year {paper.year}"]
    }
    :other_household => {
      paper = @open(1 - paper.house, 116)
      ["/cancel", "open {paper.house + 1}"]
    }
  }
}

fn Ledger.choose(self, edit paper: Paper, tags: [Int], kind: Kind) {
  if @places(kind) == 0 and tags.any(tag => paper.had(tag, kind) is none) { return }
  for tag in tags { paper.chosen.push_unique((tag, kind)) }
}

// Returns how the reply to yes should begin.
fn Ledger.confirm(edit self, paper: Paper) -> Text {
  now = @entered.filter(it => it.house == paper.house and it.year == paper.year)
  seen = paper.seen.filter(it => it.year == paper.year)
  people = @houses[paper.house]
  if now.size != seen.size
      or now.any(it => not seen.has(it))
      or (people != paper.seen_people and people != paper.people) {
    return "! changed_elsewhere"
  }

  var next = self
  next.entered.retain(it => not paper.given_up().has(it))
  for kind in Kind.all {
    wanting = paper.people.filter(
      it => paper.chosen.has((it.tag, kind)) and paper.had(it.tag, kind) is none
    )
    free = next.free(paper.year, kind)
    if wanting.size > free.size { return "! lamps_full: {kind.word} 尚餘{free.size}位" }

    // Nobody is offered a free place that a relative asks for.
    granted =
      wanting.map(it => free.first_where(place => paper.wishes.get((it.tag, kind)) == place))
    var others = free.filter(place => not granted.has(place))
    for i, person in wanting {
      next.entered.push(Entered {
        house: paper.house,
        year: paper.year,
        kind,
        place: granted[i] else others.remove(0),
        tag: person.tag,
        price: @price(kind),
      })
    }
  }

  next.houses[paper.house] = paper.people
  for person in paper.people { next.last_names[person.tag] = person.name }
  self = next
  "已登記 Registered as household {paper.house + 1}."
}

// What the family has to be told, once its paper has been confirmed.
fn Ledger.changed_numbers(self, paper: Paper) -> List<Text> {
  var lines = List<Text>()
  for person in paper.people {
    for kind in Kind.all.filter(kind => paper.had(person.tag, kind) is none) {
      wish = paper.wishes.get((person.tag, kind)) else continue
      given = @open(paper.house, paper.year).had(person.tag, kind) else panic("it wasn't lit")
      if given.place != wish {
        lines.push("改號 {person.name} {kind.word} 原第{wish}號 改第{given.place}號")
      }
    }
  }

  lines
}

fn Ledger.roll(self, year: Int, kind: Kind) -> Text {
  if @places(kind) == 0 and not @entered.any(it => it.kind == kind) { return "! no_such_lamp" }

  taken = @entered.filter(it => it.year == year and it.kind == kind).sorted_by(it => it.place)
  var text = "民國{year}年 {kind.word} 已點{taken.size}盞 尚餘{@free(year, kind).size}位 燈金{taken.sum(it => it.price)}元\n"
  for it in taken {
    text.add("第{it.place}號 {@last_names.get(it.tag) else "甲"} 第{it.house + 1}戶\n")
  }

  text + "? counter"
}

// ## Playing the server against it

// Registers two households of two, who are all alike. Each has a lamp for 114, which can no longer
// be changed, and the first has more for 116.
fn first_ledger() -> Ledger {
  var ledger = Ledger { houses: [], entered: [] }
  restart(customs: ledger.customs())
  set_clock(solar(2026, 1, 9).start_of_day())
  twin: List<Str> = ["甲", "solar 1952-3-8", "辰"]
  for house in 0..2 {
    _ = say("first", ["new", "府前路{house}號"])
    _ = say("first", twin + twin + ["", "year 114", "light 2 光明燈", "yes"])
    ledger.houses.push(List.filled_by(2, i => Relative { tag: 2 * house + i, name: "甲" }))
    ledger.entered.push(Entered {
      house,
      year: 114,
      kind: :bright,
      place: house + 1,
      tag: 2 * house + 1,
      price: 600,
    })
  }

  set_clock(solar(2027, 1, 9).start_of_day())
  _ = say("first", ["open 1", "light all 光明燈", "light 1 斗燈", "yes"])
  var paper = ledger.open(0, 116)
  paper.chosen = [(0, :bright), (1, :bright), (0, :dipper)]
  _ = ledger.confirm(paper)
  ledger
}

// What a reply tells the volunteer to put in the till.
fn money_taken(reply: Str) -> Int {
  rest = reply.cut_text("本次應").1 else return 0
  amount = rest.cut_text("元").0.replace("收", "").replace("退", "-")
  amount.to_int() else panic("no amount")
}

// Says yes, and returns the money that's taken.
fn expect_confirmation(edit ledger: Ledger, counter: Str, paper: Paper) -> Int {
  bill = ledger.read_back(paper).filter(line => line.starts_with("燈金"))
  reply = say(counter, ["yes"])
  expect reply.starts_with(ledger.confirm(paper))
  if reply.starts_with("已登記") {
    placed = ledger.read_back(ledger.open(paper.house, paper.year))
      .filter(line => not line.starts_with("燈金"))
    expect lamp_lines(reply)
      == bill
        + ledger.changed_numbers(paper)
        + placed.map(line => if line.cut_text(". ").1 is some(name) { "信眾 {name}" } else { line })
  }

  for kind in Kind.all {
    for year in 114..=116 {
      expect say(counter + "-reader", ["roll {kind.word} {year}"]).contains(ledger.roll(year, kind))
    }
  }

  money_taken(reply)
}

// The temple changes its customs between `before` and `after`.
fn play_with_ledger(before: [Turn], after: [Turn]) {
  with_server(() => {
    var ledger = first_ledger()
    var till = ledger.entered.sum(it => it.price), step = 0
    for day, turns in [before, after] {
      if day == 1 {
        ledger.is_cut = true
        restart(customs: ledger.customs())
      }

      // Both counters begin with the first household, so that their changes often collide.
      var papers = List.filled(2, ledger.open(0, 116))
      for counter in Counter.all { _ = say("{counter.name}{day}", ["open 1"]) }
      for turn in turns {
        step += 1
        counter = "{turn.counter.name}{day}"
        edit paper = papers[Int(turn.counter)]
        for answer in ledger.act(edit paper, turn.act, step) { _ = say(counter, [answer]) }
        expect lamp_lines(say(counter, [""])) == ledger.read_back(paper)
        if not turn.says_yes { continue }

        till += expect_confirmation(edit ledger, counter, paper)
        expect till == ledger.entered.sum(it => it.price)
        paper = ledger.open(paper.house, paper.year)
        _ = say(counter, ["/cancel", "open {paper.house + 1}", "year {paper.year}"])
      }
    }
  })
}

test "read-backs, slips, rolls and the till agree with a plain ledger" (
  before: Turns,
  after: Turns,
) {
  play_with_ledger(before, after)
}

fn random_turn(edit rng: random.Rng) -> Turn {
  nth = Nth(rng.below(3))
  kind = Kind.all[rng.below(2)]
  acts: List<Act> = [
    :light(nth, kind),
    :light(nth, kind),
    :light(nth, kind),
    :light_all(kind),
    :unlight(nth, kind),
    :unlight(nth, kind),
    :unlight(nth, kind),
    :rotate,
    :rename(nth),
    :remove(nth),
    :add,
    :other_year,
    :other_year,
    :other_household,
  ]
  Turn {
    counter: Counter.all[rng.below(2)],
    act: acts[rng.below(acts.size)],
    says_yes: rng.below(2) == 0,
  }
}

// Generated runs are too short to fill the wall, or to leave a removed person's lamp on it.
test "they agree with the ledger through long days too" {
  set_time_limit(120s)
  var rng = random.new(each(0..30))
  turns = List.filled_by(100, _ => random_turn(edit rng))
  play_with_ledger(turns[..60], turns[60..])
}

// Both households begin with lamps for 115, and the first already has the second's numbers for 116.
test "they agree with the ledger through long days of repeating last year's lamps" {
  set_time_limit(120s)
  opening: List<Act> = [
    :other_household,
    :other_year,
    :light_all(:bright),
    :light(1, :dipper),
    :other_household,
    :other_year,
    :light_all(:bright),
    :other_year,
  ]
  var turns = opening.map(act => Turn { counter: :east, act, says_yes: true })
  var rng = random.new(each(0..30))
  while turns.size < 100 {
    turn = random_turn(edit rng)
    turns.push(if rng.below(4) == 0 { Turn { ..turn, act: :again } } else { turn })
  }

  play_with_ledger(turns[..60], turns[60..])
}
