// Runs the built server on real sockets, with many counters at once, the largest households and the
// largest wall.
import exec
import io
import net
import settings
import tasks

const months_file: [u8] = embed "../temple/months.txt"
const customs_file: [u8] = embed "../temple/customs.json"

// Households are numbered as they're saved, and `main` saves them in three batches, in this order.
const small_households = 50
const largest_households = 101  // one more than `find` lists
const wall_households = 500     // At 100 lamps each, they fill the largest wall.

const last_of_largest = small_households + largest_households
const first_on_wall = last_of_largest + 1
const last_on_wall = last_of_largest + wall_households

// Sends the answers and then `quit`, and returns all that the server said.
fn visit(port: net.Port, answers: [Text]) -> Text {
  counter = net.connect("127.0.0.1", port)
  (_, heard) =
    tasks.all(() => counter.add("{answers.join("\n")}\nquit\n".bytes), () => read_to_end(counter))
  heard.into_text() else panic("the reply isn't UTF-8")
}

fn read_to_end(counter: net.Conn) -> List<u8> {
  var heard = List<u8>()
  while counter.next() is some(bytes) { heard.extend(bytes) }
  heard
}

// Each name has the most bytes allowed, of the character that grows most in a search key.
fn longest_name(index: Int) -> Text { "{index.zero_pad(2)}{"\u{fdfa}".repeat(66)}" }

// Enters the largest household, with one person too many, and reverses its order.
fn register_largest(port: net.Port, house: Int) {
  var answers: List<Text> = ["new", "{house.zero_pad(3)}{"路".repeat(199)}"]
  for index in 0..100 {
    answers += [longest_name(index), "lunar 41-5-13", "leap", "?"]
  }

  order = List.filled_by(100, index => "{100 - index}").join(" ")
  reply = visit(port, answers + ["多一人", "", "order {order}", "yes"])

  if not reply.contains("! household_full") { panic("a household took a 101st person") }
  printed: List<Text> =
    reply.lines().filter_map(line => line.strip_prefix("信眾 ")).map(name => "{name}")
  if printed != List.filled_by(100, index => longest_name(99 - index)) {
    panic("the slips don't have the names in order")
  }
}

// Fills 光明燈's 50,000 places from ten counters at once, with the longest names, and rolls it. One
// household too many tries.
fn fill_the_wall(port: net.Port) {
  var people = List<Text>()
  for index in 0..100 { people += [longest_name(index), "solar 1952-3-8", "?"] }

  replies = tasks.map_index(wall_households + 1, max_tasks: 10, house => {
    reply =
      visit(port, ["new", "民生路{house}號"] + people + ["", "light all 光明燈", "yes", "/cancel"])
    reply.contains("! lamps_full: 光明燈 尚餘0位")
  })

  if replies.count(is_refused => is_refused) != 1 {
    panic("the wall didn't take just {wall_households} households")
  }

  roll = visit(port, ["roll 光明燈"])
  if not roll.contains(" 已點50000盞 尚餘0位 燈金50000000000元\n") {
    panic("the roll doesn't add up")
  }

  places = roll.lines()
    .filter_map(line => line.strip_prefix("第"))
    .map(line => line.cut_text("號").0.to_int() else panic("no place"))
  if places != List.filled_by(50_000, i => i + 1) { panic("the roll doesn't have each place once") }
}

// The households that filled the wall come back for the next year, from the last to the first.
fn repeat_the_wall(port: net.Port) {
  before = visit(port, ["roll 光明燈"])
  year = before.cut_text("民國").1?.cut_text("年").0.to_int() else panic("no year")
  _ = tasks.map_index(wall_households, max_tasks: 10, i => visit(port, [
    "open {last_on_wall - i}",
    "year {year + 1}",
    "again",
    "yes",
  ]))

  if visit(port, ["roll 光明燈 {year + 1}"]) != before.replace("民國{year}年", "民國{year + 1}年") {
    panic("not everyone got last year's number")
  }

  if visit(port, ["roll 光明燈"]) != before { panic("last year's roll changed") }
}

// Every household on the wall has all of these people, and the first five are named.
fn retype_the_largest(port: net.Port) {
  names = List.filled_by(100, index => longest_name(index))
  var answers: List<Text> = ["new", "民權路1號"]
  for name in names { answers += [name, "lunar 41-2-13", "?"] }

  warnings = visit(port, answers + ["", "/cancel"])
    .lines()
    .filter(line => line.starts_with("可能重複"))
    .map(line => "{line.cut_text(" (").0}")
  if warnings != List.filled_by(5, i => "可能重複 第{first_on_wall + i}戶 {names.join("、")}") {
    panic("the first five households weren't named")
  }
}

// The households with the lowest and the highest places give up next year's. The second then takes
// the first's numbers, before it asks for them again.
fn lose_every_number(port: net.Port) {
  roll = visit(port, ["roll 光明燈"])
  year = roll.cut_text("民國").1?.cut_text("年").0.to_int() else panic("no year")
  houses = roll.lines()
    .filter_map(line => line.strip_suffix("戶")?.cut_last(' ').1)
    .map(it => it.trim_prefix("第"))
  (low, high) = (houses[0], houses[49_999])
  for house in [low, high] {
    _ = visit(port, ["open {house}", "year {year + 1}", "unlight all 光明燈", "yes"])
  }

  _ = visit(port, ["open {high}", "year {year + 1}", "light all 光明燈", "yes"])

  reply = visit(port, ["open {low}", "year {year + 1}", "again", "yes"])
  changes = reply.lines().filter(line => line.starts_with("改號")).map(line => "{line}")
  expected =
    List.filled_by(100, i => "改號 {longest_name(i)} 光明燈 原第{i + 1}號 改第{49_901 + i}號")
  if reply.count("已有人") != 100 or changes != expected { panic("not everyone was told") }
}

fn main() {
  program = Env.get("PROGRAM") else panic("PROGRAM isn't set")
  port = settings.port("PORT") else panic("PORT isn't set")
  io.make_folders("temple")
  io.save("temple/months.txt", months_file)

  // This temple waits for the New Year, so the year after the usual one is open on any day.
  io.save(
    "temple/customs.json",
    customs_file
      .replace(`600, "places": 3000`, `1000000, "places": 50000`)
      .replace(`month": 10`, `month": 1`),
  )

  command = exec.any_program(program, ["--listen", "127.0.0.1:{port}"])
  :started(server) = exec.start(command, exec.Start { output: :pipe, error: :inherit })
    else panic("the server didn't start")
  if Exec.stream(server, :output)?.next() is none { panic("the server didn't start") }

  replies = tasks.map_index(small_households, i => visit(port, [
    "new",
    "府前路{i}號",
    "陳金水",
    "solar 1952-3-8",
    "?",
    "",
    "yes",
  ]))
  for number in 1..=small_households {
    if replies.count(reply => reply.contains("household {number}.")) != 1 {
      panic("household {number} wasn't given out exactly once")
    }
  }

  _ = tasks.map_index(largest_households, house => register_largest(port, house))
  reply = visit(port, ["find {longest_name(0)}", "open {last_of_largest}", "remove 100", "yes"])
  last_slip = "第{last_of_largest}戶 第17張 共17張"  // for 99 people, at six to a slip
  if not (reply.contains("Found {largest_households} households") and reply.contains(last_slip)) {
    panic("the largest households weren't found and reopened")
  }

  fill_the_wall(port)
  repeat_the_wall(port)
  retype_the_largest(port)
  lose_every_number(port)
  if exec.stop(server, :term, 10s) is not :exited(0) { panic("the server didn't stop cleanly") }
}
