// The steps that scenes share. A scene runs the real main on a simulated network, disk and clock,
// inside `with_server` from ../main.tests.
import server/scenarios { checkpoint, move_clock, send_sigterm, start, write_bytes }
import ./families { Family }

// ## Typing at a counter

// Types each answer at the named counter, which stays connected, and returns all that comes back.
pub fn say(counter: Str, answers: [Str]) -> Text {
  write_bytes(counter, answers.map(answer => "{answer}\n").join(""), 10s).bytes().utf8_lossy()
}

// What the last of these answers gets, once those before it have been accepted.
pub fn reply_after(counter: Str, answers: [Str]) -> Text {
  expect not say(counter, answers[..answers.size - 1]).lines().any(line => line.starts_with("! "))
  say(counter, answers[answers.size - 1..])
}

// All that comes back for a command at a fresh counter, apart from the next question.
pub fn answer_to(command: Str) -> Text {
  _ = say("visitor", [])  // the greeting
  reply = say("visitor", [command])
  scenarios.close("visitor")
  reply.cut_text("? counter").0
}

// Enters a new household, and returns its read-back.
pub fn enter(counter: Str, family: Family) -> Text {
  answers: List<Text> = ["new", family.home] + family.people.flat_map(person => person) + [""]
  read_back = reply_after(counter, answers.map(answer => answer[..]))
  expect asked(read_back) == "confirm"
  read_back
}

// Enters a new household at the counter "first", makes these choices at its read-back, and returns
// the reply to yes.
pub fn register(family: Family, choices: [Str] = []) -> Text {
  _ = enter("first", family)
  reply = reply_after("first", choices + ["yes"])
  expect reply.starts_with("已登記 Registered")
  reply
}

// ## Reading a reply

// The word for what a reply's last line asks.
pub fn asked(reply: Str) -> Text {
  last = reply.lines().last() else panic("no reply")
  (last.strip_prefix("? ") else panic("not a question: {last}")).cut(':').0
}

// A read-back's or a slip's names, lamps, bill and changed numbers, without their indents.
pub fn lamp_lines(reply: Str) -> List<Text> {
  reply.lines()
    .map(line => line.trim())
    .filter(
      line => line.starts_with("點燈 ")
        or line.starts_with("燈金 ")
        or line.starts_with("改號 ")
        or line.starts_with("信眾 ")
        or line.cut_text(". ").0.parse_digits(10) is not none
    )
    .map(line => "{line}")
}

// ## The server and its clock

pub fn set_clock(to: Moment) { move_clock(to - Moment.from_ms(checkpoint().at)) }

// Stops the server, replaces any of its files that are given, and starts it again.
pub fn restart(data: [(Str, [u8])] = [], customs: [u8]? = none, months: [u8]? = none) {
  send_sigterm()
  for (name, file) in data { scenarios.write_file("data/{name}", file) }
  if customs is some(file) { scenarios.write_file("temple/customs.json", file) }
  if months is some(file) { scenarios.write_file("temple/months.txt", file) }
  start([])
}

// ## What generated scenes choose from

pub type Counter = east | west

pub type Ending = confirmed | canceled | disk_full
