// Starting the server. These scenes, and those in scenes/, run the real main on a simulated
// network, disk and clock.
import server/scenarios { power_loss, send_sigterm, start }
import ./samples { customs_file, months_file, solar }
import ./scenes/families { alone, the_lins }
import ./scenes/steps {
  answer_to, asked, Ending, enter, lamp_lines, register, reply_after, restart, say, set_clock,
}

with scenarios

pub const listen: [Str; 2] = ["--listen", "127.0.0.1:8090"]

// Runs the sample temple's server, on a day shortly before the New Year of 2027.
pub fn with_server(scenario: fn()) {
  files = [("temple/months.txt", months_file), ("temple/customs.json", customs_file)]
  scenarios.run(main, settings: listen, files: files, () => {
    set_clock(solar(2027, 1, 9).start_of_day())
    scenario()
  })
}

// ## The temple's folder

test "the server doesn't start if the temple's files have a slip" {
  (months, customs, complaint) = each(
    (months_file.replace("2027-02-06", "2027-02-07"), copy customs_file, "months.txt, line 124"),
    (copy months_file, customs_file.replace("spring", "autumn"), "zodiac_year_begins"),
    (copy months_file, customs_file.replace("文昌燈", "斗燈"), "a lamp's name twice"),
  )
  files = [("temple/months.txt", months[..]), ("temple/customs.json", customs[..])]
  scenarios.run(main, autostart: false, files: files, () => {
    ended = scenarios.run_command(listen.join(" "))
    expect ended.exit_code == 2 and ended.stderr.contains(complaint)
  })
}

// ## The data folder

// Whether a new connection is told that the register is empty.
fn is_greeted_as_empty() -> Bool {
  greeting = say("visitor", [])
  scenarios.close("visitor")
  expect asked(greeting) == "counter"
  greeting.lines().any(line => line.starts_with("登記簿是空的"))
}

test "the greeting says that the register is empty until a family is saved, and not after a restart" {
  with_server(() => {
    expect is_greeted_as_empty()
    expect not enter("first", the_lins).contains("可能重複")
    expect lamp_lines(reply_after("first", ["year 115", "light all 光明燈", "yes"]))[1..]
      == ["信眾 林淑芬", "點燈 光明燈第1號", "信眾 林大川", "點燈 光明燈第2號"]
    expect not is_greeted_as_empty()

    restart()
    expect not is_greeted_as_empty()
  })
}

type Event = visit(Ending) | power_cut | restart(on_other_folder: Bool)
type Events = List<Event> where it.size <= 8

test "the greeting warns just when the next family would be given 第1戶" (events: Events) {
  with_server(() => {
    var folder: Text = "data", in_use = Set<Text>()
    for step, event in events + [Event.visit(:confirmed)] {
      match event {
        :visit(ending) => {
          is_warned = is_greeted_as_empty()
          _ = enter("counter-{step}", alone("陳{step}"))
          if ending is :disk_full { scenarios.set_disk_fault(:full) }
          reply = say("counter-{step}", [if ending is :canceled { "/cancel" } else { "yes" }])
          scenarios.set_disk_fault(:ok)
          if ending is :confirmed {
            expect reply.contains("household 1.") == is_warned
            in_use.add(folder)
          }
        }
        :power_cut => {
          power_loss()
          start([])
        }
        :restart(on_other_folder) => {
          folder = if on_other_folder { "other" } else { "data" }
          start([listen[0], listen[1], "--data", folder])
        }
      }

      expect is_greeted_as_empty() == not in_use.has(folder)
    }
  })
}

test "the daily start refuses a folder that has no register, and opens one that has" {
  with_server(() => {
    _ = register(alone("陳金水"))
    start(["DATA_THERE=1"])
    expect answer_to("find 陳金水").contains("Found 1 household.")

    send_sigterm()
    ended = scenarios.run_command("DATA_THERE=1 {listen.join(" ")} --data other")
    expect ended.exit_code == 2 and ended.stderr.contains("DATA_THERE")
  })
}
