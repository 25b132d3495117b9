// What a yes saves, whatever fails and whatever other counters do. The scenes of years and lamps
// have their own such tests.
import tasks
import server/scenarios { power_loss, start }
import ../main { with_server }
import ../samples { printed_names }
import ./families { alone }
import ./steps { asked, Counter, enter, register, say }

with scenarios

// ## A disk that fails

test "no slip is printed while the disk is full, and the entry is kept for another try" {
  with_server(() => {
    _ = enter("a", alone("陳金水"))
    scenarios.set_disk_fault(:full)
    reply = say("a", ["yes"])
    expect reply.starts_with("! not_saved") and not reply.contains("信眾")

    scenarios.set_disk_fault(:ok)
    expect say("a", ["yes"]).contains("第1戶")
  })
}

test "no slip is printed if the disk can't be synced" {
  with_server(() => {
    _ = enter("a", alone("陳金水"))
    scenarios.set_disk_fault(:error)
    reply = say("a", ["yes"])
    expect reply.starts_with("! maybe_saved") and not reply.contains("信眾")
  })
}

test "whatever fails, a household with slips is in the register, and entering it again is safe" {
  with_server(() => {
    _ = enter("a", alone("陳金水"))
    reply = simulate(() => say("a", ["yes"]))
    if reply.contains("信眾") { expect say("reader", ["open 1"]).contains("1. 陳金水\n") }

    _ = enter("b", alone("陳金水"))
    expect say("b", ["yes"]).contains("household 1.")
    power_loss()
    start([])
    expect say("c", ["open 2"]).contains("! no_such_household")
    expect say("c", ["open 1"]).contains("1. 陳金水\n")
  })
}

test "whatever fails, a correction is saved whole or not at all, and its slips mean that it was" {
  with_server(() => {
    _ = enter("first", alone("陳金水"))
    expect say("first", ["year 115", "yes"]).contains("Registered")
    _ = say("a", ["open 1", "name 1", "陳金木"])
    reply = simulate(() => say("a", ["yes"]))

    power_loss()
    start([])
    corrected = say("b", ["find 陳金木"]).contains("第1戶 陳金木 共1人 府前路1號 上次登記民國116年")
    as_before = say("b", ["find 陳金水"]).contains("第1戶 陳金水 共1人 府前路1號 上次登記民國115年")
    expect corrected != as_before
    if reply.contains("信眾") {
      expect corrected and reply.contains("民國116年 歲次丁未 第1戶")
    }
  })
}

// ## Counters that act at once

test "counters that confirm at once get different numbers" {
  with_server(() => {
    for i in 0..3 { _ = enter("counter-{i}", alone("陳{i}")) }
    replies = simulate(only: [], () => tasks.map_index(3, i => say("counter-{i}", ["yes"])))
    for number in 1..=3 {
      expect replies.count(it => it.contains("household {number}.")) == 1
    }
  })
}

test "when two counters change one household at once, just one gets slips, and it's what's kept" {
  with_server(() => {
    _ = register(alone("陳金水"))
    for name in ["甲", "乙"] { _ = say(name, ["open 1", "name 1", name]) }
    replies = simulate(only: [], () => tasks.map(["甲", "乙"], name => say(name, ["yes"])))

    expect replies.count(it => it.starts_with("! changed_elsewhere") and not it.contains("信眾"))
      == 1
    winner = if replies[0].contains("信眾 甲\n") { "甲" } else { "乙" }
    expect replies.any(it => it.contains("信眾 {winner}\n"))
    expect say("reader", ["open 1"]).contains("1. {winner}\n")
  })
}

test "a counter can't print a household as it was before another counter corrected it" {
  with_server(() => {
    _ = register(alone("陳金水"))
    _ = say("slow", ["open 1"])
    _ = say("quick", ["open 1", "name 1", "陳金木", "yes"])
    expect say("slow", ["yes"]).starts_with("! changed_elsewhere")
    expect say("slow", ["/cancel", "open 1", "yes"]).contains("信眾 陳金木\n")
  })
}

type Visit =
  | open(Counter, second: Bool)
  | add(Counter, is_elder: Bool)
  | confirm(Counter)
  | power_cut

type Visits = List<Visit> where it.size <= 14

// What a counter has open: the names that it saw, and those that it would save.
data OpenAtCounter { index: Size, seen: List<Text>, names: List<Text> }

test "two counters and the register agree with a plain list" (visits: Visits) {
  with_server(() => {
    var saved: List<List<Text>> = [["甲"], ["乙"]]
    for names in saved { _ = register(alone(names[0])) }

    // Both counters begin with the first household, so that their changes often collide.
    var open = Map<Text, OpenAtCounter>()
    for visit in [Visit.open(:east, false), :open(:west, false)]
        + visits
        + [:confirm(:east), :confirm(:west)] {
      match visit {
        :open(counter, second) => {
          index = if second { 1 } else { 0 }
          expect asked(say(counter.name, ["/cancel", "open {index + 1}"])) == "confirm"
          open[counter.name] = OpenAtCounter { index, seen: saved[index], names: saved[index] }
        }
        :add(counter, is_elder) => if edit open.get(counter.name) is some(work) {
          name = if is_elder { "阿公" } else { "阿孫" }
          _ = say(counter.name, ["add", name, "lunar 41-5-13", "leap", "?", ""])
          work.names.push(name)
        }
        :confirm(counter) => {
          reply = say(counter.name, ["yes"])
          work = open.get(counter.name) else {
            expect reply.contains("! not_a_choice")
            continue
          }

          if saved[work.index] == work.seen or saved[work.index] == work.names {
            expect printed_names(reply) == work.names and reply.contains("第{work.index + 1}戶")
            saved[work.index] = work.names
            open.swap_remove(counter.name)
          } else {
            expect reply.starts_with("! changed_elsewhere") and printed_names(reply).is_empty()
          }
        }
        :power_cut => {
          power_loss()
          start([])
          open.clear()
          for counter in Counter.all {
            scenarios.close(counter.name)
            expect asked(say(counter.name, [])) == "counter"
          }
        }
      }
    }

    for index, names in saved {
      expect printed_names(say("reader", ["open {index + 1}", "yes"])) == names
    }
  })
}
