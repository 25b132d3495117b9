// Connections that wait, end or send something that no volunteer typed.
import server/scenarios { checkpoint, send_sigterm, wait, write_bytes }
import ../main { with_server }
import ./families { alone }
import ./steps { asked, enter, say }

with scenarios

test "a web page can't post answers to the counter" {
  with_server(() => {
    reply = write_bytes("page", "POST / HTTP/1.1\r\n\r\nnew\n府前路1號\n陳\n\nyes\n", 5s)
    expect reply.is_closed() and not reply.bytes().contains("? address")
  })
}

test "a counter can wait half an hour, and a shutdown doesn't wait for it" {
  with_server(() => {
    _ = say("a", ["new"])
    wait(30m, jumps: 5)
    expect asked(say("a", ["府前路1號"])) == "name"

    since = checkpoint()
    send_sigterm()
    expect since.exit_codes() == [0] and checkpoint().at - since.at < 1000
    expect say("a", []).starts_with("! closing")
  })
}

test "a read-back isn't saved by quitting, hanging up or falling silent" {
  with_server(() => {
    _ = enter("quitter", alone("陳金水"))
    expect say("quitter", ["quit"]).starts_with("! not_a_choice")
    expect say("quitter", ["/cancel", "quit"]).ends_with("平安 Goodbye.\n")

    _ = enter("cut-off", alone("陳金水"))
    _ = write_bytes("cut-off", "yes", 1s)  // The line never ends.
    scenarios.close("cut-off")

    _ = enter("silent", alone("陳金水"))
    wait(61m, jumps: 5)
    expect say("silent", []).starts_with("! idle")
    expect say("reader", ["find 陳金水"]).contains("Found 0 households.")
  })
}

test "the end of a line that's too long isn't taken for a yes" {
  with_server(() => {
    _ = enter("a", alone("陳金水"))
    reply = say("a", ["{"x".repeat(each(1_023, 1_024, 1_025, 70_000))}yes"])
    expect reply.starts_with("! line_too_long") and reply.lines().size == 2
    expect say("a", ["yes"]).contains("household 1.")
  })
}
