// Runs the built server on real sockets, with many counters at once.
import exec
import io
import net
import settings
import tasks

const months_file: [u8] = embed "../temple/months.txt"
const customs_file: [u8] = embed "../temple/customs.json"

// Sends the answers and then `quit`, and returns all that the server said.
fn visit(port: net.Port, answers: [Text]) -> Text {
  counter = net.connect("127.0.0.1", port)
  counter.add("{answers.join("\n")}\nquit\n".bytes)
  var heard = List<u8>()
  while counter.next() is some(bytes) { heard.extend(bytes) }
  heard.into_text() else panic("the reply isn't UTF-8")
}

fn main() {
  program = Env.get("PROGRAM") else panic("PROGRAM isn't set")
  port = settings.port("PORT") else panic("PORT isn't set")
  io.make_folders("temple")
  io.save("temple/months.txt", months_file)
  io.save("temple/customs.json", customs_file)

  command = exec.any_program(program, ["--listen", "127.0.0.1:{port}"])
  :started(server) = exec.start(command, exec.Start { output: :pipe, error: :inherit })
    else panic("the server didn't start")
  if Exec.stream(server, :output)?.next() is none { panic("the server didn't start") }

  replies = tasks.map_index(50, i => visit(port, [
    "new",
    "府前路{i}號",
    "陳金水",
    "solar 1952-3-8",
    "?",
    "",
    "yes",
  ]))
  for number in 1..=50 {
    if replies.count(reply => reply.contains("household {number}.")) != 1 {
      panic("household {number} wasn't given out exactly once")
    }
  }

  if exec.stop(server, :term, 10s) is not :exited(0) { panic("the server didn't stop cleanly") }
}
