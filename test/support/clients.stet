// Starts the built server and talks to it, for the scripts in test/.
//
// The test runner puts the program's path in PROGRAM, and a free port in PORT.
import exec
import net
import settings
import server/listener { Connection }

fn port() -> net.Port { settings.port("PORT") else panic("PORT isn't set") }

pub fn start_server() -> exec.Child {
  program = Env.get("PROGRAM") else panic("PROGRAM isn't set")
  command = exec.any_program(program, ["--port", "{port()}"])
  :started(server) = exec.start(command, exec.Start { output: :pipe, error: :inherit })
    else panic("the server didn't start")
  if Exec.stream(server, :output)?.next() is none { panic("the server didn't start") }
  server
}

pub fn with_client<E: Copy>(talk: fn(edit Connection) fails E) {
  socket = net.connect("127.0.0.1", port())
  var connection = listener.wrap_outgoing(socket.id(), 5m)
  talk(edit connection)
}

pub fn read_line(edit client: Connection) -> Text { client.read_line(65_536).utf8_lossy() }

pub fn expect_reply(edit client: Connection, request: Str, expected: Str) {
  client.send("{request}\n")
  reply = read_line(edit client)
  if reply != expected { panic("{request} got {reply}") }
}

pub fn commit(edit client: Connection, lines: [Text]) {
  expect_reply(edit client, "BEGIN", "OK")
  for line in lines { expect_reply(edit client, line, "OK") }
  expect_reply(edit client, "COMMIT", "OK")
}

// Fetches all of cursor 1, which has to give this many paths, each once.
pub fn expect_paths(edit client: Connection, limits: Str, expected: Int) {
  var paths = Set<Text>()
  client.send("FETCH 1 {limits}\n")
  loop {
    line = read_line(edit client)
    match line.cut(' ').0 {
      "PATH" => if not paths.add(line) { panic("a path came twice") }
      "MORE" => client.send("FETCH 1 {limits}\n")
      "DONE" => break
      else => panic("a fetch got {line}")
    }
  }

  if paths.size != expected { panic("there were {paths.size} paths, and not {expected}") }
}
