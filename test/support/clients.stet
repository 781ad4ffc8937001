// Starts the built server and talks to it, for the scripts in test/.
//
// The test runner puts the program's path in PROGRAM, and a free port in PORT.
import exec
import io
import net
import settings
import server/listener { Connection }

fn port() -> net.Port { settings.port("PORT") else panic("PORT isn't set") }

pub fn launch(options: exec.Start) -> exec.Child {
  program = Env.get("PROGRAM") else panic("PROGRAM isn't set")
  command = exec.any_program(program, ["--port", "{port()}"])
  :started(server) = exec.start(command, options) else panic("the server didn't start")
  server
}

pub fn start_server() -> exec.Child {
  server = launch(exec.Start { output: :pipe, error: :inherit })
  if Exec.stream(server, :output)?.next() is none { panic("the server didn't start") }
  server
}

pub fn stop_server(server: exec.Child) {
  if exec.stop(server, :term, 30s) is not :exited(0) { panic("it didn't stop cleanly") }
}

pub fn on_empty_server<E: Copy>(check: fn(exec.Child) fails E) {
  server = start_server()
  check(server)
  stop_server(server)
  io.remove_tree("data")
}

// `field` is VmRSS for what the server holds now, or VmHWM for the most that it has ever held.
pub fn memory_kb(server: exec.Child, field: Str) -> Int {
  status = io.read_text("/proc/{Exec.pid(server)}/status")
  line = status.lines().first_where(line => line.starts_with("{field}:")) else panic("no {field}")
  line.words().get(1)?.to_int() else panic("{field} has no number")
}

pub fn with_client<E: Copy>(talk: fn(edit Connection) fails E) {
  socket = net.connect("127.0.0.1", port())
  var connection = listener.wrap_outgoing(socket.id(), 15m)
  talk(edit connection)
}

pub fn read_line(edit client: Connection) -> Text { client.read_line(65_536).utf8_lossy() }

pub fn expect_reply(edit client: Connection, request: Str, expected: Str) {
  client.send("{request}\n")
  reply = read_line(edit client)
  if reply != expected { panic("{request} got {reply}") }
}

pub fn commit(edit client: Connection, lines: [Text]) {
  expect_reply(edit client, "BEGIN", "OK")
  for line in lines { expect_reply(edit client, line, "OK") }
  expect_reply(edit client, "COMMIT", "OK")
}

pub fn commit_in_batches(edit client: Connection, lines: [Text], batch_size: Size) {
  for batch in lines.chunks(batch_size) { commit(edit client, batch) }
}

// Fetches all of cursor 1, which has to give this many paths, each once.
pub fn expect_paths(edit client: Connection, limits: Str, expected: Int) {
  var paths = Set<Text>()
  client.send("FETCH 1 {limits}\n")
  loop {
    line = read_line(edit client)
    match line.cut(' ').0 {
      "PATH" => if not paths.add(line) { panic("a path came twice") }
      "MORE" => client.send("FETCH 1 {limits}\n")
      "DONE" => break
      else => panic("a fetch got {line}")
    }
  }

  if paths.size != expected { panic("there were {paths.size} paths, and not {expected}") }
}
