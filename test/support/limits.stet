// Starts the built server under a memory limit, and talks to it when it may not answer.
import exec
import io
import random { Rng }
import system
import server/listener { Connection }
import ./clients { launch, read_line, with_client }

// Returns none if it exits at once, which it may only do with a failing status and a message about
// memory.
pub fn try_to_start(megabytes: Int) -> exec.Child? {
  limit = exec.EnvVar { name: "STET_MEMORY", value: system.any_setting("{megabytes}M") }
  server = launch(exec.Start { output: :pipe, error: :file("log", :truncate), settings: [limit] })
  if Exec.stream(server, :output)?.next() is not none { return server }

  if exec.wait_for_end(server) is not :exited(1..=255) { panic("it had no failing status") }
  message = io.read_text("log").lines().last() else ""
  if not message.contains("STET_MEMORY") { panic("its last words were {message}") }
  none
}

pub fn start(megabytes: Int) -> exec.Child {
  try_to_start(megabytes) else panic("it didn't start with {megabytes} MB")
}

// The reply to one request on a new connection.
pub fn ask(request: Str) -> Text {
  var reply = ""
  with_client(client => {
    client.idle_timeout = 20s
    client.send("{request}\n")
    reply = read_line(edit client) catch _ { panic("{request} got no reply") }
  })

  reply
}

// Returns the reply to its COMMIT, or "" if the connection ended first.
pub fn try_to_commit(edit client: Connection, lines: [Text]) -> Text {
  {
    client.send("BEGIN\n{lines.join("\n")}\n")
    for _ in 0..=lines.size {
      if read_line(edit client) != "OK" { panic("a line was refused") }
    }

    client.send("COMMIT\n")
    read_line(edit client)
  } catch listener.EndReason(_) {
    ""
  }
}

// Unlike a run of zeros, these leave an index nothing to share among its keys.
pub fn random_digits(edit rng: Rng, size: Size) -> Text {
  List.filled_by(size.ceil_div(8), _ => rng.below(1 << 32).hex(8)).join("")[..size]
}
