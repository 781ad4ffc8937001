// Starts and stops the built server, for the scripts in test/ and slow/.
//
// The test runner puts the program's path in PROGRAM, and a free port in PORT.
import exec
import io
import net
import settings
import system

pub fn port() -> net.Port { settings.port("PORT") else panic("PORT isn't set") }

// `megabytes` is its memory limit. Returns none if it exits at once, which it may only do under
// such a limit, with a failing status and a message about memory.
pub fn try_to_start_server(megabytes: Int?) -> exec.Child? {
  var options = exec.Start { output: :pipe, error: :inherit }
  if megabytes is some(limit) {
    options.settings = [exec.EnvVar { name: "STET_MEMORY", value: system.any_setting("{limit}M") }]
    options.error = :file("log", :truncate)
  }

  program = Env.get("PROGRAM") else panic("PROGRAM isn't set")
  command = exec.any_program(program, ["--port", "{port()}"])
  :started(server) = exec.start(command, options) else panic("the program can't be run")
  if Exec.stream(server, :output)?.next() is not none { return server }

  if megabytes is none { panic("the server didn't start") }
  if exec.wait_for_end(server) is not :exited(1..=255) { panic("it had no failing status") }
  message = io.read_text("log").lines().last() else ""
  if not message.contains("STET_MEMORY") { panic("its last words were {message}") }
  none
}

pub fn start_server(megabytes: Int? = none) -> exec.Child {
  try_to_start_server(megabytes) else panic("the server had too little memory to start")
}

pub fn stop_server(server: exec.Child, time_limit: Duration = 30s) {
  if exec.stop(server, :term, time_limit) is not :exited(0) { panic("it didn't stop cleanly") }
}

pub fn on_empty_server<E: Copy>(check: fn(exec.Child) fails E) {
  server = start_server()
  check(server)
  stop_server(server)
  io.remove_tree("data")
}

// `field` is VmRSS for what the server holds now, or VmHWM for the most that it has ever held.
pub fn memory_kb(server: exec.Child, field: Str) -> Int {
  status = io.read_text("/proc/{Exec.pid(server)}/status")
  line = status.lines().first_where(line => line.starts_with("{field}:")) else panic("no {field}")
  line.words().get(1)?.to_int() else panic("{field} has no number")
}
