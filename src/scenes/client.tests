// What a scene does as a client. A scene runs the real main on a simulated network, disk and clock.
import server/scenarios { close, set_disk_fault, wait, write_bytes, write_bytes_until }
import ../main

pub fn with_server(scenario: fn()) {
  scenarios.run(main.main, settings: ["--port", "8090"], scenario)
}

// Sends a request on the named connection, which stays open. Returns the reply, which is empty if
// there wasn't one.
pub fn send(connection: Str, request: Str) -> Text {
  write_bytes(connection, "{request}\n", 10s).bytes().utf8_lossy().trim_end()
}

pub fn exists(element: Str) -> Bool {
  reply = send("reader", "GET {element}")
  if not reply.starts_with("OK") and not reply.starts_with("ERR missing") { panic("no answer") }
  reply.starts_with("OK")
}

// ## Committing

// Sends a whole transaction without waiting for replies, and returns the reply to its COMMIT.
pub fn commit(connection: Str, changes: [Text]) -> Text {
  request = "BEGIN\n{changes.map(line => "{line}\n").join("")}COMMIT\n"

  // On a slow disk, that reply comes well after the others.
  replies = write_bytes_until(connection, request, 1m, reply => {
    reply.bytes().count(byte => byte == '\n') == changes.size + 2
  })

  replies.bytes().utf8_lossy().lines().get(changes.size + 1) else ""
}

// ## Fetching

// Fetches one page, which has to keep to its limits and say what it holds. Returns whether it's the
// last.
pub fn fetch_page(cursor: Int, page_size: Int, allowance: Int, edit paths: List<Text>) -> Bool {
  reply = send("reader", "FETCH {cursor} {page_size} {allowance}")
  var lines = reply.lines()
  [ending, count, units] = (lines.pop() else "").words().list() else panic("a fetch got {reply}")
  work = units.to_int() else panic("a fetch got {reply}")
  expect count == "{lines.size}" and lines.size <= page_size and work <= allowance
  expect ending == "DONE" or (ending == "MORE" and (lines.size == page_size or work == allowance))
  for line in lines { paths.push(line) }
  ending == "DONE"
}

// Fetches from cursor 1 until it's done, and returns its PATH lines.
pub fn fetch_all(connection: Str, limits: Str) -> List<Text> {
  var paths = List<Text>()
  loop {
    for line in send(connection, "FETCH 1 {limits}").lines() {
      if line.starts_with("DONE") { return paths }
      if line.starts_with("PATH") {
        paths.push(line)
      } else if not line.starts_with("MORE") {
        panic("the fetch was refused")
      }
    }
  }
}

// The PATH lines of a new cursor.
pub fn paths_in_order(pattern: Str) -> List<Text> {
  expect send("searcher", "MATCH {pattern}") == "OK 1"
  paths = fetch_all("searcher", "100")
  close("searcher")
  paths
}

pub fn paths_of(pattern: Str) -> List<Text> { paths_in_order(pattern).sorted() }

// Calls `interrupt` in the middle of the reader's `fetch`, whose reply has to be more than a
// connection holds unread. `get` is sent just before that fetch and just after it, so its replies
// can show that the interruption came between them. Returns all three replies.
pub fn interrupt_fetch(fetch: Str, get: Str, interrupt: fn()) -> Text {
  // The reader's own commit waits for the disk, so its fetch starts once it has stopped reading.
  // The unread reply then holds that fetch partway.
  set_disk_fault(:slow(1s))
  expect send("reader", "BEGIN\nNODE (#own)\nCOMMIT\n{get}\n{fetch}\n{get}") == "OK\nOK"
  set_disk_fault(:ok)
  wait(5s)
  interrupt()

  replies = write_bytes("reader", "", 10s).bytes().utf8_lossy()
  replies.strip_prefix("OK\n") else panic("the reader's own commit wasn't confirmed")
}
