// Talks to the built server, for the scripts in test/ and slow/.
import net
import system
import server/listener { Connection }
import ./servers

pub fn with_client<E: Copy>(talk: fn(edit Connection) fails E) {
  socket = net.connect("127.0.0.1", servers.port())
  var connection = listener.wrap_outgoing(socket.id(), 15m)
  talk(edit connection)
}

pub fn read_line(edit client: Connection) -> Text { client.read_line(65_536).utf8_lossy() }

pub fn expect_reply(edit client: Connection, request: Str, expected: Str) {
  client.send("{request}\n")
  reply = read_line(edit client)
  if reply != expected { panic("{request} got {reply}") }
}

// The reply to one request on a new connection.
pub fn ask(request: Str) -> Text {
  var reply = ""
  with_client(client => {
    client.idle_timeout = 20s
    client.send("{request}\n")
    reply = read_line(edit client) catch _ { panic("{request} got no reply") }
  })

  reply
}

// ## Committing

// Returns the reply to its COMMIT.
fn send_transaction(edit client: Connection, lines: [Text]) -> Text {
  client.send("BEGIN\n{lines.join("\n")}\n")
  for _ in 0..=lines.size {
    reply = read_line(edit client)
    if reply != "OK" { panic("a line of a transaction got {reply}") }
  }

  client.send("COMMIT\n")
  read_line(edit client)
}

pub fn commit(edit client: Connection, lines: [Text]) {
  reply = send_transaction(edit client, lines)
  if reply != "OK" { panic("a COMMIT got {reply}") }
}

pub fn commit_in_batches(edit client: Connection, lines: [Text], batch_size: Size) {
  for batch in lines.chunks(batch_size) { commit(edit client, batch) }
}

// Returns the reply to its COMMIT, or "" if the connection ended first.
pub fn try_to_commit(edit client: Connection, lines: [Text]) -> Text {
  send_transaction(edit client, lines) catch listener.EndReason(_) { "" }
}

// How many transactions were confirmed, and what the next one got if it wasn't.
pub data Streak { confirmed: Int, ended_by: Text? }

// Commits the lines for each number below `count` on a new connection, until one isn't confirmed.
pub fn commit_while_confirmed(count: Int, lines_for: fn(Int) -> List<Text>) -> Streak {
  var streak = Streak { confirmed: 0, ended_by: none }
  with_client(client => {
    while streak.confirmed < count and streak.ended_by is none {
      reply = try_to_commit(edit client, lines_for(streak.confirmed))
      if reply == "OK" { streak.confirmed += 1 } else { streak.ended_by = reply }
    }
  })

  streak
}

// ## Fetching

data Page { paths: List<Text>, work: Int, is_last: Bool }

fn fetch_page(edit client: Connection, cursor: Int, limits: Str) -> Page {
  client.send("FETCH {cursor} {limits}\n")
  var paths = List<Text>(), line = read_line(edit client)
  while line.starts_with("PATH ") {
    paths.push(line)
    line = read_line(edit client)
  }

  [ending, count, units] = line.words().list() else panic("a fetch got {line}")
  if ending is not "MORE" | "DONE" or count != "{paths.size}" { panic("a fetch got {line}") }
  work = units.to_int() else panic("a fetch got {line}")
  Page { paths, work, is_last: ending == "DONE" }
}

// Fetches a page that has to have exactly this many paths, and not be the cursor's last.
pub fn fetch_exactly(edit client: Connection, cursor: Int, size: Size) -> List<Text> {
  page = fetch_page(edit client, cursor, "{size} 100000")
  if page.paths.size != size or page.is_last { panic("the page wasn't filled") }
  page.paths
}

// Fetches the rest of cursor 1, which has to give no path twice, and keep to `most_work` in all.
pub fn fetch_rest(
  edit client: Connection,
  limits: Str,
  most_work: Int = system.no_limit,
) -> Set<Text> {
  var paths = Set<Text>(), work = 0
  loop {
    page = fetch_page(edit client, 1, limits)
    for path in page.paths {
      if not paths.add(path) { panic("a path came twice") }
    }

    work += page.work
    if work > most_work { panic("{paths.size} paths have taken {work} units") }
    if page.is_last { return paths }
  }
}

pub fn expect_path_count(edit client: Connection, limits: Str, expected: Int) {
  count = fetch_rest(edit client, limits).size
  if count != expected { panic("there were {count} paths, and not {expected}") }
}
