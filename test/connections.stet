// Connects to the built server in ways that a scene can't: with a half close, and up to the number
// of connections that its memory limit allows.
import net
import tasks
import server/listener { Connection }
import ./support/clients { ask, commit, expect_reply, read_line, with_client }
import ./support/servers { start_server, stop_server }

const node_a = `OK {"key":"a","labels":[],"properties":{}}`

fn main() {
  server = start_server(megabytes: 256)
  with_client(client => commit(edit client, ["NODE (#a)"]))
  with_client(client => send_everything_and_close(edit client))
  fill_every_place()
  stop_server(server)
}

fn send_everything_and_close(edit client: Connection) {
  client.send("BEGIN\r\nNODE (#e:Twice:Twice)\r\nCOMMIT\r\nGET #e\r\nBEGIN\r\nCOMMIT\r\n")
  client.flush()
  Net.shutdown(client.socket)

  node = `OK {"key":"e","labels":["Twice"],"properties":{}}`
  for expected in ["OK", "OK", "OK", node, "OK", "OK"] {
    reply = read_line(edit client)
    if reply != expected or client.had_crlf { panic("it sent {reply} for {expected}") }
  }

  extra = read_line(edit client) catch :closed { return }
  panic("it went on to send {extra}")
}

// There's one place for each 8 MB of the limit.
fn fill_every_place() {
  let_clients_leave()
  with_staying_clients(31, () => {
    with_staying_clients(1, () => with_client(extra => {
      extra.idle_timeout = 20s
      if read_line(edit extra) != "ERR unavailable the server is full" { panic("a 33rd got in") }
    }))

    let_clients_leave()
    if ask("GET #a") != node_a { panic("the place that was left stayed taken") }
  })
}

// Each of them gets an answer, and stays until the check ends.
fn with_staying_clients<E: Copy>(count: Int, check: fn() fails E) {
  if count == 0 { return check() }
  with_client(client => {
    expect_reply(edit client, "GET #a", node_a)
    with_staying_clients(count - 1, check)
  })
}

// Gives the server time to see that they've gone.
fn let_clients_leave() { _ = tasks.sleep(1s) }
