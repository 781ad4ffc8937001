// Deletes 10,000 nodes of 768 properties each, which takes minutes, while other sessions keep
// committing and reading.
//
// Run it in an empty folder, with the built program's path in PROGRAM and a free port in PORT.
import random
import tasks
import ../test/support/clients { commit, commit_in_batches, expect_reply, read_line, with_client }
import ../test/support/servers { on_empty_server }

const items = 10_000

fn main() {
  on_empty_server(_ => {
    add_items()
    tasks.cancel_when(delete_items, () => { _ = tasks.all(keep_committing, keep_reading) })
    with_client(client => {
      expect_reply(edit client, "MATCH (:Item)", "OK 1")
      expect_reply(edit client, "FETCH 1", "DONE 0 0")
    })
  })
}

fn add_items() {
  var rng = random.new(1)
  lines = List.filled_by(items, i => {
    properties = List.filled_by(768, p => "p{p}: {rng.below(1_000_000)}")
    "NODE (#n{i}:Item \{{properties.join(", ")}})"
  })

  with_client(client => commit_in_batches(edit client, [Text("NODE (#w)")] + lines, 80))
}

fn delete_items() {
  with_client(client => commit(edit client, List.filled_by(items, i => "DELETE #n{i}")))
  _ = tasks.sleep(5s)  // The commit that waited gets its reply.
}

fn keep_committing() {
  with_client(client => {
    var count = 0
    while tasks.sleep(20ms) is :woke {
      commit(edit client, ["REPLACE (#w \{n: {count}})"])
      count += 1
    }
  }) catch _ {
    if not tasks.is_canceled() { panic("the writer was cut off") }
  }
}

fn keep_reading() {
  with_client(client => {
    client.idle_timeout = 10s
    while tasks.sleep(20ms) is :woke {
      client.send("GET #w\n")
      if not read_line(edit client).starts_with("OK") { panic("a read was refused") }
    }
  }) catch _ {
    if not tasks.is_canceled() { panic("a read had to wait") }
  }
}
