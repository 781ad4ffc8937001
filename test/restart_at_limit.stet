// Fills the built server's memory with REPLACEs that keep their nodes' size, and restarts it with
// the same limit and with lower ones.
import random
import ./support/clients { ask, commit, commit_while_confirmed, with_client }
import ./support/samples { random_digits }
import ./support/servers { start_server, stop_server, try_to_start_server }

const ring_size = 190_000
const notes = 169_000
const batch_size = 100

fn main() {
  first = start_server(megabytes: 256)
  add_ring()

  // These only just fit, so the last of them may be refused.
  added = commit_what_fits(note_lines("NODE", is_replaced: false))
  if added < notes / 10 * 9 { panic("only {added} notes fit") }
  replaced = commit_what_fits(note_lines("REPLACE", is_replaced: true)[..added])
  stop_server(first)

  second = start_server(megabytes: 256)
  expect_note(0, replaced)
  with_client(client => commit(edit client, ["DELETE #n5"]))
  stop_server(second)

  for megabytes in [64] + List.filled_by(8, i => 200 + 8 * i) {
    server = try_to_start_server(megabytes) else continue
    expect_note(0, replaced)
    stop_server(server)
  }

  last = start_server(megabytes: 1_024)
  for i in [0, replaced - 1, min(replaced, added - 1), added - 1] { expect_note(i, replaced) }
  if not ask("GET #n5").starts_with("ERR missing") { panic("a deleted node came back") }
  if not ask("GET {ring_size - 1}").starts_with("OK") { panic("an edge was lost") }
  stop_server(last)
}

fn text_of(note: Int, is_replaced: Bool) -> Text {
  if not is_replaced { return "0".repeat(250) }
  var rng = random.new(u64(note))
  random_digits(edit rng, 250)
}

fn note_lines(verb: Str, is_replaced: Bool) -> List<Text> {
  List.filled_by(notes, i => "{verb} (#n{i} \{t: \"{text_of(i, is_replaced)}\"})")
}

// Returns how many of the lines were confirmed before a transaction was refused for lack of memory.
fn commit_what_fits(lines: [Text]) -> Int {
  batches = lines.chunks(batch_size).list()
  streak = commit_while_confirmed(batches.size, i => copy batches[i])
  if streak.ended_by is some(reply) and not reply.starts_with("ERR unavailable") {
    panic("a COMMIT got {reply}")
  }

  batches[..streak.confirmed].sum(batch => batch.size)
}

fn add_ring() {
  lines = List.filled_by(ring_size, i => "NODE (#s{i})")
    + List.filled_by(ring_size, i => "EDGE (#s{i})-[:R]->(#s{(i + 1) % ring_size})")
  if commit_what_fits(lines) < lines.size { panic("the ring didn't fit") }
}

fn expect_note(note: Int, replaced: Int) {
  text = text_of(note, is_replaced: note < replaced)
  if ask("GET #n{note}")
      != "OK \{\"key\":\"n{note}\",\"labels\":[],\"properties\":\{\"t\":\"{text}\"}}" {
    panic("note {note} isn't as it was confirmed")
  }
}
