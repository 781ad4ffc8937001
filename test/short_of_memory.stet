// Commits to the built server while idle cursors use up its memory. However a COMMIT ends, what was
// saved has to agree with its reply.
import io
import random { Rng }
import server/listener { Connection }
import ./support/clients { commit_in_batches, expect_reply, read_line, stop_server, with_client }
import ./support/limits { try_to_commit }

table Removal | before: Str   | after: Str {
  delete      | "DELETE #n"   | ""
  detach      | "DELETE #n"   | " DETACH"
  replace     | "REPLACE (#n" | ")"
}

data Trial { megabytes: Int, nodes: Size, batch_size: Size, removal: Removal = :delete }

fn main() {
  var rng = random.new(1)
  for _ in 0..12 { run(random_trial(edit rng), edit rng) }
  run(Trial { megabytes: 128, nodes: 100_000, batch_size: 500 }, edit rng)
}

fn random_trial(edit rng: Rng) -> Trial {
  megabytes = 40 + rng.below(25)
  Trial {
    megabytes,
    nodes: megabytes * (600 + rng.below(150)),
    batch_size: 150 + rng.below(350),
    removal: Removal.all[rng.below(Removal.all.size)],
  }
}

fn run(trial: Trial, edit rng: Rng) {
  first = limits.start(trial.megabytes)
  lines = List.filled_by(trial.nodes, i => {
    numbers = "a: {rng.below(1_000_000)}, b: {rng.below(1_000_000)}"
    "NODE (#n{i}:A \{{numbers}, t: \"{"x".repeat(250)}\"})"
  })

  with_client(writer => commit_in_batches(edit writer, lines, 500))
  var order = List.filled_by(trial.nodes, i => i)
  rng.shuffle(edit order)
  replies = commit_until_refused(trial, order)
  stop_server(first)

  second = limits.start(trial.megabytes)
  with_client(reader => {
    for turn, reply in replies {
      batch = order[turn * trial.batch_size..][..trial.batch_size]
      saved = batch.count(node => is_changed(edit reader, node))
      is_right = match reply {
        "OK" => saved == batch.size
        _ if reply.starts_with("ERR uncertain") => saved == 0 or saved == batch.size
        else => saved == 0
      }

      if not is_right {
        panic("{saved} lines were saved of a COMMIT that got '{reply}'")
      }
    }
  })

  stop_server(second)
  io.remove_tree("data")
}

// Returns the reply to each COMMIT, of which only the last isn't OK.
fn commit_until_refused(trial: Trial, order: [Int]) -> List<Text> {
  var replies = List<Text>()
  with_client(idler => with_client(writer => {
    for batch in order.chunks(trial.batch_size) {
      if replies.size % 2 == 0 {
        expect_reply(edit idler, "MATCH ()", "OK {replies.size / 2 + 1}")
      }

      replies.push(
        try_to_commit(
          edit writer,
          batch.map(node => "{trial.removal.before}{node}{trial.removal.after}"),
        )
      )
      if replies.last() != "OK" { return }
    }

    panic("memory never ran short")
  }))

  replies
}

fn is_changed(edit reader: Connection, node: Int) -> Bool {
  reader.send("GET #n{node}\n")
  not read_line(edit reader).contains("xxx")
}
