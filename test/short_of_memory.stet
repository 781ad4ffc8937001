// Commits to the built server while idle cursors use up its memory. However a COMMIT ends, what was
// saved has to agree with its reply.
import io
import random { Rng }
import server/listener { Connection }
import ./support/clients { commit_in_batches, read_line, try_to_commit, with_client }
import ./support/servers { start_server, stop_server }

table Removal | before: Str   | after: Str {
  delete      | "DELETE #n"   | ""
  detach      | "DELETE #n"   | " DETACH"
  replace     | "REPLACE (#n" | ")"
}

data Trial { megabytes: Int, nodes: Size, batch_size: Size, removal: Removal = :delete }

fn main() {
  var rng = random.new(1)
  for _ in 0..12 { run(random_trial(edit rng), edit rng) }
  run(Trial { megabytes: 128, nodes: 100_000, batch_size: 500 }, edit rng)
}

fn random_trial(edit rng: Rng) -> Trial {
  megabytes = 40 + rng.below(25)
  Trial {
    megabytes,
    nodes: megabytes * (600 + rng.below(90)),
    batch_size: 150 + rng.below(350),
    removal: Removal.all[rng.below(Removal.all.size)],
  }
}

fn run(trial: Trial, edit rng: Rng) {
  first = start_server(trial.megabytes)
  lines = List.filled_by(trial.nodes, i => {
    numbers = "a: {rng.below(1_000_000)}, b: {rng.below(1_000_000)}"
    "NODE (#n{i}:A \{{numbers}, t: \"{"x".repeat(250)}\"})"
  })

  with_client(writer => commit_in_batches(edit writer, lines, 500))

  var order = List.filled_by(trial.nodes, i => i)
  rng.shuffle(edit order)
  commits = commit_until_cut_off(trial, order)
  stop_server(first)

  second = start_server(trial.megabytes)
  with_client(reader => {
    for (batch, reply) in commits {
      saved = batch.count(node => is_changed(edit reader, node))
      is_right = match reply {
        "OK" => saved == batch.size
        _ if reply.starts_with("ERR uncertain") => saved == 0 or saved == batch.size
        else => saved == 0
      }

      if not is_right {
        panic("{saved} lines were saved of a COMMIT that got '{reply}'")
      }
    }
  })

  stop_server(second)
  io.remove_tree("data")
}

// Returns the nodes of each transaction, and the reply to its COMMIT. A smaller one follows each
// that's refused, so that memory goes on filling.
fn commit_until_cut_off(trial: Trial, order: [Int]) -> List<(List<Int>, Text)> {
  (before, after) = (trial.removal.before, trial.removal.after)
  var commits = List<(List<Int>, Text)>(), done = 0, cursors = 0, size: Int = trial.batch_size
  with_client(idler => with_client(writer => {
    while size > 0 {
      if done >= 2 * trial.batch_size * cursors {
        idler.send("MATCH ()\n")
        if (read_line(edit idler) catch _ { "" }).is_empty() { return }
        cursors += 1
      }

      batch = order[done..done + size]
      reply = try_to_commit(edit writer, batch.map(node => "{before}{node}{after}"))
      commits.push((copy batch, reply))
      done += size
      if reply.is_empty() { return }
      if reply != "OK" { size = size * 2 / 3 }
    }
  }))

  commits
}

fn is_changed(edit reader: Connection, node: Int) -> Bool {
  reader.send("GET #n{node}\n")
  not read_line(edit reader).contains("xxx")
}
