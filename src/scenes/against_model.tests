// Compares the whole server with the slow model, on random transactions and patterns.
import random
import server/scenarios { power_loss, start }
import ../model
import ./client { commit, fetch_page, paths_in_order, paths_of, send, with_server }

with scenarios

// A cursor that's under way, and the paths that one opened with it gave before any other commit.
data Reading { cursor: Int, undisturbed: List<Text>, found: List<Text> = [], is_done: Bool = false }

// Fetches a page of this cursor on two connections, one of which mostly asks for FULL. Returns
// whether it's the last.
fn compare_page(cursor: Int, query: model.Query, edit rng: random.Rng) -> Bool {
  most = [4, 40, 400][rng.below(3)]  // The larger limits take several slices.
  request = "FETCH {cursor} {1 + rng.below(most)} {1 + rng.below(2 * most)}"
  plain = send("plain", request)
  var lines = plain.lines()
  ending = lines.pop() else panic("the fetch got no reply")
  expect ending.starts_with("MORE") or ending.starts_with("DONE")
  if rng.below(4) == 0 {
    expect send("mixed", request) == plain
  } else {
    paths = lines.map(line => query.full_lines.get(line) else panic("the model has no {line}"))
    expect send("mixed", "{request} FULL") == (paths + [Text(ending)]).join("\n")
  }

  ending.starts_with("DONE")
}

test "cursors that take turns with a writer each give the slow model's paths" (seed: u64) {
  var rng = random.new(seed)
  rounds = model.random_rounds(edit rng, each(model.Style.all), model.growth)
  queries = rounds[0].queries
  with_server(() => {
    expect commit("writer", rounds[0].lines) == "OK"
    for i, query in queries {
      expect send("reader", "MATCH {query.pattern}") == "OK {i + 1}"
    }

    var found = queries.map(_ => List<Text>()), committed = 1
    var unfinished = List.filled_by(found.size, i => i)
    while rng.choice(unfinished) is some(i) {
      if committed < rounds.size and rng.below(3) == 0 {
        expect commit("writer", rounds[committed].lines) == "OK"
        committed += 1
      }

      // The larger limits take several slices.
      most = [4, 40, 400][rng.below(3)]
      is_done = fetch_page(i + 1, 1 + rng.below(most), 1 + rng.below(2 * most), edit found[i])
      if is_done { unfinished.retain(other => other != i) }
    }

    for i, query in queries {
      expect (query.pattern, found[i].sorted()) == (query.pattern, query.paths)
    }
  })
}

test "through any commits, a cursor gives the slow model's paths in an unchanged order" (
  seed: u64,
) {
  var rng = random.new(seed)
  rounds = model.random_rounds(edit rng, each(model.Style.all), model.churn)
  with_server(() => {
    var readings = List<Reading>()
    for round in rounds {
      writer = if rng.below(4) == 0 { "reader" } else { "writer" }
      expect commit(writer, round.lines).starts_with(round.reply)
      for query in round.queries {
        cursor = readings.size + 1
        expect send("reader", "MATCH {query.pattern}") == "OK {cursor}"
        undisturbed = paths_in_order(query.pattern)
        expect (query.pattern, undisturbed.sorted()) == (query.pattern, query.paths)
        readings.push(Reading { cursor, undisturbed })
      }

      for edit reading in readings {
        if reading.is_done or rng.below(2) == 0 { continue }
        reading.is_done =
          fetch_page(reading.cursor, 1 + rng.below(4), 1 + rng.below(8), edit reading.found)
      }
    }

    for edit reading in readings {
      while not reading.is_done {
        reading.is_done = fetch_page(reading.cursor, 100, 1_000, edit reading.found)
      }

      expect reading.found == reading.undisturbed
    }

    // A restart brings back nothing that was removed.
    power_loss()
    start([])
    for query in rounds[rounds.size - 1].queries { expect paths_of(query.pattern) == query.paths }
  })
}

test "through any commits, FULL gives the same pages, with the slow model's nodes and edges" (
  seed: u64,
) {
  var rng = random.new(seed)
  rounds = model.random_rounds(edit rng, each(model.Style.all), model.churn)
  with_server(() => {
    var queries = List<model.Query>(), unfinished = List<Int>()
    for round in rounds {
      expect commit("writer", round.lines).starts_with(round.reply)
      for query in round.queries {
        queries.push(query)
        unfinished.push(queries.size)
        for connection in ["plain", "mixed"] {
          expect send(connection, "MATCH {query.pattern}") == "OK {queries.size}"
        }
      }

      unfinished.retain(id => rng.below(2) == 0 or not compare_page(id, queries[id - 1], edit rng))
    }

    for id in unfinished {
      while not compare_page(id, queries[id - 1], edit rng) {}
    }
  })
}
