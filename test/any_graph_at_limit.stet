// Fills the built server's memory in ways that are drawn at random, until it refuses. Whatever it
// confirmed, it has to serve with the same limit. With a lower one it has to answer or exit.
import io
import random { Rng }
import tasks
import ./support/clients { ask, commit, commit_while_confirmed, with_client }
import ./support/samples { random_digits }
import ./support/servers { start_server, stop_server, try_to_start_server }

// Each transaction carries about this many bytes of values.
const batch_bytes = 20_000

data Shape { properties: Size, text_size: Size, is_edge: Bool }

// What the writers do once the graph has no room to grow. None of these makes its rows any larger.
type Churn = replace | delete_and_add

fn main() {
  var rng = random.new(1)
  for churn in Churn.all {
    for is_edge in [false, true] {
      shape = Shape { properties: 1 + rng.below(20), text_size: 50 + rng.below(250), is_edge }
      fill_and_restart(48 + rng.below(17), shape, churn, writers: 1 + rng.below(4))
      io.remove_tree("data")
    }
  }
}

fn Shape.batch_size(self) -> Size { batch_bytes / (@properties * @text_size) }

fn Shape.spell(self, text: Str) -> Text {
  "\{{List.filled_by(@properties, i => "p{i}: \"{text}\"").join(", ")}}"
}

fn Shape.name_of(self, i: Int) -> Text {
  if @is_edge { "{i}" } else { "#n{i}" }
}

fn Shape.add_line(self, i: Int, text: Str) -> Text {
  if @is_edge { "EDGE (#a)-[:R {@spell(text)}]->(#a)" } else { "NODE (#n{i} {@spell(text)})" }
}

fn Shape.churn_lines(self, churn: Churn, i: Int, text: Str) -> List<Text> {
  match churn {
    :replace if @is_edge => ["REPLACE {i} {@spell(text)}"]
    :replace => ["REPLACE (#n{i} {@spell(text)})"]
    :delete_and_add => ["DELETE {@name_of(i)}", @add_line(i, text)]
  }
}

fn fill_and_restart(megabytes: Int, shape: Shape, churn: Churn, writers: Size) {
  first = start_server(megabytes)
  with_client(client => commit(edit client, ["NODE (#a)", "NODE (#spare)"]))
  size = shape.batch_size()
  zeros = "0".repeat(shape.text_size)
  batches = commit_while_confirmed(Int.max_value(), batch => {
    List.filled_by(size, i => shape.add_line(batch * size + i, zeros))
  }).confirmed

  // The first batch is left as it was.
  churned = tasks.map_index(writers, writer => {
    var rng = random.new(u64(writer))
    commit_while_confirmed((batches - 1) / writers, turn => {
      start = (1 + turn * writers + writer) * size
      List
        .filled_by(size, i => start + i)
        .flat_map(i => shape.churn_lines(churn, i, random_digits(edit rng, shape.text_size)))
    })
  })

  if churned.sum(streak => streak.confirmed) == 0 {
    panic("a graph at the limit took no change at all")
  }

  names = List.filled_by(20, i => shape.name_of(i * size * (batches - 1) / 19))
  replies = names.map(name => ask("GET {name}"))
  stop_server(first)

  for lower in megabytes - 12..megabytes by 3 {
    server = try_to_start_server(lower) else continue
    if ask("GET {names[0]}") != replies[0] { panic("it gave another answer with {lower} MB") }
    stop_server(server)
  }

  second = start_server(megabytes)
  if names.map(name => ask("GET {name}")) != replies { panic("a restart changed the graph") }
  with_client(client => commit(edit client, ["DELETE #spare"]))
  stop_server(second)
}
