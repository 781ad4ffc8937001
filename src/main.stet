// graph-cursors --port N [--data DIR]
//
// A graph server with its own line-based protocol. README.md lists the commands.
import cli
import net
import queue
import system
import tasks
import server/listener
import server/saved_state
import ./commits
import ./committers
import ./graphs { database }
import ./memory
import ./shrinking
import ./talk

// Nothing but a COMMIT changes the graph.
claim never uses saved_state.Database.change except [commits.commit]

data Options is cli.Cli {
  port: net.Port,   // where to listen, on this machine
  data: cli.File?,  // the folder that holds the graph (data by default)
}

fn work_in_background() {
  tasks.all(
    () => committers.run(talk.options.effective_max_connections()),
    shrinking.rewrite_when_halved,
  )
}

fn run_listener(port: net.Port) {
  has_listened = listener.serve(
    "127.0.0.1",
    port,
    talk.options,
    number => Console.line("listening on 127.0.0.1:{number}"),
    connection => talk.handle_connection(edit connection),
    talk.send_goodbye,
    background: work_in_background,
  )
  if not has_listened { tasks.quit(1) }
}

fn quit_for_lack_of_memory() {
  needed = memory.megabytes_to_serve()
  database.close()
  Log.line("not enough memory for the saved graph, so set STET_MEMORY to more than {needed}M")
  tasks.quit(1)
}

fn main() {
  system.private_file_modes()  // so that this machine's other users can't read what it saves
  options = cli.read<Options>("graph-cursors")
  folder: Path = options.data?.path() else "data"

  // A transaction's lines are limited, but one DETACH may remove any number of edges.
  store_options = saved_state.Options { max_change_bytes: system.no_limit }
  with saved_state.Store = database.open_in(folder, store_options),
      committers.Jobs = queue.Queue<committers.Job>.new(system.no_limit) {
    if not memory.has_room_to_serve() { quit_for_lack_of_memory() }
    database.upkeep().run(() => run_listener(options.port))
  }
}
