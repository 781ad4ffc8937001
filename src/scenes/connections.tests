// When the server closes a connection.
import server/scenarios { checkpoint, send_sigterm, write_bytes }
import ./client { send, with_server }

with scenarios

test "a line that isn't a command closes the connection, and a mistake in a command doesn't" {
  with_server(() => {
    expect send("client", "NODE (#)") == "ERR syntax at column 8: expected a key"
    reply = write_bytes("client", "HELLO\nNODE (#acme)\n", 1s)
    expect reply.bytes() == "ERR unknown that isn't a command\n"
    expect reply.is_closed()
  })
}

test "a line that's too long closes the connection" {
  with_server(() => {
    reply = write_bytes("client", "NODE {" ".repeat(65_536)}\n", 1s)
    expect reply.bytes() == "ERR limit a line has at most 65536 bytes\n"
    expect reply.is_closed()
  })
}

test "a shutdown doesn't wait for an idle client" {
  with_server(() => {
    expect send("client", "BEGIN") == "OK"
    since = checkpoint()
    send_sigterm()
    expect since.exit_codes() == [0]
    elapsed_ms = checkpoint().at - since.at
    expect elapsed_ms < 1000
  })
}
