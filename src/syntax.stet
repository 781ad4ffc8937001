// The notation for nodes, as in (#acme).
import scan { Scanner }
import ./elements { Node }

const max_name_size = 128

pub const name_bytes = ascii_set_where(c => c.is_letter() or c.is_digit() or c is '_' | '-' | '.')

// Reads a key, a label or a property's name. `what` says which, for the error message.
pub fn read_name(edit scanner: Scanner, what: Str) -> Text {
  name = scanner.eat_word(name_bytes)
  if name.is_empty() { fail scanner.error("expected {what}") }
  if name.size > max_name_size {
    fail scanner.error("{what} has at most {max_name_size} bytes")
  }

  name
}

pub fn read_node(edit scanner: Scanner) -> Node {
  scanner.expect_token("(")
  scanner.expect_token("#")
  key = read_name(edit scanner, "a key")
  scanner.expect_token(")")
  Node { key }
}
