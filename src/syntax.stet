// The notation for nodes and edges:
//
//     (#acme:Company {staff: 40})
//     (#acme)-[:PARTNER {since: 2019}]->(#bolt)
import json
import scan { Scanner }
import ./elements { KeyedEdge, Node, Properties, Value }

// A name has to fit in a key of the store's indexes.
const max_name_size = 128

const digits = ascii_set("0123456789")
pub const name_bytes = ascii_set_where(c => c.is_letter() or c.is_digit() or c is '_' | '-' | '.')

// Reads a key, a label or a property's name. `what` says which, for the error message.
pub fn read_name(edit scanner: Scanner, what: Str) -> Text {
  name = scanner.eat_word(name_bytes)
  if name.is_empty() { fail scanner.error("expected {what}") }
  if name.size > max_name_size {
    fail scanner.error("{what} has at most {max_name_size} bytes")
  }

  name
}

pub fn read_value(edit scanner: Scanner) -> Value {
  if scanner.skip_to_token() == '"' { return :text(read_text(edit scanner)) }
  start = scanner.offset()
  match scanner.eat_word(name_bytes) {
    "true" => :flag(true)
    "false" => :flag(false)
    word => {
      number = word.to_int()
        else fail scanner.error_at(start, "expected a 64-bit integer, a string, true or false")
      :integer(number)
    }
  }
}

// Reads a string that's quoted as in JSON.
fn read_text(edit scanner: Scanner) -> Text {
  start = scanner.offset()
  scanner.expect_token("\"")
  while scanner.next() is some(char) and char != '"' {
    if char == '\\' { _ = scanner.next() }
  }

  quoted = scanner.text_since(start)
  if json.has_lone_surrogate(quoted) { fail scanner.error_at(start, "half of a surrogate pair") }
  json.try_decode<Text>(quoted)
    else fail scanner.error_at(start, "expected a string as JSON writes it")
}

pub fn read_labels(edit scanner: Scanner) -> List<Text> {
  var labels = List<Text>()
  while scanner.eat_token(":") { labels.push(read_name(edit scanner, "a label")) }
  labels
}

// If a list in braces comes next, calls `read_item` for each of its items.
pub fn read_braces(edit scanner: Scanner, read_item: fn(edit Scanner) fails scan.ParseError) {
  if not scanner.eat_token("\{") or scanner.eat_token("}") { return }
  read_item(edit scanner)
  while scanner.eat_token(",") { read_item(edit scanner) }
  scanner.expect_token("}")
}

fn read_properties(edit scanner: Scanner) -> Properties {
  var properties: Properties = Map()
  read_braces(edit scanner, item => {
    name = read_name(edit item, "a property's name")
    if properties.has(name) { fail item.error("{name} is given twice") }
    item.expect_token(":")
    properties[name] = read_value(edit item)
  })

  properties
}

// Like `read_properties`, where the braces can't be left out.
pub fn read_braced_properties(edit scanner: Scanner) -> Properties {
  if scanner.skip_to_token() != '{' { fail scanner.error("expected properties in braces") }
  read_properties(edit scanner)
}

pub fn read_node(edit scanner: Scanner) -> Node {
  scanner.expect_token("(")
  key = read_key(edit scanner)
  labels = Set.of(read_labels(edit scanner))
  properties = read_properties(edit scanner)
  scanner.expect_token(")")
  Node { key, labels, properties }
}

pub fn read_edge(edit scanner: Scanner) -> KeyedEdge {
  from = read_end(edit scanner)
  scanner.expect_token("-[")
  scanner.expect_token(":")
  label = read_name(edit scanner, "a label")
  properties = read_properties(edit scanner)
  scanner.expect_token("]->")
  KeyedEdge { from, to: read_end(edit scanner), label, properties }
}

fn read_end(edit scanner: Scanner) -> Text {
  scanner.expect_token("(")
  key = read_key(edit scanner)
  scanner.expect_token(")")
  key
}

pub fn read_key(edit scanner: Scanner) -> Text {
  scanner.expect_token("#")
  read_name(edit scanner, "a key")
}

// Reads a number from `low` to `high`. `what` says what it's for, for the error message.
pub fn read_number(edit scanner: Scanner, what: Str, low: Size, high: Size) -> Size {
  claim if succeeds { low <= result <= high }

  _ = scanner.skip_to_token()
  start = scanner.offset()
  if scanner.eat_while(digits).to_int() is some(number) and low <= number <= high { return number }
  fail scanner.error_at(start, "expected {what} from {low} to {high}")
}
