// Parses a line into a request.
import scan { Scanner }
import ./cursors { CursorId, Fetch }
import ./elements { EdgeId }
import ./graphs { Change }
import ./pattern_syntax { read_pattern }
import ./patterns { Pattern }
import ./refusal { Refusal }
import ./syntax

const default_page_size = 100
const max_page_size = 10_000
const default_allowance = 10_000
const max_allowance = 100_000

pub type Verb =
  | begin
  | node
  | edge
  | replace
  | delete
  | commit
  | rollback
  | get
  | match
  | fetch
  | close

pub type Request =
  | begin
  | change(Change)
  | commit
  | rollback
  | get_node(key: Text)
  | get_edge(EdgeId)
  | open(Pattern)
  | fetch(Fetch)
  | close(CursorId)

// Returns none if the line isn't a command at all.
pub fn verb_of(line: [u8]) -> Verb? {
  word = try line[..line.skip(0, syntax.name_bytes)].utf8()
  Verb.from_name(word.lower_ascii())
}

pub fn parse(line: [u8]) -> Request {
  verb = verb_of(line) else fail Refusal.unknown_command
  text = line.utf8() else fail Refusal.syntax(1, "the line isn't UTF-8")
  read_request(verb, text) catch e { fail Refusal.syntax(e.column, e.message) }
}

fn read_request(verb: Verb, line: Str) -> Request {
  var scanner = scan.new(line)
  scanner.skip_while(syntax.name_bytes)
  request: Request = match verb {
    :begin => :begin
    :node => :change(:add_node(syntax.read_node(edit scanner)))
    :edge => :change(:add_edge(syntax.read_edge(edit scanner)))
    :replace => :change(read_replace(edit scanner))
    :delete => :change(read_delete(edit scanner))
    :commit => :commit
    :rollback => :rollback
    :get => read_get(edit scanner)
    :match => :open(read_pattern(edit scanner))
    :fetch => :fetch(read_fetch(edit scanner))
    :close => :close(read_cursor(edit scanner))
  }

  scanner.expect_end()
  request
}

fn read_replace(edit scanner: Scanner) -> Change {
  if scanner.skip_to_token() == '(' { return :replace_node(syntax.read_node(edit scanner)) }
  id = read_edge_id(edit scanner, "a node")
  :replace_edge(id, syntax.read_braced_properties(edit scanner))
}

fn read_delete(edit scanner: Scanner) -> Change {
  if scanner.skip_to_token() != '#' { return :delete_edge(read_edge_id(edit scanner, "#key")) }
  key = syntax.read_key(edit scanner)
  if scanner.skip_to_token() is none { return :delete_node(key, detach: false) }
  start = scanner.offset()
  if not scanner.eat_word(syntax.name_bytes).equals_no_case_ascii("detach") {
    fail scanner.error_at(start, "expected DETACH, or the end of the line")
  }

  :delete_node(key, detach: true)
}

fn read_get(edit scanner: Scanner) -> Request {
  if scanner.skip_to_token() == '#' { return :get_node(syntax.read_key(edit scanner)) }
  :get_edge(read_edge_id(edit scanner, "#key"))
}

// `other` is what else could have come here, for the error message.
fn read_edge_id(edit scanner: Scanner, other: Str) -> EdgeId {
  syntax.read_number(edit scanner, "{other}, or an edge's number", 0, Size.max_items())
}

fn read_fetch(edit scanner: Scanner) -> Fetch {
  cursor = read_cursor(edit scanner)
  page_size = read_limit(edit scanner, "a page size", max_page_size) else default_page_size
  allowance = read_limit(edit scanner, "a work allowance", max_allowance) else default_allowance
  is_full = has_only_full_left(scanner)
  if is_full { _ = scanner.eat_word(syntax.name_bytes) }
  Fetch { cursor, page_size, allowance, is_full }
}

// FULL has to be the last word, and a word of its own, which it isn't in `10FULL`.
fn has_only_full_left(scanner: Scanner) -> Bool {
  word = scanner.rest.trim_start()
  word.size < scanner.rest.size and word.trim_end().equals_no_case_ascii("full")
}

fn read_cursor(edit scanner: Scanner) -> CursorId {
  syntax.read_number(edit scanner, "a cursor", 1, Size.max_items())
}

// Returns none if the numbers have ended.
fn read_limit(edit scanner: Scanner, what: Str, high: Size) -> Size? {
  if has_only_full_left(scanner) or scanner.skip_to_token() is none { return none }
  syntax.read_number(edit scanner, what, 1, high)
}
