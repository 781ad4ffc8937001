// Parses a line into a request.
import scan { Scanner }
import ./elements { EdgeId }
import ./graphs { Addition }
import ./refusal { Refusal }
import ./syntax

pub type Verb = begin | node | edge | commit | rollback | get

pub type Request =
  | begin
  | add(Addition)
  | commit
  | rollback
  | get_node(key: Text)
  | get_edge(EdgeId)

// Returns none if the line isn't a command at all.
pub fn verb_of(line: [u8]) -> Verb? {
  word = try line[..line.skip(0, syntax.name_bytes)].utf8()
  Verb.from_name(word.lower_ascii())
}

pub fn parse(line: [u8]) -> Request {
  verb = verb_of(line) else fail Refusal.unknown_command
  text = line.utf8() else fail Refusal.syntax(1, "the line isn't UTF-8")
  read_request(verb, text) catch e { fail Refusal.syntax(e.column, e.message) }
}

fn read_request(verb: Verb, line: Str) -> Request {
  var scanner = scan.new(line)
  scanner.skip_while(syntax.name_bytes)
  request: Request = match verb {
    :begin => :begin
    :node => :add(:node(syntax.read_node(edit scanner)))
    :edge => :add(:edge(syntax.read_edge(edit scanner)))
    :commit => :commit
    :rollback => :rollback
    :get => read_get(edit scanner)
  }

  scanner.expect_end()
  request
}

fn read_get(edit scanner: Scanner) -> Request {
  if scanner.skip_to_token() == '#' { return :get_node(syntax.read_key(edit scanner)) }
  :get_edge(syntax.read_number(edit scanner, "#key, or an edge's number", 0, Size.max_items()))
}
