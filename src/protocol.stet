// Parses a line into a request.
import scan { Scanner }
import ./elements { Node }
import ./refusal { Refusal }
import ./syntax

pub type Verb = node

pub type Request = add(Node)

// Returns none if the line isn't a command at all.
pub fn verb_of(line: [u8]) -> Verb? {
  word = try line[..line.skip(0, syntax.name_bytes)].utf8()
  Verb.from_name(word.lower_ascii())
}

pub fn parse(line: [u8]) -> Request {
  verb = verb_of(line) else fail Refusal.unknown_command
  text = line.utf8() else fail Refusal.syntax(1, "the line isn't UTF-8")
  read_request(verb, text) catch e { fail Refusal.syntax(e.column, e.message) }
}

fn read_request(verb: Verb, line: Str) -> Request {
  var scanner = scan.new(line)
  scanner.skip_while(syntax.name_bytes)
  request: Request = match verb {
    :node => :add(syntax.read_node(edit scanner))
  }

  scanner.expect_end()
  request
}
