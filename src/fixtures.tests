// Helpers that several modules' tests share.
import scan
import ./pattern_syntax
import ./patterns { Pattern }

pub fn pattern_of(text: Str) -> Pattern {
  var scanner = scan.new(text)
  pattern = pattern_syntax.read_pattern(edit scanner)
  scanner.expect_end()
  pattern
}
