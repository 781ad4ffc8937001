// How labels and properties are laid out in an index, so that the elements which pass a test are
// next to each other, and can be counted without being visited.
import ./elements { Properties, Value }
import ./patterns { PropertyTest }

// A field, a sort key and an element's id. The id lets a scan resume among equal values.
pub type Term = (Text, Text, Size)

// A field's terms whose sort keys are from `low`, up to but not including `high`.
pub data TermRange { field: Text, low: Text = "", high: Text = "~" }

// The store limits the size of a key, so only the start of a long text is indexed.
const indexed_chars = 256

// No property's name has a colon.
fn label_field(label: Str) -> Text { ":{label}" }

pub fn terms_of(id: Size, labels: [Text], properties: Properties) -> List<Term> {
  var terms = List<Term>()
  for label in labels { terms.push((label_field(label), "", id)) }
  for name, value in properties { terms.push((name, sort_key(value), id)) }
  terms
}

// The sort key of this property's term, or "" if it's missing. It doesn't read all of a long text.
pub fn property_key(properties: Properties, name: Str) -> Text {
  match properties.get(name) {
    some(:text(text)) => sort_key(:text(text.first_bytes(4 * indexed_chars)))
    some(value) => sort_key(value)
    none => ""
  }
}

// A text that sorts as the value does among those of its type, except that long texts may tie.
fn sort_key(value: Value) -> Text {
  (prefix, _) = type_bounds(value)
  match value {
    :integer(number) => prefix + (u64.wrap(number) ^ (1 << 63)).hex(16)  // Negatives come first.
    :text(text) => prefix + start_of(text)
    :flag(flag) => "{prefix}{flag}"
  }
}

fn start_of(text: Str) -> Str {
  text[..text.char_list().first_items(indexed_chars).sum(char => char.utf8_size())]
}

// The sort keys of a value's type begin with the first of these, and so are below the second.
table type_bounds(value: Value) -> (Str, Str) {
  :integer(_) => ("a", "b")
  :text(_)    => ("b", "c")
  :flag(_)    => ("c", "d")
}

pub fn label_range(label: Str) -> TermRange { TermRange { field: label_field(label) } }

// The terms of a property that may pass all of the tests of it, in order. A `!=` can split a range.
pub fn property_ranges(name: Str, tests: [PropertyTest]) -> List<TermRange> {
  var ranges: List<TermRange> = [TermRange { field: name }]
  for test in tests {
    if test.name != name { continue }
    ranges = ranges.flat_map(range => range.passing(test)).filter(range => range.low < range.high)
  }

  ranges
}

fn TermRange.passing(self, test: PropertyTest) -> List<TermRange> {
  (first, past_last) = type_bounds(test.value)
  key = sort_key(test.value)
  next_key = "{key}\0"
  is_key_shared = test.value is :text(text) and text.char_count() >= indexed_chars
  match test.comparison {
    :equal => [@within(key, next_key)]
    :unequal if is_key_shared => [self]
    :unequal => [@within(@low, key), @within(next_key, @high)]
    :less if not is_key_shared => [@within(first, key)]
    :less | :at_most => [@within(first, next_key)]
    :greater if not is_key_shared => [@within(next_key, past_last)]
    :greater | :at_least => [@within(key, past_last)]
  }
}

fn TermRange.within(self, low: Str, high: Str) -> TermRange {
  TermRange { field: @field, low: max(@low[..], low), high: min(@high[..], high) }
}
