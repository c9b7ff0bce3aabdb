// Splitting a table's line into fields. This is the whole rule for quotes:
// - They count only in a field that starts with one, since elsewhere one may stand for inches.
// - A separator between them doesn't end the field, and a doubled one doesn't close them.
// - The field loses its outer quotes, unless spaces separate the fields.
// - A quote that its line never closes hides nothing while the separator is being chosen. Its field
//   then takes the rest of the line, or is split into words if spaces separate the fields.
// - If a later line closes that quote, the paste is refused.
import ./unreadable { Unreadable }

// Fields are separated by whichever of these is outside quotes and ranks highest.
table rank(byte: u8) -> Int {
  '\t' => 4
  ';'  => 3
  ','  => 2
  ' '  => 1
  else => 0
}

pub fn is_comment(line: Str) -> Bool { line.trim().starts_with("#") }

pub fn are_spaced(line: Str) -> Bool {
  separator = if line.has('"') { Survey.of(line).separator } else { best_separator(' ', line) }
  separator == ' '
}

// Spaces are the only separator that can't leave a field empty.
pub fn split(line: Str) -> List<Str> {
  if not line.has('"') { return split_plain(line) }
  Survey { separator, unclosed } = Survey.of(line)
  if separator != ' ' {
    var fields = split_at(separator, line)
    for edit field in fields { field = unquoted(field) }
    return fields
  }

  closed = split_at(' ', line[..line.size - unclosed.size])
  closed.filter(field => not field.is_empty()) + unclosed.words().list()
}

fn split_plain(line: Str) -> List<Str> {
  separator = best_separator(' ', line)
  if separator == ' ' { line.words().list() } else { split_at(separator, line) }
}

// `unclosed` is the line's last field if that leaves a quote open, and is otherwise empty.
type Survey { separator: u8, unclosed: Str = "" }

// Until the separator is known, a field ends at any that's as good as the best so far.
fn Survey.of(line: Str) -> Survey {
  var best: u8 = ' ', start = 0
  while end_of_field(line, start, byte => rank(byte) >= rank(best)) is some(end) {
    if end == line.size { return Survey { separator: best } }
    (best, start) = (line[end], end + 1)
  }

  Survey { separator: best_separator(best, line[start..]), unclosed: line[start..] }
}

// The better of `so_far` and any separator in the text, whatever quotes that has.
fn best_separator(so_far: u8, text: Str) -> u8 {
  [u8('\t'), ';', ','].first_where(byte => byte == so_far or text.bytes.has(byte)) else so_far
}

fn split_at(separator: u8, line: Str) -> List<Str> {
  var fields = List<Str>(), start = 0
  fields.reserve(8)  // Few lines have more, and growing the list for each is slow.
  while start <= line.size {
    end = end_of_field(line, start, byte => byte == separator) else line.size
    fields.push(line[start..end].trim())
    start = end + 1
  }

  fields
}

// The next separator that's outside the field's quotes, or else the end of the line. Gives none if
// the line ends inside them.
inline fn end_of_field(line: Str, start: Size, is_separator: fn(u8) -> Bool) -> Size? {
  var is_quoted = false
  for offset, byte in line.bytes[start..] {
    if byte == '"' and line[start..].trim().starts_with("\"") { is_quoted = not is_quoted }
    if not is_quoted and is_separator(byte) { return start + offset }
  }

  if is_quoted { none } else { line.size }
}

fn unquoted(field: Str) -> Str { field.strip_prefix("\"")?.strip_suffix("\"") else field }

// Refuses a quoted field that goes on to a later line, since its lines could pass for requests.
pub type QuoteWatch { opened_on: Int? }

pub fn QuoteWatch.new() -> QuoteWatch { QuoteWatch { opened_on: none } }

// This has to see every line, since a comment can close a quote, though it can't open one.
pub inline fn QuoteWatch.check(edit self, line_number: Int, line: Str) {
  if not line.has('"') { return }
  if @opened_on is some(opened) and would_close_quote(line) {
    fail Unreadable.at(line_number, "ends a quoted field that began on line {opened}")
  }

  if not is_comment(line) and not Survey.of(line).unclosed.is_empty() { @opened_on = line_number }
}

// Whether the line's first quote that isn't doubled comes at the end of a field.
fn would_close_quote(line: Str) -> Bool {
  undoubled = line.replace("\"\"", "")
  (_, some(after)) = undoubled.cut('"') else return false
  after.is_blank() or rank(after[0]) > 0
}

expect split("1, \"2\",,4") == ["1", "2", "", "4"] and split(" 1   2 ") == ["1", "2"]
expect split("1,\"2, 3") == ["1", "\"2, 3"] and split("1 \"2 3") == ["1", "\"2", "3"]
