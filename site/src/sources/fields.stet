// Reading the fields of one pasted line.

// Fields are separated by whichever of these is outside quotes and ranks highest.
table rank(byte: u8) -> Int {
  '\t' => 4
  ';'  => 3
  ','  => 2
  ' '  => 1
  else => 0
}

// Only spaces can't leave a field empty, and between them a field keeps its quotes.
pub fn split(line: Str) -> List<Str> {
  survey = Survey.of(line)
  if survey.separator() is some(separator) {
    var fields = split_outside_quotes(line, separator)
    for edit field in fields { field = unquoted(field) }
    return fields
  }

  if survey.rest.size == line.size { return line.words().list() }
  before_rest = split_outside_quotes(line[..line.size - survey.rest.size], ' ')
  before_rest.filter(field => not field.is_empty()) + survey.rest.words().list()
}

pub fn are_spaced(line: Str) -> Bool { Survey.of(line).separator() is none }

pub fn leaves_quote_open(line: Str) -> Bool {
  line.has('"') and not Survey.of(line).rest.is_empty()
}

// Whether this line would end a quoted field, if one were open where it starts.
pub fn could_close_quote(line: Str) -> Bool {
  undoubled = line.replace("\"\"", "")
  (_, some(after)) = undoubled.cut('"') else return false
  after.is_blank() or rank(after[0]) > 0
}

// `rest` is the end of a line that's taken as it stands: a field whose quote is never closed, or
// all of a line that has no quotes. `highest` is the best separator outside quotes before that.
type Survey { highest: u8, rest: Str }

fn Survey.of(line: Str) -> Survey {
  if not line.has('"') { return Survey { highest: ' ', rest: line } }
  var highest: u8 = ' ', start = 0, is_quoted = false
  for at, byte in line.bytes {
    if byte == '"' and starts_with_quote(line[start..]) { is_quoted = not is_quoted }
    if not is_quoted and rank(byte) >= rank(highest) { (highest, start) = (byte, at + 1) }
  }

  Survey { highest, rest: if is_quoted { line[start..] } else { "" } }
}

fn Survey.separator(self) -> u8? {
  [u8('\t'), ';', ','].first_where(byte => byte == @highest or @rest.bytes.has(byte))
}

// A quote counts only in a field that starts with one, since elsewhere it may stand for inches.
fn starts_with_quote(field: Str) -> Bool { field.trim().starts_with("\"") }

fn split_outside_quotes(line: Str, separator: u8) -> List<Str> {
  var fields = List<Str>(), start = 0, is_quoted = false
  fields.reserve(8)  // Few lines have more, and growing the list for each is slow.
  for at, byte in line.bytes {
    if byte == '"' and starts_with_quote(line[start..]) { is_quoted = not is_quoted }
    if byte == separator and not is_quoted {
      fields.push(line[start..at].trim())
      start = at + 1
    }
  }

  fields.push(line[start..].trim())
  fields
}

fn unquoted(field: Str) -> Str { field.strip_prefix("\"")?.strip_suffix("\"") else field }

expect split("1, \"2\",,4") == ["1", "2", "", "4"] and split(" 1   2 ") == ["1", "2"]
