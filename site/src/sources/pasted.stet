// Reading a trace from text, which is blkparse's output or else a table with a request on each
// line.
import ../rules/request {
  Address, Length, Operation, Request, Time, are_in_order, block_bytes, microsecond,
}
import ../units { TimeUnit }
import ./blkparse
import ./columns { Columns, Role, SizeUnit }
import ./drives { Drive, Reading, Row }
import ./fields { QuoteWatch }
import ./limits
import ./operations
import ./sorter { Named, Sorter }
import ./unreadable { Unreadable }
import ./numbers

// What to take for granted where the text doesn't say.
pub data Assumptions {
  time_unit: TimeUnit = :microseconds,
  size_unit: SizeUnit = :blocks,
  latency: Time = 200 * microsecond,
}

type Line { number: Int, content: Str, fields: List<Str> }

spec fn has_content(line: [u8]) -> Bool {
  (any char in utf8_chars(line) { not is_blank_char(char) }) and not line.trim().starts_with("#")
}

spec fn is_titles(line: [u8]?) -> Bool {
  line?.utf8() is some(content)
    and every field in fields.split(content) { field.size == 0 or not field[0].is_digit() }
}

// An ordinary header wins over one in a comment.
spec fn columns_for(text: Str, assumptions: Assumptions) -> Columns {
  first = text.parts('\n').first_where(has_content)
  if is_titles(first) and first?.utf8() is some(titles) {
    return Columns.from_header(titles, assumptions.time_unit, assumptions.size_unit)
  }

  header_in_comments(text, assumptions)
    else Columns.in_usual_order(assumptions.time_unit, assumptions.size_unit)
}

// The line at `index`, if it's a request and not a comment, the header or one that's left out.
spec fn request_line(text: Str, assumptions: Assumptions, index: Size) -> Line? {
  lines = text.parts('\n')
  content = try (try lines.get(index)).utf8()
  if not has_content(content) { return none }
  if is_titles(content) and not lines[..index].any(has_content) { return none }
  line = Line { number: index + 1, content, fields: fields.split(content) }
  if line.read_row(columns_for(text, assumptions), assumptions.latency) returns some(_) {
    line
  } else {
    none
  }
}

// The request is marked as assumed just where the line is silent, and otherwise has what it says.
spec fn Line.is_source_of(self, request: Request, columns: Columns) -> Bool {
  kind = @field(columns, :operation)
  has_latency = @field(columns, :latency) != "" or @field(columns, :completion) != ""
  @blocks(columns) returns some((address, length))
    and (address, length) == (request.address, request.length)
    and request.is_operation_assumed == (kind == "")
    and request.is_latency_assumed == not has_latency
    and (kind == ""
      or @operation(kind.lower_ascii()) returns some(operation) and operation == request.operation)
    and (not has_latency
      or @time(columns, :time) returns issued
        and @latency(columns, issued) returns some(latency)
        and latency == request.latency)
}

// Each drive's requests come back in order of time, with its first at 0. One bad line refuses the
// whole text, since figures from part of a trace would look just like figures from all of it.
pub fn read(text: Str, assumptions: Assumptions) -> List<Drive> fails Unreadable {
  claim if succeeds { result.size > 0 }
  claim if succeeds {
    every drive in result {
      drive.requests.size > 0 and drive.requests[0].time == 0 and are_in_order(drive.requests)
    }
  }

  claim if succeeds {
    any reading: Reading {
      drives.are_made_from(result, reading)
        and if blkparse.is_output(text) {
          blkparse.accounts_for(reading, text)
        } else {
          accounts_for_table(reading, text, assumptions)
        }
    }
  }

  if blkparse.is_output(text) {
    drives.list(blkparse.read(text, assumptions.latency))
  } else {
    drives.list(read_table(text, assumptions))
  }
}

// The row has what its line says, with no guess that passes for something the text gave.
spec fn is_from_its_line(named: Named, text: Str, assumptions: Assumptions) -> Bool {
  columns = columns_for(text, assumptions)
  Size.of(named.row.line_number - 1) is some(index)
    and request_line(text, assumptions, index) is some(line)
    and line.is_source_of(named.row.request, columns)
    and named.names.size == columns.drives.size
    and every i, column in columns.drives {
      columns.header?.drive_in(line.fields, column.position) == named.names[i]
    }
}

// Each line is one drive's request or is counted as left out, unless it's the first and has only
// titles.
spec fn accounts_for_table(reading: Reading, text: Str, assumptions: Assumptions) -> Bool {
  lines = text.parts('\n')
  any all: List<Named> {
    all.size + reading.left_out
        == lines.count(has_content) - Int(is_titles(lines.first_where(has_content)))
      and (every i in 1..all.size { all[i - 1].row.line_number < all[i].row.line_number })
      and (every named in all { is_from_its_line(named, text, assumptions) })
      and sorter.are_sorted_from(reading.parts, all)
  }
}

fn read_table(text: Str, assumptions: Assumptions) -> Reading fails Unreadable {
  claim if succeeds { accounts_for_table(result, text, assumptions) }

  spec lines = text.parts('\n').count(has_content)
  spec first = text.parts('\n').first_where(has_content)
  spec line_count = text.parts('\n').size
  var left_out = 0, is_first = true, quotes = QuoteWatch()
  var columns = header_in_comments(text, assumptions)
    else Columns.in_usual_order(assumptions.time_unit, assumptions.size_unit)
  var number = 0, rows = sorter_for(columns)
  spec var headers = 0
  for content in text.split('\n') {
    invariant rows.added.size + left_out + headers + _rest.remaining().count(has_content) == lines
    invariant if is_first {
      headers == 0 and _rest.remaining().first_where(has_content) == first
    } else {
      headers == Int(is_titles(first))
    }

    // `number` lines are done, and the columns are settled before the first request.
    invariant 0 <= number <= line_count and _rest.remaining() == text.parts('\n')[number..]
    invariant is_first == not text.parts('\n')[..number].any(has_content)
    invariant if is_first and is_titles(first) {
      rows.added.size == 0
    } else {
      identical(columns, columns_for(text, assumptions))
    }

    invariant every i in 1..rows.added.size {
      rows.added[i - 1].row.line_number < rows.added[i].row.line_number
    }

    invariant every named in rows.added {
      named.row.line_number <= number and is_from_its_line(named, text, assumptions)
    }

    number += 1
    unreadable.check_line_end(number, content)
    quotes.check(number, content)
    if content.is_blank() or fields.is_comment(content) { continue }
    line = Line { number, content, fields: fields.split(content) }
    if replace(edit is_first, false) and line.is_header() {
      columns = line.read_header(assumptions)
      rows = sorter_for(columns)
      spec headers += 1
    } else if line.read_row(columns, assumptions.latency) is some(row) {
      rows.add(row, line.drive_names(columns))
    } else {
      left_out += 1
    }
  }

  Reading { parts: rows.into_parts(), left_out }
}

fn sorter_for(columns: Columns) -> Sorter { Sorter(columns.drives.map(column => column.title)) }

// If there's no ordinary header, this is the last comment above the data that would be accepted as
// one without its #s.
fn header_in_comments(text: Str, assumptions: Assumptions) -> Columns? {
  var comments = List<Str>()
  for content in text.split('\n') {
    if content.is_blank() { continue }
    if not content.trim().starts_with("#") {
      if unnumbered(content).is_header() { return none }
      break
    }

    comments.push(content)
  }

  for comment in reverse comments {
    line = unnumbered(uncommented(comment))
    if line.is_header() {
      return line.read_header(assumptions, is_comment: true) catch _ { continue }
    }
  }

  none
}

// For a line that's only being tried, so that no message names it.
fn unnumbered(content: Str) -> Line { Line { number: 0, content, fields: fields.split(content) } }

// A tab after the last # stays, since it may end a column that has no title.
fn uncommented(comment: Str) -> Str {
  var content = comment
  while content.trim_start().strip_prefix("#") is some(rest) { content = rest }
  content
}

fn Line.is_header(self) -> Bool {
  not @fields.any(field => field.size > 0 and field[0].is_digit())
}

fn Line.read_header(self, assumptions: Assumptions, is_comment: Bool = false) -> Columns {
  columns = Columns.from_header(@content, assumptions.time_unit, assumptions.size_unit, is_comment)
  for role in [Role.time, :address, :length] {
    if columns.get(role) is none {
      fail @problem("looks like a header, but has no column named “{role.name}”")
    }
  }

  columns
}

// Gives none for a request that moves no data, such as a flush.
fn Line.read_row(self, columns: Columns, usual_latency: Time) -> Row? {
  kind = @field(columns, :operation).lower_ascii()
  is_left_out = operations.moves_no_blocks(kind)
  if columns.header is some(header) and not header.fits(@content, @fields, is_left_out) {
    fail @problem(
      "has {@fields.size.with_noun("field", "fields")}, but the header has {header.size}"
    )
  }

  if is_left_out { return none }
  time = @time(columns, :time)
  (address, length) = try @blocks(columns)
  (operation, latency) = (@operation(kind), @latency(columns, time))
  request = Request {
    time: 0,
    address,
    length,
    operation: operation else :write,
    latency: latency else usual_latency,
    is_operation_assumed: operation is none,
    is_latency_assumed: latency is none,
  }

  Row { line_number: @number, time, request }
}

fn Line.drive_names(self, columns: Columns) -> List<Text> {
  columns.drives.map(column => {
    columns.header?.drive_in(@fields, column.position)
      else fail @problem("has more fields than the header, so it can't be told which is its drive")
  })
}

fn Line.operation(self, kind: Str) -> Operation? {
  if kind.is_empty() { return none }
  operations.named(kind) else fail @problem("has “{kind.first_bytes(40)}” where R or W should be")
}

// A request in bytes takes in every block that it touches.
fn Line.blocks(self, columns: Columns) -> (Address, Length)? {
  (start, size) = (@bytes(columns, :address), @bytes(columns, :length))
  if size == 0 { return none }
  (first, last) = (start / block_bytes, (start + size - 1) / block_bytes)
  (limits.address(first, @number), limits.length(last - first + 1, @number))
}

fn Line.latency(self, columns: Columns, issued: Int) -> Time? {
  latency = if not @field(columns, :latency).is_empty() {
    @time(columns, :latency)
  } else if not @field(columns, :completion).is_empty() {
    @time(columns, :completion) - issued
  } else {
    return none
  }

  if latency < 0 { fail @problem("completes before it's issued") }
  limits.latency(latency, @number)
}

fn Line.time(self, columns: Columns, role: Role) -> Int {
  column = columns.get(role) else fail @bad_field("", role)
  field = @field(columns, role)
  numbers.read_time(field, column.time_unit) else fail @bad_field(field, role)
}

fn Line.bytes(self, columns: Columns, role: Role) -> i128 {
  column = columns.get(role) else fail @bad_field("", role)
  field = @field(columns, role)
  count = numbers.read_whole(field) else fail @bad_field(field, role)
  i128(count) * column.size_unit.size
}

// A field that isn't there is read as an empty one.
fn Line.field(self, columns: Columns, role: Role) -> Str {
  column = columns.get(role) else return ""
  @fields.get(column.position) else ""
}

fn Line.bad_field(self, field: Str, role: Role) -> Unreadable {
  if field.is_empty() { return @problem("has no {role.name}") }
  @problem("has “{field.first_bytes(40)}”, which can't be its {role.name}")
}

fn Line.problem(self, what: Str) -> Unreadable { Unreadable.at(@number, what) }
