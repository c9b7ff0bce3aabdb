// Reading a trace from text, which is blkparse's output or else a table with a request on each
// line.
import ../rules/request { Address, Length, Operation, Request, Time, are_in_order, block_bytes }
import ./assumptions { Assumptions }
import ./blkparse
import ./columns { Columns, Role }
import ./drives { Drive, Reading, Row }
import ./fields { QuoteWatch }
import ./headers { columns_for, has_content, is_titles }
import ./limits
import ./operations
import ./sorter { Named, Sorter }
import ./unreadable { Unreadable }
import ./numbers

type Line { number: Int, content: Str, fields: List<Str> }

// The line at `index`, if it's a request and not a comment, the header or one that's left out.
spec fn request_line(text: Str, assumptions: Assumptions, index: Size) -> Line? {
  lines = text.parts('\n')
  content = try (try lines.get(index)).utf8()
  if not has_content(content) { return none }
  if is_titles(content) and not lines[..index].any(has_content) { return none }
  line = Line { number: index + 1, content, fields: fields.split(content) }
  if line.read_row(columns_for(text, assumptions), assumptions.latency) returns some(_) {
    line
  } else {
    none
  }
}

// The request is marked as assumed just where the line is silent, and otherwise has what it says.
spec fn Line.is_source_of(self, request: Request, columns: Columns) -> Bool {
  kind = @field(columns, :operation)
  has_latency = @field(columns, :latency) != "" or @field(columns, :completion) != ""
  @blocks(columns) returns some((address, length))
    and (address, length) == (request.address, request.length)
    and request.is_operation_assumed == (kind == "")
    and request.is_latency_assumed == not has_latency
    and (kind == ""
      or @operation(kind.lower_ascii()) returns some(operation) and operation == request.operation)
    and (not has_latency
      or @time(columns, :time) returns issued
        and @latency(columns, issued) returns some(latency)
        and latency == request.latency)
}

// Each drive's requests come back in order of time, with its first at 0. One bad line refuses the
// whole text, since figures from part of a trace would look just like figures from all of it.
pub fn read(text: Str, assumptions: Assumptions) -> List<Drive> fails Unreadable {
  claim if succeeds { result.size > 0 }
  claim if succeeds {
    every drive in result {
      drive.requests.size > 0 and drive.requests[0].time == 0 and are_in_order(drive.requests)
    }
  }

  claim if succeeds {
    any reading: Reading {
      drives.are_made_from(result, reading)
        and if blkparse.is_output(text) {
          blkparse.accounts_for(reading, text)
        } else {
          accounts_for_table(reading, text, assumptions)
        }
    }
  }

  if blkparse.is_output(text) {
    drives.list(blkparse.read(text, assumptions.latency))
  } else {
    drives.list(read_table(text, assumptions))
  }
}

// The row has what its line says, with no guess that passes for something the text gave.
spec fn is_from_its_line(named: Named, text: Str, assumptions: Assumptions) -> Bool {
  columns = columns_for(text, assumptions)
  Size.of(named.row.line_number - 1) is some(index)
    and request_line(text, assumptions, index) is some(line)
    and line.is_source_of(named.row.request, columns)
    and named.names.size == columns.drives.size
    and every i, column in columns.drives {
      columns.header?.drive_in(line.fields, column.position) == named.names[i]
    }
}

// Each line is one drive's request or is counted as left out, unless it's the first and has only
// titles.
spec fn accounts_for_table(reading: Reading, text: Str, assumptions: Assumptions) -> Bool {
  lines = text.parts('\n')
  any all: List<Named> {
    all.size + reading.left_out
        == lines.count(has_content) - Int(is_titles(lines.first_where(has_content)))
      and (every i in 1..all.size { all[i - 1].row.line_number < all[i].row.line_number })
      and (every named in all { is_from_its_line(named, text, assumptions) })
      and sorter.are_sorted_from(reading.parts, all)
  }
}

fn read_table(text: Str, assumptions: Assumptions) -> Reading fails Unreadable {
  claim if succeeds { accounts_for_table(result, text, assumptions) }

  spec lines = text.parts('\n')
  (columns, header_line) = headers.find(text, assumptions)
  var rows = Sorter(columns.drives.map(column => column.title))
  var quotes = QuoteWatch(), left_out = 0, number = 0
  for content in text.split('\n') {
    invariant 0 <= number <= lines.size and _rest.remaining() == lines[number..]
    invariant rows.added.size + left_out + Int(header_line is some(at) and at <= number)
      == lines[..number].count(has_content)
    invariant every i in 1..rows.added.size {
      rows.added[i - 1].row.line_number < rows.added[i].row.line_number
    }

    invariant every named in rows.added {
      named.row.line_number <= number and is_from_its_line(named, text, assumptions)
    }

    number += 1
    unreadable.check_line_end(number, content)
    quotes.check(number, content)
    if content.is_blank() or fields.is_comment(content) { continue }
    line = Line { number, content, fields: fields.split(content) }
    if number == header_line {
      headers.check(columns, number)
    } else if line.read_row(columns, assumptions.latency) is some(row) {
      rows.add(row, line.drive_names(columns))
    } else {
      left_out += 1
    }
  }

  Reading { parts: rows.into_parts(), left_out }
}

// Gives none for a request that moves no data, such as a flush.
fn Line.read_row(self, columns: Columns, usual_latency: Time) -> Row? {
  kind = @field(columns, :operation).lower_ascii()
  is_left_out = operations.moves_no_blocks(kind)
  if columns.header is some(header) and not header.fits(@content, @fields, is_left_out) {
    fail @problem(
      "has {@fields.size.with_noun("field", "fields")}, but the header has {header.size}"
    )
  }

  if is_left_out { return none }
  time = @time(columns, :time)
  (address, length) = try @blocks(columns)
  (operation, latency) = (@operation(kind), @latency(columns, time))
  request = Request {
    time: 0,
    address,
    length,
    operation: operation else :write,
    latency: latency else usual_latency,
    is_operation_assumed: operation is none,
    is_latency_assumed: latency is none,
  }

  Row { line_number: @number, time, request }
}

fn Line.drive_names(self, columns: Columns) -> List<Text> {
  columns.drives.map(column => {
    columns.header?.drive_in(@fields, column.position)
      else fail @problem("has more fields than the header, so it can't be told which is its drive")
  })
}

fn Line.operation(self, kind: Str) -> Operation? {
  if kind.is_empty() { return none }
  operations.named(kind) else fail @problem("has “{kind.first_bytes(40)}” where R or W should be")
}

// A request in bytes takes in every block that it touches.
fn Line.blocks(self, columns: Columns) -> (Address, Length)? {
  (start, size) = (@bytes(columns, :address), @bytes(columns, :length))
  if size == 0 { return none }
  (first, last) = (start / block_bytes, (start + size - 1) / block_bytes)
  (limits.address(first, @number), limits.length(last - first + 1, @number))
}

fn Line.latency(self, columns: Columns, issued: Int) -> Time? {
  latency = if not @field(columns, :latency).is_empty() {
    @time(columns, :latency)
  } else if not @field(columns, :completion).is_empty() {
    @time(columns, :completion) - issued
  } else {
    return none
  }

  if latency < 0 { fail @problem("completes before it's issued") }
  limits.latency(latency, @number)
}

fn Line.time(self, columns: Columns, role: Role) -> Int {
  column = columns.get(role) else fail @bad_field("", role)
  field = @field(columns, role)
  numbers.read_time(field, column.time_unit) else fail @bad_field(field, role)
}

fn Line.bytes(self, columns: Columns, role: Role) -> i128 {
  column = columns.get(role) else fail @bad_field("", role)
  field = @field(columns, role)
  count = numbers.read_whole(field) else fail @bad_field(field, role)
  i128(count) * column.size_unit.size
}

// A field that isn't there is read as an empty one.
fn Line.field(self, columns: Columns, role: Role) -> Str {
  column = columns.get(role) else return ""
  @fields.get(column.position) else ""
}

fn Line.bad_field(self, field: Str, role: Role) -> Unreadable {
  if field.is_empty() { return @problem("has no {role.name}") }
  @problem("has “{field.first_bytes(40)}”, which can't be its {role.name}")
}

fn Line.problem(self, what: Str) -> Unreadable { Unreadable.at(@number, what) }
