// Reading the request on one line of a table.
import ../rules/request { Address, Length, Operation, Request, Time, block_bytes }
import ./columns { Columns, Role }
import ./drives { Row }
import ./fields
import ./limits
import ./numbers
import ./operations
import ./unreadable { Unreadable }

pub type Line { number: Int, content: Str, pub readonly fields: List<Str> }

// The request is marked as assumed just where the line is silent, and otherwise has what it says.
pub spec fn Line.is_source_of(self, request: Request, columns: Columns) -> Bool {
  kind = @field(columns, :operation)
  has_latency = @field(columns, :latency) != "" or @field(columns, :completion) != ""
  @blocks(columns) returns some((address, length))
    and (address, length) == (request.address, request.length)
    and request.is_operation_assumed == (kind == "")
    and request.is_latency_assumed == not has_latency
    and (kind == ""
      or @operation(kind.lower_ascii()) returns some(operation) and operation == request.operation)
    and (not has_latency
      or @time(columns, :time) returns issued
        and @latency(columns, issued) returns some(latency)
        and latency == request.latency)
}

pub fn Line.new(number: Int, content: Str) -> Line {
  Line { number, content, fields: fields.split(content) }
}

// Gives none for a request that moves no data, such as a flush.
pub fn Line.read_row(self, columns: Columns, usual_latency: Time) -> Row? {
  kind = @field(columns, :operation).lower_ascii()
  is_left_out = operations.moves_no_blocks(kind)
  if columns.header is some(header) and not header.fits(@content, @fields, is_left_out) {
    fail @problem(
      "has {@fields.size.with_noun("field", "fields")}, but the header has {header.size}"
    )
  }

  if is_left_out { return none }
  time = @time(columns, :time)
  (address, length) = try @blocks(columns)
  (operation, latency) = (@operation(kind), @latency(columns, time))
  request = Request {
    time: 0,
    address,
    length,
    operation: operation else :write,
    latency: latency else usual_latency,
    is_operation_assumed: operation is none,
    is_latency_assumed: latency is none,
  }

  Row { line_number: @number, time, request }
}

pub fn Line.drive_names(self, columns: Columns) -> List<Text> {
  columns.drives.map(column => {
    columns.header?.drive_in(@fields, column.position)
      else fail @problem("has more fields than the header, so it can't be told which is its drive")
  })
}

fn Line.operation(self, kind: Str) -> Operation? {
  if kind.is_empty() { return none }
  operations.named(kind) else fail @problem("has “{kind.first_bytes(40)}” where R or W should be")
}

// A request in bytes takes in every block that it touches.
fn Line.blocks(self, columns: Columns) -> (Address, Length)? {
  (start, size) = (@bytes(columns, :address), @bytes(columns, :length))
  if size == 0 { return none }
  (first, last) = (start / block_bytes, (start + size - 1) / block_bytes)
  (limits.address(first, @number), limits.length(last - first + 1, @number))
}

fn Line.latency(self, columns: Columns, issued: Int) -> Time? {
  latency = if not @field(columns, :latency).is_empty() {
    @time(columns, :latency)
  } else if not @field(columns, :completion).is_empty() {
    @time(columns, :completion) - issued
  } else {
    return none
  }

  if latency < 0 { fail @problem("completes before it's issued") }
  limits.latency(latency, @number)
}

fn Line.time(self, columns: Columns, role: Role) -> Int {
  column = columns.get(role) else fail @bad_field("", role)
  field = @field(columns, role)
  numbers.read_time(field, column.time_unit) else fail @bad_field(field, role)
}

fn Line.bytes(self, columns: Columns, role: Role) -> i128 {
  column = columns.get(role) else fail @bad_field("", role)
  field = @field(columns, role)
  count = numbers.read_whole(field) else fail @bad_field(field, role)
  i128(count) * column.size_unit.size
}

// A field that isn't there is read as an empty one.
fn Line.field(self, columns: Columns, role: Role) -> Str {
  column = columns.get(role) else return ""
  @fields.get(column.position) else ""
}

fn Line.bad_field(self, field: Str, role: Role) -> Unreadable {
  if field.is_empty() { return @problem("has no {role.name}") }
  @problem("has “{field.first_bytes(40)}”, which can't be its {role.name}")
}

fn Line.problem(self, what: Str) -> Unreadable { Unreadable.at(@number, what) }
