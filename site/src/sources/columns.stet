// Which field of a pasted line is which, and what unit it's in.
import ../units { TimeUnit }
import ./assumptions { Assumptions, SizeUnit }
import ./fields
import ./fitting { Header, Kind }

pub type Role = time | address | length | operation | latency | completion

// This has both kinds of unit, and uses the one that suits its role.
pub data RoleColumn { position: Size, time_unit: TimeUnit, size_unit: SizeUnit }

pub type Columns {
  by_role: List<RoleColumn?>,
  pub readonly header: Header? = none,
  pub readonly drives: List<DriveColumn> = [],
}

pub data DriveColumn { position: Size, title: Text }

pub fn Columns.get(self, role: Role) -> RoleColumn? { @by_role[Int(role)] }

// A header has to name these three.
pub fn Columns.missing_role(self) -> Role? {
  [Role.time, :address, :length].first_where(role => @get(role) is none)
}

// With no header, the columns come in the order of their roles, and there's no completion.
pub fn Columns.in_usual_order(assumed: Assumptions) -> Columns {
  Assumptions { time_unit, size_unit, .. } = assumed
  Columns {
    by_role: Role.all.map(role => {
      if role == :completion {
        none
      } else {
        some(RoleColumn { position: Size(Int(role)), time_unit, size_unit })
      }
    }),
  }
}

// A title may end with a unit, as "time_ms" and "Offset (bytes)" do, which replaces the given one.
// Titles that aren't known are passed over, and so is a second one for the same role.
pub fn Columns.from_header(line: Str, assumed: Assumptions, is_comment: Bool = false) -> Columns {
  titles = titles_in(line)
  var by_role = List<RoleColumn?>.filled(Role.all.size, none)
  for position, title in reverse titles {
    spaced = to_words(title)
    words = spaced.words().list()
    last = words.last() else continue
    (own_time, own_size) = (time_unit_named(last), size_unit_named(last))
    has_suffix = words.size > 1 and (own_time is not none or own_size is not none)
    role = role_named(words[..words.size - Int(has_suffix)].join("")) else continue
    by_role[Int(role)] = RoleColumn {
      position,
      time_unit: own_time else assumed.time_unit,
      size_unit: own_size else assumed.size_unit,
    }
  }

  var drives = List<DriveColumn>(), kinds = List<Kind>()
  for position, title in titles {
    if by_role.any(column => column?.position == position) {
      kinds.push(:has_role)
    } else if names_drive(title) {
      kinds.push(:drive)
      drives.push(DriveColumn { position, title })
    } else {
      kinds.push(if title.is_blank() { :untitled } else { :remark })
    }
  }

  Columns { by_role, header: Header(kinds, fields.are_spaced(line), is_comment), drives }
}

// Where spaces separate the titles, a unit in brackets is still part of the one before it.
fn titles_in(line: Str) -> List<Text> {
  var titles = List<Text>()
  for field in fields.split(line) {
    if titles.size > 0 and fields.are_spaced(line) and is_unit_in_brackets(field) {
      titles[titles.size - 1].add(field)
    } else {
      titles.push(field)
    }
  }

  titles
}

fn is_unit_in_brackets(field: Str) -> Bool {
  name = to_words(field)
  (field.starts_with("(") or field.starts_with("["))
    and (time_unit_named(name.trim()) is not none or size_unit_named(name.trim()) is not none)
}

pub fn to_words(title: Str) -> Text {
  var words = title.lower_ascii()
  for mark in "_-()[]".bytes {
    if words.has(mark) { words = words.replace("{Char(mark)}", " ") }
  }

  words
}

fn role_named(name: Str) -> Role? {
  match name {
    "time" | "timestamp" | "ts" | "issued" | "issuetime" | "starttime" => :time
    "address" | "addr" | "lba" | "sector" | "block" | "offset" => :address
    "length" | "len" | "size" | "blocks" | "sectors" | "bytes" => :length
    "operation" | "op" | "opcode" | "type" | "iotype" | "rw" | "r/w" | "rwbs" | "direction" =>
      :operation
    "latency" | "lat" | "duration" | "response" | "responsetime" => :latency
    "completion" | "completed" | "completiontime" | "endtime" => :completion
    else => none
  }
}

// No unit is taken off the title first, since "disk_ms" is a measurement.
fn names_drive(title: Str) -> Bool {
  name = to_words(title).words().list().join("")
  ["device", "dev", "disk", "drive", "volume", "lun", "nsid"].any(
    noun => name.strip_prefix(noun) is some("" | "id" | "name" | "number")
  )
}

fn time_unit_named(name: Str) -> TimeUnit? {
  match name {
    "s" | "sec" | "seconds" => :seconds
    "ms" | "msec" => :milliseconds
    "us" | "µs" | "μs" | "usec" => :microseconds
    "ns" | "nsec" => :nanoseconds
    else => none
  }
}

// "blocks" isn't here, since it doesn't say how large a block is.
fn size_unit_named(name: Str) -> SizeUnit? {
  match name {
    "bytes" => :bytes
    "sector" | "sectors" => :blocks
    else => none
  }
}
