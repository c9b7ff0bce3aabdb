// Reading the output of blkparse, which has one event on each line.
import ../rules/request { Time }
import ./drives { Part, Reading }
import ./limits
import ./pairing { Action, Event, Transfer }
import ./unreadable { Unreadable }
import ./numbers

// The seven fields that every event has, and the words after them.
type Line { drive: Str, time: Int, action: Str, flags: Str, rest: [Str] }

pub fn is_output(text: Str) -> Bool {
  for content in text.split('\n') {
    if not is_always_skipped(content) { return Line.of(content.words().list()) is not none }
  }

  false
}

// The line's event, if it's one that matters and is this drive's.
spec fn event_on(drive: Str, line: [u8], number: Int) -> Event? {
  words = (try line.utf8()).words().list()
  parsed = try Line.of(words)
  if words[0] == drive and parsed.event(number) returns event { event } else { none }
}

// The drive's events in the first `count` lines.
spec fn events_on(drive: Str, text: Str, count: Int) -> [Event] {
  require count <= text.parts('\n').size
  decreases count

  if count <= 0 { return [] }
  earlier = events_on(drive, text, count - 1)
  if event_on(drive, text.parts('\n')[count - 1], count) is some(event) {
    earlier + [event]
  } else {
    earlier
  }
}

spec fn is_issue(line: [u8]) -> Bool {
  line.utf8() is some(content)
    and starts_with_drive(content.words().list())
    and content.words().list().get(5) == "D"
}

// Each part's requests and latencies come from its own drive's events, and every D is one of those
// requests or is counted as left out.
pub spec fn accounts_for(reading: Reading, text: Str) -> Bool {
  lines = text.parts('\n')
  reading.parts.sum(part => part.rows.size) + reading.left_out == lines.count(is_issue)
    and reading.parts.all_distinct(part => part.name)
    and every part in reading.parts {
      pairing.are_paired_from(part.rows, events_on(part.name, text, lines.size))
    }
}

pub fn read(text: Str, usual_latency: Time) -> Reading fails Unreadable {
  claim if succeeds { accounts_for(result, text) }

  (by_drive, moved_no_data) = read_events(text)
  var parts = List<Part>(), left_out = moved_no_data
  spec entries = by_drive.entry_list()
  for at, (name, events) in by_drive.into_list() {
    invariant parts.size == at
    invariant parts.sum(part => part.rows.size) + left_out
      == moved_no_data
        + entries[..at].sum(entry => entry.value.count(event => event.action == :issue))
    invariant every i, part in parts {
      part.name == entries[i].key and pairing.are_paired_from(part.rows, entries[i].value)
    }

    pairing.Paired { rows, withdrawn, no_issue } = take pairing.pair(events, usual_latency)
    parts.push(Part { name, rows, no_issue })
    left_out += withdrawn
  }

  if left_out == 0 and parts.all(part => part.rows.is_empty()) {
    fail Unreadable {
      message: "This blkparse output has no issue (D) events, and only those are plotted.",
    }
  }

  Reading { parts, left_out }
}

// Gives each drive's events, and a count of the Ds that weren't for a read or a write of any
// blocks.
fn read_events(text: Str) -> (Map<Text, List<Event>>, Int) {
  spec lines = text.parts('\n')
  claim if succeeds {
    every drive, events in result.0 { events == events_on(drive, text, lines.size) }
  }

  claim if succeeds {
    result.0.values().sum(events => events.count(event => event.action == :issue)) + result.1
      == lines.count(is_issue)
  }

  var by_drive = Map<Text, List<Event>>(), left_out = 0, number = 0, is_in_summary = false
  for content in text.split('\n') {
    invariant 0 <= number <= lines.size and _rest.remaining() == lines[number..]
    invariant every drive: Text {
      (by_drive.get(drive) else []) == events_on(drive, text, number)
    }

    invariant by_drive.values().sum(events => events.count(event => event.action == :issue))
        + left_out
      == lines[..number].count(is_issue)

    number += 1
    unreadable.check_line_end(number, content)
    words = content.words().list()
    prove lines[..number].count(is_issue)
      == lines[..number - 1].count(is_issue) + Int(starts_with_drive(words) and words.get(5) == "D")
    if Line.of(words) is some(line) {
      if line.event(number) is some(event) {
        by_drive.get_or_insert(line.drive, []).push(event)
      } else if line.action == "D" {
        left_out += 1
      }
    } else if starts_with_drive(words)
        or not (is_in_summary or starts_summary(content) or is_always_skipped(content)) {
      fail Unreadable.at(number, "can't be read as one of blkparse's events")
    } else if starts_summary(content) {
      is_in_summary = true
    }
  }

  (by_drive, left_out)
}

fn is_always_skipped(content: Str) -> Bool {
  line = content.trim()
  line.is_blank()
    or line.starts_with("#")
    or (line.starts_with("Input file ") and line.ends_with(" added"))
}

// As in "CPU0 (sda):".
fn starts_summary(content: Str) -> Bool {
  (cpu, some(device)) =
    (content.trim().strip_prefix("CPU") else return false).cut(' ') else return false
  is_number(cpu) and device.starts_with("(") and device.ends_with("):")
}

fn starts_with_drive(words: [Str]) -> Bool {
  (major, some(minor)) = (words.first() else return false).cut(',') else return false
  is_number(major) and is_number(minor)
}

fn is_number(word: Str) -> Bool { word.size > 0 and word.bytes.all(byte => byte.is_digit()) }

fn is_letters(word: Str) -> Bool { word.bytes.all(byte => byte is 'A'..='Z' | 'a'..='z') }

fn Line.of(words: [Str]) -> Line? {
  [drive, cpu, sequence, time, process, action, flags, ..] = words else return none
  are_numbers = is_number(cpu) and is_number(sequence) and is_number(process)
  if not (starts_with_drive(words) and are_numbers and is_letters(action) and is_letters(flags)) {
    return none
  }

  Line { drive, time: try numbers.read_time(time, :seconds), action, flags, rest: words[7..] }
}

// Gives none unless this is the issue, completion or requeue of a read or a write of some blocks.
fn Line.event(self, line_number: Int) -> Event? {
  claim if succeeds and result is some(event) { (event.action == :issue) == (@action == "D") }

  (sector, blocks) = try @extent(line_number)
  action: Action = match @action {
    "D" => :issue
    "C" => :completion
    "R" => :requeue
    else => return none
  }

  (is_read, is_write) = (@flags.has('R'), @flags.has('W'))
  count = number_from(blocks)
  if count == 0 or not (is_read or is_write) { return none }
  if is_read and is_write {
    fail Unreadable.at(line_number, "has both R and W among its flags")
  }

  transfer = Transfer {
    address: limits.address(number_from(sector), line_number),
    length: limits.length(count, line_number),
    operation: if is_read { :read } else { :write },
  }

  Event { line_number, time: @time, action, transfer }
}

// Digits that don't fit in an Int are beyond every limit, as this is.
fn number_from(digits: Str) -> Int { digits.parse_digits(10) else Int.max_value() }

// The digits of `sector + blocks`. They aren't made numbers here, since a flush's sector may be
// 2^64 - 1.
fn Line.extent(self, line_number: Int) -> (Str, Str)? {
  if @rest is [sector, "+", blocks, ..] and is_number(sector) and is_number(blocks) {
    return (sector, blocks)
  }

  // Any other + there is a broken one, unless it's in a message or a process's name.
  first = try @rest.first()
  has_plus = first.has('+') or (@rest.get(1) else "").starts_with("+")
  if not has_plus or @action == "m" or first.starts_with("[") { return none }
  found = @rest.first_items(3).map(word => Text(word)).join(" ")
  fail Unreadable.at(line_number, "has “{found.first_bytes(40)}” where sector + blocks should be")
}
