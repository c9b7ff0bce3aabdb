// Reading the output of blkparse, which has one event on each line.
import ../rules/request { Address, Length, Time }
import ./drives { Part, Reading }
import ./fields
import ./pairing { Action, Event, Transfer }
import ./unreadable { Unreadable }

// The seven fields that every event has, and the words after them.
type Line { drive: Str, time: Int, action: Str, flags: Str, rest: [Str] }

pub fn is_output(text: Str) -> Bool {
  for content in text.split('\n') {
    if not is_always_skipped(content) { return Line.of(content.words().list()) is not none }
  }

  false
}

pub fn read(text: Str, usual_latency: Time) -> Reading fails Unreadable {
  var by_drive = Map<Str, List<Event>>(), left_out = 0, number = 0, is_in_summary = false
  for content in text.split('\n') {
    number += 1
    unreadable.check_line_end(number, content)
    words = content.words().list()
    if Line.of(words) is some(line) {
      if line.event(number) is some(event) {
        by_drive.get_or_insert(line.drive, []).push(event)
      } else if line.action == "D" {
        left_out += 1
      }
    } else if starts_summary(content) {
      is_in_summary = true
    } else if not is_always_skipped(content) and (not is_in_summary or starts_with_drive(words)) {
      fail Unreadable.at(number, "can't be read as one of blkparse's events")
    }
  }

  var parts = List<Part>()
  for (name, events) in by_drive.into_list() {
    pairing.Paired { rows, withdrawn, no_issue } = take pairing.pair(events, usual_latency)
    parts.push(Part { name, rows, no_issue })
    left_out += withdrawn
  }

  Reading { parts, left_out }
}

fn is_always_skipped(content: Str) -> Bool {
  line = content.trim()
  line.is_blank()
    or line.starts_with("#")
    or (line.starts_with("Input file ") and line.ends_with(" added"))
}

// As in "CPU0 (sda):".
fn starts_summary(content: Str) -> Bool {
  (cpu, some(device)) =
    (content.trim().strip_prefix("CPU") else return false).cut(' ') else return false
  is_number(cpu) and device.starts_with("(") and device.ends_with("):")
}

fn starts_with_drive(words: [Str]) -> Bool {
  (major, some(minor)) = (words.first() else return false).cut(',') else return false
  is_number(major) and is_number(minor)
}

fn is_number(word: Str) -> Bool { word.size > 0 and word.bytes.all(byte => byte.is_digit()) }

fn is_letters(word: Str) -> Bool { word.bytes.all(byte => byte is 'A'..='Z' | 'a'..='z') }

fn Line.of(words: [Str]) -> Line? {
  [drive, cpu, sequence, time, process, action, flags, ..] = words else return none
  are_numbers = is_number(cpu) and is_number(sequence) and is_number(process)
  if not (starts_with_drive(words) and are_numbers and is_letters(action) and is_letters(flags)) {
    return none
  }

  Line { drive, time: try fields.read_time(time, :seconds), action, flags, rest: words[7..] }
}

// Gives none unless this is the issue, completion or requeue of a read or a write of some blocks.
fn Line.event(self, line_number: Int) -> Event? {
  (sector, blocks) = try @extent(line_number)
  action: Action = match @action {
    "D" => :issue
    "C" => :completion
    "R" => :requeue
    else => return none
  }

  (is_read, is_write) = (@flags.has('R'), @flags.has('W'))
  if blocks.parse_digits(10) == 0 or not (is_read or is_write) { return none }
  if is_read and is_write {
    fail Unreadable.at(line_number, "has both R and W among its flags")
  }

  transfer = Transfer {
    address: Address.of(sector.parse_digits(10) else -1)
      else fail Unreadable.at(line_number, "has an address beyond 128 PiB"),
    length: Length.of(blocks.parse_digits(10) else -1)
      else fail Unreadable.at(line_number, "has a length of over 512 GiB"),
    operation: if is_read { :read } else { :write },
  }

  Event { line_number, time: @time, action, transfer }
}

// The digits of `sector + blocks`. They aren't made numbers here, since a flush's sector may be
// 2^64 - 1.
fn Line.extent(self, line_number: Int) -> (Str, Str)? {
  if @rest is [sector, "+", blocks, ..] and is_number(sector) and is_number(blocks) {
    return (sector, blocks)
  }

  // Any other + there is a broken one, unless it's in a message or a process's name.
  first = try @rest.first()
  has_plus = first.has('+') or (@rest.get(1) else "").starts_with("+")
  if not has_plus or @action == "m" or first.starts_with("[") { return none }
  found = @rest.first_items(3).map(word => Text(word)).join(" ")
  fail Unreadable.at(line_number, "has “{found.first_bytes(40)}” where sector + blocks should be")
}
