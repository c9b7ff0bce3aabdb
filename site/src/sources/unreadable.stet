// Why a paste is refused.
pub data Unreadable { message: Text }

pub fn Unreadable.at(line_number: Int, what: Str) -> Unreadable {
  Unreadable { message: "Line {line_number} {what}." }
}

// Whatever followed a carriage return would pass for extra fields, or a comment, and be lost.
pub fn check_line_end(line_number: Int, content: Str) {
  if content.trim().has('\r') {
    fail Unreadable.at(line_number, "has a carriage return with no line feed after it")
  }
}
