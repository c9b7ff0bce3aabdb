// The names that a table may give an operation. Each function here takes one in lower case.
import ../rules/request { Operation }
import ./columns

// A flush, a trim, or a question about the drive itself.
pub fn moves_no_blocks(name: Str) -> Bool {
  if name is "d" | "ds" | "discard" | "t" | "trim" | "unmap" | "f" | "ff" | "fn" | "flush" | "n" {
    return true
  }

  // Taking every line's operation apart would be slow.
  if not (name.contains("capacity") or name.contains("log")) { return false }
  spaced = columns.to_words(name)
  spaced.words().list() is ["read", "capacity" | "log", ..] | ["readcapacity" | "readlog", ..]
}

pub fn named(name: Str) -> Operation? {
  if name.starts_with("read") or name == "rd" or is_flagged(name, "r") { return :read }
  if name.starts_with("write") or name == "wr" or is_flagged(name, "w") or is_flagged(name, "fw") {
    return :write
  }

  none
}

// blktrace puts flags after the letter, as in "WS" and "RA", and SCSI a number, as in "R16".
fn is_flagged(name: Str, letters: Str) -> Bool {
  flags = name.strip_prefix(letters) else return false
  flags.bytes.all(flag => flag.is_digit() or "abfmsu".bytes.has(flag))
}
