import random
import ./samples { only_drive, problem_with, requests_in }

fn operation_named(word: Str) -> Operation? {
  requests = requests_in("0 16 8 {word}") catch _ { return none }
  requests[0].operation
}

test "the usual ways to write a read or a write are understood" {
  expect operation_named(each("R", "rd", "Read", "READ(10)", "read_16", "R16", "RA", "RSM"))
    == :read
  expect operation_named(each("w", "Wr", "WRITE", "write_zeroes", "WS", "WFSM", "FWFS")) == :write
}

expect problem_with("0 0 8 x") == "Line 1 has “x” where R or W should be."
expect problem_with("0 0 524288 reset") == "Line 1 has “reset” where R or W should be."
expect problem_with("0 0 8 wait") == "Line 1 has “wait” where R or W should be."

test "no other word is a read or a write, whatever it starts with" (seed: u32) {
  var rng = random.new(seed), word: Text = each("r", "w", "fw", "re", "wa")

  // No flag of blktrace's is one of these letters, and nor is the next one of "read" or "write".
  word.push("cghijklnopqtvwxyz"[rng.below(17)])
  for _ in 0..rng.below(5) { word.push(u8('a' + rng.below(26))) }
  expect operation_named(word) is none
}

test "reading a drive's capacity or its log isn't a read of blocks" {
  drive = only_drive(
    "time,lba,size,op\n0,0,1,READ CAPACITY(16)\n5,0,1,read_log_ext\n"
      + "10,8,8,READ(10)\n20,16,8,READ FPDMA QUEUED"
  )

  expect drive.requests.map(request => (request.address, request.length)) == [(8, 8), (16, 8)]
  expect drive.caveats.left_out == 2
}

test "those two are left out however they're written, and any other read or write is kept" {
  (verb, noun) =
    (each("read", "READ", "Write"), each("capacity", "Log", "LOG", "logical", "long", "buffer"))
  kind = verb + each(" ", "  ", "_", "-", " (", "") + noun + each("", "(16)", " DMA EXT", "_log")
  drive = only_drive("0,0,8,W\n1,8,8,{kind}")
  is_left_out = verb != "Write" and noun is "capacity" | "Log" | "LOG"
  expect (drive.requests.size, drive.caveats.left_out) == if is_left_out { (1, 1) } else { (2, 0) }
}
