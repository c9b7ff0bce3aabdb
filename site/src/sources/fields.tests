import ../rules/request { Request }
import ./assumptions { Assumptions }
import ./pasted
import ./samples { blocks_in, one_read, problem_with, requests_in }

test "a separator in quotes doesn't move the columns after it" {
  expect requests_in("op,latency,time,tags,pid,lba,size\nR,1.5,7,\"web,db\",77,16,8") == [one_read]
}

test "a quoted field may have a separator that its table doesn't use" {
  text = each(
    "time,lba,size,op,note\n0,1000,8,W,\"retry; slow\"",
    "time,lba,size,op,note\n0,1000,8,W,\"retry\tslow\"",
    "time;lba;size;op;note\n0;1000;8;W;\"retry\tslow\"",
    "time,lba,size,op,\"note; free\"\n0,1000,8,W,ok",
  )

  expect requests_in(text)
    == [Request { time: 0, address: 1000, length: 8, latency: 200_000, is_latency_assumed: true }]
}

test "a quote that's never closed hides no separator, and refuses nothing" {
  text = each(
    "time note lba size\n0 \"a 16 8\n0 \"b c\" 16 8",
    "note\ttime\tlba\tsize\nan \"a\t0\t16\t8\nb\t0\t16\t8",
    "time,lba,size,note\n0,16,8,\"cut of\n0,16,8,\"whole\"",
  )

  expect blocks_in(text) == [(16, 8), (16, 8)]
}

expect problem_with("time,lba,size,note,op\n0,16,8,\"first\n# second\",R")
  == "Line 3 ends a quoted field that began on line 2."

test "a drive's name may have a separator in quotes" {
  text = "time,lba,size,op,disk\n0,1000,8,W,\"a;1\"\n10,1000,8,W,\"a;2\""
  expect pasted.read(text, Assumptions {}).map(drive => (drive.name, drive.requests.size))
    == [("a;1", 1), ("a;2", 1)]
}

test "a drive's name keeps its quotes only where spaces separate the fields" {
  (separator, name) = each((" ", "\"my disk\""), (",", "my disk"))
  text = "time|lba|size|disk\n0|0|8|\"my disk\"\n5|8|8|sda".replace("|", separator)
  expect pasted.read(text, Assumptions {}).map(drive => drive.name) == [name, "sda"]
}

test "a quote that's left open refuses the paste only if a later line closes it" {
  text = "time,lba,size,note\n0,16,8,\"cut\n5,24,8,ok\n9,32,8,ok"
  expect blocks_in(text) == [(16, 8), (24, 8), (32, 8)]
  expect problem_with("{text}\"") == "Line 4 ends a quoted field that began on line 2."
}
