import ./samples { blocks_in, only_drive, problem_with }

fn misfit(fields: Int, titles: Int) -> Text {
  "Line 2 has {fields} fields, but the header has {titles}."
}

// In each of these, a gap or a label may or may not be a column.
fn ambiguous_header(separator: Str) -> Text {
  each(
    "|time|lba|size|latency",
    "#|time|lba|size|latency",
    "##|time|lba|size|latency",
    "# |time|lba|size|latency",
    "#fields|ts|lba|size|latency",
    "time_us||lba|blocks|latency_us",
  ).replace("|", separator)
}

test "a line that has a field for each column fits, even under a gap or a label" {
  separator = each("\t", ",", ";")
  line = "1|0|1000|8|50".replace("|", separator)
  expect blocks_in("{ambiguous_header(separator)}\n{line}") == [(1000, 8)]
}

expect blocks_in("#id,time,lba,size\n1,0,1000,8") == [(1000, 8)]

test "a line may stop early, and then lacks its last columns" {
  text = each(
    "time lba size op latency\n0 16 8",
    "host,time,lba,size,latency\nweb,0,16,8",
    "id,time,lba,size,latency\n1,0,16,8",
    "time,lba,size,\n0,16,8",
    "time,lba,size,op,note\n0,16,8,W",
    "#time,lba,size,latency\n0,16,8",
    "# time,lba,size,op,latency\n0,16,8",
    "#disk,time,lba,size,op\nsda,0,16,8",
  )

  expect blocks_in(text) == [(16, 8)]
}

test "a line may not stop early under a gap or a label" {
  separator = each("\t", ",", ";")
  line = "0|1000|8|50".replace("|", separator)
  expect problem_with("{ambiguous_header(separator)}\n{line}") == misfit(4, 5)
}

// Read as it stands, this write to disk D would be a discard.
expect problem_with("#,time,lba,size,op,disk\n0,1000,8,W,D") == misfit(5, 6)

// Read as they stand, these two drives would be one.
expect problem_with("time\tlba\tsize\t\tdisk\n0\t1000\t8\tsda\n10\t1000\t8\tsdb") == misfit(4, 5)

test "a line may not stop early if spaces separate the titles, and one isn't known" {
  expect problem_with("Issue Time LBA Size Latency\n0 16 8 250") == misfit(4, 5)
}

test "a line may run on with empty fields, or from a last column that isn't read" {
  text = each("time,lba,size\n0,16,8,", "time lba size [program]\n0 16 8 [Web Content]")
  expect blocks_in(text) == [(16, 8)]
}

test "a line may not run on where that could have moved a column" {
  expect problem_with("time program pid lba size\n0 Web Content 77 16 8") == misfit(6, 5)
  expect problem_with("time,lba,size\n0,1,024,8") == misfit(4, 3)
}

test "a flush needn't fit, unless it stops early under a gap or a label" {
  drive = only_drive("time,lba,size,op\n0,0,8,F,9\n5,8,8,W")
  expect (drive.requests.size, drive.caveats.left_out) == (1, 1)
  expect problem_with("time,lba,size,op\n0,0,8,W,9\n5,8,8,W") == misfit(5, 4)
  expect only_drive("time lba size op pid\n0 0 8 F\n5 8 8 W 7").caveats.left_out == 1
  expect problem_with(",time,lba,size,op,latency\n1,0,0,8,F\n2,5,8,8,W,50") == misfit(5, 6)
}
