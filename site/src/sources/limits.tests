// The largest numbers that a trace may have, in either format.
import ./samples { blocks_in, problem_with, requests_in }

fn in_either_format(address: Int, length: Int) -> Text {
  each("0,{address},{length},W", "8,0 0 1 0 7 D W {address} + {length}")
}

test "an address may be up to 128 PiB" {
  last = 281_474_976_710_655
  expect blocks_in(in_either_format(last, 1)) == [(last, 1)]
  expect problem_with(in_either_format(last + 1, 1)) == "Line 1 has an address beyond 128 PiB."
}

test "a length may be up to 512 GiB" {
  longest = 1_073_741_824
  expect blocks_in(in_either_format(0, longest)) == [(0, longest)]
  expect problem_with(in_either_format(0, longest + 1)) == "Line 1 has a length of over 512 GiB."
}

test "a latency may be up to 52 days" {
  expect requests_in("0,0,8,W,4503599627370")[0].latency == 4_503_599_627_370_000
  expect problem_with("0,0,8,W,4503599627371") == "Line 1 has a latency of over 52 days."
}

expect problem_with("0 9223372036854775807 8") == "Line 1 has an address beyond 128 PiB."
expect problem_with("0 0 9223372036854775807") == "Line 1 has a length of over 512 GiB."
expect problem_with("0 0 8\n9000000000000 0 8").starts_with("Line 2 is over 52 days after")
