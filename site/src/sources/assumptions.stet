// What to take for granted where a pasted trace doesn't say.
import ../rules/request { Time, microsecond }
import ../units { TimeUnit }

pub table SizeUnit | size: Int | label: Str {
  blocks           | 512       | "512-byte blocks"
  pages            | 4096      | "4 KiB blocks"
  bytes            | 1         | "bytes"
}

pub data Assumptions {
  time_unit: TimeUnit = :microseconds,
  size_unit: SizeUnit = :blocks,
  latency: Time = 200 * microsecond,
}
