// Short ways to draw and read pasted text in tests.
import random { Rng }
import ../rules/request { Request }
import ./assumptions { Assumptions }
import ./drives { Drive }
import ./pasted

pub const one_read = Request { time: 0, address: 16, length: 8, operation: :read, latency: 1500 }

pub fn pick(edit rng: Rng, choices: [Str]) -> Text { choices[rng.below(choices.size)] }

pub fn only_drive(text: Str, assumptions: Assumptions = Assumptions {}) -> Drive {
  [drive] = pasted.read(text, assumptions) else panic("these traces are of one drive")
  drive
}

pub fn requests_in(text: Str, assumptions: Assumptions = Assumptions {}) -> List<Request> {
  only_drive(text, assumptions: assumptions).requests
}

// Each request's address and length.
pub fn blocks_in(text: Str) -> List<(Int, Int)> {
  requests_in(text).map(request => (Int(request.address), Int(request.length)))
}

pub fn problem_with(text: Str) -> Text {
  _ = pasted.read(text, Assumptions {}) catch problem { return problem.message }
  "none"
}
