// Short ways to draw and read pasted text in tests.
import random { Rng }
import ./pasted { Assumptions }

pub fn pick(edit rng: Rng, choices: [Str]) -> Text { choices[rng.below(choices.size)] }

pub fn problem_with(text: Str) -> Text {
  _ = pasted.read(text, Assumptions {}) catch problem { return problem.message }
  "none"
}
