// What a caller may choose about a draw, besides its rules.

import ./steps { Step }

pub type Tries = Size where it >= 1

pub data DrawOptions {
  // The same model, rules and options always give the same rows.
  seed: Int = 0,
  // Rejects a row that equals a source row in every column.
  ban_copies: Bool = false,
  // Drawing stops short when this many tries at one row have all been rejected.
  max_tries: Tries = 10_000,
  // Rounds these columns' numbers as they're drawn, so the rules and the ban see them rounded.
  steps: List<Step> = [],
}
