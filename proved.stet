// This file is only here for its proof, which restates a promise in a caller's own terms, without
// the helpers that the code and its other claims share.

import ./lookalike { DrawOptions, Model, Rule, Table }

// No stay ends before it starts, or on the same day.
pub fn draw_stays(model: Model, count: Size, options: DrawOptions) -> Table {
  require model.source.columns is [start, end, ..] and start.name == "start" and end.name == "end"
  claim if succeeds {
    every row in result.rows {
      row[0] is :number(first) and row[1] is :number(last) and first < last
    }
  }

  lookalike.draw_up_to(model, count, [Rule.compare("end", :above, "start")], options).drawn
}
