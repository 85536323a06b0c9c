// Builds new rows from a model.

import random { Rng }
import ./models { Model }
import ./tables { Table, Value }

pub data DrawOptions {
  // The same model and options always give the same rows.
  seed: Int = 0,
}

pub fn draw_rows(model: Model, count: Size, options: DrawOptions) -> Table {
  var rng = random.new(options.seed)
  model.source.with_rows(List.filled_by(count, _ => propose_row(model, edit rng)))
}

// Fills in a row in the model's order. Each value comes from a donor, which is a random source row
// in the leaf that matches the row so far.
fn propose_row(model: Model, edit rng: Rng) -> List<Value> {
  // The first source row only gives this its shape. Every value is replaced before it's read.
  var row = copy model.source.rows[0]
  var row_ranks = List.filled(row.size, Size(0))
  for position in model.order {
    donor = rng.choice(model.donors(position, row_ranks)) else panic("no leaf is empty")
    row[position] = model.source.rows[donor][position]
    row_ranks[position] = model.rank(donor, position)
  }

  row
}
