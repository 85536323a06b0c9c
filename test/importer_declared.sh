#!/bin/sh
# Checks that an importer can prove the claims with declared columns and with steps. Its computed
# column's function would panic on the wrong columns.
set -eu

sh test/helpers/prove_importer.sh <<END
import local/lookalike { Declaration, DrawOptions, Step, Table, Value }

fn fee(call: [Value]) -> Value { :number(call[1].as_number() - call[0].as_number()) }

pub fn draw_calls(source: Table) -> Table {
  claim if succeeds {
    result.rows.size == 10 and every row in result.rows { source.admits(row) }
  }

  declared = [Declaration.gap("end", "start"), Declaration.computed("fee", ["start", "end"], fee)]
  lookalike.draw(lookalike.learn_with(source, ["start", "end", "fee"], declared), 10).drawn
}

pub fn draw_minutes(source: Table) -> Table {
  claim if succeeds {
    result.rows.size == 10 and every row in result.rows { source.admits(row) }
  }

  options = DrawOptions { steps: [Step { column: "start", size: 60.0 }] }
  lookalike.draw(lookalike.learn(source, ["start", "end"]), 10, [], options).drawn
}

fn main() {}
END
