#!/bin/sh
# Checks that an importer can prove the claims with no custom rule, and with one that would panic
# on the wrong columns.
set -eu

for rule in ':compare("end", :above, "start")' ':custom(["start", "end"], is_short)'; do
  sh test/helpers/prove_importer.sh <<END
import local/lookalike { Model, Table, Value }

pub fn is_short(days: [Value]) -> Bool { days[1].as_number() - days[0].as_number() <= 7.0 }

pub fn draw_ten(model: Model) -> Table {
  claim if succeeds { result.rows.size == 10 }
  claim if succeeds and model.declares_nothing() {
    every row in result.rows { model.source.supplies(row) }
  }

  lookalike.draw(model, 10, [$rule]).drawn
}

pub fn learn_and_draw(source: Table) -> Table {
  claim if succeeds {
    every row in result.rows { source.supplies(row) }
  }

  draw_ten(lookalike.learn(source, ["start", "end"]))
}

fn main() {}
END
done
