#!/bin/sh
# A program that relies on this package's claims proves them again, with its own custom functions
# and with less taken for granted. This checks that it can, with no custom rule, and with the one in
# README.md, which would panic on the wrong columns. Then it does the same with declared columns
# and steps.
#
# It takes about two minutes with nothing cached, so the gate leaves it out. Run it from the top of
# the project after any change to a claim or a proof.
set -eu

package=$PWD
folder=$(mktemp -d)
trap 'rm -rf "$folder"' EXIT
cd "$folder"
stet new . tool empty
stet add "$package" local/lookalike

for rule in ':compare("end", :above, "start")' ':custom(["start", "end"], is_short)'; do
  cat > src/main.stet <<END
import local/lookalike { Model, Table, Value }

pub fn is_short(days: [Value]) -> Bool { days[1].as_number() - days[0].as_number() <= 7.0 }

pub fn draw_ten(model: Model) -> Table {
  claim if succeeds { result.rows.size == 10 }
  claim if succeeds and model.declares_nothing() {
    every row in result.rows { model.source.supplies(row) }
  }

  lookalike.draw(model, 10, [$rule]).drawn
}

pub fn learn_and_draw(source: Table) -> Table {
  claim if succeeds {
    every row in result.rows { source.supplies(row) }
  }

  draw_ten(lookalike.learn(source, ["start", "end"]))
}

fn main() {}
END
  stet prove --thorough
done

cat > src/main.stet <<END
import local/lookalike { Declaration, DrawOptions, Step, Table, Value }

fn fee(call: [Value]) -> Value { :number(call[1].as_number() - call[0].as_number()) }

pub fn draw_calls(source: Table) -> Table {
  claim if succeeds {
    result.rows.size == 10 and every row in result.rows { source.admits(row) }
  }

  declared = [Declaration.gap("end", "start"), Declaration.computed("fee", ["start", "end"], fee)]
  lookalike.draw(lookalike.learn_with(source, ["start", "end", "fee"], declared), 10).drawn
}

pub fn draw_minutes(source: Table) -> Table {
  claim if succeeds {
    result.rows.size == 10 and every row in result.rows { source.admits(row) }
  }

  options = DrawOptions { steps: [Step { column: "start", size: 60.0 }] }
  lookalike.draw(lookalike.learn(source, ["start", "end"]), 10, [], options).drawn
}

fn main() {}
END
stet prove --thorough
