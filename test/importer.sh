#!/bin/sh
# A program that relies on this package's claims proves them again, with its own custom functions
# and with less taken for granted. This checks that it can, with no custom rule, and with the one in
# README.md, which would panic on the wrong columns.
set -eu

package=$PWD
folder=$(mktemp -d)
trap 'rm -rf "$folder"' EXIT
cd "$folder"
stet new . tool empty
stet add "$package" local/lookalike

for rule in ':compare("end", :above, "start")' ':custom(["start", "end"], is_short)'; do
  cat > src/main.stet <<END
import local/lookalike { Model, Table, Value }

pub fn is_short(days: [Value]) -> Bool { days[1].as_number() - days[0].as_number() <= 7.0 }

pub fn draw_ten(model: Model) -> Table {
  claim if succeeds {
    result.rows.size == 10 and every row in result.rows { model.source.supplies(row) }
  }

  lookalike.draw(model, 10, [$rule]).drawn
}

fn main() {}
END
  stet prove --thorough
done
