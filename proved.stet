// This file is only here for its proofs, which restate the promises in a caller's own terms,
// without the helpers that the code and its other claims share.

import ./lookalike { Column, DrawOptions, Model, Rule, Shortfall, Table, TreeLimits, Value }

// The columns of every table in this file.
spec fn is_of_stays(model: Model) -> Bool {
  model.source.columns is [start, end, room, booked]
    and start == Column { name: "start", kind: :number }
    and end == Column { name: "end", kind: :number }
    and room == Column { name: "room", kind: :category }
    and booked == Column { name: "booked", kind: :category }
}

// No stay ends before it starts, or on the same day.
pub fn draw_stays(model: Model, count: Size, options: DrawOptions) -> Table {
  require model.source.columns is [start, end, ..] and start.name == "start" and end.name == "end"
  claim if succeeds {
    every row in result.rows {
      row[0] is :number(first) and row[1] is :number(last) and first < last
    }
  }

  lookalike.draw_up_to(model, count, [Rule.compare("end", :above, "start")], options).drawn
}

// Every stay starts on day 1 or later, ends by day 31, and is in the room that was booked.
pub fn draw_january(model: Model, count: Size, options: DrawOptions) -> Table {
  proved require is_of_stays(model)
  claim succeeds and every row in result.rows {
    row is [:number(start), :number(end), :category(room), :category(booked)]
      and start >= 1.0
      and end <= 31.0
      and room == booked
  }

  rules = [
    Rule.limit("start", :at_least, 1.0),
    Rule.limit("end", :at_most, 31.0),
    Rule.compare("room", :equals, "booked"),
  ]

  lookalike.draw_up_to(model, count, rules, options).drawn
}

// Nobody gets the attic, and whoever booked a suite gets a suite or the penthouse.
pub fn draw_upgrades(model: Model, count: Size, options: DrawOptions) -> Table {
  proved require is_of_stays(model)
  claim succeeds and every row in result.rows {
    row is [_, _, :category(room), :category(booked)]
      and room != "attic"
      and (booked != "suite" or room == "suite" or room == "penthouse")
  }

  rules = [
    Rule.none_of("room", ["attic"]),
    Rule.when(:one_of("booked", ["suite"]), :one_of("room", ["suite", "penthouse"])),
  ]

  lookalike.draw_up_to(model, count, rules, options).drawn
}

// No stay is longer than a week. The prover only considers the custom functions that a program
// stores, so without this one, no claim would cover a custom rule.
pub fn draw_short_stays(model: Model, count: Size, options: DrawOptions) -> Table {
  proved require is_of_stays(model)
  claim succeeds and every row in result.rows {
    row is [:number(start), :number(end), _, _] and end - start <= 7.0
  }

  lookalike.draw_up_to(model, count, [Rule.custom(["end", "start"], is_short)], options).drawn
}

fn is_short(days: [Value]) -> Bool {
  days is [:number(end), :number(start)] and end - start <= 7.0
}

// Each value of a drawn row comes from the leaf that matches the row, and that leaf has at least
// `min_leaf` different source rows, unless the whole source has fewer.
pub fn learn_and_draw(
  source: Table,
  order: [Text],
  limits: TreeLimits,
  count: Size,
  rules: [Rule],
  options: DrawOptions,
) -> (Model, Table) {
  claim if succeeds {
    every row in result.1.rows {
      every position, value in row {
        spec donors = result.0.matching_leaf(position, row)
        donors.size >= min(limits.min_leaf, source.rows.size)
          and donors.all_distinct(donor => donor)
          and (every donor in donors { donor < source.rows.size })
          and any donor in donors { identical(source.rows[donor][position], value) }
      }
    }
  }

  model = lookalike.learn(source, order, limits)
  drawn = lookalike.draw_up_to(model, count, rules, options).drawn
  (model, drawn)
}

// If every stay in the source starts on day 1 or later, asking for that never costs a row.
pub fn draw_all(model: Model, count: Size, seed: Int) -> Table {
  proved require is_of_stays(model)
  proved require every own in model.source.rows { own[0] is :number(start) and start >= 1.0 }
  claim succeeds and result.rows.size == count

  options = DrawOptions { seed, max_tries: 1 }
  lookalike.draw(model, count, [Rule.limit("start", :at_least, 1.0)], options).drawn
}

// A shortfall blames neither a rule that no row could have broken, nor a ban that isn't there.
pub fn draw_short(model: Model, count: Size, other: Rule, seed: Int) -> Shortfall? {
  proved require is_of_stays(model)
  proved require every own in model.source.rows { own[2] != :category("attic") }
  claim if succeeds and result is some(shortfall) {
    shortfall.objections.values().sum() == 10_000
      and every objection, _ in shortfall.objections { objection is :broke_rule(1) }
  }

  rules = [Rule.none_of("room", ["attic"]), other]
  lookalike.draw_up_to(model, count, rules, DrawOptions { seed }).shortfall
}

// No table, order, limits, rules or options can cause a panic, short of running out of stack on
// rules that are nested very deeply. This can't be claimed of `draw` itself, since a caller's
// custom function may panic. The prover considers those that this program stores, which don't.
pub fn run_everything(
  take columns: List<Column>,
  take rows: List<List<Value>>,
  order: [Text],
  limits: TreeLimits,
  count: Size,
  rules: [Rule],
  options: DrawOptions,
) -> Text {
  claim never panics except ["deep recursion"]

  model = lookalike.learn(Table.new(columns, rows), order, limits)
  sample = lookalike.draw(model, count, rules, options)
  "{lookalike.to_csv(sample.drawn)}{sample.comparison.map(comparison => "{comparison}") else ""}"
}
