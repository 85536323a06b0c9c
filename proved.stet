// This file is only here for its proofs, which restate the promises in a caller's own terms,
// without the helpers that the code and its other claims share.

import ./lookalike {
  Column, Declaration, DrawOptions, Model, Rule, Shortfall, Step, Table, TreeLimits, Value,
}
import ./src/decimals
import ./src/models
import ./src/steps { are_acceptable, rounded }

// The columns of every table in this file.
spec fn is_of_stays(model: Model) -> Bool {
  model.source.columns is [start, end, room, booked]
    and start == Column { name: "start", kind: :number }
    and end == Column { name: "end", kind: :number }
    and room == Column { name: "room", kind: :category }
    and booked == Column { name: "booked", kind: :category }
}

// No stay ends before it starts, or on the same day.
pub fn draw_stays(model: Model, count: Size, options: DrawOptions) -> Table {
  require model.source.columns is [start, end, ..] and start.name == "start" and end.name == "end"
  claim if succeeds {
    every row in result.rows {
      row[0] is :number(first) and row[1] is :number(last) and first < last
    }
  }

  lookalike.draw_up_to(model, count, [Rule.compare("end", :above, "start")], options).drawn
}

// Every stay starts on day 1 or later, ends by day 31, and is in the room that was booked.
pub fn draw_january(model: Model, count: Size, options: DrawOptions) -> Table {
  proved require is_of_stays(model) and are_acceptable(options.steps, model.source.columns)
  claim succeeds and every row in result.rows {
    row is [:number(start), :number(end), :category(room), :category(booked)]
      and start >= 1.0
      and end <= 31.0
      and room == booked
  }

  rules = [
    Rule.limit("start", :at_least, 1.0),
    Rule.limit("end", :at_most, 31.0),
    Rule.compare("room", :equals, "booked"),
  ]

  lookalike.draw_up_to(model, count, rules, options).drawn
}

// Nobody gets the attic, and whoever booked a suite gets a suite or the penthouse.
pub fn draw_upgrades(model: Model, count: Size, options: DrawOptions) -> Table {
  proved require is_of_stays(model) and are_acceptable(options.steps, model.source.columns)
  claim succeeds and every row in result.rows {
    row is [_, _, :category(room), :category(booked)]
      and room != "attic"
      and (booked != "suite" or room == "suite" or room == "penthouse")
  }

  rules = [
    Rule.none_of("room", ["attic"]),
    Rule.when(:one_of("booked", ["suite"]), :one_of("room", ["suite", "penthouse"])),
  ]

  lookalike.draw_up_to(model, count, rules, options).drawn
}

// No stay is longer than a week. The prover only considers the custom functions that a program
// stores, so without this one, no claim would cover a custom rule.
pub fn draw_short_stays(model: Model, count: Size, options: DrawOptions) -> Table {
  proved require is_of_stays(model) and are_acceptable(options.steps, model.source.columns)
  claim succeeds and every row in result.rows {
    row is [:number(start), :number(end), _, _] and end - start <= 7.0
  }

  lookalike.draw_up_to(model, count, [Rule.custom(["end", "start"], is_short)], options).drawn
}

fn is_short(days: [Value]) -> Bool {
  days is [:number(end), :number(start)] and end - start <= 7.0
}

// With no steps, each value of a drawn row comes from the leaf that matches the row, and that leaf
// has at least `min_leaf` different source rows, unless the whole source has fewer.
pub fn learn_and_draw(
  source: Table,
  order: [Text],
  limits: TreeLimits,
  count: Size,
  rules: [Rule],
  options: DrawOptions,
) -> (Model, Table) {
  proved require options.steps.is_empty()
  claim if succeeds {
    every row in result.1.rows {
      every position, value in row {
        spec donors = result.0.matching_leaf(position, row)
        donors.size >= min(limits.min_leaf, source.rows.size)
          and donors.all_distinct(donor => donor)
          and (every donor in donors { donor < source.rows.size })
          and any donor in donors { identical(source.rows[donor][position], value) }
      }
    }
  }

  model = lookalike.learn(source, order, limits)
  drawn = lookalike.draw_up_to(model, count, rules, options).drawn
  prove every row in drawn.rows {
    every position, value in row {
      model.has_tree(position) and any donor in model.matching_leaf(position, row) {
        identical(model.source.rows[donor][position], value)
      }
    }
  } by {
    models.value_is_a_donors(model, row, position, [])
  }

  (model, drawn)
}

// If every stay in the source starts on day 1 or later, asking for that never costs a row.
pub fn draw_all(model: Model, count: Size, seed: Int) -> Table {
  proved require is_of_stays(model) and model.declares_nothing()
  proved require every own in model.source.rows { own[0] is :number(start) and start >= 1.0 }
  claim succeeds and result.rows.size == count

  options = DrawOptions { seed, max_tries: 1 }
  lookalike.draw(model, count, [Rule.limit("start", :at_least, 1.0)], options).drawn
}

// A shortfall blames neither a rule that no row could have broken, nor a ban that isn't there.
pub fn draw_short(model: Model, count: Size, other: Rule, seed: Int) -> Shortfall? {
  proved require is_of_stays(model)
  proved require every own in model.source.rows { own[2] != :category("attic") }
  claim if succeeds and result is some(shortfall) {
    shortfall.objections.values().sum() + shortfall.bad_values.values().sum() == 10_000
      and (shortfall.bad_values.is_empty() or not model.declares_nothing())
      and every objection, _ in shortfall.objections { objection is :broke_rule(1) }
  }

  rules = [Rule.none_of("room", ["attic"]), other]
  lookalike.draw_up_to(model, count, rules, DrawOptions { seed }).shortfall
}

// Every total is its row's price times its quantity, and is at most 10. Every end is its row's
// start plus the gap of a source row, in a leaf of at least five rows or the whole source.
pub fn draw_rentals(source: Table, count: Size, options: DrawOptions) -> (Model, Table) {
  proved require source.columns is [start, end, price, quantity, total]
    and start.name == "start"
    and end.name == "end"
    and price.name == "price"
    and quantity.name == "quantity"
    and total.name == "total"
  proved require options.steps.is_empty()
  claim if succeeds {
    every row in result.1.rows {
      row[4] is :number(total)
        and total <= 10.0
        and if row[2] is :number(price) and row[3] is :number(quantity) {
          total == price * quantity
        }
    }
  }

  claim if succeeds {
    every row in result.1.rows {
      spec donors = result.0.matching_leaf(1, row)
      donors.size >= min(5, source.rows.size) and any donor in donors {
        row is [:number(start), :number(end), _, _, _]
          and source.rows[donor] is [:number(own_start), :number(own_end), _, _, _]
          and end == decimals.add_gap(start, own_start, own_end)
      }
    }
  }

  declared = [
    Declaration.gap("end", "start"),
    Declaration.computed("total", ["price", "quantity"], product),
  ]
  model = lookalike.learn_with(source, ["start", "end", "price", "quantity", "total"], declared)
  drawn = lookalike.draw_up_to(model, count, [Rule.limit("total", :at_most, 10.0)], options).drawn
  spec plans = models.plans_of(model)
  prove plans[1] is :gap(0)
  prove plans[4] is :computed(inputs, _) and inputs == [2, 3]
  prove every row in drawn.rows { identical(row[4], product([row[2], row[3]])) } by {
    models.value_is_the_functions(model, row, 4, [])
  }

  prove every row in drawn.rows {
    any donor in model.matching_leaf(1, row) {
      row[0] is :number(start)
        and row[1] is :number(end)
        and source.rows[donor][0] is :number(own_start)
        and source.rows[donor][1] is :number(own_end)
        and end == decimals.add_gap(start, own_start, own_end)
    }
  } by {
    models.gap_is_a_donors(model, row, 1, 0, [])
  }

  (model, drawn)
}

fn product(inputs: [Value]) -> Value {
  if inputs is [:number(a), :number(b)] { :number(a * b) } else { :number(0.0) }
}

// With a step for the price and one for the total, every price is a source price that was rounded.
// Every total is rounded from that rounded price times the quantity, and is then at most 10. The
// quantity has no step, so it's still the source's.
pub fn draw_orders(source: Table, count: Size, seed: Int) -> Table {
  proved require source.columns is [price, quantity, total]
    and price.name == "price"
    and quantity.name == "quantity"
    and total.name == "total"
  claim if succeeds {
    every row in result.rows {
      row[2] is :number(total)
        and total <= 10.0
        and if row[0] is :number(price) and row[1] is :number(quantity) {
          total == decimals.round(price * quantity, 0.5)
        }
    }
  }

  claim if succeeds {
    every row in result.rows {
      (any own in source.rows { own[1] == row[1] })
        and if row[0] is :number(price) {
          any own in source.rows {
            own[0] is :number(own_price) and price == decimals.round(own_price, 0.05)
          }
        }
    }
  }

  declared = [Declaration.computed("total", ["price", "quantity"], product)]
  model = lookalike.learn_with(source, ["price", "quantity", "total"], declared)
  steps = [Step { column: "price", size: 0.05 }, Step { column: "total", size: 0.5 }]
  options = DrawOptions { seed, steps }
  drawn = lookalike.draw_up_to(model, count, [Rule.limit("total", :at_most, 10.0)], options).drawn
  prove models.plans_of(model)[2] is :computed(inputs, _) and inputs == [0, 1]
  prove model.step_at(0, options.steps) == 0.05
    and model.step_at(1, options.steps) is none
    and model.step_at(2, options.steps) == 0.5
  prove every row in drawn.rows { identical(row[2], rounded(product([row[0], row[1]]), 0.5)) } by {
    models.value_is_the_functions(model, row, 2, options.steps)
  }

  prove every row in drawn.rows {
    any own in source.rows { identical(row[0], rounded(own[0], 0.05)) }
  } by {
    models.value_is_a_donors(model, row, 0, options.steps)
  }

  drawn
}

// Whatever is declared or rounded, every category occurred in its column, every number is finite,
// and no row is a banned copy.
pub fn draw_any(model: Model, count: Size, rules: [Rule], seed: Int, steps: [Step]) -> Table {
  claim if succeeds {
    every row in result.rows {
      (every own in model.source.rows { row != own }) and every position, value in row {
        match value {
          :number(number) => number.is_finite()
          :category(_) => any own in model.source.rows { own[position] == value }
        }
      }
    }
  }

  lookalike.draw_up_to(model, count, rules, DrawOptions { seed, ban_copies: true, steps }).drawn
}

// No table, order, declarations, limits, rules or options can cause a panic, short of running out
// of stack on rules that are nested very deeply. This can't be claimed of `draw` itself, since a
// caller's own function may panic. The prover considers those that this program stores, which
// don't.
pub fn run_everything(
  take columns: List<Column>,
  take rows: List<List<Value>>,
  order: [Text],
  declared: [Declaration],
  limits: TreeLimits,
  count: Size,
  rules: [Rule],
  options: DrawOptions,
) -> Text {
  claim never panics except ["deep recursion"]

  model = lookalike.learn_with(Table.new(columns, rows), order, declared, limits)
  sample = lookalike.draw(model, count, rules, options)
  "{lookalike.to_csv(sample.drawn)}{sample.comparison.map(comparison => "{comparison}") else ""}"
}
