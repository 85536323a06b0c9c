// Why tries are rejected, and what a caller is told when a draw gives up.

part shortfall_meanings

import ./draw_options { DrawOptions }
import ./judges
import ./models { Model }
import ./rules { Rule }
import ./tables { Table, Value }

// Why a try was rejected. A rule is given by its index.
pub type Objection = broke_rule(Size) | copied_source

pub data Shortfall {
  requested: Size,
  missing: Size,
  // Each try at the row that couldn't be drawn is counted once, under its first reason.
  objections: Map<Objection, Int>,
  // By the name of a column that's declared or has a step, the tries that gave it a number that
  // isn't finite, a value of the wrong kind, or a category that the source's column lacks. This
  // isn't a case of Objection, since a program that declares nothing may match on all of those.
  bad_values: Map<Text, Int> = Map(),
}

Shortfall is Shown {
  fn text(self) -> Text {
    var reasons = @objections.map((objection, tries) => match objection {
      :broke_rule(index) => "{tries} broke the rule at index {index}"
      :copied_source => "{tries} copied a source row"
    })

    for column, tries in @bad_values {
      reasons.push("{tries} gave {column} a value that it can't hold")
    }

    "{@missing} of {@requested} rows are missing, because max_tries ran out: {reasons.join(", ")}"
  }
}

// Every reason for rejecting a try, whichever part of a shortfall it's counted in.
pub type Reason = objection(Objection) | bad_value(column: Text)

// How many of one row's tries were rejected for each reason.
pub type Tally = Map<Reason, Int>

// Sorts a tally's counts into a shortfall. This isn't a method, so that the package's callers don't
// see it.
pub fn report(requested: Size, missing: Size, tally: Tally) -> Shortfall {
  claim result.requested == requested and result.missing == missing
  claim every objection: Objection {
    result.objections.get(objection) == tally.get(:objection(objection))
  }

  claim every column: Text {
    result.bad_values.get(column) == tally.get(:bad_value(column))
  }

  claim result.bad_values.is_empty() or any reason, _ in tally { reason is :bad_value(_) }
  claim result.objections.values().sum() + result.bad_values.values().sum() == tally.values().sum()

  var objections = Map<Objection, Int>(), bad_values = Map<Text, Int>()
  entries = tally.entry_list()
  for done, entry in entries {
    invariant every objection: Objection {
      spec reason = Reason.objection(objection)
      objections.get(objection)
        == if entries[..done].any(own => own.key == reason) { tally.get(reason) } else { none }
    }

    invariant every column: Text {
      spec reason = Reason.bad_value(column)
      bad_values.get(column)
        == if entries[..done].any(own => own.key == reason) { tally.get(reason) } else { none }
    }

    invariant objections.values().sum() + bad_values.values().sum() == tally.values()[..done].sum()

    match entry.key {
      :objection(objection) => objections[objection] = entry.value
      :bad_value(column) => bad_values[column] = entry.value
    }
  }

  Shortfall { requested, missing, objections, bad_values }
}
