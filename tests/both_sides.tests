// A group's numbers are learned as well when they lie on both sides of another's as on one.

import lookalike { Value }
import ./samples { redrawn, table_of }

fn shift_at(hour: F64, first_hour: F64) -> Value {
  :category(if first_hour <= hour < first_hour + 12.0 { "day" } else { "night" })
}

test "no hour is from the wrong shift" {
  first_hour = each(6.0, 7.0)
  source = table_of(["date", "shift", "hour"], List.filled_by(1095 * 24, i => [
    :number(F64(1 + i / 24)),
    shift_at(F64(i % 24), first_hour),
    :number(F64(i % 24)),
  ]))

  expect redrawn(source, 10_000).count(row => row[1] != shift_at(row[2].as_number(), first_hour))
    == 0
}

fn weekend_on(weekday: F64) -> Value {
  :category(if weekday == 0.0 or weekday == 6.0 { "yes" } else { "no" })
}

test "a weekend agrees with its weekday" {
  source = table_of(["code", "weekend", "weekday"], List.filled_by(2000, i => [
    :number(F64(1 + i * i % 1009)),
    weekend_on(F64(i % 7)),
    :number(F64(i % 7)),
  ]))

  expect redrawn(source, 10_000).count(row => row[1] != weekend_on(row[2].as_number())) == 0
}
