// A group's numbers are learned as well when they lie on both sides of another's as on one.

import lookalike { Value }
import random
import ./samples { redrawn, table_of }

fn shift_at(hour: F64, first_hour: F64) -> Value {
  :category(if first_hour <= hour < first_hour + 12.0 { "day" } else { "night" })
}

test "no hour is from the wrong shift" {
  first_hour = each(6.0, 7.0)
  source = table_of(["date", "shift", "hour"], List.filled_by(1095 * 24, i => [
    :number(F64(1 + i / 24)),
    shift_at(F64(i % 24), first_hour),
    :number(F64(i % 24)),
  ]))

  expect redrawn(source, 10_000).count(row => row[1] != shift_at(row[2].as_number(), first_hour))
    == 0
}

fn weekend_on(weekday: F64) -> Value {
  :category(if weekday == 0.0 or weekday == 6.0 { "yes" } else { "no" })
}

test "a weekend agrees with its weekday" {
  source = table_of(["code", "weekend", "weekday"], List.filled_by(2000, i => [
    :number(F64(1 + i * i % 1009)),
    weekend_on(F64(i % 7)),
    :number(F64(i % 7)),
  ]))

  expect redrawn(source, 10_000).count(row => row[1] != weekend_on(row[2].as_number())) == 0
}

type GroupCount = Size where 2 <= it <= 4
type Few = Size where 1 <= it <= 5

// Each group owns two stretches of the numbers. If they're mirrored, every group has the same mean.
// A group is known by any of its shops, whose ids may be categories or numbers.
test "each group keeps to its own numbers, wherever they lie" (
  group_count: GroupCount,
  shop_count: Few,
  width: Few,
  is_mirrored: Bool,
  has_numbered_shops: Bool,
  seed: Int,
) {
  set_time_limit(120s)
  var rng = random.new(seed)
  groups = List.filled_by(group_count, group => group)
  var owners = groups + groups.reversed()
  if not is_mirrored { rng.shuffle(edit owners) }

  stretch = width.pow(3)
  source = table_of(["age", "till", "shop", "amount"], List.filled_by(150 * group_count, _ => {
    amount = rng.below(owners.size * stretch)
    shop = owners[amount / stretch] * shop_count + rng.below(shop_count)
    [
      :number(F64(rng.between(18, 89))),
      :category("t{rng.below(10)}"),
      if has_numbered_shops { :number(F64(shop)) } else { :category("{shop}") },
      :number(F64(amount)),
    ]
  }))

  expect redrawn(source, 400).count(row => {
    whole(row[2]) / shop_count != owners[whole(row[3]) / stretch]
  }) == 0
}

fn whole(value: Value) -> Int { "{value}".to_int() else panic("it's a whole number") }
