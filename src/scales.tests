import ./ranks
import /tests/samples { table_of }

fn scale_of(values: [Value]) -> Scale {
  source = table_of(["a"], values.map(value => [copy value]))
  ranks.rank_column(source, 0).scale
}

test "a number has the rank of the nearest in the source" {
  scale = scale_of([:number(600.0), :number(30.0), :number(0.0), :number(30.0)])
  for (number, rank) in [(-1e300, 0), (-0.0, 0), (14.0, 0), (16.0, 2), (30.0, 2), (601.0, 3)] {
    expect scale.rank(:number(number)) == Size(rank)
  }
}

test "a category has its own rank" {
  scale = scale_of([:category("small"), :category("large"), :category("small")])
  expect scale.rank(:category("large")) == 1 and scale.rank(:category("small")) == 0
}

test "a value that the column can't hold has no rank" {
  (numbers, categories) = (scale_of([:number(1.0)]), scale_of([:category("1")]))
  expect numbers.rank(:number(each(F64.nan(), F64.infinity(), -F64.infinity()))) is none
  expect numbers.rank(:category("1")) is none
  expect categories.rank(:number(1.0)) is none and categories.rank(:category("1 ")) is none
}
