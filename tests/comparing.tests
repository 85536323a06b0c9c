import lookalike
import ./samples { room, stays_model }

test "each column of a large draw is close to the source's" {
  comparison = lookalike.draw(stays_model(), 3000).comparison else panic("rows were drawn")
  expect comparison.columns.map(column => column.name) == ["room", "price", "start", "end"]
  expect comparison.columns.all(column => 0.0 < column.distance < 0.04)
}

test "the comparison shows what a rule did to a column" {
  sample = lookalike.draw(stays_model(), 50, [:one_of("room", ["suite"])])
  expect sample.comparison is some(comparison)
    and comparison.columns[room].distance.is_near(2.0 / 3.0, 1e-12)
}

test "there's no comparison without rows" {
  expect lookalike.draw(stays_model(), 0).comparison is none
}
