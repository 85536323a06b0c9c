import lookalike { Comparison, DrawOptions, TreeLimits }
import ./samples { room, stays_model, table_of }

test "each column of a large draw is close to the source's" {
  comparison = lookalike.draw(stays_model(), 3000).comparison else panic("rows were drawn")
  expect comparison.columns.map(column => column.name) == ["room", "price", "start", "end"]
  expect comparison.columns.all(column => 0.0 < column.distance < 0.04)
}

test "the comparison shows what a rule did to a column" {
  sample = lookalike.draw(stays_model(), 50, [:one_of("room", ["suite"])])
  expect sample.comparison is some(comparison)
    and comparison.columns[room].distance.is_near(2.0 / 3.0, 1e-12)
}

test "there's no comparison without rows" {
  expect lookalike.draw(stays_model(), 0).comparison is none
}

fn start_and_end(max_depth: Size) -> lookalike.PairComparison {
  model =
    lookalike.learn(samples.stays(), ["room", "price", "start", "end"], TreeLimits { max_depth })

  comparison = lookalike.draw(model, 3000).comparison else panic("rows were drawn")
  [_, _, _, _, _, last] = comparison.pairs else panic("four columns make six pairs")
  last
}

test "a pair's distance tells a learned table from a shuffled one" {
  (learned, shuffled) = (start_and_end(10), start_and_end(0))
  expect learned.first == "start" and learned.second == "end"
  expect learned.distance < 0.05 and learned.distance_if_shuffled > 0.75
  expect (shuffled.distance - shuffled.distance_if_shuffled).abs() < 0.03
}

// Each town of the source has its own postcode, and so with copies banned, no drawn town has.
fn mismatched_towns(town_count: Size) -> Comparison {
  source = table_of(["town", "postcode"], List.filled_by(town_count, at => [
    :category("town {at}"),
    :category("P{at}"),
  ]))

  model = lookalike.learn(source, ["town", "postcode"], TreeLimits { max_depth: 0 })
  lookalike.draw(model, 50, [], DrawOptions { ban_copies: true }).comparison
    else panic("rows were drawn")
}

test "a pair with nothing in common has a distance of 1" {
  expect mismatched_towns(9).pairs[0].distance == 1.0
}

test "every distance is from 0 to 1, whatever the shares round to" {
  comparison = mismatched_towns(each(2..60))
  expect comparison.columns.all(column => 0.0 <= column.distance <= 1.0)
  expect comparison.pairs.all(
    pair => pair.distance == 1.0 and 0.0 <= pair.distance_if_shuffled <= 1.0
  )
}
