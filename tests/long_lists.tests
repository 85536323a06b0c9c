// Searching a whole list for each row would take these tests far past their time limit.

import lookalike { Model, Rule }
import ./samples { table_of }

fn sku(number: Int) -> Text { "sku-{number.zero_pad(6)}" }

// Its source has the products 0 to 9.
fn sales_model() -> Model {
  lookalike.learn(table_of(["sku"], List.filled_by(10, number => [:category(sku(number))])), [
    "sku",
  ])
}

// Lists 100,000 products, with the source's 0 to 4 in the middle.
fn catalog() -> List<Text> {
  List.filled_by(100_000, at => sku(if 50_000 <= at < 50_005 { at - 50_000 } else { at + 10 }))
}

test "a draw that keeps to a long catalog isn't slow" {
  drawn = lookalike.draw(sales_model(), 50_000, [Rule.one_of("sku", catalog())]).drawn
  expect drawn.categories(0).all(product => product < sku(5))
}

test "no kind of rule is slowed by a long list, wherever the list is in it" {
  (listed, unlisted) = (Rule.one_of("sku", catalog()), Rule.none_of("sku", catalog()))
  (all, nothing) = (Rule.none_of("sku", []), Rule.one_of("sku", []))
  (rule, wants_listed) = each(
    (unlisted, false),
    (Rule.when(listed, nothing), false),
    (Rule.when(all, listed), true),
    (Rule.when(all, :when(unlisted, nothing)), true),
  )

  drawn = lookalike.draw(sales_model(), 50_000, [rule]).drawn
  expect drawn.categories(0).all(product => (product < sku(5)) == wants_listed)
}
