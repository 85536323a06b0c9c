test "numbers are compared by the widest gap between their running shares" {
  compared = compare_numbers("age", [4.0, 1.0, 10.0, 3.0], [4.0, 10.0])
  expect compared.distance == 0.5
  expect compared.details == :numbers(
    Summary {
      lowest: 1.0,
      lower_quartile: 2.5,
      median: 3.5,
      upper_quartile: 5.5,
      highest: 10.0,
      mean: 4.5,
    },
    Summary {
      lowest: 4.0,
      lower_quartile: 5.5,
      median: 7.0,
      upper_quartile: 8.5,
      highest: 10.0,
      mean: 7.0,
    },
  )
}

expect compare_numbers("age", [1.0, 2.0], [2.0, 1.0, 1.0, 2.0]).distance == 0.0
expect compare_numbers("age", [1.0, 2.0, 2.0, 2.0], [1.0]).distance == 0.75

test "drawn numbers that the source lacks count, wherever they lie" {
  expect compare_numbers("age", [5.0], [each(4.0, 6.0)]).distance == 1.0
  expect compare_numbers("age", [1.0, 2.0], [0.0, 0.5]).distance == 1.0
  expect compare_numbers("age", [0.0, 9.0, 9.0, 9.0], [5.0]).distance == 0.75
}

test "the largest numbers don't overflow a summary" {
  huge = F64.max_value()
  balanced = summarize([-huge, huge])
  expect balanced.median == 0.0 and balanced.mean == 0.0
}

test "the mean of one number repeated is that number" {
  number = each(0.1, 7.0, F64.max_value(), 5e-324)
  expect summarize(List.filled(each(1..50), number)).mean == number
}

test "categories are compared by their shares, with the commonest first" {
  compared = compare_categories("town", ["Hull", "York", "York", "Bath"], ["Hull", "York"])
  expect compared.distance == 0.25
  expect compared.details == :categories([
    Share { category: "York", source: 0.5, drawn: 0.5 },
    Share { category: "Hull", source: 0.25, drawn: 0.5 },
    Share { category: "Bath", source: 0.25, drawn: 0.0 },
  ])
}

type Digit = Int where 0 <= it <= 9

fn share_of(digits: [Digit], matches: fn(Digit) -> Bool) -> F64 {
  F64(digits.count(digit => matches(digit))) / F64(digits.size)
}

test "the distance of categories agrees with its definition" (
  first: Digit,
  others: List<Digit>,
  picks: List<Digit>,
) {
  source = others + [first]
  drawn = picks.map(pick => source[pick % source.size]) + [first]
  var variation = 0.0
  for at in 0..10 {
    gap = share_of(source, digit => digit == at) - share_of(drawn, digit => digit == at)
    variation += gap.abs() / 2.0
  }

  names = List.filled_by(10, digit => "{digit}")
  categories = compare_categories(
    "c",
    source.map(digit => names[digit][..]),
    drawn.map(digit => names[digit][..]),
  )
  expect (categories.distance - variation).abs() < 1e-12
}

test "the distance of numbers agrees with its definition, whatever was drawn" (
  source: List<Digit>,
  drawn: List<Digit>,
) {
  if source.is_empty() or drawn.is_empty() { return }

  var widest_gap = 0.0
  for at in 0..10 {
    gap = share_of(source, digit => digit <= at) - share_of(drawn, digit => digit <= at)
    widest_gap = max(widest_gap, gap.abs())
  }

  numbers = compare_numbers("n", source.map(digit => F64(digit)), drawn.map(digit => F64(digit)))
  expect numbers.distance == widest_gap
}
