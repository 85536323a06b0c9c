// Learns a month of made-up hotel bookings, and draws a thousand more.

import lookalike { Column, DrawOptions, Rule }

const bookings: Str = embed "bookings.csv"

fn main() {
  columns = [
    Column { name: "room", kind: :category },
    Column { name: "guests", kind: :number },
    Column { name: "check_in", kind: :number },
    Column { name: "check_out", kind: :number },
    Column { name: "nightly_rate", kind: :number },
  ]

  source = lookalike.from_csv(bookings, columns)
  model = lookalike.learn(source, ["room", "guests", "check_in", "check_out", "nightly_rate"])
  rules = [
    Rule.compare("check_out", :above, "check_in"),
    Rule.when(:one_of("room", ["single"]), :limit("guests", :at_most, 1.0)),
  ]

  sample = lookalike.draw(model, 1000, rules, DrawOptions { seed: 1, ban_copies: true })
  for line in lookalike.to_csv(sample.drawn).lines().first_items(6) { Console.print(line) }
  if sample.comparison is some(comparison) { Console.print("\n{comparison}") }
}
