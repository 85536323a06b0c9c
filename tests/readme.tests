import lookalike { Column, Declaration, DrawOptions, Model, Step, Value }

fn fee_for(call: [Value]) -> Value {
  minutes = ((call[1].as_number() - call[0].as_number()) / 60.0).ceil()
  :number((minutes * 0.1).round_to(2))
}

fn calls_model() -> Model {
  columns = ["start", "end", "fee"].map(name => Column { name, kind: :number })
  calls = lookalike.from_csv("start,end,fee\n0,173,0.3\n5000,5030,0.1\n9000,9600,1\n", columns)
  declared = [
    Declaration.gap("end", "start"),
    Declaration.computed("fee", ["start", "end"], fee_for),
  ]
  lookalike.learn_with(calls, ["start", "end", "fee"], declared)
}

test "the declared columns in the README" {
  sample = lookalike.draw(calls_model(), 1000)
  expect lookalike.to_csv(sample.drawn).contains("\n5000,5173,0.3\n")
  expect sample.comparison is some(comparison)
    and "{comparison}".contains("\nend - start     0.008  30 to 600, mean 267.67 ")
}

test "the steps in the README" {
  steps = [Step { column: "start", size: 60.0 }, Step { column: "fee", size: 0.05 }]
  sample = lookalike.draw(calls_model(), 1000, [], DrawOptions { steps })
  expect lookalike.to_csv(sample.drawn).contains("\n4980,5153,0.3\n")
}
