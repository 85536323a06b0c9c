fn refusal(asked: [(Str, F64)]) -> Text {
  columns = [
    Column { name: "price", kind: :number },
    Column { name: "room", kind: :category },
    Column { name: "nights", kind: :number },
  ]

  steps = asked.map(((column, size)) => Step { column, size })
  validate(steps, Table.new(columns, [])) catch StepError(e) { return "{e}" }
  "accepted"
}

expect refusal([]) == "accepted" and refusal([("nights", 1e308), ("price", 5e-324)]) == "accepted"
expect refusal([("price", 1.0), ("Price", 1.0)]) == "Price has a step, but isn't a column"
expect refusal([("room", 1.0)]) == "room has a step, but is a column of categories"
expect refusal([("price", 1.0), ("nights", 1.0), ("price", 1.0)]) == "price has two steps"
expect refusal([("nights", -0.0)]) == "the step for nights isn't a finite number above zero"
