// Keeps a rule's lists of categories as sets, so that a long one doesn't slow every row of a draw.

part of rules

// This has the shape of its rule. Where it's `:empty`, the rule's own lists are searched.
pub type Lookup = empty | set(Set<Text>) | when(condition: Lookup, consequence: Lookup)

// Whether each set has just the categories of the list that's in the same place in the rule.
pub spec fn Lookup.is_for(self, rule: Rule) -> Bool {
  match (self, rule) {
    (:empty, _) => true
    (:set(set), :one_of(_, list) | :none_of(_, list)) => every category: Text {
      set.has(category) == list.has(category)
    }
    (:when(first, second), :when(condition, consequence)) =>
      first.is_for(condition) and second.is_for(consequence)
    else => false
  }
}

internal fn Lookup.new(rule: Rule) -> Lookup {
  claim result.is_for(rule)
  claim never panics except ["deep recursion"]

  match rule {
    :one_of(_, categories) | :none_of(_, categories) => :set(Set.of(categories))
    :when(condition, consequence) => :when(Lookup.new(condition), Lookup.new(consequence))
    :compare(_, _, _) | :limit(_, _, _) | :custom(_, _) => :empty
  }
}

fn Lookup.finds(self, categories: [Text], category: Str) -> Bool {
  if self is :set(set) { set.has(category) } else { categories.has(category) }
}

// These two return an empty lookup's parts too, which are empty.
fn Lookup.for_condition(self) -> read Lookup {
  if self is :when(condition, _) { condition } else { self }
}

fn Lookup.for_consequence(self) -> read Lookup {
  if self is :when(_, consequence) { consequence } else { self }
}
