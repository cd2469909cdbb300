// Puts the findings into sentences.

pub fn listed(names: [Text]) -> Text {
  if names.size < 2 { return names.join("") }
  "{names[..names.size - 1].join(", ")} and {names[names.size - 1]}"
}

pub fn describe_chain(names: [Text]) -> Text {
  match names {
    [only] => "{only} needs no introduction to {only}."
    [a, b] => "{a} and {b} already know each other."
    [_, friend, _] => "2 steps: {friend} knows them both."
    else => "{names.size - 1} steps, through {names.size - 2} go-betweens. No chain is shorter."
  }
}
