import ./guard { is_so }

fn has(field: Str) -> Guard { is_so(field, :present) }

fn link(first: Str, second: Str) -> Guard { :any([has(first), has(second)]) }

fn sample() -> Assumptions {
  Assumptions([link("a", "b"), :all([link("b", "c"), has("a")]), has("a"), has("z")])
}

test "goals are clustered through the assumptions that link them" {
  expect sample().clusters([has("a"), has("y"), has("c")], 10) == [
    Cluster {
      goal: :all([has("a"), has("c")]),
      known: :all([has("a"), link("a", "b"), link("b", "c")]),
    },
    Cluster { goal: has("y"), known: :all([]) },
  ]
}

test "a limit keeps the nearest assumptions, and all the goals" {
  expect sample().clusters([has("a"), has("c")], 1) == [
    Cluster { goal: has("a"), known: has("a") },
    Cluster { goal: has("c"), known: link("b", "c") },
  ]
}

expect sample().about_each(["a", "b", "y"], 10) == has("a")
