import ./guard { is_so }

fn has(field: Str) -> Guard { is_so(field, :present) }

fn link(first: Str, second: Str) -> Guard { :any([has(first), has(second)]) }

fn sample() -> Assumptions {
  Assumptions([link("a", "b"), :all([link("b", "c"), has("a")]), has("a"), has("z")])
}

// Each cluster's goal, and what's known in it.
fn clustered(goals: [Guard], limits: Limits) -> List<(Guard, Guard)> {
  clusters_by_clauses(goals, sample(), limits)
    .map(cluster => (cluster.goal, cluster.known_from(sample())))
}

test "goals are clustered through the assumptions that link them" {
  expect clustered([has("a"), has("y"), has("c")], Limits {}) == [
    (:all([has("a"), has("c")]), :all([has("a"), link("a", "b"), link("b", "c")])),
    (has("y"), :all([])),
  ]
}

test "a limit keeps the nearest assumptions, and all the goals" {
  expect clustered([has("a"), has("c")], Limits { clauses: 1 })
    == [(has("a"), has("a")), (has("c"), link("b", "c"))]
}

test "only the first clusters look past a field that many share" {
  goals = ["a", "b", "c", "d", "e", "f"].map(field => has(field))
  spokes = ["a", "b", "c", "d", "e", "f"].map(field => link(field, "hub"))
  assumptions = Assumptions(spokes + [has("hub")])
  clusters = clusters_by_clauses(goals, assumptions, Limits { clauses: 3, visits: 2 })
  expect clusters.map(cluster => cluster.known_from(assumptions)) == [
    :all([spokes[0], has("hub"), spokes[1]]),
    :all([spokes[2], has("hub"), spokes[0]]),
    :all([spokes[3], has("hub")]),
    :all([spokes[4], has("hub")]),
    :all([spokes[5], has("hub")]),
  ]
}
