// Chooses the clauses of a goal for which it's worth following nesting. Most changes inside an
// object have no bearing on each other, and a search over all of them would spare nothing, slowly.
// A wrong choice here can cost a read or some time, but can't make a verdict wrong.

import ./assumptions { Assumptions }
import ./clusters { Cluster, clusters_by_clauses, clusters_by_nesting }
import ./effort { Limits }
import ./guard { Guard, all_hold, all_of, any_mentions, is_so }
import ./nesting { with_nesting }
import ./path { Outline, is_inside_any, parent_of, paths_around }
import ./solver { Solver }
import ./value { Record }

// The clauses that nesting could simplify, and the rest of the goal.
pub fn worth_following(
  goal: Guard,
  assumptions: Assumptions,
  limits: Limits,
) -> (List<Guard>, Guard) {
  claim every record: Record {
    goal.holds_in(record) == (all_hold(result.0, record) and result.1.holds_in(record))
  }

  claim every name: Text {
    if any_mentions(result.0, name) or result.1.mentions(name) { goal.mentions(name) }
  }

  clusters = clusters_by_clauses(goal.clauses(), assumptions, limits)
  positions = tied_among(clusters, goal.paths(), assumptions, limits)
  var tied = List<Guard>(), rest = List<Guard>()
  for at, cluster in clusters {
    invariant every record: Record {
      (all_hold(tied, record) and all_hold(rest, record))
        == every each in clusters[..at] { each.goal.holds_in(record) }
    }

    invariant every name: Text {
      if any_mentions(tied, name) or any_mentions(rest, name) { goal.mentions(name) }
    }

    if positions.has(at) { tied.append(cluster.goal.clauses()) } else { rest.push(cluster.goal) }
  }

  (tied, all_of(rest))
}

// The paths that a cluster's goal and assumptions name, and whether those can all be absent.
data Summary { paths: List<Text>, may_be_absent: Bool }

// The positions of the clusters that bear on an object, or that an object bears on.
fn tied_among(
  clusters: [Cluster],
  goal_paths: [Text],
  assumptions: Assumptions,
  limits: Limits,
) -> Set<Size> {
  summaries = clusters.map(cluster => {
    both = all_of([cluster.goal, cluster.known_from(assumptions)])
    Summary { paths: both.paths(), may_be_absent: both.passes(Record()) }
  })

  (asked, outline) = (Set.of(goal_paths), Outline(goal_paths))
  var (tied, shown) = witnesses_among(summaries, asked, assumptions)
  var objects = Set<Text>()
  for at, summary in summaries {
    is_tied = summary.paths.any(path => {
      shown.has(path)
        or assumptions.can_tell_by_nesting(path)
        or (assumptions.has_clause_on(path) and not outline.children_of(path).is_empty())
    })

    if is_tied { tied.add(at) }
    if tied.has(at) { continue }
    for outer in summary.paths.flat_map(path => paths_around(path)) {
      if assumptions.has_clause_on(outer)
          or (asked.has(outer) and assumptions.can_tell_by_nesting(outer)) {
        objects.add(outer)
      }
    }
  }

  // The others are as simple as they can be, unless there can't be an object around them.
  if objects.is_empty() { return tied }
  goals = tied.keys().flat_map(at => clusters[at].goal.clauses())
  doubtful = doubtful_among(objects, goals, assumptions, limits)
  for at, summary in summaries {
    if summary.paths.any(path => is_inside_any(path, doubtful)) { tied.add(at) }
  }

  tied
}

// A cluster whose fields can't all be absent may show that the paths around them are objects.
// Returns the positions of those where that could spare a read, and those paths.
fn witnesses_among(
  summaries: [Summary],
  asked: Set<Text>,
  assumptions: Assumptions,
) -> (Set<Size>, Set<Text>) {
  var witnesses = Set<Size>(), shown = Set<Text>(), settled = Set<Text?>()
  for at, summary in summaries {
    if summary.may_be_absent { continue }

    // If the fields are all in one object, that's sure to be there, so one such cluster is enough.
    parents = Set.of(summary.paths.map(path => parent_of(path).map(parent => copy parent)))
    if parents.keys() is [parent] and not settled.add(parent) { continue }
    for outer in summary.paths.flat_map(path => paths_around(path)) {
      if asked.has(outer) or assumptions.has_link_from(outer) {
        witnesses.add(at)
        shown.add(outer)
      }
    }
  }

  (witnesses, shown)
}

// The paths that can't all be objects on a valid record that passes the goals.
fn doubtful_among(
  objects: Set<Text>,
  goals: [Guard],
  assumptions: Assumptions,
  limits: Limits,
) -> Set<Text> {
  var doubtful = Set<Text>()
  supposed = objects.map(path => is_so(path, :kind(:object))) + goals
  for cluster in clusters_by_nesting(supposed, assumptions, limits) {
    paths = cluster.goal.paths().filter(path => objects.has(path))
    if paths.is_empty() { continue }
    var solver = Solver(limits.steps)
    valid =
      solver.case_of(with_nesting(cluster.known_from(assumptions), cluster.goal, limits.steps))
    if solver.rules_out(valid, cluster.goal) { doubtful.extend(paths) }
  }

  doubtful
}
