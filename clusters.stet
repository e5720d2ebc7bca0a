// Splits some goals into clusters that can be worked on separately.

import ./assumptions { Assumptions }
import ./effort { Limits }
import ./guard { Guard, all_hold, any_mentions }
import ./index { PathIndex, Users, all_at }
import ./path { paths_around }
import ./value { Record }

// Some clauses that have to pass, and the positions of the assumptions about their fields and their
// neighbors. Thousands of clusters can share a large assumption, so they don't hold copies.
pub data Cluster { goal: Guard, assumed: List<Size> }

pub fn Cluster.known_from(self, assumptions: Assumptions) -> Guard {
  claim every record: Record {
    if assumptions.hold_in(record) { result.holds_in(record) }
  }

  claim every name: Text {
    if result.mentions(name) { assumptions.mentions(name) }
  }

  all_at(assumptions.clauses, @assumed)
}

// Two goals are in one cluster if they share a field, or if its assumptions, which are the nearest
// ones, link their fields.
pub fn clusters_by_clauses(
  goals: [Guard],
  assumptions: Assumptions,
  limits: Limits,
) -> List<Cluster> {
  claim are_clusters_of(result, goals)

  goal_users = Users(goals)
  gathered(goals, assumptions, limits, (edit walk, field, visits) => {
    walk.follow_clauses(field, goal_users, visits)
  })
}

// The same, but a field also leads to the paths around it and inside it.
pub fn clusters_by_nesting(
  goals: [Guard],
  assumptions: Assumptions,
  limits: Limits,
) -> List<Cluster> {
  claim are_clusters_of(result, goals)

  goal_index = PathIndex(goals)
  gathered(goals, assumptions, limits, (edit walk, field, visits) => {
    walk.follow_clauses(field, goal_index.users, visits)
    walk.follow_nesting(field, goal_index, visits)
  })
}

// How many earlier clusters have reached each field.
type Visits = Map<Text, Int>

// Walks out from each goal that isn't in a cluster yet. `visit` says where a field leads.
fn gathered(
  goals: [Guard],
  assumptions: Assumptions,
  limits: Limits,
  visit: fn(edit Walk, Str, Visits),
) -> List<Cluster> {
  claim are_clusters_of(result, goals)

  var clusters = List<Cluster>(), placed = Set<Size>(), visits = Visits()
  for seed in 0..goals.size {
    invariant every at in 0..seed { placed.has(at) }
    invariant every at in placed { at < goals.size }

    invariant every record: Record {
      (every at in placed { goals[at].holds_in(record) })
        == every cluster in clusters { cluster.goal.holds_in(record) }
    }

    if placed.has(seed) { continue }
    var walk = Walk { goals, assumptions, limits, placed, seed }
    walk.frontier.add_paths_of(goals[seed])
    while walk.frontier.waiting.pop_front() is some(field) {
      visit(edit walk, field, visits)
      visits.increment(field)
    }

    var members: List<Size> = [seed]
    members.append(walk.joined.keys())
    clusters.push(Cluster { goal: all_at(goals, members), assumed: walk.assumed.keys() })
    placed.extend(members)
  }

  clusters
}

// One cluster, as it spreads out from its seed a field at a time.
type Walk {
  goals: [Guard],
  assumptions: read Assumptions,
  limits: Limits,

  // The positions of the goals that earlier clusters took, of this one's first goal, and of the
  // others that it has met.
  placed: read Set<Size>,
  seed: Size,
  joined: Set<Size> = Set(),

  // The positions of the assumptions that it has passed through.
  assumed: Set<Size> = Set(),
  frontier: Frontier = Frontier {},
}

// Takes in the goals and the assumptions that look at the field.
fn Walk.follow_clauses(edit self, field: Str, goal_users: Users, visits: Visits) {
  // The first cluster to reach a field takes all of its goals.
  if not visits.has(field) { @join(goal_users.of(field)) }
  if @is_worn(field, visits) {
    @assume(@assumptions.only_about(field))
  } else {
    @assume(@assumptions.index.users.of(field))
  }
}

// Goes on to the paths around the field that are named, and takes in what looks inside it.
fn Walk.follow_nesting(edit self, field: Str, goal_index: PathIndex, visits: Visits) {
  for outer in paths_around(field) {
    is_named = @assumptions.has_clause_on(outer) or goal_index.users.has(outer)
    if is_named and not @is_worn(outer, visits) { @frontier.add(outer) }
  }

  if @is_worn(field, visits) { return }
  @join(goal_index.inner_users.of(field).first_items(@limits.clauses))
  @assume(@assumptions.index.inner_users.of(field))
}

// Whether so many clusters have reached the field that this one may not look past it.
fn Walk.is_worn(self, field: Str, visits: Visits) -> Bool {
  (visits.get(field) else 0) >= @limits.visits
}

fn Walk.join(edit self, positions: [Size]) {
  for at in positions {
    if at != @seed and not @placed.has(at) and @joined.add(at) {
      @frontier.add_paths_of(@goals[at])
    }
  }
}

fn Walk.assume(edit self, positions: [Size]) {
  for at in positions {
    if @assumed.size >= @limits.clauses { break }
    if @assumed.add(at) { @frontier.add_paths_of(@assumptions.clauses[at]) }
  }
}

// The fields that a walk has still to visit, nearest first. Each is visited once.
type Frontier { waiting: Deque<Text> = Deque(), seen: Set<Text> = Set() }

fn Frontier.add(edit self, field: Str) {
  if @seen.add(field) { @waiting.push_back(field) }
}

fn Frontier.add_paths_of(edit self, guard: Guard) {
  for field in guard.paths() { @add(field) }
}

// Whether the clusters' goals ask just what these do, and look at no other field.
pub spec fn are_clusters_of(clusters: [Cluster], goals: [Guard]) -> Bool {
  (every record: Record {
    all_hold(goals, record) == every cluster in clusters { cluster.goal.holds_in(record) }
  })
    and every name: Text {
      every cluster in clusters {
        if cluster.goal.mentions(name) { any_mentions(goals, name) }
      }
    }
}
