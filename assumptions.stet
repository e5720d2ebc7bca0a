// What may be assumed of a valid record, and which of that bears on a guard.

import ./guard { Guard, all_of }

pub type Assumptions {
  clauses: List<Guard>,
  distinct: Set<Guard>,

  // For each field, the positions of the clauses that look at it. Those that look at the fewest
  // other fields come first.
  users: Map<Text, List<Size>>,
  field_counts: List<Size>,
}

// Some clauses that have to pass, and what's assumed about their fields and their neighbors.
pub data Cluster { goal: Guard, known: Guard }

pub fn Assumptions.new(guards: [Guard]) -> Assumptions {
  var distinct = Set<Guard>()
  for guard in guards { distinct.extend(guard.clauses()) }
  clauses = distinct.keys()
  field_counts: List<Size> = clauses.map(clause => clause.fields().size)
  var users = users_of(clauses)
  for _, edit positions in users { positions.sort_by_int(at => field_counts[at]) }
  Assumptions { clauses, distinct, users, field_counts }
}

pub fn Assumptions.include(self, guard: Guard) -> Bool {
  guard.clauses().all(clause => @distinct.has(clause))
}

// For each field, the positions of the guards that look at it.
pub fn users_of(guards: [Guard]) -> Map<Text, List<Size>> {
  var users = Map<Text, List<Size>>()
  for at, guard in guards {
    for field in guard.fields() { users.get_or_insert(field, []).push(at) }
  }

  users
}

// What's assumed of each of the fields by itself, up to a number of clauses for each.
pub fn Assumptions.about_each(self, fields: [Text], max_clauses: Size) -> Guard {
  var chosen = List<Size>()
  for field in fields {
    positions = @users.get(field) else continue
    chosen.extend(positions.first_items(max_clauses).filter(at => @field_counts[at] == 1))
  }

  @all_at(chosen)
}

// Splits some goals into clusters that can be worked on separately. Two goals are in one cluster if
// they share a field, or if its assumptions, which are the nearest ones, link their fields.
pub fn Assumptions.clusters(self, goals: [Guard], max_clauses: Size) -> List<Cluster> {
  goal_users = users_of(goals)
  var clusters = List<Cluster>(), is_placed = List.filled(goals.size, false)
  for seed, goal in goals {
    if is_placed[seed] { continue }
    is_placed[seed] = true
    var members: List<Guard> = [goal], chosen = Set<Size>()
    var waiting = Deque<Text>(), seen = Set<Text>()
    enqueue(goal, edit waiting, edit seen)
    while waiting.pop_front() is some(field) {
      for at in positions_under(goal_users, field) {
        if is_placed[at] { continue }
        is_placed[at] = true
        members.push(goals[at])
        enqueue(goals[at], edit waiting, edit seen)
      }

      for at in positions_under(@users, field) {
        if chosen.size >= max_clauses { break }
        if chosen.add(at) { enqueue(@clauses[at], edit waiting, edit seen) }
      }
    }

    clusters.push(Cluster { goal: all_of(members), known: @all_at(chosen.keys()) })
  }

  clusters
}

fn Assumptions.all_at(self, positions: [Size]) -> Guard {
  all_of(positions.map(at => @clauses[at]))
}

pub fn positions_under(users: Map<Text, List<Size>>, field: Str) -> [Size] {
  if users.get(field) is some(positions) { positions } else { [] }
}

fn enqueue(guard: Guard, edit waiting: Deque<Text>, edit seen: Set<Text>) {
  for field in guard.fields() {
    if seen.add(field) { waiting.push_back(field) }
  }
}
