// A field's name is a path, in which every dot steps into an object.

// The path of the object that a field is in, or none if it's in the record itself.
pub fn parent_of(path: Str) -> Str? {
  (before, after) = path.cut_last('.')
  if after is none { none } else { before }
}

// A field's own name among the members of its parent.
pub fn last_step(path: Str) -> Str { path.cut_last('.').1 else path }

pub spec fn is_within(inner: Str, outer: Str) -> Bool { inner == outer or is_inside(inner, outer) }

pub spec fn is_inside(inner: Str, outer: Str) -> Bool {
  decreases inner.size
  claim if result { outer.size < inner.size }

  parent_of(inner) is some(parent) and (parent == outer or is_inside(parent, outer))
}

pub spec fn steps_in(path: Str) -> Int {
  decreases path.size
  claim result >= 1

  if parent_of(path) is some(parent) { steps_in(parent) + 1 } else { 1 }
}

// The paths of the objects on the way to a field, starting with the nearest.
pub fn paths_around(path: Str) -> List<Str> {
  claim every outer: Text { result.has(outer) == is_inside(path, outer) }
  claim result.size == steps_in(path) - 1

  var around = List<Str>(), inner = path
  while parent_of(inner) is some(parent) {
    invariant every outer: Text {
      is_inside(path, outer) == (around.has(outer) or is_inside(inner, outer))
    }

    invariant around.size + steps_in(inner) == steps_in(path)

    around.push(parent)
    inner = parent
  }

  around
}

pub fn is_inside_any(path: Str, outer_paths: Set<Text>) -> Bool {
  claim result == any outer in outer_paths { is_inside(path, outer) }

  var inner = path
  while parent_of(inner) is some(parent) {
    invariant every outer in outer_paths { is_inside(path, outer) == is_inside(inner, outer) }

    if outer_paths.has(parent) { return true }
    inner = parent
  }

  false
}

// The paths on the way to some fields, as a tree. If none of them has a dot, it's empty.
pub type Outline { children: Map<Text, List<Text>> }
  claim every parent, paths in @children {
    every path in paths { parent_of(path) == parent }
  }

pub fn Outline.new(fields: [Text]) -> Outline {
  claim every parent: Text {
    every child: Text {
      result.children_of(parent).has(child)
        == (parent_of(child) == parent and any field in fields { is_within(field, child) })
    }
  }

  claim every parent: Text { result.children_of(parent).all_distinct(child => child) }

  var paths = Set<Text>()
  for done, field in fields {
    invariant every path: Text {
      if parent_of(path) is not none {
        paths.has(path) == any each in fields[..done] { is_within(each, path) }
      }
    }

    if parent_of(field) is none { continue }
    paths.add(field)
    for outer in paths_around(field) {
      if not paths.has(outer) { paths.add(outer) }
    }
  }

  var outline = Outline { children: Map() }
  for path in paths {
    invariant every parent: Text {
      every child: Text {
        outline.children_of(parent).has(child)
          == (parent_of(child) == parent and paths.has(child) and not _rest.has(child))
      }
    }

    if parent_of(path) is some(parent) { outline.children.get_or_insert(parent, []).push(path) }
  }

  outline
}

pub fn Outline.is_empty(self) -> Bool { @children.is_empty() }

pub fn Outline.children_of(self, path: Str) -> [Text] {
  if @children.get(path) is some(children) { children } else { [] }
}

pub fn Outline.parents(self) -> List<Text> {
  claim every path: Text { result.has(path) == not @children_of(path).is_empty() }

  @children.keys().filter(path => not @children_of(path).is_empty())
}

// The path that's one step from `outer` on the way to `inner`.
pub spec fn step_toward(outer: Str, inner: Str) -> Str {
  decreases inner.size
  claim if is_inside(inner, outer) { parent_of(result) == outer and is_within(inner, result) }

  if parent_of(inner) is some(parent) and parent != outer {
    step_toward(outer, parent)
  } else {
    inner
  }
}

pub spec fn first_step(path: Str) -> Str {
  decreases path.size
  claim parent_of(result) is none and is_within(path, result)

  if parent_of(path) is some(parent) { first_step(parent) } else { path }
}

pub proof fn one_path_to_a_member(one: Str, other: Str) {
  claim if parent_of(one) == parent_of(other) and last_step(one) == last_step(other) {
    one == other
  }
}

pub proof fn inside_is_transitive(inner: Str, middle: Str, outer: Str) {
  about is_inside(inner, middle), is_inside(middle, outer)

  decreases inner.size

  claim if is_inside(inner, middle) and is_inside(middle, outer) { is_inside(inner, outer) }

  if parent_of(inner) is some(parent) { inside_is_transitive(parent, middle, outer) }
}

pub proof fn inside_has_more_steps(inner: Str, outer: Str) {
  decreases inner.size

  claim if is_inside(inner, outer) { steps_in(inner) > steps_in(outer) }

  if parent_of(inner) is some(parent) { inside_has_more_steps(parent, outer) }
}

pub proof fn outer_paths_nest(inner: Str, one: Str, other: Str) {
  decreases inner.size

  claim if is_within(inner, one) and is_within(inner, other) {
    is_within(one, other) or is_within(other, one)
  }

  if parent_of(inner) is some(parent) { outer_paths_nest(parent, one, other) }
}
