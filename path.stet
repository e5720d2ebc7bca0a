// A field's name is a path, in which every dot steps into an object.

// The path of the object that a field is in, or none if it's in the record itself.
pub fn parent_of(path: Str) -> Str? {
  (before, after) = path.cut_last('.')
  if after is none { none } else { before }
}

// A field's own name among the members of its parent.
pub fn last_step(path: Str) -> Str { path.cut_last('.').1 else path }

pub spec fn is_inside(inner: Str, outer: Str) -> Bool {
  decreases inner.size
  claim if result { outer.size < inner.size }

  parent_of(inner) is some(parent) and (parent == outer or is_inside(parent, outer))
}

// The paths of the objects on the way to a field, starting with the nearest.
pub fn paths_around(path: Str) -> List<Text> {
  claim every outer: Text { result.has(outer) == is_inside(path, outer) }

  var around = List<Text>(), inner = path
  while parent_of(inner) is some(parent) {
    invariant every outer: Text {
      is_inside(path, outer) == (around.has(outer) or is_inside(inner, outer))
    }

    around.push(parent)
    inner = parent
  }

  around
}

pub proof fn one_path_to_a_member(one: Str, other: Str) {
  claim if parent_of(one) == parent_of(other) and last_step(one) == last_step(other) {
    one == other
  }
}

pub proof fn inside_is_transitive(inner: Str, middle: Str, outer: Str) {
  about is_inside(inner, middle), is_inside(middle, outer)

  decreases inner.size

  claim if is_inside(inner, middle) and is_inside(middle, outer) { is_inside(inner, outer) }

  if parent_of(inner) is some(parent) { inside_is_transitive(parent, middle, outer) }
}
