// What the planner asks about an update. Where a function is proved to agree with a spec function
// in meaning.stet, its name is that one's behind `does_`, `list_` or `find_`. Each pair is written
// apart on purpose, so that one slip can't change both.

part of update

// Whether the field's new state is known without its old one.
internal fn Update.does_overwrite(self, field: Str) -> Bool {
  claim result == @overwrites(field)

  proof one_change_over(self, field)
  if @changes.get(field) is some(change) { return change is :set(_) | :clear }
  paths_around(field).any(outer => @changes.has(outer) and not @defaulted.has(outer))
}

// The field that's given a default, if the path is that field or is inside it.
internal fn Update.find_default_over(self, path: Str) -> Text? {
  claim every field: Text { (result == field) == @defaults_over(field, path) }

  proof one_change_over(self, path)
  if @defaulted.is_empty() { return none }
  if @defaulted.has(path) { return path }
  try paths_around(path).first_where(outer => @defaulted.has(outer))
}

// What a set puts at this path, whether it's the set's own or one inside it, or what a default does
// if its field is absent.
internal fn Update.value_given(self, path: Str) -> read Value? {
  decreases path.size
  claim @overwrites(path) or @may_fill(path) or result is none
  claim every before: Record {
    every after: Record {
      if @turns(before, after) and @overwrites(path) { held_at(after, path) == result }
    }
  }

  claim every before: Record {
    every after: Record {
      every field: Text {
        if @turns(before, after) and @defaults_over(field, path) {
          held_at(after, path)
            == if held_at(before, field) is none { result } else { held_at(before, path) }
        }
      }
    }
  }

  if @changes.get(path) is some(change) {
    return if change is :set(value) | :default(value) { value } else { none }
  }

  // allow(deep-input): it's as deep as a constraint's path, which no client chooses.
  :object(object) = try @value_given(try parent_of(path)) else return none
  object.get(last_step(path))
}

// Whether the path is sure to hold an object afterward, because of a change inside it.
internal fn Update.does_create(self, path: Str) -> Bool {
  claim result == @creates(path)

  @creators.has(path)
}

internal fn Update.list_created(self) -> List<Text> {
  claim every path: Text { result.has(path) == @creates(path) }

  @creators.keys()
}

proof fn one_change_over(update: Update, path: Str) {
  claim every one, _ in update.changes {
    every other, _ in update.changes {
      if is_within(path, one) and is_within(path, other) { one == other }
    }
  }

  prove every one, _ in update.changes {
    every other, _ in update.changes {
      if is_within(path, one) and is_within(path, other) { one == other }
    }
  } by {
    outer_paths_nest(path, one, other)
  }
}
