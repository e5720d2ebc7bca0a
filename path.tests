expect paths_around("a.b.c") == ["a.b", "a"] and paths_around("abc") == []
expect paths_around(".é..") == [".é.", ".é", ""]
expect last_step("a.b.c") == "c" and last_step("a") == "a" and last_step("a.") == ""

test "an outline has each step on the way to its fields once" {
  outline = Outline(["a.b.c", "z", "a.b.d", "a.e"])
  expect outline.children_of("a") == ["a.b", "a.e"]
  expect outline.children_of("a.b") == ["a.b.c", "a.b.d"]
  expect outline.parents().sorted() == ["a", "a.b"]
}
