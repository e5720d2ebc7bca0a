import ./guard { is_so }

test "what's said of each field by itself leaves out the clauses that link it" {
  (a, b, c, z) =
    (is_so("a", :present), is_so("b", :present), is_so("c", :present), is_so("z", :present))
  assumptions = Assumptions([:any([a, b]), :all([:any([b, c]), a]), a, z])
  expect assumptions.about_each(["a", "b", "y"], 10) == a
}
