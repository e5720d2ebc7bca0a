expect paths_around("a.b.c") == ["a.b", "a"] and paths_around("abc") == []
expect paths_around(".é..") == [".é.", ".é", ""]
expect last_step("a.b.c") == "c" and last_step("a") == "a" and last_step("a.") == ""
