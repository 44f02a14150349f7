test folders_of {
  "db/sql/read" => ["db/", "db/sql/"]
  "main"        => []
  "/usr//é/x"   => ["/", "/usr/", "/usr//", "/usr//é/"]
  "ui/"         => ["ui/"]
}

test "a module's row is the outermost folded folder that it's in" {
  folds: Folds = Set.of(["db/", "db/sql/", "ui/forms/"])
  names: List<Text> = ["db/sql/read", "db/pool", "db", "dbx/a", "ui/forms/date", "ui/page", "db/"]
  expect names.map(name => row_name(folds, name))
    == ["db/", "db/", "db", "dbx/a", "ui/forms/", "ui/page", "db/"]
  expect row_count(folds, names) == 5 and row_count(Set(), names) == 7
}

test "Fold all takes every depth, but no folder that holds every module" {
  names: List<Text> = ["src/app/a/x", "src/app/a/y/z", "src/app/b"]
  expect worth_folding(names, names).keys() == ["src/app/a/", "src/app/a/y/"]
  expect worth_folding([], []).is_empty()
}

test "a module named like a folder, without the slash, is outside it" {
  names: List<Text> = ["src", "src/a"]
  expect worth_folding(names, names).keys() == ["src/"]
}

test "a folder that holds all that a merge has left stays open" {
  expect worth_folding(["bin/run", "src/a/x", "src/b"], ["src/a/x", "src/b"]).keys()
    == ["bin/", "src/a/"]
}
