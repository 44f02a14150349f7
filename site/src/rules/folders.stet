// The folders that modules' names lie in, and the row that each name gets once some are folded.

// The names of the folders that are folded. Each ends in a slash.
pub type Folds = Set<Text>

// Each leading part of a name that ends in a slash, from the outermost. A name that itself ends in
// one is in the folder of that name, so a module's row never has the same name as a folder's.
pub fn folders_of(name: Str) -> List<Text> {
  var folders = List<Text>()
  for at, byte in name.bytes {
    if byte == '/' { folders.push(name[..at + 1]) }
  }

  folders
}

// Every folder that has one of these names in it.
pub fn all_among(names: [Text]) -> Folds { Set.of(names.flat_map(name => folders_of(name))) }

// The outermost folded folder that a name is in.
pub fn folded_around(folds: Folds, name: Str) -> Text? {
  for at, byte in name.bytes {
    if byte == '/' and folds.has(name[..at + 1]) { return name[..at + 1] }
  }

  none
}

pub fn row_name(folds: Folds, name: Str) -> Text { folded_around(folds, name) else name }

pub fn row_count(folds: Folds, names: [Text]) -> Size {
  claim result == rows_needed(folds, names)
  claim result <= names.size

  Set.of(names.map(name => row_name(folds, name))).size
}

// The same for claims, whose lists have no limit.
pub spec fn rows_needed(folds: Folds, names: [Text]) -> Int {
  Set.of(names.map(name => row_name(folds, name))).size
}

// What Fold all folds. A folder that holds all the modules that are `shown` would leave one row.
pub fn worth_folding(names: [Text], shown: [Text]) -> Folds {
  var folders = all_among(names)
  folders.retain(folder => not shown.all(name => name.starts_with(folder)))
  folders
}
