// Looks at the folder that's about to be replaced. This is a part of drawing_set, since
// package.stet lets no other module but main use files.
part of drawing_set

// A copy that's kept as roof-2026.svg has a sheet's name and the mark, but another sheet's title.
fn is_document(name: Str, contents: [u8]) -> Bool {
  if not contents.contains(summary.review_mark) { return false }
  number = roof_number(name) else return is_document_name(name)
  contents.contains("<title>Roof {number}: ")
}

// Returns a name in the folder that isn't part of an earlier set.
fn foreign_entry(folder: Path) -> Text? {
  entries = io.list(folder) catch io.Error { reason: :missing, .. } { return none }
  for entry in entries {
    // A file manager leaves these behind when someone only looks at the drawings.
    if entry.stat.kind is :file and entry.name is ".DS_Store" | "Thumbs.db" { continue }
    if entry.stat.kind is not :file or not is_document_name(entry.name) { return entry.name }

    // Another run may have just replaced the set with one that has fewer sheets.
    contents = io.read("{folder}/{entry.name}") catch io.Error { reason: :missing, .. } { continue }
    if not is_document(entry.name, contents) { return entry.name }
  }

  none
}

fn has_access_list(path: Path) -> Bool {
  file = io.open(path)
  names = file_details.attributes(file) catch io.Error { reason: :unsupported, .. } { return false }
  names.any(name => name == "system.posix_acl_access".bytes)
}

// Returns none if there's nothing at the path.
fn access_to(path: Path) -> Access? {
  found = try file_details.metadata(path, follow: false)
  Access { mode: found.mode, group: found.group, has_access_list: has_access_list(path) }
}

// Who can read each file of the earlier set.
fn earlier_readers(folder: Path) -> Map<Text, Readers> {
  var found = Map<Text, Readers>()
  folder_access = access_to(folder) else return found
  for name in io.list_names(folder).filter(name => is_document_name(name)) {
    file_access = access_to("{folder}/{name}") else continue
    found[name] = Readers.of(file_access, folder_access, Process.group())
  }

  found
}
