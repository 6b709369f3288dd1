// Saves a drawing set to its folder, in place of any earlier one.
import file_details
import file_trees
import io
import system
import unix { Process }
import ./file_names { is_document_name, roof_number }
import ./privacy { Readers }
import ./read_back
import ./rendering { Document }
import ./summary

// A copy that's kept as roof-2026.svg has a sheet's name and the mark, but another sheet's title.
fn is_document(name: Str, contents: [u8]) -> Bool {
  if not contents.contains(summary.review_mark) { return false }
  number = roof_number(name) else return is_document_name(name)
  contents.contains("<title>Roof {number}: ")
}

// Returns a name in the folder that isn't part of an earlier set.
fn foreign_entry(folder: Path) -> Text? {
  entries = io.list(folder) catch io.Error { reason: :missing, .. } { return none }
  for entry in entries {
    // A file manager leaves these behind when someone only looks at the drawings.
    if entry.stat.kind is :file and entry.name is ".DS_Store" | "Thumbs.db" { continue }
    if entry.stat.kind is not :file or not is_document_name(entry.name) { return entry.name }

    // Another run may have just replaced the set with one that has fewer sheets.
    contents = io.read("{folder}/{entry.name}") catch io.Error { reason: :missing, .. } { continue }
    if not is_document(entry.name, contents) { return entry.name }
  }

  none
}

// With one, a mode's group bits are for whoever is on the list. A new set doesn't keep it.
fn has_access_list(path: Path) -> Bool {
  file = io.open(path)
  names = file_details.attributes(file) catch io.Error { reason: :unsupported, .. } { return false }
  names.any(name => name == "system.posix_acl_access".bytes)
}

// Who can read each file of the earlier set.
fn earlier_readers(folder: Path) -> Map<Text, Readers> {
  var found = Map<Text, Readers>()
  top = file_details.metadata(folder, follow: false) else return found

  // The new folder keeps this one's mode. If a list kept people out, the files have to do that now.
  is_shut = has_access_list(folder) and (top.mode & 0o055) != 0o055
  for name in io.list_names(folder).filter(name => is_document_name(name)) {
    path: Path = "{folder}/{name}"
    file = file_details.metadata(path, follow: false) else continue

    // A new file gets this program's group, or one that's inherited, as the folder's own was.
    is_same_group = file.group == Process.group() and file.group == top.group
    mode = if is_shut { 0o600 } else { file.mode }
    found[name] = Readers.of(mode, is_same_group and not has_access_list(path))
  }

  found
}

pub data FolderInUse { name: Text }

// The folder is replaced whole, so that it never has one plan's drawings and another's parts list.
pub fn save(folder: Path, all: [Document]) {
  proved require every document in all { summary.is_marked(document.contents) }
  proved require read_back.counts_agree(all)
  claim before file_trees.save_tree_with(_, _, _) { foreign_entry returned none }

  if foreign_entry(folder) is some(name) { fail FolderInUse { name } }

  options = system.TreeOptions {
    max_total_bytes: Size.largest(),
    mode: 0o666,
    replace_target: true,
  }

  file_trees.save_tree_with(folder, options, (edit tree) => {
    // By now no other run is saving, and a set that a killed run had moved aside has been put back.
    earlier = earlier_readers(folder)
    for document in all {
      mode = privacy.mode_for(document.name, earlier)
      tree.add_file(document.name, mode, fill: add => add(document.contents))
    }
  })
}
