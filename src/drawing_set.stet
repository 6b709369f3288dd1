// The files of a drawing set, and the folder that holds them.
import file_details
import file_trees
import io
import markup
import system
import unix { Process }
import ./parts
import ./parts_sheet
import ./plan { Plan }
import ./privacy { Readers }
import ./read_back
import ./roof_sheet
import ./sheet { Sheet }
import ./summary
import ./wiring_sheet

pub data Document { name: Text, contents: Text }

fn sheets(planned: Plan) -> List<(Text, Sheet)> {
  List.filled_by(planned.faces.size, i => ("roof-{i + 1}.svg", roof_sheet.draw(planned, i)))
    + [("wiring.svg", wiring_sheet.draw(planned)), ("parts.svg", parts_sheet.draw(planned))]
}

// One file with every sheet in it, to send or to print.
fn all_sheets(title: Str, pictures: [Html]) -> Html {
  """
    <!doctype html>
    <html lang="en">
    <meta charset="utf-8">
    <title>{title}: rooftop solar drawing set</title>
    <style>
      svg \{ display: block; margin: 1em auto; max-width: 100%; height: auto }
      @media print \{ svg \{ margin: 0 auto; max-height: 98vh } svg + svg \{ break-before: page } }
    </style>
    {pictures}</html>

    """
}

pub fn documents(planned: Plan) -> List<Document> {
  claim every document in result { summary.is_marked(document.contents) }
  claim read_back.counts_agree(result)

  all = render(planned)

  // The prover can't follow text through the XML and CSV writers, so what they give is checked.
  if not all.all(document => document.contents.contains(summary.review_mark)) {
    panic("a file lacks the review mark")
  }

  if not read_back.counts_agree(all) { panic("the drawings and the parts list disagree") }

  all
}

fn render(planned: Plan) -> List<Document> {
  drawn = sheets(planned)
  var all = List<Document>(), pictures = List<Html>()
  for index, (name, page) in drawn {
    picture = page.svg(index + 1, drawn.size)
    all.push(Document { name, contents: picture.xml() })
    pictures.push(picture)
  }

  all + [
    Document { name: "parts.csv", contents: parts.to_csv(planned) },
    Document { name: "all.html", contents: all_sheets(planned.design.title, pictures).into_text() },
  ]
}

fn roof_number(name: Str) -> u64? {
  number = try name.trim_prefix("roof-").trim_suffix(".svg").to_u64()
  if number > 0 and name == "roof-{number}.svg" { number } else { none }
}

fn is_document_name(name: Str) -> Bool {
  name is "wiring.svg" | "parts.svg" | "parts.csv" | "all.html" or roof_number(name) is not none
}

// A copy that's kept as roof-2026.svg has a sheet's name and the mark, but another sheet's title.
fn is_document(name: Str, contents: [u8]) -> Bool {
  if not contents.contains(summary.review_mark) { return false }
  number = roof_number(name) else return is_document_name(name)
  contents.contains("<title>Roof {number}: ")
}

// Returns a name in the folder that isn't part of an earlier set.
fn foreign_entry(folder: Path) -> Text? {
  entries = io.list(folder) catch io.Error { reason: :missing, .. } { return none }
  for entry in entries {
    // A file manager leaves these behind when someone only looks at the drawings.
    if entry.stat.kind is :file and entry.name is ".DS_Store" | "Thumbs.db" { continue }
    if entry.stat.kind is not :file or not is_document_name(entry.name) { return entry.name }

    // Another run may have just replaced the set with one that has fewer sheets.
    contents = io.read("{folder}/{entry.name}") catch io.Error { reason: :missing, .. } { continue }
    if not is_document(entry.name, contents) { return entry.name }
  }

  none
}

// With one, a mode's group bits are for whoever is on the list. A new set doesn't keep it.
fn has_access_list(path: Path) -> Bool {
  file = io.open(path)
  names = file_details.attributes(file) catch io.Error { reason: :unsupported, .. } { return false }
  names.any(name => name == "system.posix_acl_access".bytes)
}

// Who can read each file of the earlier set.
fn earlier_readers(folder: Path) -> Map<Text, Readers> {
  var found = Map<Text, Readers>()
  top = file_details.metadata(folder, follow: false) else return found

  // The new folder keeps this one's mode. If a list kept people out, the files have to do that now.
  is_shut = has_access_list(folder) and (top.mode & 0o055) != 0o055
  for name in io.list_names(folder).filter(name => is_document_name(name)) {
    path: Path = "{folder}/{name}"
    file = file_details.metadata(path, follow: false) else continue

    // A new file gets this program's group, or one that's inherited, as the folder's own was.
    is_same_group = file.group == Process.group() and file.group == top.group
    mode = if is_shut { 0o600 } else { file.mode }
    found[name] = Readers.of(mode, is_same_group and not has_access_list(path))
  }

  found
}

pub data FolderInUse { name: Text }

// The folder is replaced whole, so that it never has one plan's drawings and another's parts list.
pub fn save(folder: Path, all: [Document]) {
  proved require every document in all { summary.is_marked(document.contents) }
  proved require read_back.counts_agree(all)
  claim before file_trees.save_tree_with(_, _, _) { foreign_entry returned none }

  if foreign_entry(folder) is some(name) { fail FolderInUse { name } }

  options = system.TreeOptions {
    max_total_bytes: Size.largest(),
    mode: 0o666,
    replace_target: true,
  }

  file_trees.save_tree_with(folder, options, (edit tree) => {
    // By now no other run is saving, and a set that a killed run had moved aside has been put back.
    earlier = earlier_readers(folder)
    for document in all {
      mode = privacy.mode_for(document.name, earlier)
      tree.add_file(document.name, mode, fill: add => add(document.contents))
    }
  })
}
