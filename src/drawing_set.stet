// Saves a drawing set to its folder, in place of any earlier one.
part earlier_set

import file_details
import file_trees
import io
import system
import unix { Process }
import ./file_names { is_document_name, roof_number }
import ./privacy { Access, Readers }
import ./read_back
import ./rendering { Document }
import ./summary

pub data FolderInUse { name: Text }

// The folder is replaced whole, so that it never has one plan's drawings and another's parts list.
pub fn save(folder: Path, all: [Document]) {
  proved require every document in all { summary.is_marked(document.contents) }
  proved require read_back.counts_agree(all)
  claim before file_trees.save_tree_with(_, _, _) { foreign_entry returned none }

  if foreign_entry(folder) is some(name) { fail FolderInUse { name } }

  options = system.TreeOptions {
    max_total_bytes: Size.largest(),
    mode: 0o666,
    replace_target: true,
  }

  file_trees.save_tree_with(folder, options, (edit tree) => {
    // By now no other run is saving, and a set that a killed run had moved aside has been put back.
    earlier = earlier_readers(folder)
    for document in all {
      mode = privacy.mode_for(document.name, earlier)
      tree.add_file(document.name, mode, fill: add => add(document.contents))
    }
  })
}
