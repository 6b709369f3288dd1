// Who may read the files of a new set, given who could read those of the earlier one. The whole
// rule is here, and drawing_set only fetches the facts and applies the modes. README.md has its
// limits.

// What the disk says of a file or a folder. With an access list, the mode's group bits are for
// whoever is on the list. A new set keeps neither the list nor the group.
pub data Access { mode: Int, group: Int, has_access_list: Bool }

// Who can read a file, besides its owner.
pub data Readers { group: Bool, others: Bool }

// The new folder keeps this one's mode. If a list kept people out, the files have to do that now.
fn is_shut_by_list(folder: Access) -> Bool {
  folder.has_access_list and (folder.mode & 0o055) != 0o055
}

// Whether the file's group bits are for just the people that a new file's will be for. A new file
// gets this program's group, or one that's inherited, as the folder's own was.
fn keeps_its_group(file: Access, folder: Access, own_group: Int) -> Bool {
  file.group == own_group and file.group == folder.group and not file.has_access_list
}

// Who may go on reading a file of the earlier set. `own_group` is this program's.
pub fn Readers.of(file: Access, folder: Access, own_group: Int) -> Readers {
  nobody = Readers { group: false, others: false }
  if is_shut_by_list(folder) { return nobody }

  // In another group, a mode such as 640 or 604 could let in someone who was kept out.
  (group, others) = ((file.mode & 0o040) != 0, (file.mode & 0o004) != 0)
  if group != others and not keeps_its_group(file, folder, own_group) { return nobody }
  Readers { group, others }
}

// The most that a file may allow, before the umask. `earlier` has each file of the earlier set.
pub fn mode_for(name: Str, earlier: Map<Text, Readers>) -> Int {
  // Whoever was kept from this file, or from any file if this one is new, gets no rights to it.
  claim every other, readers in earlier {
    if other == name or not earlier.has(name) {
      (readers.group or (result & 0o070) == 0) and (readers.others or (result & 0o007) == 0)
    }
  }

  claim if earlier.all((_, readers) => readers.group and readers.others) { result == 0o666 }

  allowed = earlier.get(name) else Readers {
    group: earlier.all((_, readers) => readers.group),
    others: earlier.all((_, readers) => readers.others),
  }

  0o600 | (if allowed.group { 0o060 } else { 0 }) | (if allowed.others { 0o006 } else { 0 })
}
