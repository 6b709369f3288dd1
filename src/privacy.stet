// Who may read the files of a new set, given who could read those of the earlier one.

// Who can read a file, besides its owner.
pub data Readers { group: Bool, others: Bool }

// `is_same_group` says that the mode's group bits are for just the people that a new file's will be
// for. If they aren't, keeping a mode such as 640 or 604 could let in someone who was kept out.
pub fn Readers.of(mode: Int, is_same_group: Bool) -> Readers {
  (group, others) = ((mode & 0o040) != 0, (mode & 0o004) != 0)
  if is_same_group or group == others { return Readers { group, others } }
  Readers { group: false, others: false }
}

// The most that a file may allow, before the umask. `earlier` has each file of the earlier set.
pub fn mode_for(name: Str, earlier: Map<Text, Readers>) -> Int {
  // Whoever was kept from this file, or from any file if this one is new, gets no rights to it.
  claim every other, readers in earlier {
    if other == name or not earlier.has(name) {
      (readers.group or (result & 0o070) == 0) and (readers.others or (result & 0o007) == 0)
    }
  }

  claim if earlier.all((_, readers) => readers.group and readers.others) { result == 0o666 }

  allowed = earlier.get(name) else Readers {
    group: earlier.all((_, readers) => readers.group),
    others: earlier.all((_, readers) => readers.others),
  }

  0o600 | (if allowed.group { 0o060 } else { 0 }) | (if allowed.others { 0o006 } else { 0 })
}
