import file_details
import sim
import server/scenarios { run_command, write_file }
import ./main { names_in_set, play, play_on_earlier_set }
import ./samples { small_faces_json }

const own_group = 20

fn access(mode: Int, group: Int = own_group, has_access_list: Bool = false) -> Access {
  Access { mode, group, has_access_list }
}

fn readers(file: Access, folder: Access) -> (Bool, Bool) {
  found = Readers.of(file, folder, own_group)
  (found.group, found.others)
}

test "a mode that tells the group from others is only kept if the group is" {
  (mode, kept, otherwise) = each(
    (0o640, (true, false), (false, false)),
    (0o604, (false, true), (false, false)),
    (0o644, (true, true), (true, true)),
    (0o600, (false, false), (false, false)),
  )

  expect readers(access(mode), access(0o755)) == kept
  expect readers(access(mode, group: 50), access(0o755, each(own_group, 50))) == otherwise
  expect readers(access(mode), access(0o755, group: 50)) == otherwise
  expect readers(access(mode, has_access_list: true), access(0o755)) == otherwise
}

test "a folder's access list keeps everyone out, unless the folder is open to all" {
  expect readers(access(0o644), access(each(0o750, 0o705), has_access_list: true)) == (false, false)
  expect readers(access(0o644), access(0o755, has_access_list: true)) == (true, true)
  expect readers(access(0o644), access(0o700)) == (true, true)
}

fn mode_of(name: Str) -> Int {
  (file_details.metadata("set/{name}", follow: false) else panic("the set has that file")).mode
}

test "files that were made private stay private" with scenarios {
  play_on_earlier_set(() => {
    for name in names_in_set(2) { file_details.chmod("set/{name}", 0o600) }
    expect run_command("smaller.json set").exit_code == 0
    for name in names_in_set(2) { expect mode_of(name) == 0o600 }
  })
}

// What the group and others may do with a file.
type Rights = Int where 0 <= it <= 0o77
type FewFaces = Int where 1 <= it <= 3

// Any file may have been given other rights, and the next set may have more sheets or fewer.
test "nobody can read a file who couldn't read the earlier one, or any earlier one if it's new" (
  earlier: FewFaces,
  later: FewFaces,
  changed: [Rights?; 7],
  umask: Rights,
) with scenarios {
  play(small_faces_json(earlier), () => {
    expect run_command("house.json set").exit_code == 0
    var before = Map<Text, Int>()
    for i, name in names_in_set(earlier) {
      if changed[i] is some(rights) { file_details.chmod("set/{name}", 0o600 | rights) }
      before[name] = mode_of(name)
    }

    scenarios.main_host().edit_disk(disk => { disk.default_umask = umask })
    write_file("later.json", small_faces_json(later))
    expect run_command("later.json set").exit_code == 0
    for name in names_in_set(later) {
      var expected = 0o666 & ~umask
      for (to_read, all_rights) in [(0o040, 0o070), (0o004, 0o007)] {
        is_kept_out = before.any((other, mode) => {
          (other == name or not before.has(name)) and (mode & to_read) == 0
        })

        if is_kept_out { expected &= ~all_rights }
      }

      expect mode_of(name) == expected
    }
  })
}

test "a file that was kept to another group, or from it, comes back for its owner alone"
    with scenarios {
  (before, after) = each((0o640, 0o600), (0o604, 0o600), (0o644, 0o644))
  play_on_earlier_set(() => {
    if each(false, true) { file_details.chown("set", none, 50) }
    file_details.chown("set/wiring.svg", none, 50)
    file_details.chmod("set/wiring.svg", before)
    expect run_command("smaller.json set").exit_code == 0
    expect (mode_of("wiring.svg"), mode_of("parts.svg")) == (after, 0o644)
  })
}

test "a file manager's private file doesn't make a new sheet private" with scenarios {
  play_on_earlier_set(() => {
    write_file("set/.DS_Store", "thumbnails")
    file_details.chmod("set/.DS_Store", 0o600)
    write_file("larger.json", small_faces_json(3))
    expect run_command("larger.json set").exit_code == 0
    expect mode_of("roof-3.svg") == 0o644
  })
}

// On a disk that can't swap two folders, such as NFS, the set is missing for a moment.
test "files stay private if another run overlaps this one, or follows its kill" with scenarios {
  (can_swap, is_killed, operation) = (each(true, false), each(true, false), each(1..=200))
  play(small_faces_json(1), () => {
    expect run_command("house.json set").exit_code == 0
    scenarios.main_host().edit_disk(disk => { disk.supports_swaps = can_swap })
    for name in names_in_set(1) { file_details.chmod("set/{name}", 0o600) }
    write_file("larger.json", small_faces_json(2))
    (_, meanwhile) = sim.pause_at_file_operation(
      operation,
      1m,
      () => run_command("house.json set"),
      process => if is_killed { sim.kill(process) } else { _ = run_command("larger.json set") },
    )

    if operation == 200 { expect meanwhile is none }  // So no operation was left out.
    expect run_command("larger.json set").exit_code == 0
    for name in names_in_set(2) { expect mode_of(name) == 0o600 }
  })
}
