// Tries the example on a fake disk that fails, gives wrong sizes or changes meanwhile.

import file_details
import system { Disk, FakeDisk, OpenFile }
import tasks

with Fs, Disk, FileInfo, FileControl = FakeDisk.new()

const names: List<Path> = ["input", "soft", "hard", "earlier", "new"]
const most_calls = 80
const data: List<u8> = "she sells sea shells\n".repeat(50).into_bytes()

// A small file then has several parts, and there's no search for a better code.
const small = Options { part_size: 400, tries: 1 }

fn all_files() -> List<List<u8>?> {
  names.map(name => if io.exists(name) { io.read(name) } else { none })
}

test "the output gets all of the data, or else every file is as it was" {
  packed = anywhere.pack(anywhere.build(data, tries: 1).code, data)
  is_packing = each(true, false)
  io.save("input", if is_packing { data } else { packed })
  io.save("earlier", "what was there")
  file_details.make_symlink("input", "soft")
  file_details.make_hard_link("input", "hard")
  (before, output) = (all_files(), names[each(0..names.size)])

  (good_calls, renames) = (each(0..=most_calls), Disk.publish.calls.size)
  Fs.failing_calls = [good_calls]
  succeeded = {
    if is_packing { pack_file("input", output, small) } else { unpack_file("input", output, small) }
    true
  } catch _ {
    false
  }

  Fs.failing_calls = []
  if good_calls == most_calls { expect succeeded and not Fs.has_met_fault }
  if not succeeded and all_files() == before { return }

  // A disk that fails while the finished output is given its name may have renamed it all the same.
  expect succeeded or Disk.publish.calls.size > renames
  saved = io.read(output)
  expect (if is_packing { anywhere.unpack(saved, 1) } else { saved }) == data
}

test "all of a file is packed, whatever size it gives" {
  io.save("input", data)
  size = each(0, 1, 400, data.size - 1, data.size + 1, 4096)
  for _ in 0..most_calls { Disk.size.answer_next(:ok(size)) }
  pack_file("input", "packed", small)
  expect anywhere.unpack(Fs.files["packed"], 1) == data
}

// Each read takes a simulated second.
type SlowDisk {}

SlowDisk is Disk {
  fn read_at_yielding(self, f: OpenFile, at: Int, edit into: [u8]) -> Disk.read_at_yielding {
    _ = tasks.sleep(1s)
    Disk.read_at_yielding(f, at, edit into)
  }

  forward open, open_like, open_to_change, open_above, save_target, draft, draft_in_turn
  forward draft_like, create_to_replace, publish, copy_range, read_at, write_at, sync, sync_yielding
  forward resize, reserve, truncate_and_reopen, size, stat_file, lock, is_locked, sync_parent
  forward unlink, keep_open, free_space, close, real_path
}

fn packs_slowly() -> Bool {
  with Disk = SlowDisk {} {
    pack_file("input", "packed", small) catch _ { return false }
  }

  true
}

test "a file that changes is packed as it was or as it is, and never as a mix" {
  io.save("input", data)
  later = each(List<u8>(), data.reversed(), data.reversed() + data)
  pause = 500ms + 1s * each(0..10)
  (succeeded, _) = tasks.all(packs_slowly, () => {
    _ = tasks.sleep(pause)
    Fs.write_file("input", later)
  })

  expect io.exists("packed") == succeeded
  if succeeded {
    expect [data, later].has(anywhere.unpack(io.read("packed"), 1))
  }

  // Some of the changes come between two parts, and the last comes after them all.
  if pause == 3500ms { expect not succeeded }
  if pause == 9500ms { expect succeeded }
}
