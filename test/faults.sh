#!/bin/sh
# Tries README.md's file example on a fake disk that fails, gives wrong sizes or changes meanwhile.
set -eu

. test/new_project.sh

# A small file then has several parts, each read takes a simulated second, and there's no search for
# a better code.
sed -e 's/^const part_size = .*/const part_size = 400/' \
  -e 's/^import io$/&\nimport tasks/' -e 's/^fn read_part.*/&\n  _ = tasks.sleep(1s)/' \
  -e 's/\(anywhere\.build(.*\))\.code/\1, tries: 1).code/' example3.stet > files.stet

cat > files.tests <<'END'
import file_details
import system { FakeDisk }

with Fs, Disk, FileInfo, FileControl = FakeDisk.new()

const names: List<Path> = ["input", "soft", "hard", "earlier", "new"]
const most_calls = 80
const data: List<u8> = "she sells sea shells\n".repeat(50).into_bytes()

fn all_files() -> List<List<u8>?> {
  names.map(name => if io.exists(name) { io.read(name) } else { none })
}

test "the output gets all of the data, or else every file is as it was" {
  packed = anywhere.pack(anywhere.build(data, tries: 1).code, data)
  is_packing = each(true, false)
  io.save("input", if is_packing { data } else { packed })
  io.save("earlier", "what was there")
  file_details.make_symlink("input", "soft")
  file_details.make_hard_link("input", "hard")
  (before, output) = (all_files(), names[each(0..names.size)])

  (good_calls, renames) = (each(0..=most_calls), Disk.publish.calls.size)
  Fs.failing_calls = [good_calls]
  succeeded = {
    if is_packing { pack_file("input", output) } else { unpack_file("input", output) }
    true
  } catch _ { false }

  Fs.failing_calls = []
  if good_calls == most_calls { expect succeeded and not Fs.has_met_fault }
  if not succeeded and all_files() == before { return }

  // A disk that fails while the finished output is given its name may have renamed it all the same.
  expect succeeded or Disk.publish.calls.size > renames
  saved = io.read(output)
  expect (if is_packing { anywhere.unpack(saved, 1) } else { saved }) == data
}

test "all of a file is packed, whatever size it gives" {
  io.save("input", data)
  size = each(0, 1, 400, data.size - 1, data.size + 1, 4096)
  for _ in 0..most_calls { Disk.size.answer_next(:ok(size)) }
  pack_file("input", "packed")
  expect anywhere.unpack(Fs.files["packed"], 1) == data
}

test "a file that changes is packed as it was or as it is, and never as a mix" {
  io.save("input", data)
  later = each(List<u8>(), data.reversed(), data.reversed() + data)
  pause = 500ms + 1s * each(0..10)
  (succeeded, _) = tasks.all(() => { pack_file("input", "packed"); true } catch _ { false }, () => {
    _ = tasks.sleep(pause)
    Fs.write_file("input", later)
  })

  expect io.exists("packed") == succeeded
  if succeeded { expect [data, later].has(anywhere.unpack(io.read("packed"), 1)) }
}
END
stet test files.stet
