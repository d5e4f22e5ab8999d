// Runs the file example on any files, as test/files.sh does.

import io
import ./files { pack_file, unpack_file }

const usage = "usage: files pack|unpack FROM TO"

fn main() -> u8 {
  [verb, from, to] = Env.args() else return io.report(2, usage)
  match "{verb}" {
    "pack" => pack_file("{from}", "{to}")
    "unpack" => unpack_file("{from}", "{to}")
    else => return io.report(2, usage)
  }

  0
}
