// Unpacks 1 GB of log lines five times into one memory, and checks how much more memory that took.

import anywhere
import ./peak { peak_memory }
import ../bench/samples { log_lines }

const most_extra = 100_000_000

fn main() {
  data = log_lines(1024)
  packed = anywhere.pack(anywhere.build(data).code, data)
  var memory = List.filled(data.size, u8(0))
  for load in 1..=5 {
    memory.fill('.')
    if anywhere.unpack_into(packed, edit memory, 4) != data.size or memory != data {
      panic("load {load} differs")
    }
  }

  extra = peak_memory() - data.size - packed.size - memory.size
  Console.print("{extra / 1_000_000} MB beyond the data, the packed bytes and the memory")
  if extra >= most_extra { panic("unpacking took too much memory") }
}
