// Made-up data of the kinds that the package is timed on.

import codec
import random

pub const megabyte = 1 << 20

// As many as have a count of bytes that fits in a Size.
pub type Megabytes = Int where 0 <= it <= 1 << 36

const levels = ["INFO", "INFO", "INFO", "INFO", "DEBUG", "WARN", "ERROR"]
const methods = ["GET", "GET", "GET", "POST", "PUT", "DELETE"]
const paths = ["/api/v1/users", "/api/v1/orders", "/static/img", "/search?q=item", "/healthz"]
const statuses = [200, 200, 200, 200, 201, 304, 404, 500]
const agents = ["Mozilla/5.0 (X11; Linux x86_64)", "curl/8.5.0", "okhttp/4.12", "Go-http-client/2"]

// Fills each megabyte with whatever `add` appends, however many calls that takes. The data leaves
// out its first `skipped` megabytes, so that it can be made in parts.
fn made_of(
  megabytes: Megabytes,
  skipped: Megabytes = 0,
  add: pure fn(edit List<u8>, edit random.Rng),
) -> List<u8> {
  var data = List.filled(megabytes * megabyte, u8(0))
  data.parallel_chunks(megabyte, (start, edit chunk) => {
    var rng = random.new(skipped * megabyte + start), bytes = List<u8>()
    while bytes.size < chunk.size { add(edit bytes, edit rng) }
    chunk.copy_from(bytes[..chunk.size])
  })

  data
}

// Makes each byte from one random number.
pub fn drawn(megabytes: Megabytes, byte_for: pure fn(u64) -> u8) -> List<u8> {
  made_of(megabytes, (edit bytes, edit rng) => bytes.push(byte_for(rng.next())))
}

// A code that's built from the result can encode any data.
pub fn with_every_byte(sample: [u8]) -> List<u8> { sample + List.filled_by(256, byte => u8(byte)) }

fn any_of<T: Copy>(items: [T], edit rng: random.Rng) -> T { items[rng.below(items.size)] }

pub fn log_lines(megabytes: Megabytes, skipped: Megabytes = 0) -> List<u8> {
  made_of(megabytes, skipped, (edit bytes, edit rng) => {
    clock = "{rng.below(24).zero_pad(2)}:{rng.below(60).zero_pad(2)}:{rng.below(60).zero_pad(2)}"
    bytes.extend("2027-01-09T{clock}.{rng.below(1000).zero_pad(3)}Z {any_of(levels, edit rng)} ")
    bytes.extend("10.{rng.below(4)}.{rng.below(256)}.{rng.below(256)} {any_of(methods, edit rng)} ")
    bytes.extend("{any_of(paths, edit rng)}/{rng.below(100_000)} {any_of(statuses, edit rng)} ")
    bytes.extend("{rng.below(1 << rng.below(12))}ms request={rng.next().hex(16)} ")
    bytes.extend("\"{any_of(agents, edit rng)}\"\n")
  })
}

// Most are within a few steps of zero, and one in a thousand is a jump.
pub fn sensor_differences(megabytes: Megabytes) -> List<u8> {
  drawn(megabytes, number => {
    step = (number & 0xFFFF_FFFF_FFFF).count_ones() - 24
    if number >> 54 == 0 { u8.wrap(number) } else { u8.wrap(step) }
  })
}

pub fn sparse(megabytes: Megabytes) -> List<u8> {
  made_of(megabytes, (edit bytes, edit rng) => {
    bytes.push(if rng.below(20) == 0 { u8(rng.between(1, 255)) } else { 0 })
  })
}

// Without line breaks, every word of the code has six bits.
pub fn base64(megabytes: Megabytes, line_break: Str) -> List<u8> {
  made_of(megabytes, (edit bytes, edit rng) => {
    bytes.extend(codec.base64(List.filled_by(57, _ => u8.wrap(rng.next()))))
    bytes.extend(line_break)
  })
}

pub fn noise(megabytes: Megabytes) -> List<u8> {
  made_of(megabytes, (edit bytes, edit rng) => bytes.put_le64(rng.next()))
}

pub fn repeated(part: [u8], megabytes: Megabytes) -> List<u8> {
  proved require not part.is_empty()

  var data = List.filled(megabytes * megabyte, u8(0))
  data.parallel_chunks(part.size, (_, edit chunk) => chunk.copy_from(part[..chunk.size]))
  data
}
