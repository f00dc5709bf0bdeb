// Packs wear totals into bytes, as runs of pixels that are equally worn.
//
// A run is one byte for its length less one, and then its red, green and blue totals in eight bytes
// each. It may go on from one row to the next.

import ./picture { channels }

const run_size = 1 + 8 * channels
const longest_run = 256

pub fn pack(totals: [Int]) -> List<u8> {
  require totals.size % channels == 0

  var packed = List<u8>(), done = 0
  while done < totals.size / channels {
    length = run_length(totals[done * channels..])
    put_run(edit packed, length, totals[done * channels..][..channels])
    done += length
  }

  packed
}

// How many pixels at the start belong in one run.
fn run_length(totals: [Int]) -> Int {
  require totals.size >= channels

  limit = min(totals.size / channels, longest_run)
  for at in channels..limit * channels {
    if totals[at] != totals[at % channels] { return at / channels }
  }

  limit
}

fn put_run(edit packed: List<u8>, length: Int, pixel: [Int]) {
  require 1 <= length <= longest_run, pixel.size == channels

  packed.push(u8(length - 1))
  for total in pixel { packed.put_be64(u64.wrap(total)) }
}

// Returns none unless the bytes are whole runs that hold just `count` totals.
pub fn unpack(packed: [u8], count: Size) -> List<Int>? {
  if packed.size % run_size != 0 { return none }

  var totals = List<Int>()
  totals.reserve(count)
  for index in 0..packed.size / run_size {
    run = packed[index * run_size..][..run_size]
    if totals.size + (Int(run[0]) + 1) * channels > count { return none }
    unpack_run(edit totals, run)
  }

  if totals.size == count { totals } else { none }
}

fn unpack_run(edit totals: List<Int>, run: [u8]) {
  require run.size == run_size

  pixel = [run_total(run, 0), run_total(run, 1), run_total(run, 2)]
  for _ in 0..Int(run[0]) + 1 { totals.extend(pixel) }
}

fn run_total(run: [u8], channel: Int) -> Int {
  require run.size == run_size, 0 <= channel < channels

  Int.wrap(run.load_be64(1 + 8 * channel))
}
