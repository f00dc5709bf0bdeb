// Packs wear totals into bytes, as runs of pixels that are equally worn.
//
// A run is one byte for its length less one, and then its red, green and blue totals in eight bytes
// each. It may go on from one row to the next.

import ./picture { channels }

const run_size = 1 + 8 * channels
const longest_run = 256

pub fn pack(totals: [Int]) -> List<u8> {
  require totals.size % channels == 0
  claim is_packing(result, totals)

  // At worst each pixel is a run of its own, with 1 byte for the length and 8 for each of 3 totals.
  claim result.size <= totals.size / channels * 25

  var packed = List<u8>(), done = 0
  while done < totals.size / channels {
    // The runs so far hold just the pixels that are done.
    invariant unpacked(packed) == totals[..done * channels]

    length = run_length(totals[done * channels..])
    put_run(edit packed, length, totals[done * channels..][..channels])
    done += length
  }

  packed
}

// How many pixels at the start belong in one run.
fn run_length(totals: [Int]) -> Int {
  require totals.size >= channels
  claim 1 <= result <= longest_run and result <= totals.size / channels
  claim totals[..result * channels] == repeated(totals[..channels], result)

  limit = min(totals.size / channels, longest_run)
  for at in channels..limit * channels {
    if totals[at] != totals[at % channels] { return at / channels }
  }

  limit
}

fn put_run(edit packed: List<u8>, length: Int, pixel: [Int]) {
  require 1 <= length <= longest_run, pixel.size == channels
  claim packed.size == old packed.size + run_size
  claim unpacked(packed) == unpacked(old packed) + repeated(pixel, length)

  packed.push(u8(length - 1))
  packed.put_be64(u64.wrap(pixel[0]))
  packed.put_be64(u64.wrap(pixel[1]))
  packed.put_be64(u64.wrap(pixel[2]))
}

// Returns none unless the bytes are whole runs that hold just `count` totals.
pub fn unpack(packed: [u8], count: Size) -> List<Int>? {
  claim (result is not none) == (packed.size % run_size == 0 and unpacked(packed).size == count)
  claim if result is some(found) { found == unpacked(packed) }

  if packed.size % run_size != 0 { return none }

  var totals = List<Int>()
  totals.reserve(count)
  for index in 0..packed.size / run_size {
    invariant totals == unpacked(packed[..index * run_size])

    proof more_runs_hold_more(packed, index + 1)
    run = packed[index * run_size..][..run_size]
    if totals.size + (Int(run[0]) + 1) * channels > count { return none }
    unpack_run(edit totals, run)
  }

  if totals.size == count { totals } else { none }
}

fn unpack_run(edit totals: List<Int>, run: [u8]) {
  require run.size == run_size
  claim totals == old totals + run_totals(run)

  pixel = [run_total(run, 0), run_total(run, 1), run_total(run, 2)]
  for done in 0..Int(run[0]) + 1 {
    invariant totals == old totals + repeated(pixel, done)

    totals.extend(pixel)
  }
}

fn run_total(run: [u8], channel: Int) -> Int {
  require run.size == run_size, 0 <= channel < channels

  Int.wrap(run.load_be64(1 + 8 * channel))
}

pub spec fn is_packing(packed: [u8], totals: [Int]) -> Bool {
  packed.size % run_size == 0 and unpacked(packed) == totals
}

spec fn unpacked(packed: [u8]) -> [Int] {
  last = packed.size - run_size
  if last < 0 { return [] }
  unpacked(packed[..last]) + run_totals(packed[last..])
}

spec fn run_totals(run: [u8]) -> [Int] {
  require run.size == run_size

  repeated([run_total(run, 0), run_total(run, 1), run_total(run, 2)], Int(run[0]) + 1)
}

spec fn repeated(pixel: [Int], times: Int) -> [Int] {
  require pixel.size == channels, times >= 0
  claim result.size == times * channels
  claim every at, total in result { total == pixel[at % channels] }

  if times == 0 { [] } else { repeated(pixel, times - 1) + pixel }
}

proof fn more_runs_hold_more(packed: [u8], runs: Int) {
  require packed.size % run_size == 0, 0 <= runs * run_size <= packed.size
  claim unpacked(packed[..runs * run_size]).size <= unpacked(packed).size

  if runs * run_size < packed.size { more_runs_hold_more(packed[..packed.size - run_size], runs) }
}
