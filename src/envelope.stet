// Puts a mark, a length and a checksum around a save, so that damage to it shows.
//
// A checksum always catches one changed byte, but only nearly always catches bytes that were lost
// or added. The length makes sure of those. Every version has to keep this envelope, so that an
// unknown version can be told from a damaged one.

import crc

const mark = "BURNSAVE"
const head_size = 16
const checksum_size = 8

pub fn enclose(contents: [u8]) -> List<u8> {
  claim contents_of(result) == contents

  // The mark, the length and the checksum take 8 bytes each.
  claim result.size == contents.size + 24

  size = head_size + contents.size + checksum_size
  var bytes = List<u8>()
  bytes.reserve(size)
  bytes.extend(mark)
  bytes.put_be64(u64(size))
  bytes.extend(contents)
  bytes.put_be64(crc.crc64(0, bytes))
  bytes
}

// Returns none if the bytes are damaged, or were never an envelope.
pub fn contents_of(bytes: [u8]) -> [u8]? {
  end = bytes.size - checksum_size
  if end < head_size or not bytes.starts_with(mark) { return none }
  if bytes.load_be64(mark.size) != u64(bytes.size) { return none }
  if bytes.load_be64(end) != crc.crc64(0, bytes[..end]) { return none }
  bytes[head_size..end]
}

// No envelope is the beginning of another, so one that's cut short or added to is refused.
pub proof fn a_new_length_shows(shorter: [u8], longer: [u8]) {
  require shorter.size < longer.size, longer.starts_with(shorter)
  claim contents_of(shorter) is none or contents_of(longer) is none
}

pub proof fn a_changed_byte_shows(whole: [u8], changed: [u8], at: Size, byte: u8) {
  require at < whole.size, byte != whole[at], changed == whole.with_item_at(at, byte)
  require contents_of(whole) is not none
  claim contents_of(changed) is none

  end = whole.size - checksum_size
  if at < end { crc.crc64_shows_change(0, whole[..end], at, byte) }
}
