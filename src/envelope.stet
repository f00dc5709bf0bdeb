// Puts a mark, a length and a checksum around a save, so that damage to it shows.
//
// A checksum always catches one changed byte, but only nearly always catches bytes that were lost
// or added. The length makes sure of those. Every version has to keep this envelope, so that an
// unknown version can be told from a damaged one.

import crc

const mark = "BURNSAVE"
const head_size = 16
const checksum_size = 8

pub fn enclose(contents: [u8]) -> List<u8> {
  size = head_size + contents.size + checksum_size
  var bytes = List<u8>()
  bytes.reserve(size)
  bytes.extend(mark)
  bytes.put_be64(u64(size))
  bytes.extend(contents)
  bytes.put_be64(crc.crc64(0, bytes))
  bytes
}

// Returns none if the bytes are damaged, or were never an envelope.
pub fn contents_of(bytes: [u8]) -> [u8]? {
  end = bytes.size - checksum_size
  if end < head_size or not bytes.starts_with(mark) { return none }
  if bytes.load_be64(mark.size) != u64(bytes.size) { return none }
  if bytes.load_be64(end) != crc.crc64(0, bytes[..end]) { return none }
  bytes[head_size..end]
}
