test "an envelope gives back its contents" (contents: List<u8>) {
  expect contents_of(enclose(contents)) == contents[..]
}

test "an envelope that's shorter, longer or changed is refused" (contents: List<u8>, byte: u8) {
  whole = enclose(contents)
  expect contents_of(whole + [byte]) is none
  for at in 0..whole.size {
    expect contents_of(whole[..at]) is none
    var changed = copy whole
    changed[at] = byte
    expect (contents_of(changed) is none) == (byte != whole[at])
  }
}

test "a wrong mark or length is refused, even with the right checksum" {
  var bytes = enclose("abc")
  bytes[each(0..16)] += 1
  bytes.truncate(bytes.size - 8)
  bytes.put_be64(crc.crc64(0, bytes))
  expect contents_of(bytes) is none
}
