import codec
import ./samples { gray, point }

// These bytes, and their checksum below, were worked out from the layout by another program.
fn sample_contents() -> List<u8> {
  fields = [
    "0001 0003 0001 00000000000003e8",
    "01 02c3a9 0002 0000 64",
    "01 00000000000003e8 0000000000000fa0 0000000000002328",
    "00 0000000003e033e8 0000000003e033e8 0000000003e033e8",
  ]

  codec.from_hex(fields.join("").replace(" ", "")) else panic("it's hex")
}

fn sample_save() -> Save {
  totals: List<Int> = [1000, 4000, 9000, 1000, 4000, 9000, 65_025_000, 65_025_000, 65_025_000]
  Save {
    history: History { width: 3, height: 1, frames: 1000, totals },
    elements: [SavedElement { name: "é", corner: point(2, 0), brightness: 100 }],
  }
}

fn screen() -> Picture { Picture.filled(3, 1, gray(0)) }

// The sample with one byte replaced, in a sound envelope.
fn forged(at: Int, bytes: [u8]) -> List<u8> {
  contents = sample_contents()
  enclose(concat([contents[..at], bytes, contents[at + 1..]]))
}

test "version 1 has just these bytes" {
  var bytes = copy "BURNSAVE".bytes
  bytes.put_be64(97)
  bytes.append(sample_contents())
  bytes.put_be64(0xbfe6_fedc_77ca_3bf7)
  expect encode(sample_save()) == bytes and decode(bytes, screen()) == sample_save()
}

test "an unknown version is told from a damaged one, whatever follows it" {
  expect decode(forged(1, [each(u8(0), u8(2))]), screen()) fails :unknown_version
  expect decode(enclose([1, 1]), screen()) fails :unknown_version

  var bytes = encode(sample_save())
  bytes[17] = 2
  expect decode(bytes, screen()) fails :damaged
}

test "a save for another size is refused before its totals are read" {
  (width, height) = each((1, 3), (3, 2), (4, 1))
  expect decode(encode(sample_save()), Picture.filled(width, height, gray(0))) fails :wrong_size
  expect decode(enclose([0, 1, 255, 255, 255, 255]), screen()) fails :wrong_size
}

test "a save that holds what no guard could is damaged, though its checksum is right" {
  (at, byte) = each(
    (7, 1),      // More frames than can be counted.
    (6, 255),    // More frames than an Int holds.
    (13, 0xe7),  // One frame too few for the white pixel's totals.
    (14, 127),   // More elements than there are.
    (15, 127),   // A name that runs off the end.
    (16, 255),   // A name that isn't text.
    (19, 4),     // A corner past the right edge.
    (21, 2),     // A corner past the bottom edge.
    (22, 101),   // Brighter than fully lit.
    (23, 0),     // Too few pixels.
    (23, 2),     // Too many pixels.
    (24, 128),   // A negative total.
    (72, 0xe9),  // A total that's one more than white gives.
  )

  expect decode(forged(at, [u8(byte)]), screen()) fails :damaged
}

test "a huge count of elements, or length of a name, is just damage" {
  expect decode(forged(each(14, 15), [255, 255, 255, 255, 255, 255, 127]), screen()) fails :damaged
}

test "contents that are cut short or go on are damaged, though their checksum is right" {
  contents = sample_contents()
  expect decode(enclose(contents + [0]), screen()) fails :damaged
  for size in 0..contents.size {
    expect decode(enclose(contents[..size]), screen()) fails :damaged
  }
}

test "any names and brightnesses read back" (elements: List<(Text, Percent)>) {
  saved =
    elements.map(((name, brightness)) => SavedElement { name, corner: point(3, 1), brightness })
  save = Save { ..sample_save(), elements: saved }
  expect decode(encode(save), screen()) == save
}
