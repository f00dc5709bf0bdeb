// What a save holds, and how it's written and read. README.md gives the byte layout.

import cursor { Cursor }
import leb128
import ./envelope { contents_of, enclose }
import ./geometry { Point }
import ./layout { Percent }
import ./ledger { Frames, History, full_glow }
import ./picture { Picture, channels }
import ./runs { is_packing, pack, unpack }

// Any change to the layout needs a new version, since lockers keep their saves across updates.
const version = 1

pub data SavedElement { name: Text, corner: Point, brightness: Percent }
pub data Save { history: History, elements: List<SavedElement> }

pub type SaveError = damaged | unknown_version | wrong_size

pub SaveError is Shown {
  fn text(self) -> Text {
    match self {
      :damaged => "damaged"
      :unknown_version => "of an unknown version"
      :wrong_size => "for a screen of another size"
    }
  }
}

pub fn encode(save: Save) -> List<u8> {
  proved require save.history.totals.size % channels == 0
  claim is_encoding(result, save)

  // Every save has 38 bytes: 24 of envelope, 2 for the version, 4 for the screen's size and 8 for
  // the frames. Then come the elements, and at most one run of 25 bytes for each pixel.
  claim result.size
    <= 38 + elements_bytes(save.elements).size + save.history.totals.size / channels * 25

  var out = List<u8>()
  out.put_be16(version)
  out.put_be16(u16(save.history.width))
  out.put_be16(u16(save.history.height))
  out.put_be64(u64(save.history.frames))
  put_elements(edit out, save.elements)
  out.append(pack(save.history.totals))
  enclose(out)
}

fn put_elements(edit out: List<u8>, elements: [SavedElement]) {
  claim out == old out + elements_bytes(elements)

  leb128.put(edit out, u64(elements.size))
  for done, element in elements {
    invariant out
      == old out + leb128.encoding(elements.size) + elements[..done].flat_map(element_bytes)

    put_element(edit out, element)
  }
}

fn put_element(edit out: List<u8>, element: SavedElement) {
  claim out == old out + element_bytes(element)

  cursor.put_length_prefixed(edit out, element.name.bytes)
  out.put_be16(u16(element.corner.x))
  out.put_be16(u16(element.corner.y))
  out.push(u8(element.brightness))
}

// The size is checked before the totals are unpacked, so no save can ask for more memory for them
// than this screen needs.
pub fn decode(bytes: [u8], screen: Picture) -> Save fails SaveError {
  claim terminates
  claim never panics
  claim if succeeds { result.suits(screen) }
  claim if contents_of(bytes) is none { fails :damaged }
  claim every saved: Save {
    if is_encoding(bytes, saved) and saved.suits(screen) { succeeds and result == saved }
  }

  contents = contents_of(bytes) else fail :damaged
  save = read_save(contents, screen) catch cursor.Error(_) { fail :damaged }
  if not save.is_possible() { fail :damaged }
  save
}

// Whether a guard could hold this. An empty sprite's corner may be on the right or bottom edge.
fn Save.is_possible(self) -> Bool {
  @history.totals.all(total => 0 <= total <= @history.frames * full_glow)
    and @elements.all(element => {
      element.corner.x <= @history.width and element.corner.y <= @history.height
    })
}

fn read_save(contents: [u8], screen: Picture) -> Save {
  claim if succeeds {
    result.history.width == screen.width
      and result.history.height == screen.height
      and result.history.totals.size == screen.levels.size
  }

  claim every saved: Save {
    if holds(contents, saved) and saved.suits(screen) { succeeds and result == saved }
  }

  var input = cursor.new(contents)
  if input.be16() != version { fail SaveError.unknown_version }

  width = Int(input.be16())
  height = Int(input.be16())
  if width != screen.width or height != screen.height { fail SaveError.wrong_size }

  frames = Frames.of(input.be64()) else fail SaveError.damaged
  elements = read_elements(edit input)
  totals = unpack(input.rest, screen.levels.size) else fail SaveError.damaged
  Save { history: History { width, height, frames, totals }, elements }
}

fn read_elements(edit input: Cursor) -> List<SavedElement> {
  claim every elements: List<SavedElement> {
    if (old input.rest).starts_with(elements_bytes(elements)) {
      succeeds and result == elements and old input.rest == elements_bytes(elements) + input.rest
    }
  }

  count = input.varint_size()
  var found = List<SavedElement>()
  for done in 0..count {
    invariant every elements: List<SavedElement> {
      if (old input.rest).starts_with(elements_bytes(elements)) {
        count == elements.size
          and found == elements[..done]
          and old input.rest
            == leb128.encoding(count) + elements[..done].flat_map(element_bytes) + input.rest
      }
    }

    found.push(read_element(edit input))
  }

  found
}

fn read_element(edit input: Cursor) -> SavedElement {
  claim every element: SavedElement {
    if (old input.rest).starts_with(element_bytes(element)) {
      succeeds and result == element and old input.rest == element_bytes(element) + input.rest
    }
  }

  name = copy (input.length_prefixed().utf8() else fail SaveError.damaged)
  corner = Point { x: input.be16(), y: input.be16() }
  brightness = Percent.of(input.u8()) else fail SaveError.damaged
  SavedElement { name, corner, brightness }
}

// A guard with a screen of that size could have held it.
pub spec fn Save.suits(self, screen: Picture) -> Bool {
  @history.is_possible(screen) and every element in @elements {
    element.corner.x <= screen.width and element.corner.y <= screen.height
  }
}

pub spec fn is_encoding(bytes: [u8], save: Save) -> Bool {
  contents_of(bytes) is some(contents) and holds(contents, save)
}

spec fn holds(contents: [u8], save: Save) -> Bool {
  opaque
  head = head_bytes(save)
  contents.starts_with(head) and is_packing(contents[head.size..], save.history.totals)
}

spec fn head_bytes(save: Save) -> List<u8> {
  big_endian_bytes(version, 2)
    + big_endian_bytes(save.history.width, 2)
    + big_endian_bytes(save.history.height, 2)
    + big_endian_bytes(save.history.frames, 8)
    + elements_bytes(save.elements)
}

spec fn elements_bytes(elements: [SavedElement]) -> List<u8> {
  leb128.encoding(elements.size) + elements.flat_map(element_bytes)
}

spec fn element_bytes(element: SavedElement) -> List<u8> {
  leb128.encoding(element.name.size)
    + element.name.bytes
    + big_endian_bytes(element.corner.x, 2)
    + big_endian_bytes(element.corner.y, 2)
    + [u8(element.brightness)]
}
