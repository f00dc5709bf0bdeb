// What a save holds, and how it's written and read. README.md gives the byte layout.

import cursor { Cursor }
import leb128
import ./envelope { contents_of, enclose }
import ./geometry { Point }
import ./layout { Percent }
import ./ledger { Frames, History, full_glow }
import ./picture { Picture, channels }
import ./runs { pack, unpack }

// Any change to the layout needs a new version, since lockers keep their saves across updates.
const version = 1

pub data SavedElement { name: Text, corner: Point, brightness: Percent }
pub data Save { history: History, elements: List<SavedElement> }

pub type SaveError = damaged | unknown_version | wrong_size

pub SaveError is Shown {
  fn text(self) -> Text {
    match self {
      :damaged => "damaged"
      :unknown_version => "of an unknown version"
      :wrong_size => "for a screen of another size"
    }
  }
}

pub fn encode(save: Save) -> List<u8> {
  proved require save.history.totals.size % channels == 0

  var out = List<u8>()
  out.put_be16(version)
  out.put_be16(u16(save.history.width))
  out.put_be16(u16(save.history.height))
  out.put_be64(u64(save.history.frames))
  put_elements(edit out, save.elements)
  out.append(pack(save.history.totals))
  enclose(out)
}

fn put_elements(edit out: List<u8>, elements: [SavedElement]) {
  leb128.put(edit out, u64(elements.size))
  for element in elements { put_element(edit out, element) }
}

fn put_element(edit out: List<u8>, element: SavedElement) {
  cursor.put_length_prefixed(edit out, element.name.bytes)
  out.put_be16(u16(element.corner.x))
  out.put_be16(u16(element.corner.y))
  out.push(u8(element.brightness))
}

// The size is checked before the totals are unpacked, so no save can ask for more memory for them
// than this screen needs.
pub fn decode(bytes: [u8], screen: Picture) -> Save fails SaveError {
  contents = contents_of(bytes) else fail :damaged
  save = read_save(contents, screen) catch cursor.Error(_) { fail :damaged }
  if not save.is_possible() { fail :damaged }
  save
}

// Whether a guard could hold this. An empty sprite's corner may be on the right or bottom edge.
fn Save.is_possible(self) -> Bool {
  @history.totals.all(total => 0 <= total <= @history.frames * full_glow)
    and @elements.all(element => {
      element.corner.x <= @history.width and element.corner.y <= @history.height
    })
}

fn read_save(contents: [u8], screen: Picture) -> Save {
  var input = cursor.new(contents)
  if input.be16() != version { fail SaveError.unknown_version }

  width = Int(input.be16())
  height = Int(input.be16())
  if width != screen.width or height != screen.height { fail SaveError.wrong_size }

  frames = Frames.of(input.be64()) else fail SaveError.damaged
  elements = read_elements(edit input)
  totals = unpack(input.rest, screen.levels.size) else fail SaveError.damaged
  Save { history: History { width, height, frames, totals }, elements }
}

fn read_elements(edit input: Cursor) -> List<SavedElement> {
  count = input.varint_size()
  var found = List<SavedElement>()
  for _ in 0..count { found.push(read_element(edit input)) }
  found
}

fn read_element(edit input: Cursor) -> SavedElement {
  name = copy (input.length_prefixed().utf8() else fail SaveError.damaged)
  corner = Point { x: input.be16(), y: input.be16() }
  brightness = Percent.of(input.u8()) else fail SaveError.damaged
  SavedElement { name, corner, brightness }
}
