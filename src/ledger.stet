// Keeps what's on the screen, and how much each of its subpixels has worn.
//
// Counting a frame touches no pixels. The screen is cut into tiles, and each remembers the frame at
// which it was last settled. Its pixels haven't changed since, so what they owe is their glow times
// the frames that have passed. That's added to their totals just before one of them changes.

import ./geometry { Pixels, Point, Rect }
import ./picture { Picture, Rgb, channels }

// Tiles are wide, so that settling one runs along memory.
const tile_width = 64
const tile_height = 8

pub const full_glow = 255 * 255

// A total can't overflow in this many frames, which is 74,000 years at 60 a second.
pub const max_frames = Int.max_value() / full_glow

pub type Frames = Int where 0 <= it <= max_frames
pub type Wear = Rgb<Int>

// The wear that one frame at this level adds. Light grows roughly with the square of the level.
pub fn glow(level: u8) -> u16 { u16(level) * u16(level) }

pub type Ledger {
  pub readonly screen: Picture,
  pub readonly frames: Frames,
  // Each subpixel's wear when its tile was last settled, in the order of the screen's levels.
  settled: List<Int>,
  // The frame at which each tile was last settled, left to right and then top to bottom.
  settled_at: List<Frames>,
}

pub data TooManyFrames {}

pub TooManyFrames is Shown {
  fn text(self) -> Text { "the wear totals can't count more than {max_frames} frames" }
}

// The wear so far as plain data, for the caller to save. The totals are in the order of a
// picture's levels.
pub data History { width: Pixels, height: Pixels, frames: Frames, totals: List<Int> }

pub type HistoryError = wrong_size | impossible_total

pub HistoryError is Shown {
  fn text(self) -> Text {
    match self {
      :wrong_size => "the history is for a screen of another size"
      :impossible_total => "the history has a total that its frames couldn't have given"
    }
  }
}

pub fn Ledger.new(take screen: Picture) -> Ledger {
  totals = List.filled(screen.levels.size, 0)
  settled_ledger(screen, 0, totals)
}

pub fn Ledger.resume(take screen: Picture, take history: History) -> Ledger fails HistoryError {
  History { width, height, frames, totals } = take history
  if width != screen.width or height != screen.height { fail :wrong_size }
  if totals.size != screen.levels.size { fail :wrong_size }
  if not totals.all(total => 0 <= total <= frames * full_glow) { fail :impossible_total }
  settled_ledger(screen, frames, totals)
}

fn settled_ledger(take screen: Picture, frames: Frames, take settled: List<Int>) -> Ledger {
  tile_count = screen.width.ceil_div(tile_width) * screen.height.ceil_div(tile_height)
  Ledger { screen, frames, settled, settled_at: List.filled(tile_count, frames) }
}

pub fn Ledger.history(self) -> History {
  row_size = @screen.width * channels
  var totals = List.filled(@settled.size, 0)
  for y in 0..@screen.height {
    @read_row(0, y, edit totals[y * row_size..(y + 1) * row_size])
  }

  History { width: @screen.width, height: @screen.height, frames: @frames, totals }
}

// Counts more frames of what's on the screen now.
pub fn Ledger.advance(edit self, frames: Frames) fails TooManyFrames {
  claim fails == (old @frames + frames > max_frames)
  claim @frames == old @frames + if succeeds { frames } else { 0 }
  claim identical(self, Ledger { ..old self, frames: @frames })

  @frames = Frames.of(@frames + frames) else fail TooManyFrames {}
}

// Puts a picture on the screen, and settles just the tiles in which it changes a pixel.
pub fn Ledger.draw(edit self, picture: Picture, at: Point) {
  require @screen.bounds().contains(picture.bounds().moved_to(at))

  target = picture.bounds().moved_to(at)
  for row in target.y / tile_height..target.bottom().ceil_div(tile_height) {
    for column in target.x / tile_width..target.right().ceil_div(tile_width) {
      tile = @tile(column, row)
      part = tile.intersection(target) else continue
      if @already_shows(part, picture, at) { continue }

      @settle(tile)
      @screen.edit_rows(part, (y, edit levels) => {
        levels.copy_from(picture.row(part.x - at.x, y - at.y, part.width))
      })
    }
  }
}

fn Ledger.already_shows(self, part: Rect, picture: Picture, at: Point) -> Bool {
  every y in part.y..part.bottom() {
    @screen.row(part.x, y, part.width) == picture.row(part.x - at.x, y - at.y, part.width)
  }
}

fn Ledger.settle(edit self, tile: Rect) {
  index = @tile_index(tile.x, tile.y)
  owed_frames = @frames - @settled_at[index]
  if owed_frames == 0 { return }

  for y in tile.y..tile.bottom() {
    levels = @screen.row(tile.x, y, tile.width)
    start = @screen.offset(tile.x, y)
    add_glow(edit @settled[start..start + levels.size], levels, owed_frames)
  }

  @settled_at[index] = @frames
}

// Fills `totals` with the wear so far of a run of pixels in one row, from the one at x, y.
pub fn Ledger.read_row(self, x: Pixels, y: Pixels, edit totals: [Int]) {
  require totals.size % channels == 0, x + totals.size / channels <= @screen.width

  totals.copy_from(@settled[@screen.offset(x, y)..][..totals.size])
  end = x + totals.size / channels
  for column in x / tile_width..end.ceil_div(tile_width) {
    left = max(x, column * tile_width)
    right = min(end, (column + 1) * tile_width)
    owed_frames = @frames - @settled_at[@tile_index(left, y)]
    levels = @screen.row(left, y, right - left)
    add_glow(edit totals[(left - x) * channels..(right - x) * channels], levels, owed_frames)
  }
}

// Returns none for a pixel that's off the screen.
pub fn Ledger.wear_at(self, x: Int, y: Int) -> Wear? {
  if not (0 <= x < @screen.width and 0 <= y < @screen.height) { return none }
  var totals = [0; channels]
  @read_row(x, y, edit totals)
  Wear { red: totals[0], green: totals[1], blue: totals[2] }
}

// The tiles at the right and bottom edges may be cut short.
fn Ledger.tile(self, column: Int, row: Int) -> Rect {
  x = column * tile_width
  y = row * tile_height
  width = min(tile_width, @screen.width - x)
  Rect { x, y, width, height: min(tile_height, @screen.height - y) }
}

fn Ledger.tile_index(self, x: Pixels, y: Pixels) -> Int {
  y / tile_height * @screen.width.ceil_div(tile_width) + x / tile_width
}

simd fn add_glow(edit totals: [Int], levels: [u8], frames: Frames) {
  require totals.size == levels.size

  // The sum never wraps, since a total is at most full_glow * max_frames. A check here would keep
  // the loop from being vectorized.
  for at, level in levels { totals[at] = totals[at] +% Int(glow(level)) * frames }
}
