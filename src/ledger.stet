// Keeps what's on the screen, and how much each of its subpixels has worn.
//
// Counting a frame touches no pixels. The screen is cut into tiles, and each remembers the frame at
// which it was last settled. Its pixels haven't changed since, so what they owe is their glow times
// the frames that have passed. That's added to their totals just before one of them changes.

import ./geometry { Pixels, Point, Rect }
import ./picture {
  Picture, Rgb, Subpixel, along_row, already_shows, channels, copy_part, index_is_in_range,
  run_is_contiguous, subpixel_at,
}

// Tiles are wide, so that settling one runs along memory.
const tile_width = 64
const tile_height = 8

pub const full_glow = 255 * 255

// A total can't overflow in this many frames, which is 74,000 years at 60 a second.
pub const max_frames = Int.max_value() / full_glow

pub type Frames = Int where 0 <= it <= max_frames
pub type Wear = Rgb<Int>

// The wear that one frame at this level adds. Light grows roughly with the square of the level.
pub fn glow(level: u8) -> u16 { u16(level) * u16(level) }

pub type Ledger {
  pub readonly screen: Picture,
  pub readonly frames: Frames,
  // Each subpixel's wear when its tile was last settled, in the order of the screen's levels.
  settled: List<Int>,
  // The frame at which each tile was last settled, left to right and then top to bottom.
  settled_at: List<Frames>,
}
  claim @settled.size == @screen.levels.size
  claim @settled_at.size == tile_count(@screen)
  claim every frame in @settled_at { frame <= @frames }

  // No total is more than white would have given, which is why none can overflow.
  claim every spot: Subpixel {
    if @screen.has(spot) { 0 <= @settled_wear(spot) <= @settled_frame(spot) * full_glow }
  }

  // A tile's account is settled only when its pixels change.
  claim every pub method { @has_settled_only_changes(old self) }

// A subpixel's total: what's been settled, and what it has owed since.
pub spec fn Ledger.wear(self, spot: Subpixel) -> Int {
  @settled_wear(spot) + wear_from(@screen.level(spot), @frames - @settled_frame(spot))
}

// The wear that some frames at one level give.
pub spec fn wear_from(level: u8, frames: Int) -> Int {
  opaque

  claim if frames >= 0 { 0 <= result <= frames * full_glow }

  Int(level) * Int(level) * frames
}

pub spec fn Ledger.has_same_wear(self, other: Ledger) -> Bool {
  @frames == other.frames and @screen.bounds() == other.screen.bounds() and every spot: Subpixel {
    if @screen.has(spot) { @wear(spot) == other.wear(spot) }
  }
}

pub spec fn Ledger.has_settled_only_changes(self, before: Ledger) -> Bool {
  every spot: Subpixel {
    if @screen.has(spot) and not @has_same_account(before, spot) {
      tile_differs(@screen, before.screen, spot.x / tile_width, spot.y / tile_height)
    }
  }
}

spec fn Ledger.has_same_account(self, other: Ledger, spot: Subpixel) -> Bool {
  @settled_wear(spot) == other.settled_wear(spot)
    and @settled_frame(spot) == other.settled_frame(spot)
}

spec fn tile_differs(screen: Picture, other: Picture, column: Int, row: Int) -> Bool {
  any spot: Subpixel {
    screen.has(spot)
      and spot.x / tile_width == column
      and spot.y / tile_height == row
      and screen.level(spot) != other.level(spot)
  }
}

spec fn Ledger.settled_wear(self, spot: Subpixel) -> Int {
  @settled.get(spot.index(@screen.width)) else 0
}

spec fn Ledger.settled_frame(self, spot: Subpixel) -> Int {
  @settled_at.get(tile_of(spot, @screen.width)) else 0
}

spec fn tile_of(spot: Subpixel, width: Int) -> Int {
  opaque
  spot.y / tile_height * width.ceil_div(tile_width) + spot.x / tile_width
}

pub data TooManyFrames {}

pub TooManyFrames is Shown {
  fn text(self) -> Text { "the wear totals can't count more than {max_frames} frames" }
}

// The wear so far as plain data, for the caller to save. The totals are in the order of a
// picture's levels.
pub data History { width: Pixels, height: Pixels, frames: Frames, totals: List<Int> }

// It's for a screen of that size, and no total is negative or more than its frames of white.
pub spec fn History.is_possible(self, screen: Picture) -> Bool {
  @width == screen.width
    and @height == screen.height
    and @totals.size == screen.levels.size
    and every total in @totals { 0 <= total <= @frames * full_glow }
}

pub spec fn Ledger.has_history(self, history: History) -> Bool {
  history.width == @screen.width
    and history.height == @screen.height
    and history.frames == @frames
    and history.totals.size == @screen.levels.size
    and every spot: Subpixel {
      if @screen.has(spot) { history.totals.get(spot.index(history.width)) == @wear(spot) }
    }
}

pub type HistoryError = wrong_size | impossible_total

pub HistoryError is Shown {
  fn text(self) -> Text {
    match self {
      :wrong_size => "the history is for a screen of another size"
      :impossible_total => "the history has a total that its frames couldn't have given"
    }
  }
}

pub fn Ledger.new(take screen: Picture) -> Ledger {
  claim result.screen == screen and result.frames == 0
  claim every spot: Subpixel {
    if screen.has(spot) { result.wear(spot) == 0 }
  }

  totals = List.filled(screen.levels.size, 0)
  settled_ledger(screen, 0, totals)
}

pub fn Ledger.resume(take screen: Picture, take history: History) -> Ledger fails HistoryError {
  claim succeeds == history.is_possible(screen)
  claim if succeeds { result.screen == screen and result.has_history(history) }

  History { width, height, frames, totals } = take history
  if width != screen.width or height != screen.height { fail :wrong_size }
  if totals.size != screen.levels.size { fail :wrong_size }
  if not totals.all(total => 0 <= total <= frames * full_glow) { fail :impossible_total }
  settled_ledger(screen, frames, totals)
}

fn settled_ledger(take screen: Picture, frames: Frames, take settled: List<Int>) -> Ledger {
  proved require settled.size == screen.levels.size
  proved require every total in settled { 0 <= total <= frames * full_glow }
  claim result.screen == screen and result.frames == frames
  claim every spot: Subpixel {
    if screen.has(spot) { settled.get(spot.index(screen.width)) == result.wear(spot) }
  }

  proof is_indexed(screen)
  settled_at = List.filled(tile_count(screen), frames)
  Ledger { screen, frames, settled, settled_at }
}

fn tile_count(screen: Picture) -> Int {
  screen.width.ceil_div(tile_width) * screen.height.ceil_div(tile_height)
}

pub fn Ledger.history(self) -> History {
  claim @has_history(result) and result.is_possible(@screen)

  row_size = @screen.width * channels
  var totals = List.filled(@settled.size, 0)
  for y in 0..@screen.height {
    invariant every spot: Subpixel {
      if @screen.has(spot) and spot.y < y { totals.get(spot.index(@screen.width)) == @wear(spot) }
    }

    @read_row(0, y, edit totals[y * row_size..(y + 1) * row_size])
  }

  History { width: @screen.width, height: @screen.height, frames: @frames, totals }
}

// Counts more frames of what's on the screen now.
pub fn Ledger.advance(edit self, frames: Frames) fails TooManyFrames {
  claim fails == (old @frames + frames > max_frames)
  claim @frames == old @frames + if succeeds { frames } else { 0 }
  claim identical(self, Ledger { ..old self, frames: @frames })
  claim every spot: Subpixel {
    @wear(spot) == (old self).wear(spot) + wear_from(@screen.level(spot), @frames - old @frames)
  }

  @frames = Frames.of(@frames + frames) else fail TooManyFrames {}
}

// Puts a picture on the screen, and settles just the tiles in which it changes a pixel.
pub fn Ledger.draw(edit self, picture: Picture, at: Point) {
  require @screen.bounds().contains(picture.bounds().moved_to(at))
  claim @has_same_wear(old self)
  claim every spot: Subpixel {
    if @screen.has(spot) {
      @screen.level(spot) == (old @screen).level_with(picture, at, spot)
    }
  }

  target = picture.bounds().moved_to(at)
  for row in target.y / tile_height..target.bottom().ceil_div(tile_height) {
    for column in target.x / tile_width..target.right().ceil_div(tile_width) {
      invariant @has_same_wear(old self)
      invariant @has_settled_only_changes(old self)
      invariant is_drawn_up_to(column, row, @screen, old @screen, picture, at)

      tile = @tile(column, row)
      part = tile.intersection(target) else continue
      if already_shows(@screen, part, picture, at) { continue }

      @settle(tile)
      copy_part(edit @screen, part, picture, at)
    }
  }
}

fn Ledger.settle(edit self, tile: Rect) {
  proved require tile.x % tile_width == 0 and tile.y % tile_height == 0
  proved require tile.width > 0 and tile.width == min(tile_width, @screen.width - tile.x)
  proved require tile.height > 0 and tile.height == min(tile_height, @screen.height - tile.y)
  claim @screen == old @screen and @frames == old @frames
  claim every spot: Subpixel {
    if @screen.has(spot) {
      if spot.is_in(tile) {
        @settled_wear(spot) == (old self).wear(spot) and @settled_frame(spot) == @frames
      } else {
        @settled_wear(spot) == (old self).settled_wear(spot)
          and @settled_frame(spot) == (old self).settled_frame(spot)
      }
    }
  }

  index = @tile_index(tile.x, tile.y)
  proof tiles_are_apart(@screen.width, tile.x, tile.y)
  prove every spot: Subpixel {
    if @screen.has(spot) { spot.is_in(tile) == (tile_of(spot, @screen.width) == index) }
  }

  owed_frames = @frames - @settled_at[index]
  if owed_frames == 0 { return }

  for y in tile.y..tile.bottom() {
    invariant every spot: Subpixel {
      if @screen.has(spot) {
        @settled.get(spot.index(@screen.width))
          == if spot.is_in(tile) and spot.y < y {
            (old self).wear(spot)
          } else {
            (old self).settled_wear(spot)
          }
      }
    }

    levels = @screen.row(tile.x, y, tile.width)
    start = @screen.offset(tile.x, y)
    add_glow(edit @settled[start..start + levels.size], levels, owed_frames)
  }

  @settled_at[index] = @frames
}

// Fills `totals` with the wear so far of a run of pixels in one row, from the one at x, y.
pub fn Ledger.read_row(self, x: Pixels, y: Pixels, edit totals: [Int]) {
  require totals.size % channels == 0, x + totals.size / channels <= @screen.width
  require y < @screen.height
  claim every total in totals { 0 <= total <= @frames * full_glow }
  claim every spot: Subpixel {
    if @screen.has(spot) and spot.y == y and x <= spot.x < x + totals.size / channels {
      totals[(spot.x - x) * channels + spot.channel] == @wear(spot)
    }
  }

  totals.copy_from(@settled[@screen.offset(x, y)..][..totals.size])
  end = x + totals.size / channels
  proof run_is_contiguous(@screen, x, y, end - x)
  for column in x / tile_width..end.ceil_div(tile_width) {
    invariant every spot: Subpixel {
      if @screen.has(spot) and spot.y == y and x <= spot.x < end {
        totals[(spot.x - x) * channels + spot.channel]
          == if spot.x < column * tile_width { @wear(spot) } else { @settled_wear(spot) }
      }
    }

    left = max(x, column * tile_width)
    right = min(end, (column + 1) * tile_width)
    owed_frames = @frames - @settled_at[@tile_index(left, y)]
    levels = @screen.row(left, y, right - left)
    prove every at in (left - x) * channels..(right - x) * channels {
      totals[at] + owed_frames * full_glow <= @frames * full_glow
    } by {
      index_is_in_range(@screen, along_row(x, y, at))
    }

    add_glow(edit totals[(left - x) * channels..(right - x) * channels], levels, owed_frames)
  }
}

// Returns none for a pixel that's off the screen.
pub fn Ledger.wear_at(self, x: Int, y: Int) -> Wear? {
  claim (result is not none) == @screen.bounds().has_pixel(x, y)
  claim if result is some(wear) {
    wear.red == @wear(Subpixel { x, y, channel: 0 })
      and wear.green == @wear(Subpixel { x, y, channel: 1 })
      and wear.blue == @wear(Subpixel { x, y, channel: 2 })
  }

  if not (0 <= x < @screen.width and 0 <= y < @screen.height) { return none }
  var totals = [0; channels]
  @read_row(x, y, edit totals)
  Wear { red: totals[0], green: totals[1], blue: totals[2] }
}

// The tiles at the right and bottom edges may be cut short.
fn Ledger.tile(self, column: Int, row: Int) -> Rect {
  require 0 <= column <= @screen.width / tile_width, 0 <= row <= @screen.height / tile_height

  x = column * tile_width
  y = row * tile_height
  width = min(tile_width, @screen.width - x)
  Rect { x, y, width, height: min(tile_height, @screen.height - y) }
}

fn Ledger.tile_index(self, x: Pixels, y: Pixels) -> Int {
  y / tile_height * @screen.width.ceil_div(tile_width) + x / tile_width
}

simd fn add_glow(edit totals: [Int], levels: [u8], frames: Frames) {
  require totals.size == levels.size

  // Callers prove that no sum wraps, since a check here would keep the loop from being vectorized.
  proved require every total in totals { total + frames * full_glow <= Int.max_value() }
  claim every at, level in levels { totals[at] == (old totals)[at] + wear_from(level, frames) }

  for at, level in levels { totals[at] = totals[at] +% Int(glow(level)) * frames }
}

// The tiles before this one have the picture drawn on them, and the rest are as they were.
spec fn is_drawn_up_to(
  column: Int,
  row: Int,
  screen: Picture,
  before: Picture,
  picture: Picture,
  at: Point,
) -> Bool {
  every spot: Subpixel {
    is_done = spot.y < row * tile_height
      or (spot.y < (row + 1) * tile_height and spot.x < column * tile_width)
    if screen.has(spot) {
      screen.level(spot)
        == if is_done { before.level_with(picture, at, spot) } else { before.level(spot) }
    }
  }
}

// Every subpixel has a total, and a tile.
proof fn is_indexed(screen: Picture) {
  claim every spot: Subpixel {
    if screen.has(spot) {
      0 <= spot.index(screen.width) < screen.levels.size
        and 0 <= tile_of(spot, screen.width) < tile_count(screen)
    }
  }
}

// No two tiles have the same index.
proof fn tiles_are_apart(width: Int, x: Int, y: Int) {
  require 0 <= x < width, 0 <= y
  claim every spot: Subpixel {
    if 0 <= spot.x < width and 0 <= spot.y {
      (tile_of(spot, width) == y / tile_height * width.ceil_div(tile_width) + x / tile_width)
        == (spot.x / tile_width == x / tile_width and spot.y / tile_height == y / tile_height)
    }
  }
}

// If a second call leaves alone what the first one changed, the two settle no tile needlessly.
pub proof fn changes_add_up(first: Ledger, second: Ledger, third: Ledger) {
  require second.screen.bounds() == third.screen.bounds()
  require second.has_settled_only_changes(first), third.has_settled_only_changes(second)
  require every spot: Subpixel {
    level = second.screen.level(spot)
    if second.screen.has(spot) {
      level == first.screen.level(spot) or level == third.screen.level(spot)
    }
  }

  claim third.has_settled_only_changes(first)
}
