// The rules as a caller would see them broken, a pixel at a time. This file is only here for its
// proofs, and the package's users can't import it.

import ./burnguard { Element, Frames, Guard, HistoryError, Picture, Point, Policy, Wear }

pub proof fn no_pixel_has_two_elements(guard: Guard, x: Int, y: Int) {
  claim every i, first in guard.places() {
    every j, second in guard.places() {
      if first.bounds.has_pixel(x, y) and second.bounds.has_pixel(x, y) { i == j }
    }
  }
}

pub proof fn no_pixel_strays_from_its_area(guard: Guard, x: Int, y: Int) {
  claim every place in guard.places() {
    if place.bounds.has_pixel(x, y) { place.area.has_pixel(x, y) }
  }
}

pub type Call =
  | advance(Frames)
  | rebalance(Policy)
  | begin_session
  | draw(Picture, Point)
  | end_session

// Makes any calls at all, while counting one pixel's wear a frame at a time from what's on the
// screen. Returns whether the Guard's total agrees.
pub fn agrees_with_counting_every_frame(take guard: Guard, calls: [Call], x: Int, y: Int) -> Bool {
  require guard.screen().color_at(x, y) is not none
  claim result

  var counted = guard.wear_at(x, y) else return false
  for call in calls {
    invariant guard.wear_at(x, y) == counted

    match call {
      :advance(frames) => {
        color = guard.screen().color_at(x, y) else return false
        guard.advance(frames) catch _ { continue }
        counted.red = count_each_frame(counted.red, color.red, frames)
        counted.green = count_each_frame(counted.green, color.green, frames)
        counted.blue = count_each_frame(counted.blue, color.blue, frames)
      }
      :rebalance(policy) => _ = guard.rebalance(policy)
      :begin_session => guard.begin_session()
      :draw(content, at) => guard.draw(content, at) catch _ {}
      :end_session => guard.end_session()
    }
  }

  guard.wear_at(x, y) == counted
}

fn count_each_frame(before: Int, level: u8, frames: Frames) -> Int {
  claim result == before + Int(level) * Int(level) * frames

  var total = before
  for frame in 0..frames {
    invariant total == before + Int(level) * Int(level) * frame

    total += Int(level) * Int(level)
  }

  total
}

// A Guard's own history is never refused, and gives back the same totals.
pub proof fn a_restart_loses_no_wear(
  guard: Guard,
  background: Picture,
  elements: [Element],
  x: Int,
  y: Int,
) {
  require background.bounds() == guard.screen().bounds()
  claim not (Guard.resume(background, elements, guard.history()) fails HistoryError)
  claim if Guard.resume(background, elements, guard.history()) returns resumed {
    resumed.frames() == guard.frames() and resumed.wear_at(x, y) == guard.wear_at(x, y)
  }
}
