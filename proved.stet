// The rules as a caller would see them broken, a pixel at a time. This file is only here for its
// proofs, and the package's users can't import it.

import ./burnguard {
  Color, Element, Frames, Guard, History, HistoryError, NoUsableSave, Picture, Pixels, Point,
  Policy, Sprite, Subpixel, Wear,
}
import ./src/envelope { a_changed_byte_shows, a_new_length_shows }
import ./src/ink_spec { Design, visibility }
import ./src/saving { decode }
import ./src/sprite { painted_level }

pub proof fn no_pixel_has_two_elements(guard: Guard, x: Int, y: Int) {
  claim every i, first in guard.places() {
    every j, second in guard.places() {
      if first.bounds.has_pixel(x, y) and second.bounds.has_pixel(x, y) { i == j }
    }
  }
}

pub proof fn no_pixel_strays_from_its_area(guard: Guard, x: Int, y: Int) {
  claim every place in guard.places() {
    if place.bounds.has_pixel(x, y) { place.area.has_pixel(x, y) }
  }
}

pub proof fn outside_every_area_the_background_shows(
  guard: Guard,
  background: Picture,
  elements: [Element],
  x: Int,
  y: Int,
) {
  require guard.is_made_of(background, elements), not guard.is_in_session
  require every element in elements { not element.area.has_pixel(x, y) }
  claim guard.screen().color_at(x, y) == background.color_at(x, y)
}

// Each solid pixel of an element is on the screen, no dimmer than the element's minimum and no
// brighter than it was drawn. Here x and y are in the sprite.
pub proof fn no_element_is_hidden_or_too_dim(
  guard: Guard,
  background: Picture,
  elements: [Element],
  index: Size,
  x: Pixels,
  y: Pixels,
) {
  require guard.is_made_of(background, elements), not guard.is_in_session, index < elements.size
  require elements[index].sprite.opacities.color_at(x, y)
    == Color { red: 255, green: 255, blue: 255 }

  spec bounds = guard.places()[index].bounds
  spec least = elements[index].min_brightness

  claim elements[index].sprite.colors.color_at(x, y) is some(drawn)
    and guard.screen().color_at(bounds.x + x, bounds.y + y) is some(shown)
    and is_lit(shown.red, drawn.red, least)
    and is_lit(shown.green, drawn.green, least)
    and is_lit(shown.blue, drawn.blue, least)
}

spec fn is_lit(shown: Int, drawn: Int, least_percent: Int) -> Bool {
  shown <= drawn and shown * 100 >= drawn * least_percent
}

// Each pixel of an element's ink stands out on the screen by the least visibility, or by as much as
// it did on the first welcome screen if that's less. Here x and y are in the sprite.
pub proof fn no_ink_fades_into_the_background(
  first: Guard,
  guard: Guard,
  background: Picture,
  elements: [Element],
  index: Size,
  x: Int,
  y: Int,
) {
  require first.is_as_given(background, elements), index < elements.size
  require guard.is_made_of(background, elements), not guard.is_in_session

  spec pixels = elements[index].sprite.colors.bounds()
  spec start = first.places()[index].bounds.corner()
  spec corner = guard.places()[index].bounds.corner()
  spec given = stands_out_by(first.screen(), background, start, x, y)
  spec is_ink = pixels.has_pixel(x, y) and every other_x: Int, other_y: Int {
    if pixels.has_pixel(other_x, other_y) {
      2 * given >= stands_out_by(first.screen(), background, start, other_x, other_y)
    }
  }

  claim if is_ink {
    stands_out_by(guard.screen(), background, corner, x, y)
      >= min(Int(elements[index].least_visibility), given)
  }

  spec design = Design {
    sprite: elements[index].sprite,
    background,
    start,
    least_visibility: elements[index].least_visibility,
  }

  prove design.is_readable(corner, guard.places()[index].brightness)
  visibility_is_what_the_screen_shows(first, background, elements, index)
  visibility_is_what_the_screen_shows(guard, background, elements, index)
  prove if is_ink { design.is_ink(x, y) }
}

proof fn visibility_is_what_the_screen_shows(
  guard: Guard,
  background: Picture,
  elements: [Element],
  index: Size,
) {
  require guard.is_made_of(background, elements), not guard.is_in_session, index < elements.size

  spec sprite = elements[index].sprite
  spec place = guard.places()[index]

  claim every x: Int, y: Int {
    if sprite.colors.bounds().has_pixel(x, y) {
      stands_out_by(guard.screen(), background, place.bounds.corner(), x, y)
        == visibility(sprite, background, place.bounds.corner(), place.brightness, x, y)
    }
  }

  prove every spot: Subpixel {
    if spot.is_in(place.bounds) {
      guard.screen().level(spot) == painted_level(sprite, place, spot, background.level(spot))
    }
  }
}

spec fn stands_out_by(screen: Picture, background: Picture, corner: Point, x: Int, y: Int) -> Int {
  opaque
  red = Subpixel { x: corner.x + x, y: corner.y + y, channel: 0 }
  (green, blue) = (Subpixel { ..red, channel: 1 }, Subpixel { ..red, channel: 2 })
  max(
    gap(screen, background, red),
    max(gap(screen, background, green), gap(screen, background, blue)),
  )
}

spec fn gap(screen: Picture, background: Picture, spot: Subpixel) -> Int {
  (Int(screen.level(spot)) - background.level(spot)).abs()
}

// An element that's given on the page's plain color never covers the page's own text, or a band, if
// that differs from the plain color by more than its leeway.
pub proof fn no_detail_of_the_page_is_covered(
  guard: Guard,
  background: Picture,
  elements: [Element],
  index: Size,
  plain: u8,
  detail: Subpixel,
) {
  require guard.is_made_of(background, elements), index < elements.size
  require every spot: Subpixel {
    if spot.is_in(elements[index].sprite.bounds_at(elements[index].at))
        and spot.channel == detail.channel {
      background.level(spot) == plain
    }
  }

  require (Int(background.level(detail)) - plain).abs() > elements[index].leeway
  claim not detail.is_in(guard.places()[index].bounds)
}

// After a change, the Guard is made of the same elements but for that sprite. So the other laws
// here hold of the latest sprites, including those on readability and restoring.
pub fn a_new_sprite_is_as_though_given(
  edit guard: Guard,
  background: Picture,
  edit elements: [Element],
  index: Size,
  sprite: Sprite,
) {
  proved require guard.is_made_of(background, elements) and index < elements.size
  claim guard.is_made_of(background, elements)

  _ = guard.set_sprite(index, sprite)
  elements[index].sprite = sprite
}

// A clock can't be left out of date if it may fade away, or if it's where it was given.
pub fn an_element_that_may_fade_or_is_unmoved_never_refuses_a_change(
  take guard: Guard,
  background: Picture,
  elements: [Element],
  index: Size,
  sprite: Sprite,
) {
  proved require guard.is_made_of(background, elements) and index < elements.size
  proved require sprite.colors.bounds() == elements[index].sprite.colors.bounds()
  proved require elements[index].least_visibility == 0
    or guard.places()[index].bounds.corner() == elements[index].at
  claim succeeds

  _ = guard.set_sprite(index, sprite)
}

// Nor can it be if its whole area is one plain color, however it has moved and dimmed.
pub fn a_plain_area_never_refuses_a_change(
  take guard: Guard,
  background: Picture,
  elements: [Element],
  index: Size,
  sprite: Sprite,
  plain: [u8; 3],
) {
  proved require guard.is_made_of(background, elements) and index < elements.size
  proved require sprite.colors.bounds() == elements[index].sprite.colors.bounds()
  proved require every spot: Subpixel {
    if spot.is_in(elements[index].area) and background.has(spot) {
      background.level(spot) == plain[spot.channel]
    }
  }

  claim succeeds

  // Fully lit, it looks just as it would where it was given.
  spec Element { at: start, least_visibility, .. } = elements[index]
  spec design = Design { sprite, background, start, least_visibility }
  spec corner = guard.places()[index].bounds.corner()
  prove every x: Int, y: Int {
    if sprite.colors.bounds().has_pixel(x, y) {
      visibility(sprite, background, corner, 100, x, y) == design.given_visibility(x, y)
    }
  } by {
    the_same_background_looks_the_same(design, corner, x, y)
  }

  prove design.is_readable(corner, 100)
  _ = guard.set_sprite(index, sprite)
}

proof fn the_same_background_looks_the_same(design: Design, corner: Point, x: Int, y: Int) {
  require every channel in 0..3 {
    design.background.level(Subpixel { x: corner.x + x, y: corner.y + y, channel })
      == design.background.level(Subpixel { x: design.start.x + x, y: design.start.y + y, channel })
  }

  claim visibility(design.sprite, design.background, corner, 100, x, y)
    == design.given_visibility(x, y)
}

pub type Call =
  | advance(Frames)
  | rebalance(Policy)
  | set_sprite(Int, Sprite)
  | begin_session
  | draw(Picture, Point)
  | end_session

// Makes any calls at all, while counting one pixel's wear a frame at a time from what's on the
// screen. Returns whether the Guard's total agrees.
pub fn agrees_with_counting_every_frame(take guard: Guard, calls: [Call], x: Int, y: Int) -> Bool {
  require guard.screen().color_at(x, y) is not none
  claim result

  var counted = guard.wear_at(x, y) else return false
  for call in calls {
    invariant guard.wear_at(x, y) == counted

    match call {
      :advance(frames) => {
        color = guard.screen().color_at(x, y) else return false
        guard.advance(frames) catch _ { continue }
        counted.red = count_each_frame(counted.red, color.red, frames)
        counted.green = count_each_frame(counted.green, color.green, frames)
        counted.blue = count_each_frame(counted.blue, color.blue, frames)
      }
      :rebalance(policy) => _ = guard.rebalance(policy)
      :set_sprite(index, sprite) => _ = guard.set_sprite(index, sprite) catch _ { continue }
      :begin_session => guard.begin_session()
      :draw(content, at) => guard.draw(content, at) catch _ {}
      :end_session => guard.end_session()
    }
  }

  guard.wear_at(x, y) == counted
}

fn count_each_frame(before: Int, level: u8, frames: Frames) -> Int {
  claim result == before + Int(level) * Int(level) * frames

  var total = before
  for frame in 0..frames {
    invariant total == before + Int(level) * Int(level) * frame

    total += Int(level) * Int(level)
  }

  total
}

// A Guard's own history is never refused, and gives back the same totals.
pub proof fn a_restart_loses_no_wear(
  guard: Guard,
  background: Picture,
  elements: [Element],
  x: Int,
  y: Int,
) {
  require background.bounds() == guard.screen().bounds()
  claim not (Guard.resume(background, elements, guard.history()) fails HistoryError)
  claim if Guard.resume(background, elements, guard.history()) returns resumed {
    resumed.frames() == guard.frames() and resumed.wear_at(x, y) == guard.wear_at(x, y)
  }
}

// A Guard's own save gives back the same wear, places and welcome screen.
pub proof fn a_restored_guard_is_as_it_was(
  guard: Guard,
  background: Picture,
  elements: [Element],
  saves: [List<u8>],
  x: Int,
  y: Int,
) {
  require guard.is_made_of(background, elements), saves.size == 1, saves[0] == guard.save()
  claim if Guard.restore(background, elements, saves) returns restored {
    after = restored.guard
    after.frames() == guard.frames()
      and after.wear_at(x, y) == guard.wear_at(x, y)
      and after.places() == guard.places()
      and not restored.carried_on.has(false)
      and (guard.is_in_session or after.screen().color_at(x, y) == guard.screen().color_at(x, y))
  }

  if Guard.restore(background, elements, saves) returns restored {
    prove restored.used == 0
    saved = decode(saves[0], background)
    one_history_is_one_wear(guard, restored.guard, saved.history, x, y)
    prove every carried_on in restored.carried_on { carried_on }
    prove restored.guard.places() == guard.places()
    if not guard.is_in_session {
      the_same_places_look_the_same(guard, restored.guard, background, elements, x, y)
    }
  }
}

proof fn one_history_is_one_wear(first: Guard, second: Guard, history: History, x: Int, y: Int) {
  require first.has_history(history), second.has_history(history)
  claim first.wear_at(x, y) == second.wear_at(x, y)
}

proof fn the_same_places_look_the_same(
  first: Guard,
  second: Guard,
  background: Picture,
  elements: [Element],
  x: Int,
  y: Int,
) {
  require first.is_made_of(background, elements), second.is_made_of(background, elements)
  require first.places() == second.places(), not first.is_in_session, not second.is_in_session
  claim first.screen().color_at(x, y) == second.screen().color_at(x, y)
}

// The save that's used is never a Guard's save cut short, added to, or with one byte changed.
pub proof fn a_damaged_save_is_never_used(
  guard: Guard,
  whole: [u8],
  background: Picture,
  elements: [Element],
  saves: [List<u8>],
  index: Size,
  at: Size,
  byte: u8,
) {
  require whole == guard.save(), index < saves.size, saves[index] != whole
  require whole.starts_with(saves[index])
    or saves[index].starts_with(whole)
    or (at < whole.size and saves[index] == whole.with_item_at(at, byte))
  claim if Guard.restore(background, elements, saves) returns restored { restored.used != index }

  // The length catches the first two kinds of damage, and the checksum the third.
  if saves[index].size < whole.size {
    a_new_length_shows(saves[index], whole)
  } else if saves[index].size > whole.size {
    a_new_length_shows(whole, saves[index])
  } else {
    a_changed_byte_shows(whole, saves[index], at, byte)
  }
}
