// Tallies how long each pixel of a screen has glowed, and shifts and dims the screen's fixed
// graphics to spread the wear.
//
// A Guard holds a copy of what's on the display. Its caller shows that, and tells it how many
// frames have passed and when a customer comes and goes.

pub module

// A panic would take a kiosk out of service, so each index, range and sum has to be proved safe.
must not panic

import ./src/choosing { choose_save, is_newest }
import ./src/dimming { lowest_readable_brightness }
import ./src/element { can_start, given_layout }
import ./src/geometry
import ./src/ghost { render_ghost }
import ./src/layout { has_only_brightened, has_same_limits }
import ./src/ledger { Ledger, max_frames, wear_from }
import ./src/picture { already_shows }
import ./src/placing { all_still_fit, are_saved_from, is_placed_from, place_from, saved_elements }
import ./src/rebalancing { is_best_step, is_good_step, step_elements }
import ./src/saving { Save, SavedElement, decode, encode }
import ./src/sprite
import ./src/welcome { Welcome, is_same_outside }

pub type Element = element.Element
pub type Policy = rebalancing.Policy
pub type Pixels = geometry.Pixels
pub type Point = geometry.Point
pub type Rect = geometry.Rect
pub type Rgb<T> = picture.Rgb<T>
pub type Color = picture.Color
pub type Picture = picture.Picture
pub type Subpixel = picture.Subpixel
pub type WrongByteCount = picture.WrongByteCount
pub type Sprite = sprite.Sprite
pub type Percent = layout.Percent
pub type Place = layout.Place
pub type LayoutError = layout.LayoutError
pub type Frames = ledger.Frames
pub type Wear = ledger.Wear
pub type TooManyFrames = ledger.TooManyFrames
pub type History = ledger.History
pub type HistoryError = ledger.HistoryError
pub type SaveError = saving.SaveError
pub type Refusal = choosing.Refusal
pub type NoUsableSave = choosing.NoUsableSave
pub type HalfLife = ghost.HalfLife
pub type Forecast = ghost.Forecast

pub type Guard { welcome: Welcome, ledger: Ledger, pub readonly is_in_session: Bool = false }
  // The rules about elements are claims on Welcome and its Layout. They're about the real screen.
  claim @screen().bounds() == @welcome.background.bounds()

  // Outside a session, the screen shows the elements just as `places` reports them.
  claim every spot: Subpixel {
    if not @is_in_session and @screen().has(spot) { @shows_welcome_at(spot) }
  }

  // Only `advance` changes a total, or the count of frames.
  claim every method except [advance] { @ledger.has_same_wear(old @ledger) }

  // No call settles a tile that it leaves looking the same, as erasing and then repainting would.
  claim every method { @ledger.has_settled_only_changes(old @ledger) }

  // The background never changes, and nor do any element's name and limits.
  claim every method { @welcome.background == old @welcome.background }
  claim every method { has_same_limits(@places(), (old self).places()) }
  claim every method {
    every i, was in old @welcome.figures {
      @welcome.figures[i].element == Element { ..was.element, sprite: @welcome.figures[i].sprite }
    }
  }

  // Only `set_sprite` changes a sprite, or what it takes for an element to be readable.
  claim every method except [set_sprite] { identical(@welcome.figures, old @welcome.figures) }

  // Nothing moves or dims while a customer is using the screen.
  claim every method {
    if old @is_in_session { has_only_brightened(@places(), (old self).places()) }
  }

  // Only `rebalance` moves or dims an element, and only `set_sprite` also brightens one. So their
  // rules cover every step.
  claim every method except [rebalance] { has_only_brightened(@places(), (old self).places()) }
  claim every method except [rebalance, set_sprite] { @places() == (old self).places() }

  // A wholly clear element waits just as it is for its next sprite, which nothing can foresee.
  claim every method except [set_sprite] {
    every i, figure in @welcome.figures {
      if figure.sprite.is_clear() { @places()[i] == (old self).places()[i] }
    }
  }

  // Only the caller can begin a session, end one, or change the screen during one.
  claim every method except [begin_session] {
    if @is_in_session { old @is_in_session }
  }
  claim every method except [end_session] {
    if old @is_in_session { @is_in_session }
  }
  claim every method except [draw] {
    if @is_in_session { @screen() == (old self).screen() }
  }

// Draws the welcome screen, which is the size of its background, with every element fully lit.
pub fn Guard.new(take background: Picture, elements: [Element]) -> Guard fails LayoutError {
  claim succeeds == can_start(background, elements)
  claim if succeeds { result.is_as_given(background, elements) }
  claim if succeeds {
    result.frames() == 0 and every spot: Subpixel {
      if background.has(spot) { result.wear(spot) == 0 }
    }
  }

  ledger = Ledger.new(background)
  start(Welcome.as_given(background, elements), ledger)
}

fn start(take welcome: Welcome, take ledger: Ledger) -> Guard {
  proved require ledger.screen == welcome.background
  claim identical(result.welcome, welcome) and not result.is_in_session
  claim result.ledger.has_same_wear(old ledger)

  welcome.redraw(edit ledger, welcome.background.bounds())
  Guard { welcome, ledger }
}

// These calls only read the guard.

// What the display should be showing. This is the picture whose frames are counted.
pub fn Guard.screen(self) -> read Picture { @ledger.screen }

// Each element's position and brightness, in the order in which the elements were given.
pub fn Guard.places(self) -> [Place] { @welcome.places() }

// How many frames have been counted.
pub fn Guard.frames(self) -> Frames { @ledger.frames }

// For each of a pixel's channels, the sum over all frames of its level squared. Returns none for a
// pixel that's off the screen.
pub fn Guard.wear_at(self, x: Int, y: Int) -> Wear? {
  claim (result is not none) == @screen().bounds().has_pixel(x, y)
  claim if result is some(wear) {
    wear.red == @wear(Subpixel { x, y, channel: 0 })
      and wear.green == @wear(Subpixel { x, y, channel: 1 })
      and wear.blue == @wear(Subpixel { x, y, channel: 2 })
  }

  @ledger.wear_at(x, y)
}

// How a plain backdrop is expected to look on the worn display.
pub fn Guard.ghost(self, forecast: Forecast = Forecast {}) -> Picture {
  render_ghost(@ledger, forecast)
}

// These calls keep the welcome screen going.

// Counts more frames of what's on the screen now, in constant time. Count the frames that have
// passed before any call that changes the screen.
pub fn Guard.advance(edit self, frames: Frames) fails TooManyFrames {
  spec counted = if succeeds { frames } else { 0 }

  claim fails == ((old self).frames() + frames > max_frames)
  claim @frames() == (old self).frames() + counted and @screen() == (old self).screen()
  claim every spot: Subpixel {
    @wear(spot) == (old self).wear(spot) + wear_from(@screen().level(spot), counted)
  }

  @ledger.advance(frames)
}

// Adjusts each element's brightness, and moves it to the nearby place that spreads the wear best,
// while keeping it readable and on its ground. Returns the parts of the screen that it redrew.
// It leaves a wholly clear element as it is, and during a session it does nothing.
pub fn Guard.rebalance(edit self, policy: Policy = Policy {}) -> List<Rect> {
  claim if old @is_in_session { result.is_empty() and identical(self, old self) }
  claim is_same_outside(result, @screen(), (old self).screen())
  claim every i in 0..@places().size {
    is_good_step(i, old @welcome, @places(), old @ledger, policy)
  }

  claim every i in 0..@places().size {
    @is_in_session or is_best_step(i, old @welcome, @places(), old @ledger, policy)
  }

  if @is_in_session { return [] }

  parts = step_elements(edit @welcome, @ledger, policy)
  @welcome.redraw_parts(edit @ledger, parts)
  parts
}

pub type SpriteError = no_such_element | wrong_size | unreadable

pub SpriteError is Shown {
  fn text(self) -> Text {
    match self {
      :no_such_element => "there's no element at that position in the list"
      :wrong_size => "the new sprite isn't the same width and height as the old one"
      :unreadable =>
        "the new sprite wouldn't be readable where the element is, even if it brightened"
    }
  }
}

// Gives the element at that position in the list a new sprite of the same size. It stays where it
// is, and brightens only as far as it has to, to be readable. Returns its rectangle, or none if no
// pixel of the screen changed. During a session none does, and the sprite appears at its end.
// The sprite's parameter has to stay `graphic`, since callers may label the argument with that
// name.
pub fn Guard.set_sprite(edit self, index: Int, take graphic: Sprite) -> Rect? fails SpriteError {
  claim succeeds == any brightness: Percent { (old @welcome).can_take(index, graphic, brightness) }
  claim every brightness: Percent {
    if (old @welcome).can_take(index, graphic, brightness) {
      @places()[index].brightness <= brightness
    }
  }

  claim every i, was in (old self).places() { i == index or @places()[i] == was }
  claim if fails { identical(self, old self) }
  claim every i, was in old @welcome.figures {
    if succeeds {
      @welcome.figures[i].sprite == if i == index { graphic } else { was.sprite }
    }
  }

  claim if succeeds {
    (result is none) == is_same_outside([], @screen(), (old self).screen())
  }

  claim if succeeds and result is some(part) {
    part == @places()[index].bounds and is_same_outside([part], @screen(), (old self).screen())
  }

  place = @places().get(index) else fail :no_such_element
  (bounds, corner) = (place.bounds, place.bounds.corner())
  if graphic.bounds_at(corner) != bounds { fail :wrong_size }

  // The element may have moved or dimmed in a way that only suited the old sprite.
  figure = @welcome.figures[index].with_sprite(graphic, @welcome.background)
  brightness = lowest_readable_brightness(figure, place, @welcome.background) else fail :unreadable

  @welcome.set_figure(index, figure, brightness)
  if @is_in_session { return none }

  before = @ledger.screen.cropped(bounds)
  @welcome.redraw(edit @ledger, bounds)
  if already_shows(@ledger.screen, bounds, before, corner) { none } else { bounds }
}

// These calls are for a customer's session.

// Hands the screen to the caller, for a customer or to blank it. The elements hold still until
// `end_session`. Sessions don't nest, so it's safe to call this at every touch.
pub fn Guard.begin_session(edit self) {
  claim @is_in_session

  @is_in_session = true
}

pub type DrawError = no_session | off_screen

pub DrawError is Shown {
  fn text(self) -> Text {
    match self {
      :no_session => "drawing over the welcome screen needs a session"
      :off_screen => "the picture isn't wholly on the screen"
    }
  }
}

// Puts the caller's own picture on the screen, such as a keypad, so that its wear is counted too.
pub fn Guard.draw(edit self, content: Picture, at: Point) fails DrawError {
  claim succeeds == (@is_in_session and @screen().bounds().contains(content.bounds().moved_to(at)))
  claim if fails { identical(self, old self) }
  claim every spot: Subpixel {
    if succeeds and @screen().has(spot) {
      @screen().level(spot) == (old self).screen().level_with(content, at, spot)
    }
  }

  // Outside a session, an element could be redrawn over it at any time.
  if not @is_in_session { fail :no_session }
  if not @screen().bounds().contains(content.bounds().moved_to(at)) { fail :off_screen }
  @ledger.draw(content, at)
}

// Brings back the welcome screen, just as it was.
pub fn Guard.end_session(edit self) {
  claim not @is_in_session

  if not @is_in_session { return }
  @is_in_session = false
  @welcome.redraw(edit @ledger, @welcome.background.bounds())
}

// These calls carry the wear across a restart.

// The wear, and each element's name, position and brightness, as bytes to keep across a restart.
pub fn Guard.save(self) -> List<u8> {
  claim decode(result, @welcome.background) returns saved
    and @has_history(saved.history)
    and are_saved_from(saved.elements, @welcome)
  claim every given: List<Element> {
    if @is_made_of(@welcome.background, given)
        and decode(result, @welcome.background) returns saved {
      all_still_fit(saved.elements, @welcome.background, given)
    }
  }

  encode(Save { history: @ledger.history(), elements: saved_elements(@welcome) })
}

pub data Restored {
  guard: Guard,
  // The position in the list of the save that was used.
  used: Size,
  // Each unusable save, in order. One that's just older isn't here.
  refusals: List<Refusal>,
  // For each element, whether it carried on from the save, or else started afresh.
  carried_on: List<Bool>,
}

// Carries on from the usable save with the most frames. The graphics needn't be the ones that it
// was saved with. An element that can't carry on starts where it's given, fully lit.
pub fn Guard.restore(take background: Picture, elements: [Element], saves: [List<u8>]) -> Restored
    fails LayoutError | NoUsableSave {
  claim terminates
  claim (fails LayoutError) == not can_start(background, elements)
  claim succeeds
    == (can_start(background, elements)
      and any bytes in saves { decode(bytes, background) returns _ })
  claim if succeeds {
    result.guard.is_made_of(background, elements) and not result.guard.is_in_session
  }

  claim if succeeds { is_newest(result.used, saves, background) }
  claim if succeeds {
    save = decode(saves[result.used], background)
    result.guard.has_history(save.history)
      and is_placed_from(
        save.elements,
        result.guard.places(),
        result.carried_on,
        background,
        elements,
      )
  }

  given = given_layout(background, elements)
  (choice, refusals) = choose_save(saves, background)
  Save { history, elements: saved } = take choice.save

  ledger = Ledger.resume(background, history) catch _ { panic("a usable save's wear is possible") }
  (welcome, carried_on) = place_from(saved, background, elements, given)
  Restored { guard: start(welcome, ledger), used: choice.index, refusals, carried_on }
}

// Every total, to save for `resume`.
pub fn Guard.history(self) -> History {
  claim @has_history(result)

  @ledger.history()
}

// Like `new`, for a display that's already worn. The graphics needn't be the ones that wore it.
pub fn Guard.resume(take background: Picture, elements: [Element], take history: History) -> Guard
    fails LayoutError | HistoryError {
  claim succeeds == (can_start(background, elements) and history.is_possible(background))
  claim if succeeds { result.is_as_given(background, elements) }
  claim if succeeds { result.has_history(history) }
  claim (fails HistoryError) == not history.is_possible(background)

  ledger = Ledger.resume(background, history)
  start(Welcome.as_given(background, elements), ledger)
}

// These are the terms that a caller's own claims can use, as those in proved.stet do.

pub spec fn Guard.shows_welcome_at(self, spot: Subpixel) -> Bool {
  @welcome.has_level(@screen().level(spot), spot)
}

pub spec fn Guard.wear(self, spot: Subpixel) -> Int { @ledger.wear(spot) }

pub spec fn Guard.has_history(self, history: History) -> Bool { @ledger.has_history(history) }

pub spec fn Guard.is_as_given(self, background: Picture, elements: [Element]) -> Bool {
  not @is_in_session and @is_made_of(background, elements) and every index, element in elements {
    @places()[index].bounds == element.sprite.bounds_at(element.at)
      and @places()[index].brightness == 100
  }
}

// It has these graphics and these limits, wherever the elements have got to.
pub spec fn Guard.is_made_of(self, background: Picture, elements: [Element]) -> Bool {
  @welcome.is_made_of(background, elements)
}
