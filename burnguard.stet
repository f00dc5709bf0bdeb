// Tallies how long each pixel of a screen has glowed, and shifts and dims the screen's fixed
// graphics to spread the wear.
//
// A Guard holds a copy of what's on the display. Its caller shows that, and tells it how many
// frames have passed and when a customer comes and goes.

pub module

// A panic would take a kiosk out of service, so each index, range and sum has to be proved safe.
must not panic

import ./src/choosing { choose_save, is_newest }
import ./src/dimming {
  next_brightness, lowest_readable_brightness, brightness_after_halving, wear_lead,
}
import ./src/geometry
import ./src/ghost { render_ghost }
import ./src/ground { Ground }
import ./src/ground_spec { Site }
import ./src/ink { Ink }
import ./src/ink_spec { Design }
import ./src/layout { Layout }
import ./src/ledger { Ledger, changes_add_up, max_frames, wear_from }
import ./src/picture { already_shows }
import ./src/placing { carried_place, pair_off, resolve_overlaps }
import ./src/saving { Save, SavedElement, decode, encode }
import ./src/scoring_spec { Trial, a_clear_sprite_scores_nothing }
import ./src/shifting { best_corner, is_near, can_show_at }
import ./src/sprite
import ./src/welcome {
  a_change_is_local, has_places, is_same_outside, is_welcome_level, is_welcome_outside, redraw,
}

pub type Pixels = geometry.Pixels
pub type Point = geometry.Point
pub type Rect = geometry.Rect
pub type Rgb<T> = picture.Rgb<T>
pub type Color = picture.Color
pub type Picture = picture.Picture
pub type Subpixel = picture.Subpixel
pub type WrongByteCount = picture.WrongByteCount
pub type Sprite = sprite.Sprite
pub type Percent = layout.Percent
pub type Place = layout.Place
pub type LayoutError = layout.LayoutError
pub type Frames = ledger.Frames
pub type Wear = ledger.Wear
pub type TooManyFrames = ledger.TooManyFrames
pub type History = ledger.History
pub type HistoryError = ledger.HistoryError
pub type SaveError = saving.SaveError
pub type Refusal = choosing.Refusal
pub type NoUsableSave = choosing.NoUsableSave
pub type HalfLife = ghost.HalfLife
pub type Forecast = ghost.Forecast

// One of the welcome screen's graphics, and how far it may move or dim.
pub data Element {
  sprite: Sprite,
  // Where its top left corner starts.
  at: Point,
  // The whole sprite stays inside this, and on the screen. Elements may share an area.
  area: Rect,
  min_brightness: Percent = 100,
  // Each pixel of its ink stays this many levels from the background's in some channel, or as many
  // as it started with if that's fewer. With 0, it may fade away. README.md has the whole rule.
  least_visibility: u8 = 48,
  // It only covers background that's within this many levels, in each channel, of the range that
  // it starts on. With 255, it may cover any.
  leeway: u8 = 32,
  // Identifies it in a save, across updates. Elements that share a name pair off in order.
  name: Text = "",
}

fn Element.first_place(self) -> Place {
  bounds = @sprite.bounds_at(@at)
  Place { bounds, brightness: 100, area: @area, min_brightness: @min_brightness }
}

// How much one call of `rebalance` may do.
pub data Policy {
  // The farthest that an element moves on each axis. The work grows with the square of this.
  max_shift: Pixels = 2,
  // The most that an element's brightness changes.
  max_dim_step: Percent = 1,
  // An element is dimmed all the way once its pixels have worn this many frames of white more than
  // those around its area, and in proportion before that. The default is 500 hours at 60 a second.
  // It stops sooner if dimming would leave it unreadable, or add to its contrast with the
  // background.
  full_dim_lead: Frames = 500 * 3600 * 60,
}

pub type Guard {
  background: Picture,
  sprites: List<Sprite>,
  inks: List<Ink>,
  grounds: List<Ground>,
  names: List<Text>,
  layout: Layout,
  ledger: Ledger,
  pub readonly is_in_session: Bool = false,
}
  // The layout's rules are about the real screen and the real sprites.
  claim @layout.screen == @background.bounds() and @screen().bounds() == @background.bounds()
  claim has_places(@sprites, @places())
  claim @names.size == @sprites.size
  claim @inks.size == @sprites.size
    and every i, ink in @inks { ink.is_for(@sprites[i], @background) }
  claim @grounds.size == @sprites.size
    and every i, ground in @grounds { ground.is_for(@sprites[i], @background) }

  // Each element was given inside its area.
  claim every i, ground in @grounds { @places()[i].area.contains(ground.site.given) }

  // Every element is readable, where it is and as bright as it is.
  claim are_readable(@inks, @places())

  // Every element is on the kind of background that it was given on.
  claim are_on_ground(@grounds, @places())

  // Outside a session, the screen shows the elements just as `places` reports them.
  claim every spot: Subpixel {
    if not @is_in_session and @background.has(spot) { @shows_welcome_at(spot) }
  }

  // Only `advance` changes a total, or the count of frames.
  claim every method except [advance] { @ledger.has_same_wear(old @ledger) }

  // No call settles a tile that it leaves looking the same, as erasing and then repainting would.
  claim every method { @ledger.has_settled_only_changes(old @ledger) }

  // The background never changes, and nor do any element's name and limits.
  claim every method { @background == old @background }
  claim every method { has_same_limits(@places(), (old self).places()) }
  claim every method { @names == old @names }
  claim every method { identical(@grounds, old @grounds) }

  // Only `set_sprite` changes a sprite, or what it takes for an element to be readable.
  claim every method except [set_sprite] { @sprites == old @sprites }
  claim every method except [set_sprite] { identical(@inks, old @inks) }

  // Nothing moves or dims while a customer is using the screen.
  claim every method {
    if old @is_in_session { has_only_brightened(@places(), (old self).places()) }
  }

  // Only `rebalance` moves or dims an element, and only `set_sprite` also brightens one. So their
  // rules cover every step.
  claim every method except [rebalance] { has_only_brightened(@places(), (old self).places()) }
  claim every method except [rebalance, set_sprite] { @places() == (old self).places() }

  // A wholly clear element waits just as it is for its next sprite, which nothing can foresee.
  claim every method except [set_sprite] {
    every i, graphic in @sprites {
      if graphic.is_clear() { @places()[i] == (old self).places()[i] }
    }
  }

  // Only the caller can begin a session, end one, or change the screen during one.
  claim every method except [begin_session] {
    if @is_in_session { old @is_in_session }
  }
  claim every method except [end_session] {
    if old @is_in_session { @is_in_session }
  }
  claim every method except [draw] {
    if @is_in_session { @screen() == (old self).screen() }
  }

// Draws the welcome screen, which is the size of its background, with every element fully lit.
pub fn Guard.new(take background: Picture, elements: [Element]) -> Guard fails LayoutError {
  claim succeeds == can_start(background, elements)
  claim if succeeds { result.is_as_given(background, elements) }
  claim if succeeds {
    result.frames() == 0 and every spot: Subpixel {
      if background.has(spot) { result.wear(spot) == 0 }
    }
  }

  counted = Ledger.new(background)
  start(background, elements, counted)
}

// Like `new`, for a display that's already worn. The graphics needn't be the ones that wore it.
pub fn Guard.resume(take background: Picture, elements: [Element], take history: History) -> Guard
    fails LayoutError | HistoryError {
  claim succeeds == (can_start(background, elements) and history.is_possible(background))
  claim if succeeds { result.is_as_given(background, elements) }
  claim if succeeds { result.has_history(history) }
  claim (fails HistoryError) == not history.is_possible(background)

  counted = Ledger.resume(background, history)
  start(background, elements, counted)
}

fn start(take background: Picture, elements: [Element], take counted: Ledger) -> Guard {
  proved require counted.screen == background

  placed = given_layout(background, elements)
  inks = inks_of(background, elements)
  grounds = grounds_of(background, elements)
  assemble(background, elements, inks, grounds, placed, counted)
}

pub data Restored {
  guard: Guard,
  // The position in the list of the save that was used.
  used: Size,
  // Each unusable save, in order. One that's just older isn't here.
  refusals: List<Refusal>,
  // For each element, whether it carried on from the save, or else started afresh.
  carried_on: List<Bool>,
}

// Carries on from the usable save with the most frames. The graphics needn't be the ones that it
// was saved with. An element that can't carry on starts where it's given, fully lit.
pub fn Guard.restore(take background: Picture, elements: [Element], saves: [List<u8>]) -> Restored
    fails LayoutError | NoUsableSave {
  claim terminates
  claim (fails LayoutError) == not can_start(background, elements)
  claim succeeds
    == (can_start(background, elements)
      and any bytes in saves { decode(bytes, background) returns _ })
  claim if succeeds {
    result.guard.is_made_of(background, elements) and not result.guard.is_in_session
  }

  claim if succeeds { is_newest(result.used, saves, background) }
  claim if succeeds {
    save = decode(saves[result.used], background)
    result.guard.has_history(save.history)
      and is_placed_from(
        save.elements,
        result.guard.places(),
        result.carried_on,
        background,
        elements,
      )
  }

  given = given_layout(background, elements)
  (choice, refusals) = choose_save(saves, background)
  Save { history, elements: saved } = take choice.save

  inks = inks_of(background, elements)
  grounds = grounds_of(background, elements)
  (placed, carried_on) = place_from(saved, background, elements, inks, grounds, given)
  counted = Ledger.resume(background, history) catch _ { panic("a usable save's wear is possible") }
  guard = assemble(background, elements, inks, grounds, placed, counted)
  Restored { guard, used: choice.index, refusals, carried_on }
}

// Returns where the elements go, and whether each one carried on.
fn place_from(
  saved: [SavedElement],
  background: Picture,
  elements: [Element],
  inks: [Ink],
  grounds: [Ground],
  given: Layout,
) -> (Layout, List<Bool>) {
  proved require are_inks_of(inks, background, elements) and given.screen == background.bounds()
  proved require are_grounds_of(grounds, background, elements)
  proved require given.places == elements.map(element => element.first_place())
  claim is_layout_of(result.0, background, elements) and are_readable(inks, result.0.places)
  claim are_on_ground(grounds, result.0.places)
  claim is_placed_from(saved, result.0.places, result.1, background, elements)

  matches = pair_off(elements.map(element => element.name), saved)
  var carried = List.filled_by(elements.size, index => {
    (graphic, ink, ground) = (elements[index].sprite, inks[index], grounds[index])
    carried_place(given.places[index], try matches[index], graphic, ink, ground, background)
  })

  placed = resolve_overlaps(given, edit carried)
  (placed, carried.map(place => place is not none))
}

fn given_layout(background: Picture, elements: [Element]) -> Layout {
  Layout.new(background.bounds(), elements.map(element => element.first_place()))
}

fn inks_of(background: Picture, elements: [Element]) -> List<Ink> {
  proved require can_start(background, elements)
  claim are_inks_of(result, background, elements)

  elements.map(element => Ink.new(element.sprite, background, element.at, element.least_visibility))
}

fn grounds_of(background: Picture, elements: [Element]) -> List<Ground> {
  proved require can_start(background, elements)
  claim are_grounds_of(result, background, elements)

  elements.map(element => Ground.new(background, element.first_place().bounds, element.leeway))
}

fn assemble(
  take background: Picture,
  elements: [Element],
  take inks: List<Ink>,
  take grounds: List<Ground>,
  take placed: Layout,
  take counted: Ledger,
) -> Guard {
  proved require counted.screen == background and are_inks_of(inks, background, elements)
  proved require is_layout_of(placed, background, elements) and are_readable(inks, placed.places)
  proved require can_start(background, elements) and are_grounds_of(grounds, background, elements)
  proved require are_on_ground(grounds, placed.places)
  claim result.is_made_of(background, elements) and not result.is_in_session
  claim result.places() == placed.places and result.ledger.has_same_wear(old counted)

  sprites = elements.map(element => element.sprite)
  names = elements.map(element => element.name)
  redraw(edit counted, background.bounds(), background, sprites, placed)
  Guard { background, sprites, inks, grounds, names, layout: placed, ledger: counted }
}

// What the display should be showing. This is the picture whose frames are counted.
pub fn Guard.screen(self) -> read Picture { @ledger.screen }

// Each element's position and brightness, in the order in which the elements were given.
pub fn Guard.places(self) -> [Place] { @layout.places }

// How many frames have been counted.
pub fn Guard.frames(self) -> Frames { @ledger.frames }

// For each of a pixel's channels, the sum over all frames of its level squared. Returns none for a
// pixel that's off the screen.
pub fn Guard.wear_at(self, x: Int, y: Int) -> Wear? {
  claim (result is not none) == @screen().bounds().has_pixel(x, y)
  claim if result is some(wear) {
    wear.red == @wear(Subpixel { x, y, channel: 0 })
      and wear.green == @wear(Subpixel { x, y, channel: 1 })
      and wear.blue == @wear(Subpixel { x, y, channel: 2 })
  }

  @ledger.wear_at(x, y)
}

// Every total, to save for `resume`.
pub fn Guard.history(self) -> History {
  claim @has_history(result)

  @ledger.history()
}

// The wear, and each element's name, position and brightness, as bytes to keep across a restart.
pub fn Guard.save(self) -> List<u8> {
  claim decode(result, @background) returns saved and @is_saved_as(saved)
  claim every given: List<Element> {
    if @is_made_of(@background, given) and decode(result, @background) returns saved {
      all_still_fit(saved.elements, @background, given)
    }
  }

  elements = List.filled_by(@names.size, index => {
    place = @layout.places[index]
    SavedElement {
      name: @names[index],
      corner: place.bounds.corner(),
      brightness: place.brightness,
    }
  })

  encode(Save { history: @ledger.history(), elements })
}

// How a plain backdrop is expected to look on the worn display.
pub fn Guard.ghost(self, forecast: Forecast = Forecast {}) -> Picture {
  render_ghost(@ledger, forecast)
}

// Counts more frames of what's on the screen now, in constant time. Count the frames that have
// passed before any call that changes the screen.
pub fn Guard.advance(edit self, frames: Frames) fails TooManyFrames {
  spec counted = if succeeds { frames } else { 0 }

  claim fails == ((old self).frames() + frames > max_frames)
  claim @frames() == (old self).frames() + counted and @screen() == (old self).screen()
  claim every spot: Subpixel {
    @wear(spot) == (old self).wear(spot) + wear_from(@screen().level(spot), counted)
  }

  @ledger.advance(frames)
}

// Adjusts each element's brightness, and moves it to the nearby place that spreads the wear best,
// while keeping it readable and on its ground. Returns the parts of the screen that it redrew.
// It leaves a wholly clear element as it is, and during a session it does nothing.
pub fn Guard.rebalance(edit self, policy: Policy = Policy {}) -> List<Rect> {
  claim if old @is_in_session { result.is_empty() and identical(self, old self) }
  claim is_same_outside(result, @screen(), (old self).screen())
  claim every i, was in (old self).places() {
    is_good_step(was, @places()[i], @sprites[i], @background, old @ledger, policy)
  }

  claim every i, graphic in @sprites {
    @is_in_session
      or is_best_step(
        i,
        (old self).places(),
        @places(),
        graphic,
        @inks[i],
        @grounds[i],
        @background,
        old @ledger,
        policy,
      )
  }

  if @is_in_session { return [] }

  var parts = List<Rect>()
  for index in 0..@sprites.size {
    // Guard's own rules about the places hold after each element's step.
    invariant has_places(@sprites, @layout.places)
    invariant are_readable(@inks, @layout.places) and are_on_ground(@grounds, @layout.places)
    invariant every i, was in (old self).places() {
      now = @layout.places[i]
      if i < index and not @sprites[i].is_clear() {
        is_good_step(was, now, @sprites[i], @background, @ledger, policy)
      } else {
        now == was
      }
    }

    invariant every i in 0..index {
      is_best_step(
        i,
        (old self).places(),
        @layout.places,
        @sprites[i],
        @inks[i],
        @grounds[i],
        @background,
        @ledger,
        policy,
      )
    }

    invariant every part in parts { @layout.screen.contains(part) }

    // The parts cover all that's out of date on the screen.
    invariant is_welcome_outside(parts, @ledger.screen, @background, @sprites, @layout.places)

    spec earlier = @layout.places
    before = @layout.places[index]
    (graphic, ink, ground) = (@sprites[index], @inks[index], @grounds[index])
    dim_and_move(edit @layout, index, graphic, ink, ground, @background, @ledger, policy)
    after = @layout.places[index]

    // Only a part that covers the old place and the new one has to be redrawn.
    proof a_change_is_local(@ledger.screen, @background, @sprites, earlier, @layout.places, index)
    if after != before { parts.push(before.bounds.union(after.bounds)) }
  }

  for done, part in parts {
    invariant is_welcome_outside(
      parts[done..],
      @ledger.screen,
      @background,
      @sprites,
      @layout.places,
    )

    invariant every spot: Subpixel {
      level = @ledger.screen.level(spot)
      if @background.has(spot) and level != (old @ledger).screen.level(spot) {
        is_welcome_level(level, spot, @background, @sprites, @layout.places)
      }
    }

    spec so_far = @ledger
    redraw(edit @ledger, part, @background, @sprites, @layout)
    proof changes_add_up(old @ledger, so_far, @ledger)
  }

  parts
}

fn dim_and_move(
  edit placed: Layout,
  index: Size,
  graphic: Sprite,
  ink: Ink,
  ground: Ground,
  background: Picture,
  counted: Ledger,
  policy: Policy,
) {
  require index < placed.places.size
  proved require placed.screen == counted.screen.bounds() and placed.screen == background.bounds()
  proved require placed.places[index].bounds
    == graphic.bounds_at(placed.places[index].bounds.corner())
  proved require ink.is_for(graphic, background) and is_readable(ink, placed.places[index])
  proved require ground.is_for(graphic, background)
  proved require ground.site.is_on_ground(placed.places[index].bounds)
  claim placed.differs_only_at(index, old placed)
  claim if graphic.is_clear() { placed.places == (old placed).places }
  claim is_readable(ink, placed.places[index])
    and ground.site.is_on_ground(placed.places[index].bounds)
  claim is_good_step(
    (old placed).places[index],
    placed.places[index],
    graphic,
    background,
    counted,
    policy,
  )

  claim is_best_step(
    index,
    (old placed).places,
    placed.places,
    graphic,
    ink,
    ground,
    background,
    counted,
    policy,
  )

  before = placed.places[index]

  // It would seem unworn, and so brighten, though its lit sprite may be back in a moment.
  if graphic.is_clear() {
    spec trial = Trial {
      ledger: counted,
      background,
      sprite: graphic,
      brightness: before.brightness,
    }

    proof a_clear_sprite_scores_nothing(trial)
    return
  }

  lead = wear_lead(counted, graphic, before)
  wanted = next_brightness(before, lead, policy.full_dim_lead, policy.max_dim_step)
  placed.set_brightness(index, brightness_after_halving(wanted, graphic, ink, before, background))

  // The move comes second, since which position is best depends on the brightness.
  corner = best_corner(placed, index, graphic, ink, ground, background, counted, policy.max_shift)
  placed.move(index, corner)
}

pub type SpriteError = no_such_element | wrong_size | unreadable

pub SpriteError is Shown {
  fn text(self) -> Text {
    match self {
      :no_such_element => "there's no element at that position in the list"
      :wrong_size => "the new sprite isn't the same width and height as the old one"
      :unreadable =>
        "the new sprite wouldn't be readable where the element is, even if it brightened"
    }
  }
}

// Gives the element at that position in the list a new sprite of the same size. It stays where it
// is, and brightens only as far as it has to, to be readable. Returns its rectangle, or none if no
// pixel of the screen changed. During a session none does, and the sprite appears at its end.
pub fn Guard.set_sprite(edit self, index: Int, take graphic: Sprite) -> Rect? fails SpriteError {
  claim succeeds == any brightness: Percent { (old self).can_take(index, graphic, brightness) }
  claim every brightness: Percent {
    if (old self).can_take(index, graphic, brightness) { @places()[index].brightness <= brightness }
  }

  claim every i, was in (old self).places() { i == index or @places()[i] == was }
  claim if fails { identical(self, old self) }
  claim if succeeds { @sprites == (old @sprites).with_item_at(index, graphic) }
  claim every i, ink in @inks {
    ink.design == Design { ..(old @inks)[i].design, sprite: @sprites[i] }
  }

  claim if succeeds {
    (result is none) == is_same_outside([], @screen(), (old self).screen())
  }

  claim if succeeds and result is some(part) {
    part == @places()[index].bounds and is_same_outside([part], @screen(), (old self).screen())
  }

  place = @layout.places.get(index) else fail :no_such_element
  (bounds, corner) = (place.bounds, place.bounds.corner())
  if graphic.bounds_at(corner) != bounds { fail :wrong_size }

  // The element may have moved or dimmed in a way that only suited the old sprite.
  ink = @inks[index].with_sprite(graphic, @background)
  brightness = lowest_readable_brightness(graphic, ink, place, @background) else fail :unreadable

  @layout.set_brightness(index, brightness)
  @sprites[index] = graphic
  @inks[index] = ink
  if @is_in_session { return none }

  before = @ledger.screen.cropped(bounds)
  redraw(edit @ledger, bounds, @background, @sprites, @layout)
  if already_shows(@ledger.screen, bounds, before, corner) { none } else { bounds }
}

// Hands the screen to the caller, for a customer or to blank it. The elements hold still until
// `end_session`. Sessions don't nest, so it's safe to call this at every touch.
pub fn Guard.begin_session(edit self) {
  claim @is_in_session

  @is_in_session = true
}

pub type DrawError = no_session | off_screen

pub DrawError is Shown {
  fn text(self) -> Text {
    match self {
      :no_session => "drawing over the welcome screen needs a session"
      :off_screen => "the picture isn't wholly on the screen"
    }
  }
}

// Puts the caller's own picture on the screen, such as a keypad, so that its wear is counted too.
pub fn Guard.draw(edit self, content: Picture, at: Point) fails DrawError {
  claim succeeds == (@is_in_session and @screen().bounds().contains(content.bounds().moved_to(at)))
  claim if fails { identical(self, old self) }
  claim every spot: Subpixel {
    if succeeds and @screen().has(spot) {
      @screen().level(spot) == (old self).screen().level_with(content, at, spot)
    }
  }

  // Outside a session, an element could be redrawn over it at any time.
  if not @is_in_session { fail :no_session }
  if not @layout.screen.contains(content.bounds().moved_to(at)) { fail :off_screen }
  @ledger.draw(content, at)
}

// Brings back the welcome screen, just as it was.
pub fn Guard.end_session(edit self) {
  claim not @is_in_session

  if not @is_in_session { return }
  @is_in_session = false
  redraw(edit @ledger, @layout.screen, @background, @sprites, @layout)
}

pub spec fn Guard.shows_welcome_at(self, spot: Subpixel) -> Bool {
  is_welcome_level(@screen().level(spot), spot, @background, @sprites, @places())
}

pub spec fn Guard.wear(self, spot: Subpixel) -> Int { @ledger.wear(spot) }

pub spec fn Guard.has_history(self, history: History) -> Bool { @ledger.has_history(history) }

spec fn Guard.is_saved_as(self, saved: Save) -> Bool {
  @has_history(saved.history)
    and saved.elements.size == @names.size
    and every index, element in saved.elements {
      element.name == @names[index]
        and element.corner == @places()[index].bounds.corner()
        and element.brightness == @places()[index].brightness
    }
}

pub spec fn Guard.is_as_given(self, background: Picture, elements: [Element]) -> Bool {
  not @is_in_session and @is_made_of(background, elements) and every index, element in elements {
    @places()[index].bounds == element.sprite.bounds_at(element.at)
      and @places()[index].brightness == 100
  }
}

// It has these graphics and these limits, wherever the elements have got to.
pub spec fn Guard.is_made_of(self, background: Picture, elements: [Element]) -> Bool {
  @background == background
    and @places().size == elements.size
    and every index, element in elements {
      @sprites.get(index) == element.sprite
        and @names.get(index) == element.name
        and @places()[index].area == element.area
        and @places()[index].min_brightness == element.min_brightness
        and @inks.get(index) is some(ink)
        and ink.design.start == element.at
        and ink.design.least_visibility == element.least_visibility
        and @grounds.get(index) is some(ground)
        and ground.site == element.site(background)
    }
}

// There's such an element, of the sprite's size, and it would be readable where it stands at that
// brightness, which is no less than it has.
spec fn Guard.can_take(self, index: Int, graphic: Sprite, brightness: Percent) -> Bool {
  place = @places().get(index) else return false
  ink = @inks.get(index) else return false
  corner = place.bounds.corner()
  graphic.bounds_at(corner) == place.bounds
    and brightness >= place.brightness
    and Design { ..ink.design, sprite: graphic }.is_readable(corner, brightness)
}

spec fn Element.design(self, background: Picture) -> Design {
  Design { sprite: @sprite, background, start: @at, least_visibility: @least_visibility }
}

spec fn are_inks_of(inks: [Ink], background: Picture, elements: [Element]) -> Bool {
  inks.size == elements.size
    and every index, ink in inks { ink.design == elements[index].design(background) }
}

spec fn Element.site(self, background: Picture) -> Site {
  Site { background, given: @sprite.bounds_at(@at), leeway: @leeway }
}

spec fn are_grounds_of(grounds: [Ground], background: Picture, elements: [Element]) -> Bool {
  grounds.size == elements.size
    and every index, ground in grounds { ground.site == elements[index].site(background) }
}

spec fn is_layout_of(placed: Layout, background: Picture, elements: [Element]) -> Bool {
  placed.screen == background.bounds()
    and placed.places.size == elements.size
    and every index, place in placed.places {
      place.bounds == elements[index].sprite.bounds_at(place.bounds.corner())
        and place.area == elements[index].area
        and place.min_brightness == elements[index].min_brightness
    }
}

// Each element is as a saved one of its name was, or else as it's given, just as `carried_on` says.
// If they all still fit, each is just as it was saved.
spec fn is_placed_from(
  saved: [SavedElement],
  places: [Place],
  carried_on: [Bool],
  background: Picture,
  elements: [Element],
) -> Bool {
  places.size == elements.size
    and carried_on.size == elements.size
    and every index, element in elements {
      if carried_on[index] {
        any was in saved {
          was.name == element.name
            and places[index].bounds.corner() == was.corner
            and places[index].brightness == max(was.brightness, element.min_brightness)
        }
      } else {
        places[index] == element.first_place()
      }
    }
    and (not all_still_fit(saved, background, elements) or every index, was in saved {
      carried_on[index]
        and places[index].bounds.corner() == was.corner
        and places[index].brightness == was.brightness
    })
}

// The same names are in the same order, and as they were saved the elements break no rule.
spec fn all_still_fit(saved: [SavedElement], background: Picture, elements: [Element]) -> Bool {
  saved.size == elements.size and every i, element in elements {
    bounds = element.sprite.bounds_at(saved[i].corner)
    saved[i].name == element.name
      and saved[i].brightness >= element.min_brightness
      and background.bounds().contains(bounds)
      and element.area.contains(bounds)
      and element.site(background).is_on_ground(bounds)
      and element.design(background).is_readable(saved[i].corner, saved[i].brightness)
      and every j in 0..i {
        not bounds.overlaps(elements[j].sprite.bounds_at(saved[j].corner))
      }
  }
}

spec fn are_readable(inks: [Ink], places: [Place]) -> Bool {
  inks.size == places.size and every index, place in places { is_readable(inks[index], place) }
}

spec fn is_readable(ink: Ink, place: Place) -> Bool {
  ink.design.is_readable(place.bounds.corner(), place.brightness)
}

spec fn are_on_ground(grounds: [Ground], places: [Place]) -> Bool {
  grounds.size == places.size
    and every index, place in places { grounds[index].site.is_on_ground(place.bounds) }
}

// It keeps to the policy, and only moves to a place that scores better, at the new brightness.
spec fn is_good_step(
  was: Place,
  now: Place,
  graphic: Sprite,
  background: Picture,
  counted: Ledger,
  policy: Policy,
) -> Bool {
  trial = Trial { ledger: counted, background, sprite: graphic, brightness: now.brightness }
  (from, to) = (was.bounds.corner(), now.bounds.corner())
  (now.brightness - was.brightness).abs() <= policy.max_dim_step
    and is_near(to, from, policy.max_shift)
    and (to == from or trial.score(to) < trial.score(from))
}

// No place that's free, in reach, readable and on its ground scores better than the one it took.
spec fn is_best_step(
  index: Int,
  before: [Place],
  after: [Place],
  graphic: Sprite,
  ink: Ink,
  ground: Ground,
  background: Picture,
  counted: Ledger,
  policy: Policy,
) -> Bool {
  was = before.get(index) else return false
  now = after.get(index) else return false
  trial = Trial { ledger: counted, background, sprite: graphic, brightness: now.brightness }
  every corner: Point {
    if is_free(index, corner, before, after, background.bounds())
        and is_near(corner, was.bounds.corner(), policy.max_shift)
        and can_show_at(corner, now.brightness, graphic, ink, ground) {
      trial.score(now.bounds.corner()) <= trial.score(corner)
    }
  }
}

// Whether there's room for an element once the earlier ones have moved, and the later ones haven't.
spec fn is_free(index: Int, corner: Point, before: [Place], after: [Place], screen: Rect) -> Bool {
  was = before.get(index) else return false
  bounds = was.bounds.moved_to(corner)
  screen.contains(bounds)
    and was.area.contains(bounds)
    and every i, earlier in after { i >= index or not bounds.overlaps(earlier.bounds) }
    and every i, later in before { i <= index or not bounds.overlaps(later.bounds) }
}

spec fn can_start(background: Picture, elements: [Element]) -> Bool {
  every i, element in elements {
    bounds = element.sprite.bounds_at(element.at)
    background.bounds().contains(bounds) and element.area.contains(bounds) and every j in 0..i {
      not bounds.overlaps(elements[j].sprite.bounds_at(elements[j].at))
    }
  }
}

spec fn has_same_limits(after: [Place], before: [Place]) -> Bool {
  after.size == before.size and every index, place in before {
    after[index].area == place.area and after[index].min_brightness == place.min_brightness
  }
}

// No element has moved or dimmed.
spec fn has_only_brightened(after: [Place], before: [Place]) -> Bool {
  after.size == before.size and every index, place in before {
    after[index].bounds == place.bounds and after[index].brightness >= place.brightness
  }
}
