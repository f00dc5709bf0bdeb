// Runs random kiosks through the public calls, beside models that redraw the whole screen from
// scratch and count every frame.

import burnguard { Element, Guard, NoUsableSave, Policy, Rect }
import random { Rng }
import ../src/envelope { contents_of, enclose }
import ../src/samples {
  another_sprite, noise, random_least_visibility, random_leeway, random_part, random_sprite, rect,
}
import ./models/pixels { count_each_frame }
import ./models/screen { subpixels, welcome_screen }

// Neither is a whole number of tiles.
const width = 70
const height = 12

type Step =
  | wait
  | rebalance
  | wait_and_rebalance
  | touch
  | show_page
  | leave
  | restart
  | restore
  | change_sprite

test "a kiosk keeps every rule, whatever happens to it" (seed: u32, steps: List<Step>) {
  set_time_limit(120s)
  var rng = random.new(seed)
  background = noise(edit rng, width, height)
  var elements = crowded_elements(edit rng)
  var guard = Guard.new(background, elements), has_customer = false
  var shown = welcome_screen(background, elements, guard.places())
  var counted = List.filled(shown.size, 0)
  for step in steps {
    var before = copy guard.places()
    if step is :wait | :wait_and_rebalance {
      frames = rng.below(4)
      guard.advance(frames)
      count_each_frame(edit counted, shown, frames)
    }

    match step {
      :wait => {}
      :rebalance | :wait_and_rebalance => rebalance(edit guard, edit rng)
      :touch => {
        guard.begin_session()
        has_customer = true
      }
      :show_page => if has_customer {
        part = random_part(edit rng, background.bounds())
        page = noise(edit rng, part.width, part.height)
        guard.draw(page, part.corner())
        for at, on_screen in subpixels(part, background) { shown[on_screen] = page.levels[at] }
      }
      :leave => {
        guard.end_session()
        has_customer = false
      }
      :restart => {
        guard = Guard.resume(background, elements, guard.history())
        has_customer = false
      }
      :restore => {
        guard = Guard.restore(background, elements, [guard.save()]).guard
        expect guard.places() == before
        has_customer = false
      }
      :change_sprite => {
        index = rng.below(elements.size)
        part = change_sprite(edit guard, edit elements, index, edit rng)

        // It may have brightened, and tests/sprites.tests checks how far.
        before[index].brightness = max(before[index].brightness, guard.places()[index].brightness)
        shows = not has_customer and welcome_screen(background, elements, before) != shown
        expect part == if shows { before[index].bounds } else { none }
        expect guard.places() == before
      }
    }

    if has_customer {
      expect guard.places() == before
    } else {
      shown = welcome_screen(background, elements, guard.places())
    }

    expect guard.screen().levels == shown
  }

  expect guard.history().totals == counted
  for at in 0..width * height {
    wear = try guard.wear_at(at % width, at / width)
    expect counted[at * 3..][..3] == [wear.red, wear.green, wear.blue]
  }
}

// Close neighbors where four tiles meet, with areas that overlap and may hang off the screen.
fn crowded_elements(edit rng: Rng) -> List<Element> {
  [rect(52, 0, 8, 5), rect(60, 0, 10, 5), rect(52, 5, 8, 7), rect(60, 5, 10, 7)].map(cell => {
    sprite = random_sprite(edit rng, rng.below(cell.width + 1), rng.below(cell.height + 1))
    area = sprite.bounds_at(cell.corner()).grown(rng.below(9), rect(0, 0, 99, 99))
    (least_visibility, leeway) = (random_least_visibility(edit rng), random_leeway(edit rng))
    min_brightness = rng.below(101)
    Element { sprite, at: cell.corner(), area, min_brightness, least_visibility, leeway }
  })
}

// Checks that the call keeps to its policy, and reports every pixel that it changes.
fn rebalance(edit guard: Guard, edit rng: Rng) {
  policy = Policy {
    max_shift: rng.below(4),
    max_dim_step: rng.below(101),
    full_dim_lead: rng.below(3),
  }

  before = copy guard.places()
  var display = copy guard.screen().levels
  for part in guard.rebalance(policy) {
    for at in subpixels(part, guard.screen()) { display[at] = guard.screen().levels[at] }
  }

  expect display == guard.screen().levels
  for index, place in guard.places() {
    expect (place.bounds.x - before[index].bounds.x).abs() <= policy.max_shift
    expect (place.bounds.y - before[index].bounds.y).abs() <= policy.max_shift
    expect (place.brightness - before[index].brightness).abs() <= policy.max_dim_step
  }
}

// Offers an element a new sprite, and notes it in `elements` unless it's refused as unreadable.
// tests/sprites.tests checks when that happens.
fn change_sprite(edit guard: Guard, edit elements: [Element], index: Int, edit rng: Rng) -> Rect? {
  sprite = another_sprite(edit rng, elements[index].sprite)
  part = guard.set_sprite(index, sprite) catch :unreadable { return none }
  elements[index].sprite = sprite
  part
}

test "every move shifts the glow onto less worn pixels" (seed: u32) {
  set_time_limit(120s)
  var rng = random.new(seed)
  background = noise(edit rng, width, height)
  var guard = Guard.new(background, crowded_elements(edit rng))
  for _ in 0..5 {
    guard.advance(rng.below(100))
    before = glow_times_wear(guard)
    has_moved = not guard.rebalance(Policy { max_dim_step: 0 }).is_empty()
    after = glow_times_wear(guard)
    expect if has_moved { after < before } else { after == before }
  }
}

fn glow_times_wear(guard: Guard) -> Int {
  var sum = 0
  for at, total in guard.history().totals { sum += total * Int(guard.screen().levels[at]).pow(2) }
  sum
}

test "a guard that's often restored answers every call as one that never was" (seed: u32) {
  set_time_limit(120s)
  var rng = random.new(seed)
  background = noise(edit rng, width, height)
  var elements =
    crowded_elements(edit rng).map(element => Element { ..element, name: "{rng.below(3)}" })
  var steady = Guard.new(background, elements), restarted = Guard.new(background, elements)
  for index in 0..4 {
    var same_rng = copy rng
    expect random_calls(edit restarted, edit same_rng) == random_calls(edit steady, edit rng)
    expect change_sprite(edit restarted, edit elements, index, edit same_rng)
      == change_sprite(edit steady, edit elements, index, edit rng)
    expect restarted.screen() == steady.screen() and restarted.places() == steady.places()
    expect restarted.history() == steady.history() and restarted.ghost() == steady.ghost()
    expect restarted.save() == steady.save()

    restarted = Guard.restore(background, elements, [restarted.save()]).guard
    steady.end_session()
  }
}

// Returns the parts that rebalancing redrew.
fn random_calls(edit guard: Guard, edit rng: Rng) -> List<Rect> {
  var parts = List<Rect>()
  for _ in 0..rng.below(4) {
    guard.advance(rng.below(1 << rng.below(40)))
    parts.append(guard.rebalance(Policy { max_dim_step: rng.below(101), full_dim_lead: 9 }))
    if rng.below(4) == 0 {
      part = random_part(edit rng, guard.screen().bounds())
      guard.begin_session()
      guard.draw(noise(edit rng, part.width, part.height), part.corner())
    }
  }

  parts
}

test "a forged save, with new graphics, fails or gives a guard that keeps the rules" (seed: u32) {
  set_time_limit(120s)
  var rng = random.new(seed)
  var saved = Guard.new(noise(edit rng, width, height), crowded_elements(edit rng))
  _ = random_calls(edit saved, edit rng)

  // The first 64 bytes have every field, and the first run.
  var contents = copy try contents_of(saved.save())
  for _ in 0..rng.below(3) { contents[rng.below(64)] = u8(rng.below(1 << rng.below(9))) }

  background = noise(edit rng, width, height)
  elements = crowded_elements(edit rng)
  restored = Guard.restore(background, elements, [enclose(contents)]) catch NoUsableSave(_) {
    expect enclose(contents) != saved.save()
    return
  }

  var guard = copy restored.guard
  for _ in 0..2 {
    expect guard.screen().levels == welcome_screen(background, elements, guard.places())
    rebalance(edit guard, edit rng)
  }
}
