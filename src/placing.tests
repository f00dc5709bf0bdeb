import random
import ../tests/models/overlaps { plain_survivors }
import ./samples { point, rect }

test "elements that share a name pair off in order, and the rest have no match" {
  saved_names: List<Text> = ["a", "", "old", "a", "", "a"]
  saved = List.filled_by(6, x => SavedElement {
    name: saved_names[x],
    corner: point(x, 0),
    brightness: 100,
  })

  matches = pair_off(["", "a", "A", "a", "", ""], saved)
  expect matches.map(found => found?.corner.x else -1) == [1, 0, -1, 3, 4, -1]
}

fn bar(x: Int, width: Int) -> Place {
  Place {
    bounds: rect(x, 0, width, 1),
    brightness: 100,
    area: rect(0, 0, 20, 1),
    min_brightness: 0,
  }
}

test "overlaps are resolved as testing every pair in every round would" (seed: u32) {
  var rng = random.new(seed)
  given = List.filled_by(rng.below(7), index => bar(index * 2, rng.below(3)))
  var carried: List<Place?> = given.map(place => {
    if rng.below(5) == 0 { none } else { some(bar(rng.below(16), place.bounds.width)) }
  })

  expected = plain_survivors(given, carried)
  placed = resolve_overlaps(Layout.new(rect(0, 0, 20, 1), given), edit carried)
  expect carried == expected
  expect placed.places == List.filled_by(given.size, index => expected[index] else given[index])
}
