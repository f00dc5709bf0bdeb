// A slow model of how restoring resolves overlaps, which tests every pair in every round.

import ../../src/layout { Place }

// The carried places that are left once none overlaps another element.
pub fn plain_survivors(given: [Place], carried: [Place?]) -> List<Place?> {
  var kept = copy carried
  for _ in given {
    places = List.filled_by(given.size, index => kept[index] else given[index])
    for i, first in places {
      for j, second in places {
        if i != j and first.bounds.overlaps(second.bounds) { kept[i] = none }
      }
    }
  }

  kept
}
