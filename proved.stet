// The layout's rules as a customer would see them broken, a pixel at a time. This file is only here
// for its proofs, and the package's users can't import it.

import ./burnguard { Guard }

pub proof fn no_pixel_has_two_elements(guard: Guard, x: Int, y: Int) {
  claim every i, first in guard.places() {
    every j, second in guard.places() {
      if first.bounds.has_pixel(x, y) and second.bounds.has_pixel(x, y) { i == j }
    }
  }
}

pub proof fn no_pixel_strays_from_its_area(guard: Guard, x: Int, y: Int) {
  claim every place in guard.places() {
    if place.bounds.has_pixel(x, y) { place.area.has_pixel(x, y) }
  }
}
