// What it means for an element to be on its ground, a subpixel at a time. This is only for proofs.
// The ground module works it out quickly, and is proved to agree with it.

import ./geometry { Rect }
import ./picture { Picture, Subpixel }

// Where an element was given, and how far the background under it may stray from what's there.
pub spec data Site { background: Picture, given: Rect, leeway: u8 }

pub spec fn Site.is_on_ground(self, bounds: Rect) -> Bool {
  opaque

  claim if bounds == @given { result }

  every spot: Subpixel {
    if spot.is_in(bounds) { @is_in_range(@background.level(spot), spot.channel) }
  }
}

// The level is no more than the leeway below the channel's lowest, or above its highest.
pub spec fn Site.is_in_range(self, level: Int, channel: Int) -> Bool {
  (any low: Subpixel {
    low.is_in(@given) and low.channel == channel and Int(@background.level(low)) - @leeway <= level
  })
    and any high: Subpixel {
      high.is_in(@given)
        and high.channel == channel
        and level <= Int(@background.level(high)) + @leeway
    }
}
