// The kind of background that an element was given on.

import ./geometry { Rect }
import ./picture { Picture }
import ./plain_ground { Site }

pub type Ground {
  // What it was worked out from.
  pub readonly site: ProofOnly<Site>,
}

pub fn Ground.new(background: Picture, given: Rect, leeway: u8) -> Ground {
  proved require background.bounds().contains(given)
  spec site = Site { background, given, leeway }

  claim result.site == site

  Ground { site: proof_only(site) }
}
