import ./ledger { max_frames }
import ./samples { gray }

fn white_and_black(frames: Frames) -> Ledger {
  var ledger = Ledger.new(Picture.from_rgb(2, 1, [255, 255, 255, 0, 0, 0]))
  ledger.advance(frames)
  ledger
}

test "a new screen has no ghost" {
  expect render_ghost(white_and_black(0), Forecast {}) == Picture.filled(2, 1, gray(160))
}

test "each channel fades by its own half life, whether the frames are past or forecast" {
  past = each(0, 7, 2400)
  half_life = Rgb<HalfLife> { red: 2400, green: 800, blue: 300 }
  forecast = Forecast { backdrop: gray(200), half_life, frames_ahead: 2400 - past }

  // That leaves a half, a quarter and a ninth of the light.
  expect render_ghost(white_and_black(past), forecast).levels == [141, 100, 67, 200, 200, 200]
}

test "the most wear on the frailest panel is black" {
  forecast = Forecast { half_life: Rgb { red: 1, green: 1, blue: 1 }, frames_ahead: max_frames }
  expect render_ghost(white_and_black(max_frames), forecast).levels == [0, 0, 0, 160, 160, 160]
}
