// Previews the ghost image that the wear would leave on a plain backdrop.
//
// A subpixel is taken to keep 1 / (1 + wear / half life) of its light, which falls fastest at
// first, as a real panel's does. The level that looks the same is the square root of that share.

import ./ledger { Frames, Ledger, full_glow }
import ./picture { Color, Picture, Rgb, channels }

const frames_per_hour = 60 * 3600

// The frames at level 255 that halve a subpixel's light.
pub type HalfLife = Int where it > 0

pub data Forecast {
  // Ghosts show best on gray.
  backdrop: Color = Color { red: 160, green: 160, blue: 160 },
  // The defaults are rough figures for OLED at 60 frames a second. Use your panel's if you can.
  half_life: Rgb<HalfLife> = Rgb {
    red: 40_000 * frames_per_hour,
    green: 50_000 * frames_per_hour,
    blue: 25_000 * frames_per_hour,
  },
  // How much further to look ahead, if each subpixel goes on wearing at its mean rate so far.
  frames_ahead: Frames = 0,
}

pub fn render_ghost(ledger: Ledger, forecast: Forecast) -> Picture {
  // With nothing counted yet, the best guess at the rates is what's on the screen.
  if ledger.frames == 0 {
    var one_frame = ledger
    one_frame.advance(1) catch _ { panic("the first frame can always be counted") }
    return render_at_age(one_frame, forecast.frames_ahead, forecast)
  }

  render_at_age(ledger, ledger.frames + forecast.frames_ahead, forecast)
}

fn render_at_age(ledger: Ledger, age: Int, forecast: Forecast) -> Picture {
  require ledger.frames > 0

  growth = F64(age) / F64(ledger.frames)
  half_lives = [forecast.half_life.red, forecast.half_life.green, forecast.half_life.blue]
  row_size = ledger.screen.width * channels
  half_lives_per_wear = List.filled_by(row_size, at => {
    F32(growth / F64(half_lives[at % channels]) / F64(full_glow))
  })

  var ghost = Picture.filled(ledger.screen.width, ledger.screen.height, forecast.backdrop)
  var totals = List.filled(row_size, 0)
  ghost.edit_rows(ghost.bounds(), (y, edit row) => {
    ledger.read_row(0, y, edit totals)
    fade_row(edit row, totals, half_lives_per_wear)
  })

  ghost
}

simd fn fade_row(edit row: [u8], totals: [Int], half_lives_per_wear: [F32]) {
  require totals.size == row.size, half_lives_per_wear.size == row.size

  for at in 0..row.size {
    faded = F32(row[at]) / (1.0 + F32(totals[at]) * half_lives_per_wear[at]).sqrt()
    row[at] = u8((faded + 0.5).to_int_clamped(0, 255))
  }
}
