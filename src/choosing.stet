// Chooses which of several saves to restore.

import ./picture { Picture }
import ./saving { Save, SaveError, decode }

// An unusable save, by its position in the list that was given.
pub data Refusal { index: Size, reason: SaveError }

pub Refusal is Shown {
  fn text(self) -> Text { "save {@index} is {@reason}" }
}

pub data NoUsableSave { refusals: List<Refusal> }

pub NoUsableSave is Shown {
  fn text(self) -> Text {
    var message = "there's no usable save"
    for refusal in @refusals { message.add("; {refusal}") }
    message
  }
}

pub data Choice { index: Size, save: Save }

// The usable save with the most frames, or the earliest of those, and why any others are unusable.
pub fn choose_save(saves: [List<u8>], screen: Picture) -> (Choice, List<Refusal>)
    fails NoUsableSave {
  var best: Choice? = none, refusals = List<Refusal>()
  for index, bytes in saves {
    save = decode(bytes, screen) catch reason {
      refusals.push(Refusal { index, reason })
      continue
    }

    if best is some(earlier) and earlier.save.history.frames >= save.history.frames { continue }
    best = Choice { index, save }
  }

  choice = take best else fail NoUsableSave { refusals }
  (choice, refusals)
}
