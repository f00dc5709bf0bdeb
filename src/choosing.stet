// Chooses which of several saves to restore.

import ./picture { Picture }
import ./saving { Save, SaveError, decode }

// An unusable save, by its position in the list that was given.
pub data Refusal { index: Size, reason: SaveError }

pub Refusal is Shown {
  fn text(self) -> Text { "save {@index} is {@reason}" }
}

pub data NoUsableSave { refusals: List<Refusal> }

pub NoUsableSave is Shown {
  fn text(self) -> Text {
    var message = "there's no usable save"
    for refusal in @refusals { message.add("; {refusal}") }
    message
  }
}

pub data Choice { index: Size, save: Save }

// The usable save with the most frames, or the earliest of those, and why any others are unusable.
pub fn choose_save(saves: [List<u8>], screen: Picture) -> (Choice, List<Refusal>)
    fails NoUsableSave {
  claim succeeds == any bytes in saves { decode(bytes, screen) returns _ }
  claim if succeeds { is_newest(result.0.index, saves, screen) }
  claim if succeeds { decode(saves[result.0.index], screen) == result.0.save }
  claim if succeeds { result.0.save.suits(screen) }

  var best: Choice? = none, refusals = List<Refusal>()
  for index, bytes in saves {
    invariant (best is not none) == any i in 0..index { decode(saves[i], screen) returns _ }
    invariant if best is some(so_far) {
      so_far.index < index
        and is_newest(so_far.index, saves[..index], screen)
        and decode(saves[so_far.index], screen) == so_far.save
        and so_far.save.suits(screen)
    }

    save = decode(bytes, screen) catch reason {
      refusals.push(Refusal { index, reason })
      continue
    }

    if best is some(earlier) and earlier.save.history.frames >= save.history.frames { continue }
    best = Choice { index, save }
  }

  choice = take best else fail NoUsableSave { refusals }
  (choice, refusals)
}

// It's usable, no usable save has more frames, and no earlier one has as many.
pub spec fn is_newest(index: Int, saves: [List<u8>], screen: Picture) -> Bool {
  0 <= index < saves.size
    and decode(saves[index], screen) returns chosen
    and every i, bytes in saves {
      if decode(bytes, screen) returns other {
        other.history.frames < chosen.history.frames
          or (other.history.frames == chosen.history.frames and i >= index)
      }
    }
}
