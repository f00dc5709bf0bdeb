import ./envelope { enclose }
import ./ledger { History }
import ./samples { gray }
import ./saving { encode }

fn save_of(frames: Int, width: Int = 1, total: Int = 0) -> List<u8> {
  history = History { width, height: 1, frames, totals: List.filled(width * 3, total) }
  encode(Save { history, elements: [] })
}

fn screen() -> Picture { Picture.filled(1, 1, gray(0)) }

test "the earliest save with the most frames is chosen" {
  frames = [each(0..3), each(0..3), each(0..3)]
  (choice, refusals) = choose_save(frames.map(count => save_of(count)), screen())
  expect frames.find(try frames.max()) == choice.index and refusals.is_empty()
  expect choice.save.history.frames == frames[choice.index]
}

test "every unusable save is reported, even an older one that comes after the choice" {
  saves = [save_of(9, total: -1), save_of(5), save_of(9, width: 2), save_of(0, total: 1)]
  (choice, refusals) = choose_save(saves, screen())
  expect choice.index == 1
  expect refusals == [
    Refusal { index: 0, reason: :damaged },
    Refusal { index: 2, reason: :wrong_size },
    Refusal { index: 3, reason: :damaged },
  ]
}

test "with no usable save, the failure gives each reason" {
  var message = ""
  _ = choose_save([[], enclose([0, 2]), save_of(1, width: 2)], screen()) catch e { message = "{e}" }
  expect message
    == "there's no usable save; save 0 is damaged; save 1 is of an unknown version; "
      + "save 2 is for a screen of another size"
}
