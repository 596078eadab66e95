// A claim says nothing of a call that panics, and could hold of a model in which nothing happens.
// These tests show that updates do run on this one.
import ./flash { blank, sector_size }
import ./image { Image }
import ./model { Power }
import ./samples

fn power_for(writes_left: Size, reached: u8 = 0) -> Power {
  Power { writes_left, reached: [reached; sector_size] }
}

// Each board runs 1.0 from slot a, and has the sample update's image in slot b.
fn staged_model() -> Model {
  old_image = Image.describe(samples.versions(1)[0], "old")
  board = ModelBoard {
    selector: [blank; bootloader.selector_size],
    images: [old_image, none],
    booted: :a,
  }

  var model = Model {
    power: power_for(4),
    journal: [blank; journal.flash_size],
    boards: [board; 4],
  }

  for step in samples.scheme_from(1).steps { model.boards[Int(step.board)].images[1] = step.new }
  model
}

test "the journal opens after any number of tries that were cut short" (cuts: [(u8, u8)]) {
  var model = staged_model()
  for (writes, reached) in cuts {
    model.power = power_for(writes % 4, reached & 0xfe)
    open_journal(edit model, samples.scheme_from(1), [Slot.b; 4])
    expect load(edit model) is :nothing
  }

  model.power = power_for(4)
  open_journal(edit model, samples.scheme_from(1), [Slot.b; 4])
  expect load(edit model) is :journal(_)
}
