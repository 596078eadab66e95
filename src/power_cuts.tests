// A claim says nothing of a call that panics, and could hold of a model in which nothing happens.
// These tests show that updates do run on this one.
import ./boards { Board }
import ./flash { blank, sector_size }
import ./image { Image }
import ./samples

fn power_for(writes_left: Size, reached: u8 = 0) -> Power {
  Power { writes_left, reached: [reached; sector_size] }
}

// Each board runs 1.0 from slot a, and has the sample update's image in slot b.
fn staged_model() -> Model {
  old_image = Image.describe(samples.versions(1)[0], "old")
  board = ModelBoard {
    selector: [blank; bootloader.selector_size],
    images: [old_image, none],
    booted: :a,
  }

  var model = Model {
    power: power_for(4),
    journal: [blank; journal.flash_size],
    boards: [board; 4],
  }

  for step in samples.scheme_from(1).steps { model.boards[Int(step.board)].images[1] = step.new }
  model
}

test "the journal opens after any number of tries that were cut short" (cuts: [(u8, u8)]) {
  var model = staged_model()
  for (writes, reached) in cuts {
    model.power = power_for(writes % 4, reached & 0xfe)
    open_journal(edit model, samples.scheme_from(1), [Slot.b; 4])
    expect load(edit model) is :nothing
  }

  model.power = power_for(4)
  open_journal(edit model, samples.scheme_from(1), [Slot.b; 4])
  expect load(edit model) is :journal(_)
}

test "after any cuts, the model ends all new, or all old if an image is flawed" (
  cuts: [(u8, u8)],
  flawed: Board?,
) {
  var model = staged_model()
  if flawed is some(board) { model.boards[Int(board)].is_flawed = true }
  begin_update(edit model, samples.scheme_from(1), [Slot.a; 4])
  for supply in cuts.map(((writes, reached)) => power_for(writes % 16, reached)) + [power_for(99)] {
    // The proof's loop leaves the same flash as the updater's own.
    var twin = copy model
    twin.power_up(supply)
    with Boards, JournalFlash = edit twin { updater.resume() } catch _ {}
    live_through(edit model, samples.scheme_from(1), [supply])
    expect model.journal == twin.journal and model.would_boot() == twin.would_boot()
  }

  expect model.power.is_on
  :journal(ended) = load(edit model) else panic("the journal was opened")
  expect model.would_boot() == samples.versions(if ended.progress.is_retreating { 1 } else { 2 })
  if flawed is not none or cuts.size < 2 {
    expect ended.progress.is_retreating == (flawed is not none)
  }
}
