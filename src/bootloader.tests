import ./boards { Version }
import ./flash { Tear, blank }

test "a slot holds an image only if its header and every byte are right" {
  described = Image.describe(Version { major: 2, minor: 0 }, "firmware") else panic("not empty")
  var slot = List.filled(sector_size, blank)
  expect inspect(slot) is none
  slot[..header_size].copy_from(header(described))
  expect inspect(slot) is none
  slot[image_start..image_start + 8].copy_from("firmware")
  expect inspect(slot) == described
  expect inspect(slot[..image_start + 7]) is none

  slot[each(0, 6, header_size - 1, image_start, image_start + 7)] ^= 1
  expect inspect(slot) is none
}

// A switch, and whether the power fails in its erase (false) or its programming (true).
data Switch { slot: Slot, cut: (Bool, Tear, u64)? }

test "through any switches and cuts, the selector has the old slot or the new" (
  switches: [Switch],
) {
  var selector = List.filled(selector_size, blank)
  expect selected(selector) == :a
  for switch in switches {
    had = selected(selector)
    for at, write in writes_to_select(selector, switch.slot) {
      if switch.cut is some((is_late, tear, seed)) and Int(is_late) == at {
        write.apply_torn(edit selector, tear, seed)
        break
      }

      write.apply(edit selector)
    }

    expect selected(selector) == switch.slot
      or (switch.cut is not none and selected(selector) == had)
  }
}
