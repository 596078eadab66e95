fn after_tear(write: Write, start: u8, tear: Tear) -> List<u8> {
  var cells = List.filled(3 * sector_size, start)
  write.apply_torn(edit cells, tear, 0)
  cells
}

test "an erase blanks just its sector, and programming fills it" {
  var cells = List.filled(3 * sector_size, u8(0))
  Write.erase(1).apply(edit cells)
  expect cells.count(cell => cell == blank) == sector_size
  Write.program(sector_size, [1, 2]).apply(edit cells)
  expect cells[sector_size - 1..sector_size + 3] == [0, 1, 2, blank]
}

test "a torn write changes half of its bits" {
  write = Write.program(1, [0, 0, 0])
  expect after_tear(write, blank, :early)[..5] == [blank, 0, 0xf0, blank, blank]
  expect after_tear(write, blank, :late)[..5] == [blank, blank, 0x0f, 0, blank]

  cells = after_tear(:erase(1), 0, each(Tear.all))
  set_bits = cells[sector_size..2 * sector_size].sum(cell => cell.count_ones())
  expect (set_bits - 4 * sector_size).abs() < 400
  expect cells.sum(cell => cell.count_ones()) == set_bits
}

test "a torn write never clears a bit that the whole one wouldn't" (byte: u8, tear: Tear) {
  expect after_tear(:program(0, [byte]), blank, tear)[0] & byte == byte
}

test "a seal reads back, and blank or zeroed flash isn't one" (value: u32) {
  expect unseal(seal(value), 0) == value
  expect unseal([blank; seal_size], 0) is none and unseal([u8(0); seal_size], 0) is none
}
