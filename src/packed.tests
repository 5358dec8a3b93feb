fn PackedCells.up_to(self, last: Cell) -> List<Cell> {
  var cells = List<Cell>()
  @each_up_to(last, cell => cells.push(cell))
  cells
}

test "packed cells read back the same, before and after any cell" (
  runs: List<(Cell, u8)>,
  which: u16,
) {
  var cells: List<Cell> = [each(0, Int.max_value())]
  for (first, count) in runs {
    for i in 0..=Int(count) { cells.push(first.checked_add(i) else break) }
  }

  cells.sort()
  cells.dedup()
  at = which % cells.size
  var packed = PackedCells(cells)
  expect packed.up_to(cells[at]) == cells[..=at]
  packed.drop_up_to(cells[at])
  expect packed.first() == cells.get(at + 1)
  expect packed.up_to(Int.max_value()) == cells[at + 1..]
}
