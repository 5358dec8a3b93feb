type Small = Int where 0 <= it <= 5

data Drawn {
  side: Small,
  is_asked: Bool,
  low_hz: Small,
  more_hz: Small,
  cell: Small,
  other_cell: Small,
}

type Register = List<Drawn> where it.size <= 12

fn Drawn.swept(self, first_cell: Cell) -> SweptBlock {
  cells = PackedCells(
    Set.of([first_cell + @cell, first_cell + @other_cell]).keys().sorted().map(n => Cell(n))
  )
  SweptBlock {
    side: @side,
    is_asked: @is_asked,
    low_hz: @low_hz,
    high_hz: @low_hz + 1 + @more_hz,
    cells,
  }
}

fn is_clash(a: Drawn, b: Drawn) -> Bool {
  a.side != b.side
    and max(a.low_hz, b.low_hz) <= min(a.low_hz + a.more_hz, b.low_hz + b.more_hz)
    and [a.cell, a.other_cell].any(cell => cell == b.cell or cell == b.other_cell)
}

test "sweeps find what comparing every pair does, however few cells each may remember" (
  register: Register,
  max_cells: Small,
) {
  first_cell = each(0, Int.max_value() - 5)
  found = clashing(register.map(drawn => drawn.swept(first_cell)), max_cells, () => {})
  expect found
    == register.map(drawn => drawn.is_asked and register.any(other => is_clash(drawn, other)))
}
