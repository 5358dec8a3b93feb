import json

type Small = Int where 0 <= it <= 5
data Drawn { side: Small, low_hz: Small, more_hz: Small, cell: Small, other_cell: Small }
type Register = List<Drawn> where it.size <= 12

fn Drawn.block(self) -> Block {
  cells = json.AsText<block.Cells>([@cell, @other_cell])
  Block { low_hz: @low_hz, high_hz: @low_hz + 1 + @more_hz, cells }
}

fn is_clash(a: Drawn, b: Drawn) -> Bool {
  a.side != b.side
    and max(a.low_hz, b.low_hz) <= min(a.low_hz + a.more_hz, b.low_hz + b.more_hz)
    and [a.cell, a.other_cell].any(cell => cell == b.cell or cell == b.other_cell)
}

test "sweeps find what comparing every pair does, however few cells each may remember" (
  register: Register,
  max_cells: Small,
) {
  var found = List.filled(register.size, false), sweep = Sweep(0)
  loop {
    for hz in 0..=11 {
      for i, each in register {
        if each.block().high_hz == hz and sweep.clashes(each.side, each.block()) { found[i] = true }
      }

      for each in register {
        if each.low_hz == hz { sweep.add(each.side, each.block()) }
      }

      sweep.limit(max_cells)
    }

    sweep = Sweep(sweep.last_cell.checked_add(1) else break)
  }

  expect found == register.map(each => register.any(other => is_clash(each, other)))
}
