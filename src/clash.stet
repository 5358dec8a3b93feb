// Whether a change to a licence takes spectrum that a rival holds.
import json { Json }
import ./block { Block, Cell, Hertz, max_hertz }
import ./span
import ./span { Span }

pub data Taken is Json { cell: Cell, hz: Hertz }

// What a licence has in each cell that it didn't have before.
pub type Gain { spans: Map<Cell, List<Span>> }

pub fn Gain.new(before: [Block], after: [Block]) -> Gain {
  claim every cell: Cell {
    every hz: Int {
      adds(result, cell, hz) == (hold(after, cell, hz) and not hold(before, cell, hz))
    }
  }

  var spans = by_cell(after)
  held = by_cell(before)
  for cell, kept in held {
    invariant every other: Cell {
      every hz: Int {
        lists(spans, other, hz)
          == (hold(after, other, hz) and (_rest.has(other) or not lists(held, other, hz)))
      }
    }

    if edit spans.get(cell) is some(wanted) { wanted = without(wanted, kept) }
  }

  Gain { spans }
}

fn by_cell(blocks: [Block]) -> Map<Cell, List<Span>> {
  claim every cell: Cell {
    every hz: Int { lists(result, cell, hz) == hold(blocks, cell, hz) }
  }

  var spans = Map<Cell, List<Span>>()
  for i, each in blocks {
    for j, cell in each.cells.value {
      invariant every other: Cell {
        every hz: Int {
          lists(spans, other, hz)
            == (hold(blocks[..i], other, hz)
              or each.low_hz <= hz < each.high_hz and each.cells.value[..j].has(other))
        }
      }

      spans.get_or_insert(cell, []).push(Span { low_hz: each.low_hz, high_hz: each.high_hz })
    }
  }

  spans
}

fn without(wanted: [Span], kept: [Span]) -> List<Span> {
  claim every hz: Int {
    span.covers(result, hz) == (span.covers(wanted, hz) and not span.covers(kept, hz))
  }

  spectrum = Span { low_hz: 0, high_hz: max_hertz }
  span.gaps(spectrum, span.gaps(spectrum, wanted) + kept)
}

// Returns the lowest place that the gain shares with `rivals`, or `so_far` if that's lower. So
// rivals' blocks can be given a batch at a time.
pub fn Gain.first_taken(self, rivals: [Block], so_far: Taken?) -> Taken? {
  claim result == so_far
    or result is some(taken)
      and adds(self, taken.cell, taken.hz)
      and hold(rivals, taken.cell, taken.hz)
  claim if so_far is some(earlier) { is_at_most(result, earlier.cell, earlier.hz) }
  claim every cell: Cell {
    every hz: Int {
      if adds(self, cell, hz) and hold(rivals, cell, hz) { is_at_most(result, cell, hz) }
    }
  }

  var first = so_far
  for rival in rivals {
    if @first_shared(rival) is some(taken) { first = lower(first, taken) }
  }

  first
}

fn Gain.first_shared(self, rival: Block) -> Taken? {
  claim if result is some(taken) {
    adds(self, taken.cell, taken.hz) and holds(rival, taken.cell, taken.hz)
  }

  claim every cell: Cell {
    every hz: Int {
      if adds(self, cell, hz) and holds(rival, cell, hz) { is_at_most(result, cell, hz) }
    }
  }

  var first: Taken? = none
  for i, cell in rival.cells.value {
    invariant every passed in rival.cells.value[..i] {
      every hz in rival.low_hz..rival.high_hz {
        if adds(self, passed, hz) { is_at_most(first, passed, hz) }
      }
    }

    gained = @spans.get(cell) else continue
    if lowest_in(gained, rival) is some(hz) { first = lower(first, Taken { cell, hz }) }
  }

  first
}

// Returns the lowest of the block's frequencies that's in any of the spans.
fn lowest_in(spans: [Span], rival: Block) -> Hertz? {
  claim if result is some(hz) {
    span.covers(spans, hz) and rival.low_hz <= hz < rival.high_hz
  }

  claim every hz in rival.low_hz..rival.high_hz {
    if span.covers(spans, hz) { result is some(lowest) and lowest <= hz }
  }

  var lowest = rival.high_hz
  for each in spans {
    if each.high_hz > rival.low_hz { lowest = min(lowest, max(each.low_hz, rival.low_hz)) }
  }

  if lowest < rival.high_hz { lowest } else { none }
}

fn lower(first: Taken?, other: Taken) -> Taken {
  if first is some(taken) and (taken.cell, taken.hz) < (other.cell, other.hz) {
    taken
  } else {
    other
  }
}

// A licence is refused exactly when it would share a frequency in a cell with a rival, and didn't
// hold that frequency in that cell before.
pub proof fn only_new_sharing_is_refused(before: [Block], after: [Block], rivals: [Block]) {
  claim (Gain(before, after).first_taken(rivals, none) is none) == every cell: Cell {
    every hz: Int {
      if hold(after, cell, hz) and hold(rivals, cell, hz) { hold(before, cell, hz) }
    }
  }
}

// ## For claims

// Whether any of the blocks has this frequency in this cell.
spec fn hold(blocks: [Block], cell: Cell, hz: Int) -> Bool {
  any each in blocks { holds(each, cell, hz) }
}

spec fn holds(each: Block, cell: Cell, hz: Int) -> Bool {
  each.low_hz <= hz < each.high_hz and each.cells.value.has(cell)
}

spec fn adds(gain: Gain, cell: Cell, hz: Int) -> Bool { lists(gain.spans, cell, hz) }

spec fn lists(spans: Map<Cell, List<Span>>, cell: Cell, hz: Int) -> Bool {
  spans.get(cell) is some(listed) and span.covers(listed, hz)
}

// Places are in order of their cells, and then of their frequencies.
spec fn is_at_most(first: Taken?, cell: Cell, hz: Int) -> Bool {
  first is some(taken) and (taken.cell < cell or taken.cell == cell and taken.hz <= hz)
}
