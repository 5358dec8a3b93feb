// Spans of frequency, and the gaps between them.
import json { Json }
import sql { Row }
import ./block { Hertz }

// It has the frequencies from `low_hz` up to `high_hz`, but not `high_hz` itself.
pub data Span { low_hz: Hertz, high_hz: Hertz } where low_hz < high_hz

pub Span is Json
pub Span is Row

// Returns what's left of `range` without `used`, which may overlap and be in any order.
pub fn gaps(range: Span, used: [Span]) -> List<Span> {
  claim every hz: Int {
    covers(result, hz) == (has(range, hz) and not covers(used, hz))
  }

  claim are_apart(result) and every gap in result { is_inside(gap, range) }

  // No gap is split in two.
  claim every part: Span {
    if is_inside(part, range) and (every hz in part.low_hz..part.high_hz { not covers(used, hz) }) {
      any gap in result { is_inside(part, gap) }
    }
  }

  var found = List<Span>(), from = range.low_hz
  in_order = used.sorted_by(each => each.low_hz)
  for i, each in in_order {
    invariant range.low_hz <= from and are_apart(found)
    invariant every gap in found { is_inside(gap, range) and gap.high_hz < from }
    invariant every passed in in_order[..i] { passed.high_hz <= from }

    invariant every hz in range.low_hz..min(from, range.high_hz) {
      covers(found, hz) or covers(used, hz)
    }

    to = min(each.low_hz, range.high_hz)
    if from < to { found.push(Span { low_hz: from, high_hz: to }) }
    from = max(from, each.high_hz)
  }

  if from < range.high_hz { found.push(Span { low_hz: from, high_hz: range.high_hz }) }
  prove every part: Span {
    if every hz in part.low_hz..part.high_hz { covers(found, hz) } {
      any gap in found { is_inside(part, gap) }
    }
  } by {
    is_in_one(found, part)
  }

  found
}

proof fn is_in_one(spans: [Span], part: Span) {
  require are_apart(spans), every hz in part.low_hz..part.high_hz { covers(spans, hz) }
  claim any each in spans { is_inside(part, each) }

  prove every each in spans { not covers(spans, each.high_hz) }
}

// ## For claims

pub spec fn has(span: Span, hz: Int) -> Bool { span.low_hz <= hz < span.high_hz }

pub spec fn covers(spans: [Span], hz: Int) -> Bool {
  any each in spans { has(each, hz) }
}

pub spec fn is_inside(part: Span, whole: Span) -> Bool {
  whole.low_hz <= part.low_hz and part.high_hz <= whole.high_hz
}

// They're lowest first, and no two touch.
pub spec fn are_apart(spans: [Span]) -> Bool {
  every j in 0..spans.size {
    every i in 0..j { spans[i].high_hz < spans[j].low_hz }
  }
}
