// What's free in some cells, given the spans that are in use there.
import ./block { Hertz, max_hertz }
import ./plan
import ./plan { Plan }
import ./span
import ./span { Span }

// A planner wants spans inside `range` that are at least `width_hz` wide. Paired ones are for
// uplinks.
pub data Wish { range: Span, width_hz: Int, is_paired: Bool }

// Returns the frequencies whose use matters to the wish.
pub fn Wish.reach(self, band_plan: Plan) -> Span {
  claim every hz in 0..max_hertz {
    if span.has(@range, hz) or @is_paired and span.has(@range, hz - band_plan.duplex_gap_hz) {
      span.has(result, hz)
    }
  }

  if not @is_paired { return @range }
  Span { ..@range, high_hz: min(@range.high_hz + band_plan.duplex_gap_hz, max_hertz) }
}

pub fn Wish.free_spans(self, band_plan: Plan, used: [Span]) -> List<Span> {
  // Nothing that's offered is in use.
  claim every offered in result { would_do(self, band_plan, used, offered) }

  // Nothing that would do is hidden, or split between two spans.
  claim every other: Span {
    if would_do(self, band_plan, used, other) {
      any offered in result { span.is_inside(other, offered) }
    }
  }

  claim span.are_apart(result)

  var offers = List<Span>()
  gaps = @gaps(band_plan, used)
  for i, gap in gaps {
    invariant every offered in offers {
      every later in i..gaps.size { offered.high_hz < gaps[later].low_hz }
    }

    invariant every other: Span {
      if would_do(self, band_plan, used, other)
          and (any passed in 0..i { span.is_inside(other, gaps[passed]) }) {
        any offered in offers { span.is_inside(other, offered) }
      }
    }

    if on_raster(gap, band_plan) is some(offer) and offer.high_hz - offer.low_hz >= @width_hz {
      offers.push(offer)
    }
  }

  offers
}

// Returns what's free, whatever its edges and width.
fn Wish.gaps(self, band_plan: Plan, used: [Span]) -> List<Span> {
  claim span.are_apart(result)
  claim every gap in result { is_open(self, band_plan, used, gap) }
  claim every other: Span {
    if is_open(self, band_plan, used, other) {
      any gap in result { span.is_inside(other, gap) }
    }
  }

  var blocked = copy used
  if @is_paired {
    blocked.append(blocked_uplinks(used, band_plan.duplex_gap_hz))
  }

  span.gaps(@range, blocked)
}

// Returns the frequencies whose downlink would be in use, or past the end of the spectrum.
fn blocked_uplinks(used: [Span], gap_hz: plan.Width) -> List<Span> {
  claim every hz: Hertz {
    span.covers(result, hz)
      == (hz < max_hertz and (hz + gap_hz >= max_hertz or span.covers(used, hz + gap_hz)))
  }

  var blocked: List<Span> = [Span { low_hz: max_hertz - gap_hz, high_hz: max_hertz }]
  for each in used {
    if each.high_hz > gap_hz {
      blocked.push(Span { low_hz: max(each.low_hz - gap_hz, 0), high_hz: each.high_hz - gap_hz })
    }
  }

  blocked
}

// Returns the widest part of `whole` that starts and ends on the raster.
fn on_raster(whole: Span, band_plan: Plan) -> Span? {
  claim if result is some(part) {
    span.is_inside(part, whole) and is_on_raster(part, band_plan)
  }

  claim every other: Span {
    if span.is_inside(other, whole) and is_on_raster(other, band_plan) {
      result is some(part) and span.is_inside(other, part)
    }
  }

  low_hz = whole.low_hz + (band_plan.origin_hz - whole.low_hz).floor_mod(band_plan.step_hz)
  high_hz = whole.high_hz - (whole.high_hz - band_plan.origin_hz).floor_mod(band_plan.step_hz)
  if low_hz < high_hz { Span { low_hz, high_hz } } else { none }
}

// ## What it means for a span to be free
// These are for claims, and share no code with the above.

spec fn would_do(wish: Wish, band_plan: Plan, used: [Span], offer: Span) -> Bool {
  is_open(wish, band_plan, used, offer)
    and is_on_raster(offer, band_plan)
    and offer.high_hz - offer.low_hz >= wish.width_hz
}

spec fn is_open(wish: Wish, band_plan: Plan, used: [Span], offer: Span) -> Bool {
  span.is_inside(offer, wish.range)
    and every hz in offer.low_hz..offer.high_hz { is_usable(wish, band_plan, used, hz) }
}

spec fn is_usable(wish: Wish, band_plan: Plan, used: [Span], hz: Int) -> Bool {
  is_free(used, hz) and (not wish.is_paired or is_free(used, hz + band_plan.duplex_gap_hz))
}

spec fn is_free(used: [Span], hz: Int) -> Bool { hz < max_hertz and not span.covers(used, hz) }

spec fn is_on_raster(offer: Span, band_plan: Plan) -> Bool {
  plan.is_whole_steps(band_plan, offer.low_hz) and plan.is_whole_steps(band_plan, offer.high_hz)
}
