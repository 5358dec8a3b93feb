const sample = Plan { origin_hz: 703, step_hz: 5, duplex_gap_hz: 55 }

fn at(low_hz: Hertz, high_hz: Hertz) -> Span { Span { low_hz, high_hz } }

fn singles(range: Span, used: [Span], width_hz: Int = 1) -> List<Span> {
  Wish { range, width_hz, is_paired: false }.free_spans(sample, used)
}

fn uplinks(range: Span, used: [Span]) -> List<Span> {
  Wish { range, width_hz: 1, is_paired: true }.free_spans(sample, used)
}

test "free spans are on the raster, even below its origin" {
  expect singles(at(700, 735), []) == [at(703, 733)]
  expect singles(at(0, 700), []) == [at(3, 698)]
  expect singles(at(704, 712), []).is_empty()
}

test "used spans may touch, nest, pass the range and be in any order" {
  used = [at(728, 803), at(708, 713), at(698, 718), at(718, 723), at(3, 8)]
  expect singles(at(688, 740), used) == [at(688, 698), at(723, 728)]
  expect singles(at(688, 740), used, each(6, 10)) == [at(688, 698)]
  expect singles(at(688, 740), used, 11).is_empty()
}

test "an uplink needs a free downlink, which may pass the range" {
  expect uplinks(at(703, 733), [at(773, 778)]) == [at(703, 718), at(723, 733)]
  expect uplinks(at(0, 20), [at(53, 63)]) == [at(8, 18)]
  expect uplinks(at(703, 903), []) == [at(703, 903)]
}

test "a downlink can't pass the end of the spectrum" {
  top = at(max_hertz - 102, max_hertz)
  expect singles(top, []) == [at(max_hertz - 102, max_hertz - 2)]
  expect uplinks(top, []) == [at(max_hertz - 102, max_hertz - 57)]
  expect uplinks(at(max_hertz - 55, max_hertz), []).is_empty()
}
