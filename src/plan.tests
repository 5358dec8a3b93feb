import json
import ./block { Cells, Link }

// The origin isn't itself a multiple of the step, so a check that forgets it fails.
const sample = Plan { origin_hz: 703, step_hz: 5, duplex_gap_hz: 55 }

fn at(low_hz: Hertz, high_hz: Hertz, link: Link = :unpaired) -> Block {
  Block { link, low_hz, high_hz, cells: json.AsText<Cells>([1]) }
}

test "both edges of every block have to be on the raster" {
  expect sample.refusal([at(703, 708), at(713, 733)]) is none
  expect sample.refusal([at(705, 710)]) == :off_raster
  expect sample.refusal([at(704, 708)]) == :off_raster
  expect sample.refusal([at(703, 708), at(713, 732)]) == :off_raster
  expect sample.refusal([at(704, 709, :uplink), at(759, 764, :downlink)]) == :off_raster
}

test "the raster runs below the origin too" {
  expect sample.refusal([at(693, 703)]) is none
  expect sample.refusal([at(694, 703)]) == :off_raster
}

test "a downlink is its uplink moved up by the gap" {
  uplink = at(703, 713, :uplink)
  expect sample.refusal([uplink, at(758, 768, :downlink)]) is none
  expect sample.refusal([at(758, 768, :downlink), uplink]) is none
  expect sample.refusal([uplink, at(758, 763, :downlink)]) == :unequal_widths
  expect sample.refusal([uplink, at(768, 778, :downlink)]) == :wrong_duplex_gap
  expect sample.refusal([uplink, at(648, 658, :downlink)]) == :wrong_duplex_gap
}

test "a pair's blocks may touch, but not share a frequency" {
  expect sample.refusal([at(703, 758, :uplink), at(758, 813, :downlink)]) is none
  expect sample.refusal([at(703, 763, :uplink), at(758, 818, :downlink)]) == :wider_than_gap
}

test "a pair is one uplink and one downlink, and nothing else" {
  (uplink, downlink) = (at(703, 713, :uplink), at(758, 768, :downlink))
  expect sample.refusal([]) == :no_blocks
  expect sample.refusal([uplink]) == :not_a_pair
  expect sample.refusal([downlink, downlink]) == :not_a_pair
  expect sample.refusal([uplink, at(758, 768)]) == :not_a_pair
  expect sample.refusal([uplink, downlink, at(803, 808)]) == :not_a_pair
}

test "a plan that could never be used isn't read" {
  text = each(
    `{"origin_hz":703,"step_hz":0,"duplex_gap_hz":55}`,
    `{"origin_hz":703,"step_hz":5,"duplex_gap_hz":0}`,
    `{"origin_hz":703,"step_hz":5,"duplex_gap_hz":56}`,
  )
  expect json.try_decode<Plan>(text) is none
}
