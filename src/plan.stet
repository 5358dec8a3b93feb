// The band plan, which says where a block may start and end, and how a pair is laid out.
import json { Json }
import sql { Row }
import ./block { Block, Hertz }

pub type Width = Hertz where it > 0

// `duplex_gap_hz` is how far a downlink's edges are above the same edges of its uplink. If it
// weren't a whole number of steps, no pair could have both of its blocks on the raster.
pub data Plan { origin_hz: Hertz, step_hz: Width, duplex_gap_hz: Width }
  where duplex_gap_hz % step_hz == 0, "must have a duplex gap that's a whole number of steps"

pub Plan is Json
pub Plan is Row

// Why a licence can't hold some blocks.
pub table Refusal  | message: Literal {
  no_blocks        | "A licence needs at least one block."
  off_raster       | "Each block has to start and end a whole number of steps from the plan's origin."
  not_a_pair       | "A paired licence has one uplink block, one downlink block and no others."
  unequal_widths   | "The downlink has to be as wide as the uplink."
  wrong_duplex_gap | "The downlink has to be exactly the plan's duplex gap above the uplink."
  wider_than_gap   | "The uplink is wider than the duplex gap, so it would run into the downlink."
}

// Returns why one licence can't hold `blocks`, or none if it can.
pub fn Plan.refusal(self, blocks: [Block]) -> Refusal? {
  claim (result is none) == allows(self, blocks)

  // No accepted licence has an operator sending and receiving on the same frequency.
  claim if result is none {
    every up in blocks {
      every down in blocks {
        if up.link is :uplink and down.link is :downlink { up.high_hz <= down.low_hz }
      }
    }
  }

  if blocks.is_empty() { return :no_blocks }
  if blocks.any(each => not (@is_on_raster(each.low_hz) and @is_on_raster(each.high_hz))) {
    return :off_raster
  }

  if not is_paired(blocks) { return none }
  [first, second] = blocks else return :not_a_pair
  match (first.link, second.link) {
    (:uplink, :downlink) => @pair_refusal(first, second)
    (:downlink, :uplink) => @pair_refusal(second, first)
    else => :not_a_pair
  }
}

pub fn is_paired(blocks: [Block]) -> Bool { blocks.any(each => each.link is not :unpaired) }

fn Plan.is_on_raster(self, edge: Hertz) -> Bool { (edge - @origin_hz) % @step_hz == 0 }

fn Plan.pair_refusal(self, uplink: Block, downlink: Block) -> Refusal? {
  if downlink.width_hz() != uplink.width_hz() { return :unequal_widths }
  if downlink.low_hz - uplink.low_hz != @duplex_gap_hz { return :wrong_duplex_gap }
  if uplink.width_hz() > @duplex_gap_hz { return :wider_than_gap }
  none
}

// ## The rules in the spec's words
// These are for claims, and share no code with the checks above.

pub spec fn allows(plan: Plan, blocks: [Block]) -> Bool {
  blocks.size >= 1
    and (every each in blocks {
      is_whole_steps(plan, each.low_hz) and is_whole_steps(plan, each.high_hz)
    })
    and ((every each in blocks { each.link is :unpaired }) or is_duplex_pair(plan, blocks))
}

pub spec fn has_link(blocks: [Block]) -> Bool {
  any each in blocks { each.link is :uplink or each.link is :downlink }
}

pub spec fn is_whole_steps(plan: Plan, edge: Int) -> Bool {
  steps = (edge - plan.origin_hz) / plan.step_hz
  edge == plan.origin_hz + steps * plan.step_hz
}

spec fn is_duplex_pair(plan: Plan, blocks: [Block]) -> Bool {
  blocks.size == 2
    and (sits_above(plan, blocks[0], blocks[1]) or sits_above(plan, blocks[1], blocks[0]))
}

spec fn sits_above(plan: Plan, down: Block, up: Block) -> Bool {
  up.link is :uplink
    and down.link is :downlink
    and down.low_hz == up.low_hz + plan.duplex_gap_hz
    and down.high_hz == up.high_hz + plan.duplex_gap_hz
    and up.high_hz <= down.low_hz
}
