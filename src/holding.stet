// A holding is one licence with its blocks. This module has the ways in which one can change.
import error
import json { Json }
import sql { Row }
import time { Date }
import ./block { Block }
import ./plan
import ./plan { Plan }

// Only an active licence's blocks are in use.
pub type Status = active | surrendered | revoked | expired
pub Status is Json
pub Status is Row

// Postgres has no year 0.
pub type Expiry = Date where it.year >= 1, "must be in the year 1 or later"

pub data Licence is Row { plan_id: Int, status: Status, expires_on: Expiry, revision: Int }

// `blocks` is keyed by the blocks' ids. A number that isn't in use has an empty holding.
pub data Holding { licence: Licence? = none, blocks: Map<Text, Block> = Map() }

pub fn Holding.is_valid(self, band_plan: Plan) -> Bool {
  if @licence is none { @blocks.is_empty() } else { band_plan.refusal(@blocks.values()) is none }
}

pub fn Holding.file(
  edit self,
  band_plan: Plan,
  plan_id: Int,
  expires_on: Expiry,
  blocks: Map<Text, Block>,
) {
  if @licence is not none {
    fail error.new(500, "a new licence's random number is in use")
  }

  check_blocks(band_plan, blocks)
  @licence = Licence { plan_id, status: :active, expires_on, revision: 1 }
  @blocks = blocks
}

fn check_blocks(band_plan: Plan, blocks: Map<Text, Block>) {
  if band_plan.refusal(blocks.values()) is some(refusal) {
    fail error.new(422, "{refusal.message}", code: "{refusal}")
  }
}
