// A holding is one licence with its blocks. This module has the ways in which one can change.
import error
import json { Json }
import sql { Row }
import time { Date }
import ./block { Block }
import ./plan
import ./plan { Plan }

// Only an active licence's blocks are in use.
pub type Status = active | surrendered | revoked | expired
pub Status is Json
pub Status is Row

// Postgres has no year 0.
pub type Expiry = Date where it.year >= 1, "must be in the year 1 or later"

const code_characters = ascii_set("abcdefghijklmnopqrstuvwxyz0123456789-")

// What clients know an operator by.
pub type Code = Text
  where 1 <= it.size <= 40 and it.bytes.all(byte => code_characters.has(byte)),
    "must be 1 to 40 lower-case letters, digits or hyphens"

pub data Licence is Row { plan_id: Int, status: Status, expires_on: Expiry, revision: Int }

// `blocks` is keyed by the blocks' ids. A number that isn't in use has an empty holding.
pub data Holding { licence: Licence? = none, blocks: Map<Text, Block> = Map() }

pub fn Holding.is_valid(self, band_plan: Plan) -> Bool {
  if @licence is none { @blocks.is_empty() } else { band_plan.refusal(@blocks.values()) is none }
}

pub fn Holding.in_use(self) -> Map<Text, Block> {
  claim if @licence is some(licence) and licence.status is :active {
    identical(result, @blocks)
  } else {
    result.size == 0
  }

  if @licence?.status == :active { copy @blocks } else { Map() }
}

pub fn Holding.file(
  edit self,
  band_plan: Plan,
  plan_id: Int,
  expires_on: Expiry,
  blocks: Map<Text, Block>,
) {
  claim succeeds == (old @licence is none and plan.allows(band_plan, blocks.values()))
  claim if succeeds {
    @licence == Licence { plan_id, status: :active, expires_on, revision: 1 }
      and identical(@blocks, blocks)
  }

  claim if fails { identical(self, old self) }

  if @licence is not none {
    fail error.new(500, "a new licence's random number is in use")
  }

  check_blocks(band_plan, blocks)
  @licence = Licence { plan_id, status: :active, expires_on, revision: 1 }
  @blocks = blocks
}

// Replaces all of the blocks. `revision` is the one that the caller last saw, so that one script's
// amendment can't silently undo another's.
pub fn Holding.amend(edit self, band_plan: Plan, revision: Int, blocks: Map<Text, Block>) {
  claim succeeds
    == ((old @licence) is some(before)
      and before.status is :active
      and before.revision == revision
      and plan.allows(band_plan, blocks.values())
      and plan.has_link(blocks.values()) == plan.has_link((old @blocks).values()))
  claim if succeeds and (old @licence) is some(before) {
    @licence == Licence { ..before, revision: before.revision + 1 }
      and identical(@blocks.values(), blocks.values())
  }

  claim if fails { identical(self, old self) }

  edit licence = @licence else fail error.not_found()
  licence.check_active()
  licence.check_revision(revision)

  amended = reuse_ids(@blocks, blocks)
  check_blocks(band_plan, amended)
  if plan.is_paired(amended.values()) != plan.is_paired(@blocks.values()) {
    fail error.new(422, "An amendment can't pair or unpair a licence.", code: "pairing_changed")
  }

  licence.revision += 1
  @blocks = amended
}

pub fn Holding.surrender(edit self) {
  claim succeeds == ((old @licence) is some(before) and before.status is :active)
  claim if succeeds and (old @licence) is some(before) {
    @licence == Licence { ..before, status: :surrendered, revision: before.revision + 1 }
  }

  claim identical(@blocks, old @blocks)
  claim if fails { identical(self, old self) }

  edit licence = @licence else fail error.not_found()
  licence.check_active()
  licence.status = :surrendered
  licence.revision += 1
}

// What staff may set. A field that's left out stays as it is. `revision` is the one that they read,
// so that a licence can't be amended under them.
pub data Ruling {
  status: Status? = none,
  expires_on: Expiry? = none,
  holder: Code? = none,
  revision: Int? = none,
}

pub Ruling is Json { null_is_none = false }

// The holder is part of the key that a holding is saved under, so it isn't changed here.
pub fn Holding.apply(edit self, ruling: Ruling) {
  claim succeeds
    == ((old @licence) is some(before)
      and (ruling.revision is none or ruling.revision == before.revision))
  claim if succeeds and (old @licence) is some(before) {
    @licence == Licence {
      ..before,
      status: ruling.status else before.status,
      expires_on: ruling.expires_on else before.expires_on,
      revision: before.revision + 1,
    }
  }

  claim identical(@blocks, old @blocks)
  claim if fails { identical(self, old self) }

  edit licence = @licence else fail error.not_found()
  if ruling.revision is some(revision) { licence.check_revision(revision) }
  if ruling.status is some(status) { licence.status = status }
  if ruling.expires_on is some(expires_on) { licence.expires_on = expires_on }
  licence.revision += 1
}

fn Licence.check_active(self) {
  if @status is not :active {
    fail error.conflict("The licence is {@status}.", code: "not_active")
  }
}

fn Licence.check_revision(self, revision: Int) {
  if revision != @revision {
    fail error.conflict("The licence is now at revision {@revision}.", code: "stale_revision")
  }
}

// Returns `filed`, where each block that's already held has the id that it's held under. Ids break
// ties in a search's order, so a block that's left alone then keeps its place among the pages.
fn reuse_ids(held: Map<Text, Block>, filed: Map<Text, Block>) -> Map<Text, Block> {
  claim identical(result.values(), filed.values())

  // A held id never passes to a different block.
  claim every id, each in result { filed.has(id) or held.get(id) == each }

  // If a block is held once and sent again, it keeps its id.
  claim every id, each in held {
    if filed.values().has(each)
        and not filed.has(id)
        and (every other_id, other in held { other_id == id or other != each }) {
      result.get(id) == each
    }
  }

  var blocks = Map<Text, Block>()
  held_ids = held.keys()
  for new_id, each in filed {
    invariant identical(blocks.values(), filed.values()[..blocks.size])
    invariant blocks.size + _rest.size() == filed.size
    invariant every id, kept in blocks {
      not _rest.has(id) and (filed.has(id) or held.get(id) == kept)
    }

    invariant every id, kept in held {
      if blocks.values().has(kept)
          and not filed.has(id)
          and (every other_id, other in held { other_id == id or other != kept }) {
        blocks.get(id) == kept
      }
    }

    old_id =
      held_ids.first_where(id => held[id] == each and not blocks.has(id) and not filed.has(id))
    blocks[old_id else new_id] = each
  }

  blocks
}

fn check_blocks(band_plan: Plan, blocks: Map<Text, Block>) {
  if band_plan.refusal(blocks.values()) is some(refusal) {
    fail error.new(422, "{refusal.message}", code: "{refusal}")
  }
}
