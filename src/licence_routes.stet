// Filing, reading and changing licences.
import codec
import error
import json { Json }
import server/db { Tx }
import server/http { Created, Staff }
import server/row_ids { Id }
import server/verbs { Verbs }
import ./access { HeldLicence, Licences, Operator, Operators, Reader }
import ./block
import ./block { Block }
import ./holding { Expiry, Holding, Ruling, Status }
import ./plan
import ./plan { Plan }
import ./register

pub fn add_routes(edit router: http.Router<Text>) {
  router.query("GET /licences/:number", show)
  router.change("PATCH /licences/:number", rule_on)
  router.change("POST /licences/:number/surrender", surrender)
  router.with(http.Options { max_body: 2_000_000 }, group => {
    group.change("POST /licences", file)
    group.change("PUT /licences/:number/blocks", amend)
  })
}

type FiledBlocks = List<Block> where it.size <= 100, "can't have over 100 blocks"

data Shown is Json {
  number: Id<Licences>,
  holder: Id<Operators>,
  status: Status,
  expires_on: Expiry,
  revision: Int,
  blocks: List<Block>,
}

// A rival's licence gets 404, as if it didn't exist.
fn show(reader: Reader, edit tx: Tx, number: Str) -> Shown {
  found =
    error.found(tx.one<HeldLicence>("select * from {access.licences(reader)} where id = {number}"))
  Shown {
    number: found.id,
    holder: found.holder,
    status: found.licence.status,
    expires_on: found.licence.expires_on,
    revision: found.licence.revision,
    blocks: tx.all<Block>("""
      select * from {access.blocks(reader)} where licence_id = {number} order by low_hz, high_hz, id
      """),
  }
}

fn random_id() -> Text { codec.hex(Random.bytes(12)) }

fn with_new_ids(filed: [Block]) -> Map<Text, Block> {
  claim are_kept_as(filed, result.values())

  // So the plan's checks give the answers that they would for the blocks as they were sent.
  claim plan.has_link(result.values()) == plan.has_link(filed)
  claim every band_plan: Plan {
    plan.allows(band_plan, result.values()) == plan.allows(band_plan, filed)
  }

  var blocks = Map<Text, Block>()
  for each in filed {
    var id = random_id()
    while blocks.has(id) { id = random_id() }
    blocks[id] = each.normalized()
  }

  blocks
}

spec fn are_kept_as(sent: [Block], kept: [Block]) -> Bool {
  kept.size == sent.size and every i in 0..sent.size { block.is_kept_as(sent[i], kept[i]) }
}

data Filing is Json { expires_on: Expiry, blocks: FiledBlocks }

fn file(operator: Operator, edit tx: Tx, filing: Filing) -> Created<Shown> {
  claim before Holding.file(_, _, _, expires_on, held_blocks) {
    expires_on == filing.expires_on and are_kept_as(filing.blocks, held_blocks.values())
  }

  claim if succeeds { Holding.file returned _ }

  register.check_quota(edit tx, operator.tenant, unsaved: 1)
  number = "L-{random_id()}"
  blocks = with_new_ids(filing.blocks)
  register.update_as_holder(edit tx, operator, number, (held, current) => {
    held.file(current.plan, current.id, filing.expires_on, blocks)
  })

  Created(show(operator.reader(), edit tx, number))
}

data Amendment is Json { revision: Int, blocks: FiledBlocks }

fn amend(operator: Operator, edit tx: Tx, number: Str, amendment: Amendment) -> Shown {
  claim before Holding.amend(_, _, revision, held_blocks) {
    revision == amendment.revision and are_kept_as(amendment.blocks, held_blocks.values())
  }

  claim if succeeds { Holding.amend returned _ }

  blocks = with_new_ids(amendment.blocks)
  register.update_as_holder(edit tx, operator, number, (held, current) => {
    held.amend(current.plan, amendment.revision, blocks)
  })

  show(operator.reader(), edit tx, number)
}

fn surrender(operator: Operator, edit tx: Tx, number: Str) -> Shown {
  claim if succeeds { Holding.surrender returned _ }

  register.update_as_holder(edit tx, operator, number, (held, _) => held.surrender())
  show(operator.reader(), edit tx, number)
}

// Staff renew, end, restore or transfer a licence.
fn rule_on(staff: Staff<Text>, edit tx: Tx, number: Str, ruling: Ruling) -> Shown {
  claim before Holding.apply(_, applied) { applied == ruling }
  claim if succeeds { Holding.apply returned _ }

  register.update_as_staff(edit tx, staff, number, ruling.holder, (held, _) => held.apply(ruling))
  show(access.staff_reader(staff), edit tx, number)
}
