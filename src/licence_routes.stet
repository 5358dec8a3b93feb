// Operators file licences.
import codec
import error
import json { Json }
import server/db { Tx }
import server/http { Created }
import server/row
import server/row_ids { Id }
import server/verbs { Verbs }
import ./access { Licences, Operator, Operators }
import ./block { Block }
import ./holding { Expiry, Holding, Status }
import ./register

pub fn add_routes(edit router: http.Router<Text>) {
  router.with(http.Options { max_body: 2_000_000 }, group => group.change("POST /licences", file))
}

const max_licences_per_operator = 100_000

type FiledBlocks = List<Block> where it.size <= 100, "can't have over 100 blocks"

data Shown is Json {
  number: Id<Licences>,
  holder: Id<Operators>,
  status: Status,
  expires_on: Expiry,
  revision: Int,
  blocks: List<Block>,
}

fn shown(number: Str, holder: Str, held: Holding) -> Shown {
  licence = error.found(held.licence)
  Shown {
    number: Id<Licences>(number),
    holder: Id<Operators>(holder),
    status: licence.status,
    expires_on: licence.expires_on,
    revision: licence.revision,
    blocks: held.blocks.values()
      .sorted_by(each => (each.low_hz, each.high_hz, each.cells.value[..])),
  }
}

fn random_id() -> Text { codec.hex(Random.bytes(12)) }

data Filing is Json { expires_on: Expiry, blocks: FiledBlocks }

fn file(operator: Operator, edit tx: Tx, filing: Filing) -> Created<Shown> {
  count = row.required(tx.one<Int>("select count(*) from {access.own_licences(operator)}"))
  if count >= max_licences_per_operator {
    fail error.conflict(
      "An operator can have {max_licences_per_operator} licences.",
      code: "too_many_licences",
    )
  }

  number = "L-{random_id()}"
  var blocks = Map<Text, Block>()
  for each in filing.blocks { blocks[random_id()] = each.normalized() }
  saved = register.update(edit tx, access.holding_key(operator, number), (held, current) => {
    held.file(current.plan, current.id, filing.expires_on, blocks)
  })

  Created(shown(number, operator.code(edit tx), saved))
}
