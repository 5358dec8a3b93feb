// Every change to a licence or a block is saved here, so the claims below cover every route.
import error
import server/db { Tx }
import server/db_group
import ./access { StoredPlan }
import ./holding { Holding }
import ./plan
import ./plan { Plan }

pub type Change = pure fn(edit Holding, StoredPlan) fails error.Error

// Locks a holding, calls `change` on it, and saves the difference.
pub fn update(edit tx: Tx, key: db_group.Key, change: Change) {
  current = tx.one<StoredPlan>("select * from {access.plans()}")
    else fail error.conflict("Staff haven't set the band plan yet.", code: "no_plan")
  _ = db_group.update(
    edit tx,
    key,
    Holding {},
    tables,
    held => held.is_valid(current.plan),
    held => keep_rules(edit held, current, change),
  )
}

fn tables(edit held: Holding, edit group: db_group.Tables) {
  group.row("licence (holder, id)", edit held.licence)
  group.rows_by_text("block (holder, licence_id, id)", edit held.blocks)
}

fn keep_rules(edit held: Holding, current: StoredPlan, change: Change) {
  claim if succeeds and is_lawful(old held, current.plan) { is_lawful(held, current.plan) }

  // A licence is never deleted, and each change to it makes a new revision.
  claim if succeeds and (old held).licence is some(before) {
    held.licence is some(after) and after.revision == before.revision + 1
  }

  // A pair can't get out of the duplex rule by dropping its labels, or one of its blocks.
  claim if succeeds and (old held).licence is not none {
    plan.has_link(held.blocks.values()) == plan.has_link((old held).blocks.values())
  }

  change(edit held, current)
}

spec fn is_lawful(held: Holding, band_plan: Plan) -> Bool {
  if held.licence is none {
    held.blocks.size == 0
  } else {
    plan.allows(band_plan, held.blocks.values())
  }
}
