// Every change to a licence or a block is saved here, so the claims below cover every route.
import error
import server/db { Tx }
import server/db_group
import server/http { Staff }
import server/owned
import ./access { HoldingKey, Operator, StoredPlan }
import ./grants
import ./holding { Holding }
import ./plan
import ./plan { Plan }

pub type Change = pure fn(edit Holding, StoredPlan) fails error.Error

const max_licences_per_operator = 100_000

// Fails unless the operator has room for its licences, and `unsaved` more. It has to be locked
// already.
pub fn check_quota(edit tx: Tx, operator: owned.Tenant, unsaved: Size) {
  if access.count_licences(edit tx, operator) + unsaved > max_licences_per_operator {
    fail error.conflict(
      "An operator can have {max_licences_per_operator} licences.",
      code: "too_many_licences",
    )
  }
}

// Changes one of the operator's own licences, or files one.
pub fn update_as_holder(edit tx: Tx, operator: Operator, number: Str, change: Change) {
  update(edit tx, :holder(operator), number, (held, current) => {
    keep_holder_rules(edit held, current, change)
  })
}

// Changes any operator's licence. If `buyer` is another operator's code, it then becomes theirs.
pub fn update_as_staff(edit tx: Tx, staff: Staff<Text>, number: Str, buyer: Str?, change: Change) {
  update(edit tx, :staff(staff, buyer), number, (held, current) => {
    keep_staff_rules(edit held, current, change)
  })
}

type Changer = holder(Operator) | staff(staff: Staff<Text>, buyer: Str?)

fn update(edit tx: Tx, changer: Changer, number: Str, change: Change) {
  claim if succeeds { grants.refuse_new_clash returned _ }

  key = match changer {
    :holder(operator) => access.holding_key(operator, number)
    :staff(staff, _) => access.holding_key_for_staff(staff, edit tx, number)
  }

  if changer is :staff(staff, some(code)) {
    to = access.buyers_key_for_staff(staff, edit tx, number, code)
    if to.holder.id != key.holder.id { return transfer(edit tx, key, to, change) }
  }

  save(edit tx, key, change)
}

fn keep_holder_rules(edit held: Holding, current: StoredPlan, change: Change) {
  // An operator can't renew its own licence, or touch one that has ended.
  claim if succeeds and (old held).licence is some(before) {
    before.status is :active
      and held.licence is some(after)
      and after.expires_on == before.expires_on
  }

  change(edit held, current)
}

fn keep_staff_rules(edit held: Holding, current: StoredPlan, change: Change) {
  // Staff can't file or amend for an operator.
  claim if succeeds {
    (old held).licence is not none and identical(held.blocks, (old held).blocks)
  }

  change(edit held, current)
}

// Locks a holding, calls `change` on it, and saves the difference. A clash undoes that.
fn save(edit tx: Tx, key: HoldingKey, change: Change) {
  current = access.current_plan(edit tx)
  (before, after) = db_group.update(
    edit tx,
    key.group,
    Holding {},
    tables,
    held => held.is_valid(current.plan),
    held => {
      was_in_use = held.in_use()
      keep_rules(edit held, current, change)
      was_in_use
    },
  )

  grants.refuse_new_clash(edit tx, key, before, after.in_use())
}

// What the seller and the buyer hold under one number.
data Sale { seller: Holding = Holding {}, buyer: Holding = Holding {} }

fn Sale.hand_over(edit self) {
  // The buyer gets all of the licence, and its blocks keep their ids.
  claim identical(@buyer, old @seller)

  // It never has two holders.
  claim @seller.licence is none and @seller.blocks.size == 0

  @buyer = replace(edit @seller, Holding {})
}

// Like `save`, but the holding is saved under another key. The seller's is locked too, so a
// change of theirs that was waiting for it then finds nothing.
fn transfer(edit tx: Tx, from: HoldingKey, to: HoldingKey, change: Change) {
  claim if succeeds { check_quota(_, to.holder, _) returned _ }
  claim if succeeds { Sale.hand_over returned _ }

  // The buyer's own changes take this lock as they're admitted.
  tx.lock(to.holder)

  current = access.current_plan(edit tx)
  (_, after) = db_group.update_several(
    edit tx,
    Sale {},
    (sale, groups) => {
      groups.add(from.group, edit sale.seller, tables, held => held.is_valid(current.plan))
      groups.add(to.group, edit sale.buyer, tables, held => held.is_valid(current.plan))
    },
    sale => {
      keep_rules(edit sale.seller, current, change)
      sale.hand_over()
    },
  )

  // This comes after the change, so that a stale ruling is refused for that.
  check_quota(edit tx, to.holder, unsaved: 0)

  // All of it is new to the buyer, and the seller is now one of its rivals.
  grants.refuse_new_clash(edit tx, to, Map(), after.buyer.in_use())
}

fn tables(edit held: Holding, edit group: db_group.Tables) {
  group.row("licence (holder, id)", edit held.licence)
  group.rows_by_text("block (holder, licence_id, id)", edit held.blocks)
}

fn keep_rules(edit held: Holding, current: StoredPlan, change: Change) {
  claim if succeeds and is_lawful(old held, current.plan) { is_lawful(held, current.plan) }

  // A licence is never deleted, and each change to it makes a new revision.
  claim if succeeds and (old held).licence is some(before) {
    held.licence is some(after) and after.revision == before.revision + 1
  }

  // A licence refers to the plan that it was checked against, which then can't be deleted.
  claim if succeeds and held.licence is some(after) {
    after.plan_id == ((old held).licence?.plan_id else current.id)
  }

  // A pair can't get out of the duplex rule by dropping its labels, or one of its blocks.
  claim if succeeds and (old held).licence is not none {
    plan.has_link(held.blocks.values()) == plan.has_link((old held).blocks.values())
  }

  change(edit held, current)
}

spec fn is_lawful(held: Holding, band_plan: Plan) -> Bool {
  if held.licence is none {
    held.blocks.size == 0
  } else {
    plan.allows(band_plan, held.blocks.values())
  }
}
