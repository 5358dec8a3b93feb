// A grant is a change that puts blocks into an operator's use. It's refused if it makes a clash.
import server/db { Tx }
import ./access { HoldingKey, Listed }
import ./batches
import ./block { Block }
import ./clash { Gain, Taken }
import ./failures

// Fails if a licence has gained spectrum that a rival holds. It has been saved, but not committed,
// and `before` and `after` are the blocks that it had and has in use.
//
// The long look takes no lock, so that a slow one holds up no rival. Only what was granted
// meanwhile is looked at under the lock.
pub fn refuse_new_clash(
  edit tx: Tx,
  key: HoldingKey,
  before: Map<Text, Block>,
  after: Map<Text, Block>,
) {
  // An amendment that gains nothing is still a grant. It may have replaced a block that a rival had
  // listed and not yet read.
  if after == before { return }
  lowest_cell = after.map((_, each) => each.cells.value[0]).min() else return

  gain = Gain(before.values(), after.values())

  // Where spectrum is crowded, the lowest cell is nearly always refused, and that saves reading the
  // many blocks that are near the others.
  if access.is_crowded(edit tx, key) {
    early = first_taken(edit tx, key, gain, access.rivals_in(edit tx, key, lowest_cell))
    if early?.cell == lowest_cell { refuse(early) }
  }

  seen = access.latest_grant(edit tx)
  refuse(first_taken(edit tx, key, gain, access.rivals_near(edit tx, key)))
  access.add_grant(edit tx, key)
  refuse(first_taken(edit tx, key, gain, access.rivals_granted_after(edit tx, key, seen)))
}

// The rivals' blocks are in order of their first cells.
fn first_taken(edit tx: Tx, key: HoldingKey, gain: Gain, rivals: [Listed]) -> Taken? {
  var first: Taken? = none
  for batch in batches.split(rivals, each => each.bytes) {
    if first is some(taken) and taken.cell < batch[0].first_cell { break }
    found = access.in_rivals_use(edit tx, key, batch.map(each => each.id))
    first = gain.first_taken(found.map(each => each.block), first)
  }

  first
}

fn refuse(first: Taken?) {
  if first is some(taken) { fail failures.occupied(taken) }
}
