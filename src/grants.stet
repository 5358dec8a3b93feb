// A grant is a change that puts blocks into an operator's use. It's refused if it makes a clash.
import sql { Row }
import server/db { Tx }
import server/row
import ./access { HoldingKey, Occupancy }
import ./batches
import ./block { Block, Cell }
import ./clash { Gain, Taken }
import ./database { extent }
import ./failures

// Fails if a licence has gained spectrum that a rival holds. It has been saved, but not committed,
// and `before` and `after` are the blocks that it had and has in use.
//
// The long look takes no lock, so that a slow one holds up no rival. Only what was granted
// meanwhile is looked at under the lock.
pub fn refuse_new_clash(
  edit tx: Tx,
  key: HoldingKey,
  before: Map<Text, Block>,
  after: Map<Text, Block>,
) {
  // An amendment that gains nothing is still a grant. It may have replaced a block that a rival had
  // listed and not yet read.
  if after == before { return }
  lowest_cell = after.map((_, each) => each.cells.value[0]).min() else return

  gain = Gain(before.values(), after.values())

  // Where spectrum is crowded, the lowest cell is nearly always refused, and that saves reading the
  // many blocks that are near the others.
  if is_crowded(edit tx, key) {
    early = first_taken(edit tx, key, gain, rivals_in(key, lowest_cell))
    if early?.cell == lowest_cell { refuse(early) }
  }

  seen = latest_grant(edit tx)
  refuse(first_taken(edit tx, key, gain, rivals_near(key)))
  add_grant(edit tx, key)
  refuse(first_taken(edit tx, key, gain, access.rivals_blocks_granted_after(key, seen)))
}

fn refuse(first: Taken?) {
  if first is some(taken) { fail failures.occupied(taken) }
}

// ## Finding rivals' blocks

// A block that hasn't been read yet. `bytes` is the size of its cells.
data SizedRival is Row { id: Text, bytes: Int, first_cell: Cell }

// Returns the lowest place that the gain shares with any of `rivals` that's in use.
fn first_taken(edit tx: Tx, key: HoldingKey, gain: Gain, rivals: sql.Rows<Occupancy>) -> Taken? {
  sized = tx.all<SizedRival>("""
    select id, cell_numbers[1] as first_cell, octet_length(cells) as bytes from {rivals} rival
    order by first_cell
    """)

  var first: Taken? = none
  for batch in batches.split(sized, each => each.bytes) {
    if first is some(taken) and taken.cell < batch[0].first_cell { break }

    // This leaves out any block that has ended, or that the holder has bought since it was listed.
    found = batches.load(edit tx, access.rivals_occupancy(key.holder), batch.map(each => each.id))
    first = gain.first_taken(found.map(each => each.block), first)
  }

  first
}

// Every rival's block that could overlap one of the licence's.
fn rivals_near(key: HoldingKey) -> sql.Rows<Occupancy> {
  own = access.blocks_under(key)
  access.rivals_blocks(key).where("{extent} && any(array(select {extent} from {own} own))")
}

// Whether there are over 2,000 of those. `materialized` keeps the limit from making a scan of the
// whole table look cheap.
fn is_crowded(edit tx: Tx, key: HoldingKey) -> Bool {
  found = tx.one<Text>("""
    with nearby as materialized (select id from {rivals_near(key)} rival)
    select id from nearby limit 1 offset 2000
    """)
  found is not none
}

// The rivals' blocks that have this cell, and share some width with one of the licence's.
fn rivals_in(key: HoldingKey, cell: Cell) -> sql.Rows<Occupancy> {
  own = access.blocks_under(key)
  access.rivals_blocks(key).where("""
    id = any(array(select active.id from {access.active_ids_in(cell)} active))
      and int8range(low_hz, high_hz)
        && (select range_agg(int8range(own.low_hz, own.high_hz)) from {own} own)
    """)
}

// ## Numbering grants
// Each licence has the number of its latest grant. They're numbered under a lock that's held until
// the commit, so they're committed in order.

fn latest_grant(edit tx: Tx) -> Int {
  row.required(tx.one<Int>("select coalesce(max(number), 0) from {access.grants()}"))
}

// Waits for any other grant to be committed, and keeps later ones waiting.
fn add_grant(edit tx: Tx, key: HoldingKey) {
  tx.execute("select pg_advisory_xact_lock(hashtext(current_schema() || ' licence_grant'))")
  number = latest_grant(edit tx) + 1
  tx.execute("""
    insert into {access.grants()} (licence_id, number) values ({key.number}, {number})
    on conflict (licence_id) do update set number = excluded.number
    """)
}
