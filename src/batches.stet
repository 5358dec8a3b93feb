// Cells are most of the register, so blocks are listed without them, and then read in batches.
import sql { Row }
import server/db { Tx }
import ./access { Occupancy }
import ./block { Block }

// Each batch is quick to read and to check, so other requests get their turns.
const max_batch_size = 1_000
const max_batch_bytes = 1_000_000

pub fn split<T: Any>(items: [T], bytes_of: fn(T) -> Int) -> List<[T]> {
  var found = List<[T]>(), from = 0, bytes = 0
  for i, item in items {
    bytes += bytes_of(item)
    if bytes >= max_batch_bytes or i + 1 == min(from + max_batch_size, items.size) {
      found.push(items[from..=i])
      from = i + 1
      bytes = 0
    }
  }

  found
}

pub data BlockWithId is Row { id: Text, block: Block }

// Reads a batch's blocks, in any order. Those that are no longer among `rows` are left out.
pub fn load(edit tx: Tx, rows: sql.Rows<Occupancy>, ids: [Text]) -> List<BlockWithId> {
  tx.all<BlockWithId>("""
    select id, 'unpaired' as link, low_hz, high_hz, cells from {rows} occupancy
    where id = any({ids}::text[])
    """)
}
