// Looks through the register for clashes.
import error
import json
import server/db { Tx }
import server/http
import ./access { Edge, HoldingKey, Listed }
import ./block { Block }
import ./clash { Gain, Taken }
import ./sweep { Sweep }

// Fails if a licence has gained spectrum that a rival holds. It has been saved, but not committed,
// and `before` and `after` are the blocks that it had and has in use.
//
// The long look takes no lock, so that a slow one holds up no rival. Only what was granted
// meanwhile is looked at under the lock.
pub fn refuse_new(edit tx: Tx, key: HoldingKey, before: Map<Text, Block>, after: Map<Text, Block>) {
  // An amendment that gains nothing is still a grant. It may have replaced a block that a rival had
  // listed and not yet read.
  if after == before { return }
  lowest_cell = after.map((_, each) => each.cells.value[0]).min() else return

  gain = Gain(before.values(), after.values())

  // Where spectrum is crowded, the lowest cell is nearly always refused, and that saves reading the
  // many blocks that are near the others.
  if access.is_crowded(edit tx, key) {
    early = first_taken(edit tx, key, gain, access.rivals_in(edit tx, key, lowest_cell))
    if early?.cell == lowest_cell { refuse(early) }
  }

  seen = access.latest_grant(edit tx)
  refuse(first_taken(edit tx, key, gain, access.rivals_near(edit tx, key)))
  access.add_grant(edit tx, key)
  refuse(first_taken(edit tx, key, gain, access.rivals_granted_after(edit tx, key, seen)))
}

// The rivals' blocks are in order of their first cells.
fn first_taken(edit tx: Tx, key: HoldingKey, gain: Gain, rivals: [Listed]) -> Taken? {
  var first: Taken? = none
  for batch in batches(rivals, each => each.bytes) {
    if first is some(taken) and taken.cell < batch[0].first_cell { break }
    found = access.in_rivals_use(edit tx, key, batch.map(each => each.id))
    first = gain.first_taken(found.map(each => each.block), first)
  }

  first
}

fn refuse(first: Taken?) {
  if first is some(taken) {
    refusal = error.conflict("A rival holds some of that spectrum.", code: "occupied")
    fail error.with_attachment(refusal, "taken", json.encode(taken).into_bytes())
  }
}

const max_cells_per_sweep = 500_000

// Returns the ids of the blocks that clash, of those whose ends are in `edges`.
pub fn among(edit tx: Tx, edges: [Edge]) -> List<Text> {
  var clashing = Set<Text>(), sides = Map<Text?, Int>(), sweep = Sweep(0)
  loop {
    for batch in batches(edges, each => each.bytes) {
      found = access.in_use(edit tx, batch.map(each => each.id))
      positions = Map.of_pairs(List.filled_by(found.size, i => (copy found[i].id, i)))
      for edge in batch {
        current = found[positions.get(edge.id) else panic("a search reads one snapshot")].block
        side = sides.get_or_insert(edge.holder, sides.size)
        if not edge.is_end {
          sweep.add(side, current)
        } else if sweep.clashes(side, current) {
          clashing.add(edge.id)
        }
      }

      sweep.limit(max_cells_per_sweep)
    }

    sweep = Sweep(sweep.last_cell.checked_add(1) else return clashing.keys())
  }
}

// Each batch is quick to read and to check, so other requests get their turns.
const max_batch_size = 1_000
const max_batch_bytes = 1_000_000

fn batches<T: Any>(items: [T], bytes_of: fn(T) -> Int) -> List<[T]> {
  var found = List<[T]>(), from = 0, bytes = 0
  for i, item in items {
    bytes += bytes_of(item)
    if bytes >= max_batch_bytes or i + 1 == min(from + max_batch_size, items.size) {
      found.push(items[from..=i])
      from = i + 1
      bytes = 0
    }
  }

  found
}

// Answers a failure as the library does, and adds `taken` for a clash.
pub fn with_taken(request: http.Request, failure: error.Error) -> http.Response {
  [("taken", attached)] = failure.attachments() else return http.json_errors(request, failure)
  taken = json.decode<Taken>(attached) catch _ { panic("`refuse` wrote it") }
  reply = json.object().put("error", failure.public_message()).put("code", failure.client_code())
  http.json(failure.status, reply.put("taken", taken).finish())
}
