// Answers a search's `cell`.
import sql
import ./access { Entry, Reader }
import ./block { Cell }

// A block is wide if its cells take more than this as JSON, which Postgres knows without reading
// them.
const max_narrow_bytes = 256

// A wide block's cells are never read, but looked up in the indexes of cells.
//
// For a narrow block, `&&` can use those too, but where Postgres chooses not to, it compares every
// pair of cells. So a long list is hashed instead. `is true` keeps Postgres from turning that into
// a join.
//
// Every ended entry is in full. Saying so lets the index skip the blocks that rivals have ended.
pub fn shares_a_cell(reader: Reader, wanted: [Cell]) -> sql.Where<Entry> {
  wide_ids = access.wide_ids_in(reader, wanted, max_narrow_bytes)
  if wanted.size <= 32 {
    return """
      (octet_length(cells) <= {max_narrow_bytes}
          and (active_cells && {wanted}::bigint[] or (ended_cells && {wanted}::bigint[] and is_in_full)))
        or id = any(array(select wide.id from {wide_ids} wide))
      """
  }

  """
    case when octet_length(cells) <= {max_narrow_bytes}
      then exists (
        select 1 from (select unnest(entry.cell_numbers) as cell) held
        where (held.cell in (select unnest({wanted}::bigint[]))) is true)
      else id in (select wide.id from {wide_ids} wide)
    end
    """
}
