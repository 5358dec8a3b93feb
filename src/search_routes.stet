// Searching the register.
import filters
import json { Json }
import sql { Row }
import server/db { Tx }
import server/db_query { column }
import server/http
import server/owned
import server/row
import server/verbs { Verbs }
import ./access { Entry, Reader }
import ./block { Cell, Cells, Hertz, Link }
import ./holding { Expiry, Status }
import ./search { Search }

pub fn add_routes(edit router: http.Router<Text>) { router.query("GET /blocks", find_blocks) }

// A rival's block has only its span and cells. The fields that are none are left out.
data Found is Json, Row {
  low_hz: Hertz,
  high_hz: Hertz,
  cells: json.AsText<Cells>,
  link: Link?,
  holder: Text?,
  licence: Text?,
  status: Status?,
  expires_on: Expiry?,
}

// `total` counts the blocks on all pages, and `next` is the `after` of the next page.
data Results is Json { items: List<Found>, total: Int, next: Text? }

fn find_blocks(reader: Reader, edit tx: Tx, search: Search, paging: owned.Wanted<100>) -> Results {
  var entries = access.entries(reader)
  if not search.cell.is_empty() { entries = entries.where(shares_a_cell(search.cell)) }
  query = db_query.build("blocks", search.filter(), search.order(), _ => describe(entries))
  page = query.page_in<Found>(edit tx, paging.page())
  Results {
    items: page.items.map(found => if found.licence is none {
      Found { ..found, status: none }
    } else {
      found
    }),
    total: row.required(tx.one<Int>(query.select_count())),
    next: page.next,
  }
}

// `&&` can use the index of cells, but where Postgres chooses not to, it compares every pair of
// cells. So a long list is hashed instead. `is true` keeps Postgres from turning that into a join.
fn shares_a_cell(wanted: [Cell]) -> sql.Where<Entry> {
  if wanted.size <= 32 { return "cell_numbers && {wanted}::bigint[]" }
  """
    exists (
      select 1 from (select unnest(entry.cell_numbers) as cell) held
      where (held.cell in (select unnest({wanted}::bigint[]))) is true)
    """
}

// The entries are already only what the caller may see, so they need no rule.
fn describe(entries: sql.Rows<Entry>) -> db_query.Table {
  fields: List<db_query.FieldOf<Entry>> = [
    column("id", :text),
    column("low_hz", :int),
    column("high_hz", :int),
    column("width_hz", :int),
    column("cells", :text),
    column("link", :text),
    column("holder", :text),
    column("licence", :text),
    column("status", :text),
    column("expires_on", :date),
  ]
  db_query.table(entries, fields, rule: filters.everything())
}
