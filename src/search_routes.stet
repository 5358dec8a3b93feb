// Searching the register.
import filters
import json { Json }
import sql { Row }
import server/db { Tx }
import server/db_query { column }
import server/http
import server/owned
import server/row
import server/verbs { Verbs }
import ./access { Entry, Reader }
import ./block { Cells, Hertz, Link }
import ./holding { Expiry, Status }
import ./intake { SpecialPath }
import ./search { NoOtherParameters, Search }
import ./search_cells
import ./search_clashing

pub const special_paths: List<SpecialPath> = [SpecialPath { path: "/blocks", intake: :search }]

pub fn add_routes(edit router: http.Router<Text>) {
  // A search for clashes may keep all of the register's cells.
  router.with(http.Options { memory: 512 << 20 }, group => group.query("GET /blocks", find_blocks))
}

// A rival's block has only its span and cells. The fields that are none are left out.
data Found is Json, Row {
  low_hz: Hertz,
  high_hz: Hertz,
  cells: json.AsText<Cells>,
  link: Link?,
  holder: Text?,
  licence: Text?,
  status: Status?,
  expires_on: Expiry?,
}

// `access.entries` has already left out a rival's details, which is what keeps them from the order,
// the total and the cursor. This keeps them from the items even if that statement is wrong.
fn Found.shown_to(self, reader: Reader) -> Found {
  claim result.low_hz == @low_hz and result.high_hz == @high_hz and result.cells == @cells
  claim if @holder is some(code) and not access.is_rival(reader, code) {
    result == self
  } else {
    is_only_occupancy(result)
  }

  if @holder is some(code) and reader.sees_in_full(code) { return self }
  Found { ..self, link: none, holder: none, licence: none, status: none, expires_on: none }
}

spec fn is_only_occupancy(found: Found) -> Bool {
  // A new field won't compile until it's listed here. Decide then whether a rival may see it.
  Found { low_hz: _, high_hz: _, cells: _, link, holder, licence, status, expires_on } = found
  link is none and holder is none and licence is none and status is none and expires_on is none
}

// `total` counts the blocks on all pages, and `next` is the `after` of the next page.
data Results is Json { items: List<Found>, total: Int, next: Text? }

fn find_blocks(
  reader: Reader,
  edit tx: Tx,
  _: NoOtherParameters<Search>,
  search: Search,
  paging: owned.Wanted<100>,
) -> Results {
  // Whatever the database returns, a block has details only if it names a holder who isn't a rival.
  claim if succeeds {
    every item in result.items {
      is_only_occupancy(item) or item.holder is some(code) and not access.is_rival(reader, code)
    }
  }

  var entries = access.entries(reader)
  if not search.cell.is_empty() {
    entries = entries.where(search_cells.shares_a_cell(reader, search.cell))
  }

  if search.clashing is not none {
    matched = query_of(search, entries).rows<search_clashing.Matched>()
    entries = entries.where(search_clashing.among(reader, edit tx, matched))
  }

  query = query_of(search, entries)
  page = query.page_in<Found>(edit tx, paging.page())
  Results {
    items: page.items.map(found => found.shown_to(reader)),
    total: row.required(tx.one<Int>(query.select_count())),
    next: page.next,
  }
}

fn query_of(search: Search, entries: sql.Rows<Entry>) -> db_query.Query {
  db_query.build("blocks", search.filter(), search.order(), _ => describe(entries))
}

// The entries are already only what the caller may see, so they need no rule.
fn describe(entries: sql.Rows<Entry>) -> db_query.Table {
  fields: List<db_query.FieldOf<Entry>> = [
    column("id", :text),
    column("low_hz", :int),
    column("high_hz", :int),
    column("width_hz", :int),
    column("cells", :text),
    column("link", :text),
    column("holder", :text),
    column("licence", :text),
    column("status", :text),
    column("expires_on", :date),
  ]
  db_query.table(entries, fields, rule: filters.everything())
}
