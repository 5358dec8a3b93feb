// Finding free spectrum.
import error
import json { Json }
import sql
import server/db { Tx }
import server/http
import server/owned
import server/verbs { Verbs }
import ./access { Reader }
import ./block { Hertz }
import ./free { Wish }
import ./intake { SpecialPath }
import ./search { KnownParameters, NoOtherParameters, WantedCells }
import ./span { Span }

pub const special_paths: List<SpecialPath> = [SpecialPath { path: "/free", intake: :search }]

pub fn add_routes(edit router: http.Router<Text>) { router.query("GET /free", find_free) }

type AboveZero = Int where it > 0, "must be above zero"

// A Bool would accept other words too.
type TrueOrFalse = Text where it == "true" or it == "false", "must be true or false"

data FreeQuery {
  low_hz: Hertz,
  high_hz: Hertz,
  cell: WantedCells,
  width_hz: AboveZero = 1,
  paired: TrueOrFalse = "false",
} where low_hz < high_hz, "must have low_hz below high_hz", not cell.is_empty(), "must have a cell"

FreeQuery is http.Query { null_is_none = false }

FreeQuery is KnownParameters {
  parameters = ["low_hz", "high_hz", "cell", "width_hz", "paired"]
}

data Offers is Json { items: List<Span>, total: Int, next: Text? }

fn find_free(
  reader: Reader,
  edit tx: Tx,
  _: NoOtherParameters<FreeQuery>,
  asked: FreeQuery,
  paging: owned.Wanted<100>,
) -> Offers {
  band_plan = access.current_plan(edit tx).plan
  wish = Wish {
    range: Span { low_hz: asked.low_hz, high_hz: asked.high_hz },
    width_hz: asked.width_hz,
    is_paired: asked.paired == "true",
  }

  if wish.is_paired and wish.width_hz > band_plan.duplex_gap_hz {
    fail error.with_field(
      error.bad_request("a pair can't be wider than the duplex gap"),
      "width_hz",
    )
  }

  used = access.spans_in_use(reader, edit tx, asked.cell, wish.reach(band_plan))
  offers = wish.free_spans(band_plan, used)

  // The database does the paging, so that cursors are as in a search. They hold the upper edge.
  // With the lower one, a span would be skipped if it merged with the last page's.
  (lows, highs) = (offers.map(each => each.low_hz), offers.map(each => each.high_hz))
  rows: sql.Rows<Span> =
    "select * from unnest({lows}::bigint[], {highs}::bigint[]) offer (low_hz, high_hz)"
  page = tx.page<Span>(rows, "high_hz", paging.page())
  Offers { items: page.items, total: offers.size, next: page.next }
}
