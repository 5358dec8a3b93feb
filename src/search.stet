// What a client searches for, and the filter and sort order that it stands for.
import error
import filters { Filter, Sort, Value }
import server/http
import ./block { Block, Cell, Hertz, max_hertz }
import ./holding { Expiry, Status }

type WantedCells = List<Cell> where it.size <= 1_000, "can't be given over 1,000 times"

// A block is found if it meets every condition that's given. Both expiry dates are inclusive. A
// range of no width is refused, since it would find nothing and so look free.
pub data Search {
  low_hz: Hertz = 0,
  high_hz: Hertz = max_hertz,
  cell: WantedCells = [],
  status: List<Status> = [],
  expires_from: Expiry? = none,
  expires_to: Expiry? = none,
  holder: Text? = none,
  licence: Text? = none,
  sort: Text = "low_hz,high_hz",
} where low_hz < high_hz, "must have low_hz below high_hz"

pub Search is http.Query

// Returns every condition but the cells, because a filter can't look into an array.
pub fn Search.filter(self) -> Filter {
  var conditions: List<Filter> = [overlapping(@low_hz, @high_hz)]
  if not @status.is_empty() {
    names = @status.map(each => Value.text(each.name))
    conditions.push(:one_of(:field(filters.Name { text: "status" }), names))
  }

  if @expires_from is some(first) {
    conditions.push(filters.compare("expires_on", :at_least, :date(first)))
  }

  if @expires_to is some(last) {
    conditions.push(filters.compare("expires_on", :at_most, :date(last)))
  }

  if @holder is some(code) {
    conditions.push(filters.compare("holder", :equal, :text(code)))
  }

  if @licence is some(number) {
    conditions.push(filters.compare("licence", :equal, :text(number)))
  }

  :all_of(conditions)
}

fn overlapping(low_hz: Hertz, high_hz: Hertz) -> Filter {
  proved require low_hz < high_hz

  // A block passes exactly when the span that it shares with the range has some width.
  claim every each: Block {
    filters.meaning(result, name => edge_of(each, name), (_, _) => none)
      == some(min(each.high_hz, high_hz) - max(each.low_hz, low_hz) > 0)
  }

  :all_of([
    filters.compare("low_hz", :less, :int(high_hz)),
    filters.compare("high_hz", :greater, :int(low_hz)),
  ])
}

spec fn edge_of(each: Block, name: filters.Name) -> Value? {
  if name.text == "low_hz" {
    :int(each.low_hz)
  } else if name.text == "high_hz" {
    :int(each.high_hz)
  } else {
    none
  }
}

type SortKey = low_hz | high_hz | width_hz | link | status | expires_on | holder | licence

pub fn Search.order(self) -> List<Sort> {
  keys = filters.parse_sort(@sort)
  if keys.size > SortKey.all.size
      or not keys.all(key => key.path is [name] and SortKey.from_name(name) is not none) {
    fail error.with_field(
      error.bad_request(
        "must list some of low_hz, high_hz, width_hz, link, status, expires_on, holder and licence"
      ),
      "sort",
    )
  }

  keys
}
