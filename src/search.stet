// What a client searches for, and the filter and sort order that it stands for.
import error
import filters { Filter, Sort, Value }
import url
import server/http
import ./block { Block, Cell, Hertz, max_hertz }
import ./holding { Expiry, Status }

pub type WantedCells = List<Cell> where it.size <= 1_000, "can't be given over 1,000 times"

type Filled = Text where not it.is_empty(), "can't be empty"

type OnlyTrue = Text where it == "true", "can only be true"

// A block is found if it meets every condition that's given. Both expiry dates are inclusive. A
// range with no width or no days is refused, since it would find nothing and so look free.
pub data Search {
  low_hz: Hertz = 0,
  high_hz: Hertz = max_hertz,
  cell: WantedCells = [],
  status: List<Status> = [],
  expires_from: Expiry? = none,
  expires_to: Expiry? = none,
  holder: Filled? = none,
  licence: Filled? = none,
  clashing: OnlyTrue? = none,
  sort: Text = "low_hz,high_hz",
}
  where low_hz < high_hz, "must have low_hz below high_hz",
    are_in_order(expires_from, expires_to), "can't have expires_from after expires_to"

fn are_in_order(from: Expiry?, to: Expiry?) -> Bool {
  not (from is some(first) and to is some(last) and last < first)
}

// An empty value isn't taken for one that was left out, which would find too much.
pub Search is http.Query { null_is_none = false }

// ## Refusing conditions that would be ignored
// These are for `GET /free` too.

// A query whose parameters are listed. Those of paging are left out.
pub trait KnownParameters { const parameters: [Str] }

pub Search is KnownParameters {
  parameters = [
    "low_hz", "high_hz", "cell", "status", "expires_from", "expires_to", "holder", "licence",
    "clashing", "sort",
  ]
}

// A handler that takes this refuses any other parameter. The library would ignore it, so a search
// with a misspelt condition would find too much.
pub type NoOtherParameters<Q: KnownParameters> {}

pub NoOtherParameters<Q: KnownParameters> is http.Input {
  source = :request
  fn read(request: http.Request, _name: Str) -> NoOtherParameters<Q> {
    for sent in url.parse_query(request.target().cut('?').1 else "") {
      if not (Q.parameters.has(sent.name) or sent.name == "limit" or sent.name == "after") {
        fail error.with_field(error.bad_request("it isn't one of a search's parameters"), sent.name)
      }
    }

    NoOtherParameters<Q> {}
  }
}

// A GET's handler can't see its body, so this is called before it, for a path whose intake is
// `:search`.
pub fn refuse_body(edit arrived: http.Arrived<Text>, steps: http.OrderSteps<Text>) {
  arrived.read_body(steps, 0) catch error.Error { status: 413, .. } {
    fail error.bad_request("A search can't have a body. Send its conditions in the query.")
  }
}

// ## The filter and the order

// Returns every condition but `cell` and `clashing`, because a filter can't look into an array, or
// at other blocks.
pub fn Search.filter(self) -> Filter {
  claim every entry: Candidate { passes(result, entry) == some(is_wanted(self, entry)) }

  // A block that only touches an edge of the range is never found.
  claim every entry: Candidate {
    if entry.block.high_hz == @low_hz or entry.block.low_hz == @high_hz {
      passes(result, entry) == some(false)
    }
  }

  // Asking only about frequencies never makes a range that's in use look free.
  claim every entry: Candidate {
    every hertz: Hertz {
      if identical(self, Search { low_hz: @low_hz, high_hz: @high_hz, cell: @cell, sort: @sort })
          and @low_hz <= hertz < @high_hz
          and entry.block.low_hz <= hertz < entry.block.high_hz {
        passes(result, entry) == some(true)
      }
    }
  }

  var conditions: List<Filter> = [
    filters.compare("low_hz", :less, :int(@high_hz)),
    filters.compare("high_hz", :greater, :int(@low_hz)),
  ]
  if not @status.is_empty() {
    names = @status.map(each => Value.text(each.name))
    conditions.push(:one_of(:field(filters.Name { text: "status" }), names))
  }

  prove every entry: Candidate {
    passes(:all_of(conditions), entry)
      == some(shares_width(self, entry) and has_status(self, entry))
  }

  if @expires_from is some(first) {
    conditions.push(filters.compare("expires_on", :at_least, :date(first)))
  }

  if @expires_to is some(last) {
    conditions.push(filters.compare("expires_on", :at_most, :date(last)))
  }

  if @holder is some(code) {
    conditions.push(filters.compare("holder", :equal, :text(code)))
  }

  if @licence is some(number) {
    conditions.push(filters.compare("licence", :equal, :text(number)))
  }

  :all_of(conditions)
}

type SortKey = low_hz | high_hz | width_hz | link | status | expires_on | holder | licence

pub fn Search.order(self) -> List<Sort> {
  keys = filters.parse_sort(@sort)
  if keys.size > SortKey.all.size
      or not keys.all(key => key.path is [name] and SortKey.from_name(name) is not none) {
    fail error.with_field(
      error.bad_request(
        "must list some of low_hz, high_hz, width_hz, link, status, expires_on, holder and licence"
      ),
      "sort",
    )
  }

  keys
}

// ## The search in the spec's words
// These are for claims, and share no code with the filter.

// A block as a search sees it. A rival's has no holder, licence or expiry.
data Candidate { block: Block, status: Status, holder: Text?, licence: Text?, expires_on: Expiry? }

spec fn is_wanted(search: Search, entry: Candidate) -> Bool {
  shares_width(search, entry)
    and has_status(search, entry)
    and expires_late_enough(search, entry)
    and expires_early_enough(search, entry)
    and (search.holder is none or entry.holder == search.holder)
    and (search.licence is none or entry.licence == search.licence)
}

spec fn shares_width(search: Search, entry: Candidate) -> Bool {
  min(entry.block.high_hz, search.high_hz) - max(entry.block.low_hz, search.low_hz) > 0
}

spec fn has_status(search: Search, entry: Candidate) -> Bool {
  search.status.size == 0 or search.status.has(entry.status)
}

spec fn expires_late_enough(search: Search, entry: Candidate) -> Bool {
  first = search.expires_from else return true
  entry.expires_on is some(day) and first <= day
}

spec fn expires_early_enough(search: Search, entry: Candidate) -> Bool {
  last = search.expires_to else return true
  entry.expires_on is some(day) and day <= last
}

spec fn passes(filter: Filter, entry: Candidate) -> Bool? {
  filters.meaning(filter, name => field_of(entry, name), (_, _) => none)
}

spec fn field_of(entry: Candidate, name: filters.Name) -> Value? {
  match name.text {
    "low_hz" => :int(entry.block.low_hz)
    "high_hz" => :int(entry.block.high_hz)
    "status" => :text(entry.status.name)
    "expires_on" => if entry.expires_on is some(day) { :date(day) } else { :null }
    "holder" => if entry.holder is some(code) { :text(code) } else { :null }
    "licence" => if entry.licence is some(number) { :text(number) } else { :null }
    else => none
  }
}
