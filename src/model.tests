// A plain list of licences, and what a search of it should find. It's written from the spec's
// words, and shares no code with the server.
import json { Json }
import random
import server/scenarios { TestClient }
import ./scenes { Sent }

pub type Party = acme | bolt | staff

pub fn client_of(people: scenes.Register, party: Party) -> TestClient {
  match party {
    :acme => people.acme
    :bolt => people.bolt
    :staff => people.admin
  }
}

pub const statuses: List<Text> = ["active", "surrendered", "revoked", "expired"]

// A licence, with the fields that its holder is shown.
pub data Held is Json {
  number: Text,
  holder: Text,
  status: Text,
  expires_on: Text,
  revision: Int,
  blocks: List<Sent>,
}

// ## Clashes

// Each cell and whole hertz that the blocks have.
fn places(blocks: [Sent]) -> List<(Int, Int)> {
  blocks.flat_map(each => each.cells.flat_map(cell => {
    List.filled_by(each.high_hz - each.low_hz, i => (cell, each.low_hz + i))
  }))
}

fn places_in_use(licences: [Held]) -> Set<(Int, Int)> {
  Set.of(places(licences.filter(held => held.status == "active").flat_map(held => held.blocks)))
}

// Returns the lowest cell, and its lowest hertz, that `changed` would add and a rival holds. A
// buyer held none of the licence before, and the seller keeps none of it.
pub fn first_clash(register: [Held], changed: Held) -> (Int, Int)? {
  before = places_in_use(
    register.filter(held => held.number == changed.number and held.holder == changed.holder)
  )
  rivals = places_in_use(
    register.filter(held => held.number != changed.number and held.holder != changed.holder)
  )
  places_in_use([changed]).difference(before).intersection(rivals).keys().sorted().first()
}

pub fn shared_by_acme_and_bolt(register: [Held]) -> Set<(Int, Int)> {
  places_in_use(register.filter(held => held.holder == "acme"))
    .intersection(places_in_use(register.filter(held => held.holder == "bolt")))
}

fn clashes(register: [Held], held: Held, block: Sent) -> Bool {
  rivals = places_in_use(register.filter(other => other.holder != held.holder))
  held.status == "active" and places([block]).any(place => rivals.has(place))
}

// ## Searches

pub type Key = low_hz | high_hz | width_hz | link | status | expires_on | holder | licence
pub data Order { key: Key, is_descending: Bool = false }

pub data Query {
  low_hz: Int? = none,
  high_hz: Int? = none,
  cells: List<Int> = [],
  statuses: List<Text> = [],
  expires_from: Text? = none,
  expires_to: Text? = none,
  holder: Text? = none,
  licence: Text? = none,
  is_clashing: Bool = false,
  sort: List<Order> = [],
  limit: Int = 100,
}

pub fn Query.path(self) -> Text {
  var path = "/blocks?limit={@limit}"
  if @low_hz is some(hertz) { path.add("&low_hz={hertz}") }
  if @high_hz is some(hertz) { path.add("&high_hz={hertz}") }
  for cell in @cells { path.add("&cell={cell}") }
  for status in @statuses { path.add("&status={status}") }
  if @expires_from is some(day) { path.add("&expires_from={day}") }
  if @expires_to is some(day) { path.add("&expires_to={day}") }
  if @holder is some(code) { path.add("&holder={code}") }
  if @licence is some(number) { path.add("&licence={number}") }
  if @is_clashing { path.add("&clashing=true") }
  if not @sort.is_empty() {
    keys = @sort.map(order => if order.is_descending { "-{order.key}" } else { "{order.key}" })
    path.add("&sort={keys.join(",")}")
  }

  path
}

// No day could meet both of its dates.
pub fn Query.is_refused(self) -> Bool {
  @expires_from is some(first) and @expires_to is some(last) and last < first
}

// Draws a search of a register whose blocks are near 703 to 803. Each condition is usually left
// out, so that most searches find something.
pub fn draw_query(edit rng: random.Rng, register: [Held]) -> Query {
  var query = Query { limit: draw(edit rng, [1, 2, 3, 100]) }

  // These are on the raster, or one hertz to either side of it.
  low_hz = draw(edit rng, [697, 752]) + 5 * rng.below(6) + rng.below(3)
  if rng.below(3) == 0 { query.low_hz = low_hz }
  if rng.below(3) == 0 {
    query.high_hz = low_hz + draw(edit rng, [1, 4, 5, 6, 10, 60])
  }

  // The server has one form of SQL for up to 32 cells, and another for more.
  count = draw(edit rng, [0, 0, 1, 2, 32, 33, 33, 1_000])
  in_use = register.flat_map(held => held.blocks.flat_map(each => each.cells))
  query.cells = List.filled_by(count, i => if i < 2 and rng.below(5) > 0 {
    draw(edit rng, in_use)
  } else {
    100 + i
  })

  rng.shuffle(edit query.cells)

  for _ in 0..draw(edit rng, [0, 0, 0, 1, 3]) { query.statuses.push(draw(edit rng, statuses)) }
  days: List<Text> = ["2026-01-01", "2026-12-31", "2027-01-01", "2028-01-01", "2028-01-02"]
  if rng.below(6) == 0 { query.expires_from = draw(edit rng, days) }
  if rng.below(6) == 0 { query.expires_to = draw(edit rng, days) }
  if rng.below(6) == 0 { query.holder = draw(edit rng, register).holder }
  if rng.below(6) == 0 { query.licence = draw(edit rng, register).number }
  query.is_clashing = rng.below(4) == 0
  for _ in 0..rng.below(4) {
    query.sort.push(Order { key: draw(edit rng, Key.all), is_descending: rng.below(2) == 0 })
  }

  query
}

fn draw<T: Copy + Owned>(edit rng: random.Rng, choices: [T]) -> T {
  choices[rng.below(choices.size)]
}

// A block as a search shows it.
data Item is Json {
  low_hz: Int,
  high_hz: Int,
  cells: List<Int>,
  link: Text? = none,
  holder: Text? = none,
  licence: Text? = none,
  status: Text? = none,
  expires_on: Text? = none,
}

data Page is Json { items: List<Item>, total: Int, next: Text? }

fn visible_to(viewer: Party, register: [Held], is_clashing: Bool) -> List<Item> {
  var items = List<Item>()
  for held in register {
    for each in held.blocks {
      occupied = Item { low_hz: each.low_hz, high_hz: each.high_hz, cells: each.cells }
      if is_clashing and not clashes(register, held, each) { continue }
      if viewer is :staff or viewer.name == held.holder {
        items.push(Item {
          ..occupied,
          link: each.link,
          holder: held.holder,
          licence: held.number,
          status: held.status,
          expires_on: held.expires_on,
        })
      } else if held.status == "active" and not is_clashing {
        items.push(occupied)
      }
    }
  }

  items
}

// Looks for a whole hertz, and a cell, that are in both.
fn Query.overlaps(self, item: Item) -> Bool {
  hertz = List.filled_by(item.high_hz - item.low_hz, i => item.low_hz + i)
  hertz.any(hz => (@low_hz else 0) <= hz < (@high_hz else Int.max_value()))
    and (@cells.is_empty() or item.cells.any(cell => @cells.has(cell)))
}

fn Query.finds(self, item: Item) -> Bool {
  if @expires_from is some(first) and not (item.expires_on is some(day) and first <= day) {
    return false
  }

  if @expires_to is some(last) and not (item.expires_on is some(day) and day <= last) {
    return false
  }

  @overlaps(item)
    and (@statuses.is_empty() or @statuses.has(item.status else "active"))
    and (@holder is none or @holder == item.holder)
    and (@licence is none or @licence == item.licence)
}

// A detail that isn't shown ranks after any that is.
fn Item.rank(self, key: Key) -> (Bool, Int, Text) {
  detail: Text? = match key {
    :low_hz => return (false, @low_hz, "")
    :high_hz => return (false, @high_hz, "")
    :width_hz => return (false, @high_hz - @low_hz, "")
    :link => @link
    :status => @status else "active"
    :expires_on => @expires_on
    :holder => @holder
    :licence => @licence
  }

  (detail is none, 0, detail else "")
}

fn Query.is_in_order(self, first: Item, second: Item) -> Bool {
  by_default: List<Order> = [Order { key: :low_hz }, Order { key: :high_hz }]
  for order in if @sort.is_empty() { by_default } else { @sort } {
    (a, b) = (first.rank(order.key), second.rank(order.key))
    if a != b { return (a < b) != order.is_descending }
  }

  true
}

fn in_any_order(items: [Item]) -> List<Text> { items.map(item => json.encode(item)).sorted() }

fn read_pages(client: TestClient, query: Query) -> List<Page> {
  scenes.all_pages(client, query.path()).map(reply => json.decode_strict<Page>(reply.body))
}

// Reads every page of a search, and compares its blocks, order and totals with the plain list's.
pub fn check_search(people: scenes.Register, viewer: Party, register: [Held], query: Query) {
  asked = "{viewer}: {query.path().first_bytes(300)}"
  if query.is_refused() {
    expect (asked, client_of(people, viewer).get(query.path()).status()) == (asked, 400)
    return
  }

  wanted = visible_to(viewer, register, query.is_clashing).filter(item => query.finds(item))
  pages = read_pages(client_of(people, viewer), query)
  found = pages.flat_map(page => page.items)
  expect (asked, in_any_order(found)) == (asked, in_any_order(wanted))
  for i in 1..found.size {
    expect (asked, query.is_in_order(found[i - 1], found[i])) == (asked, true)
  }

  expect pages.size == max(wanted.size.ceil_div(query.limit), 1)
  for page in pages {
    expect page.total == wanted.size and page.items.size <= query.limit
  }

  // Ties are in the same order at any page size.
  if pages.size > 1 {
    expect found == read_pages(client_of(people, viewer), Query { ..query, limit: 100 })[0].items
  }
}

// ## What's free

// Tries each step of the sample plan's raster, and compares every page with what that gives.
pub fn check_free(client: TestClient, register: [Held], edit rng: random.Rng) {
  low_hz = draw(edit rng, [690, 745]) + rng.below(30)
  high_hz = low_hz + 1 + rng.below(90)
  cells = List.filled_by(draw(edit rng, [1, 2, 40]), _ => draw(edit rng, [0, 1, 2, 3, 100, 101]))
  (width_hz, is_paired) = (draw(edit rng, [1, 5, 6, 10, 55]), rng.below(2) == 0)

  used = places_in_use(register)
  var spans = List<(Int, Int)>()
  for hz in 3..high_hz by 5 {
    var needed: List<Sent> = [scenes.span(hz, hz + 5, cells)]
    if is_paired { needed.push(scenes.span(hz + 55, hz + 60, cells)) }
    if hz < low_hz or hz + 5 > high_hz or places(needed).any(place => used.has(place)) { continue }
    if spans.last() is some((_, end)) and end == hz {
      spans[spans.size - 1].1 = hz + 5
    } else {
      spans.push((hz, hz + 5))
    }
  }

  spans.retain(((low, high)) => high - low >= width_hz)
  path = "/free?low_hz={low_hz}&high_hz={high_hz}&width_hz={width_hz}&paired={is_paired}&limit=2"
    + cells.map(cell => "&cell={cell}").join("")
  pages = scenes.all_pages(client, path).map(reply => json.decode_strict<FreePage>(reply.body))
  expect (path, pages.flat_map(page => page.items.map(each => (each.low_hz, each.high_hz))))
    == (path, spans)
  expect pages.all(page => page.total == spans.size)
}

data FreeSpan is Json { low_hz: Int, high_hz: Int }
data FreePage is Json { items: List<FreeSpan>, total: Int, next: Text? }

// ## A register to search

// Files and rules on licences that tie in every sort key, and returns them. Each block has a cell
// of its own, so a page that repeats one can't make up for a page that skips another.
pub fn fill(people: scenes.Register) -> List<Held> {
  filings: List<(Party, List<Sent>, Text, Text)> = [
    (:acme, scenes.pair(703, 713), "2027-01-01", "active"),
    (:bolt, [scenes.span(703, 713), scenes.span(708, 713)], "2028-01-01", "active"),
    (:acme, [scenes.span(713, 718), scenes.span(703, 723)], "2028-01-01", "active"),
    (:bolt, scenes.pair(708, 718), "2026-01-01", "active"),
    (:acme, [scenes.span(708, 713)], "2026-01-01", "revoked"),
    (:bolt, [scenes.span(713, 723)], "2029-01-01", "expired"),
    (:bolt, [scenes.span(698, 703)], "2028-01-01", "surrendered"),
    (:acme, [scenes.span(703, 713)], "2029-01-01", "active"),
  ]
  var register = List<Held>(), count = 0
  for (holder, spans, expires_on, status) in filings {
    var blocks = List<Sent>()
    for each in spans {
      blocks.push(Sent { ..each, cells: [count % 4, 10 + count] })
      count += 1
    }

    register.push(add_licence(people, holder, blocks, expires_on, status))
  }

  register
}

// Files a licence even if it clashes, and has staff set its status.
pub fn add_licence(
  people: scenes.Register,
  holder: Party,
  blocks: [Sent],
  expires_on: Str,
  status: Str,
) -> Held {
  filed = scenes.file_unchecked(client_of(people, holder), blocks, expires_on)
  ruling = json.object().put("status", status).finish()
  expect people.admin.patch(scenes.path_of(filed), ruling).status() == 200
  number = filed.text_at("number")
  Held { number, holder: holder.name, status, expires_on, revision: 2, blocks }
}
