// Compares the server with a plain list of licences that's written from the spec's words.
import json
import server/scenarios { Reply, TestClient, kill, start }
import ./scenes { Sent, path_of, with_register }

with scenarios

// The world is small, so that blocks often touch, overlap and tie.
type Party = acme | bolt | staff
type Small = Int where 0 <= it <= 3
data Shape { first_step: Small, more_steps: Small, cell: Small, other_cell: Small }
type Flaw = sound | low_edge | high_edge | moved_downlink | wider_downlink
data Draft { shape: Shape, is_paired: Bool, flaw: Flaw }

type Action =
  | file(is_acme: Bool, draft: Draft, year: Small)
  | amend(by: Party, which: Small, draft: Draft)
  | revoke(which: Small)
  | crash

type Actions = List<Action> where it.size <= 10

fn Shape.block(self) -> Sent {
  low_hz = 703 + 5 * @first_step
  Sent {
    low_hz,
    high_hz: low_hz + 5 + 5 * @more_steps,
    cells: Set.of([Int(@cell), @other_cell]).keys().sorted(),
  }
}

fn Draft.blocks(self) -> List<Sent> {
  var up = @shape.block()
  if @flaw is :low_edge { up.low_hz += 1 }
  if @flaw is :high_edge { up.high_hz += 1 }
  if not @is_paired { return [up] }

  up.link = "uplink"
  shift = if @flaw is :moved_downlink { 60 } else { 55 }
  var down = Sent { ..up, link: "downlink", low_hz: up.low_hz + shift, high_hz: up.high_hz + shift }
  if @flaw is :wider_downlink { down.high_hz += 5 }
  [up, down]
}

fn Draft.keeps_the_plan(self) -> Bool {
  match @flaw {
    :sound => true
    :low_edge | :high_edge => false
    :moved_downlink | :wider_downlink => not @is_paired
  }
}

// Looks for a whole hertz, and a cell, that are in both.
fn overlap(a: Sent, b: Sent) -> Bool {
  hertz = List.filled_by(a.high_hz - a.low_hz, i => a.low_hz + i)
  hertz.any(hz => b.low_hz <= hz < b.high_hz) and a.cells.any(cell => b.cells.has(cell))
}

data Held { holder: Party, latest: Reply, blocks: List<Sent>, year: Int, is_active: Bool = true }

// Low edge, high edge and cells, and then the licence's number and year, or "" and 0 for a rival's.
type Seen = (Int, Int, Text, Text, Int)

fn expected(model: [Held], viewer: Party, wanted: Sent, last_year: Int?) -> List<Seen> {
  var seen = List<Seen>()
  for held in model {
    sees_all = viewer is :staff or viewer == held.holder
    if not sees_all and not held.is_active { continue }
    if last_year is some(last) and not (sees_all and held.year <= last) { continue }
    (number, year) = if sees_all { (held.latest.text_at("number"), held.year) } else { ("", 0) }
    for each in held.blocks.filter(each => overlap(each, wanted)) {
      seen.push((each.low_hz, each.high_hz, json.encode(each.cells), number, year))
    }
  }

  seen.sorted()
}

// Reads every page, and checks each page's total and the order across pages.
fn found(client: TestClient, wanted: Sent, last_year: Int?) -> List<Seen> {
  cells = wanted.cells.map(cell => "&cell={cell}").join("")
  var path = "/blocks?limit=2&sort=-high_hz&low_hz={wanted.low_hz}&high_hz={wanted.high_hz}{cells}"
  if last_year is some(last) { path.add("&expires_to={last}-01-01") }

  var seen = List<Seen>(), totals = List<Int>(), after = ""
  loop {
    page = json.parse(client.get("{path}&after={after}").body)
    totals.push(page.at("total").int())
    for item in page.at("items").items() {
      expiry = item.at("expires_on").opt_text() else "0000"
      seen.push(
        (
          item.at("low_hz").int(),
          item.at("high_hz").int(),
          item.at("cells").json(),
          item.at("licence").opt_text() else "",
          expiry[..4].to_int() else panic("a date begins with its year"),
        )
      )
    }

    after = page.at("next").opt_text() else break
  }

  expect totals.all(total => total == seen.size) and seen.map(each => -each.1).is_sorted()
  seen.sorted()
}

fn take_action(action: Action, clients: [TestClient], edit model: List<Held>) {
  match action {
    :file(is_acme, draft, year) => {
      holder = if is_acme { Party.acme } else { :bolt }
      reply = scenes.file(clients[Int(holder)], draft.blocks(), "{2026 + year}-01-01")
      expect reply.status() == if draft.keeps_the_plan() { 201 } else { 422 }
      if draft.keeps_the_plan() {
        model.push(Held { holder, latest: reply, blocks: draft.blocks(), year: 2026 + year })
      }
    }
    :amend(party, which, draft) => {
      edit held = model.get(which) else return
      reply = scenes.amend(clients[Int(party)], held.latest, draft.blocks())
      is_allowed = party == held.holder
        and held.is_active
        and draft.keeps_the_plan()
        and draft.blocks().size == held.blocks.size
      expect if is_allowed {
        reply.status() == 200
      } else {
        reply.status() is 403 | 404 | 409 | 422
      }

      if is_allowed {
        held = Held { ..held, latest: reply, blocks: draft.blocks() }
      }
    }
    :revoke(which) => {
      edit held = model.get(which) else return
      held.latest = clients[Int(Party.staff)].patch(path_of(held.latest), `{"status":"revoked"}`)
      held.is_active = false
    }
    :crash => {
      kill()
      start([])
    }
  }
}

test "the server agrees with a plain list of licences" (
  first: [Shape; 3],
  actions: Actions,
  probe: Shape,
  year: Small,
) {
  set_time_limit(10m)
  with_register(people => {
    clients = [people.acme, people.bolt, people.admin]
    var model = List<Held>()
    for i, shape in first {
      draft = Draft { shape, is_paired: i == 0, flaw: :sound }
      take_action(:file(is_acme: i != 1, draft: draft, year: i), clients, edit model)
    }

    for action in actions { take_action(action, clients, edit model) }

    for viewer in Party.all {
      for wanted in [probe.block(), scenes.span(700, 800, [0, 1, 2, 3])] {
        for last_year in [none, some(2026 + year)] {
          expect found(clients[Int(viewer)], wanted, last_year)
            == expected(model, viewer, wanted, last_year)
        }
      }
    }
  })
}
