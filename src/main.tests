// Takes generated actions on both the server and a plain list of licences, and compares the two.
import json
import random
import server/scenarios { Reply, kill, start }
import ./model { Held, Party, Query, client_of }
import ./scenes { Register, Sent, with_register }

with scenarios

// The world is small, so that blocks often touch, overlap and tie.
type Small = Int where 0 <= it <= 3
data Shape { first_step: Small, more_steps: Small, cell: Small, other_cell: Small }
type Layout = single | beside(Shape) | pair | downlink_first
type Flaw = sound | low_edge | high_edge | moved_downlink | wider_downlink
data Draft { shape: Shape, layout: Layout, flaw: Flaw }

// How far a ruling's revision is behind the licence's.
type Age = Int where -1 <= it <= 1

type Action =
  | file(is_acme: Bool, draft: Draft, year: Small)
  | amend(by: Party, which: Small, draft: Draft, is_stale: Bool)
  | move(which: Small, shape: Shape)  // An amendment that keeps the plan.
  | surrender(by: Party, which: Small)
  | rule(by: Party, which: Small, status: Small?, year: Small?, holder: Party?, age: Age?)
  | transfer(which: Small)  // To the other operator.
  | crash

type Actions = List<Action> where it.size <= 16

// Its cells may be repeated, or out of order.
fn Shape.block(self) -> Sent {
  low_hz = 703 + 5 * @first_step
  Sent { low_hz, high_hz: low_hz + 5 + 5 * @more_steps, cells: [@cell, @other_cell] }
}

fn Draft.blocks(self) -> List<Sent> {
  var up = @shape.block()
  if @flaw is :low_edge { up.low_hz += 1 }
  if @flaw is :high_edge { up.high_hz += 1 }
  if @layout is :single { return [up] }
  if @layout is :beside(other) { return [other.block(), up] }

  up.link = "uplink"
  shift = if @flaw is :moved_downlink { 60 } else { 55 }
  var down = Sent { ..up, link: "downlink", low_hz: up.low_hz + shift, high_hz: up.high_hz + shift }
  if @flaw is :wider_downlink { down.high_hz += 5 }
  if @layout is :downlink_first { [down, up] } else { [up, down] }
}

fn Draft.keeps_the_plan(self) -> Bool {
  match @flaw {
    :sound => true
    :low_edge | :high_edge => false
    :moved_downlink | :wider_downlink => not is_pair(@blocks())
  }
}

fn is_pair(blocks: [Sent]) -> Bool { blocks[0].link != "unpaired" }
fn date_in(year: Small) -> Text { "{2026 + year}-01-01" }

fn in_any_order(blocks: [Sent]) -> List<Sent> { blocks.sorted_by(each => json.encode(each)) }

fn as_kept(blocks: [Sent]) -> List<Sent> {
  in_any_order(blocks.map(each => Sent { ..each, cells: Set.of(each.cells).keys().sorted() }))
}

fn licence_in(reply: Reply) -> Held {
  shown = json.decode_strict<Held>(reply.body)
  Held { ..shown, blocks: in_any_order(shown.blocks) }
}

// Returns the status that refuses `by` a change that only an active licence's holder may make.
fn holder_refusal(held: Held, by: Party) -> Int? {
  if by is :staff { return 403 }
  if by.name != held.holder { return 404 }
  if held.status != "active" { return 409 }
  none
}

// Expects a change that has no other fault to be refused exactly if it would make a clash.
fn is_saved(reply: Reply, status: Int, register: [Held], changed: Held) -> Bool {
  if model.first_clash(register, changed) is some(place) {
    expect scenes.taken(reply) == place
    return false
  }

  expect reply.status() == status
  expect licence_in(reply) == Held { ..changed, number: reply.text_at("number") }
  true
}

fn newly_filed(holder: Party, draft: Draft, year: Small) -> Held {
  Held {
    number: "",
    holder: holder.name,
    status: "active",
    expires_on: date_in(year),
    revision: 1,
    blocks: as_kept(draft.blocks()),
  }
}

fn amend(
  people: Register,
  edit register: List<Held>,
  at: Int,
  by: Party,
  draft: Draft,
  is_stale: Bool,
) {
  held = register[at]
  revision = if is_stale { held.revision - 1 } else { held.revision }
  body = json.object().put("revision", revision).put("blocks", draft.blocks()).finish()
  reply = client_of(people, by).put("/licences/{held.number}/blocks", body)
  is_lawful = draft.keeps_the_plan() and is_pair(draft.blocks()) == is_pair(held.blocks)
  status = holder_refusal(held, by) else if is_stale { 409 } else if is_lawful { 200 } else { 422 }
  if status != 200 {
    expect reply.status() == status and not reply.contains("occupied")
    return
  }

  amended = Held { ..held, blocks: as_kept(draft.blocks()), revision: held.revision + 1 }
  if is_saved(reply, 200, register, amended) { register[at] = amended }
}

fn take_action(people: Register, edit register: List<Held>, action: Action) {
  count = register.size
  match action {
    :file(is_acme, draft, year) => {
      holder = if is_acme { Party.acme } else { :bolt }
      reply = scenes.file(client_of(people, holder), draft.blocks(), date_in(year))
      filed = newly_filed(holder, draft, year)
      if not draft.keeps_the_plan() {
        expect reply.status() == 422
      } else if is_saved(reply, 201, register, filed) {
        register.push(Held { ..filed, number: reply.text_at("number") })
      }
    }
    :amend(party, which, draft, is_stale) =>
      amend(people, edit register, which % count, party, draft, is_stale)
    :move(which, shape) => {
      held = register[which % count]
      holder = Party.from_name(held.holder) else panic("a holder is one of the parties")
      layout = if is_pair(held.blocks) { Layout.pair } else { :single }
      amend(
        people,
        edit register,
        which % count,
        holder,
        Draft { shape, layout, flaw: :sound },
        is_stale: false,
      )
    }
    :surrender(party, which) => {
      edit held = register[which % count]
      reply = scenes.surrender_number(client_of(people, party), held.number)
      expect reply.status() == (holder_refusal(held, party) else 200)
      if reply.status() != 200 { return }

      held.status = "surrendered"
      held.revision += 1
      expect licence_in(reply) == held
    }
    :rule(party, which, status, year, holder, age) => {
      held = register[which % count]
      var ruled = Held { ..held, revision: held.revision + 1 }, body = json.object()
      if status is some(at) {
        ruled.status = model.statuses[at]
        body = body.put("status", ruled.status)
      }

      if year is some(at) {
        ruled.expires_on = date_in(at)
        body = body.put("expires_on", ruled.expires_on)
      }

      if holder is some(named) {
        ruled.holder = named.name
        body = body.put("holder", ruled.holder)
      }

      if age is some(behind) { body = body.put("revision", held.revision - behind) }

      reply = client_of(people, party).patch("/licences/{held.number}", body.finish())
      if party is not :staff {
        expect reply.status() == 403
      } else if holder is some(:staff) {
        expect reply.status() == 400 and reply.text_at("field") == "holder"
      } else if age is some(behind) and behind != 0 {
        expect scenes.is_refused(reply, 409, "stale_revision")
      } else if is_saved(reply, 200, register, ruled) {
        register[which % count] = ruled
      }
    }
    :transfer(which) => {
      buyer = if register[which % count].holder == "acme" { Party.bolt } else { :acme }
      take_action(people, edit register, :rule(:staff, which, none, none, buyer, none))
    }
    :crash => {
      kill()
      start([])
    }
  }
}

test "the server agrees with a plain list of licences" (
  first: [Shape; 3],
  actions: Actions,
  probe: Shape,
  year: Small,
  seed: u64,
) {
  set_time_limit(10m)
  with_register(people => {
    // These may clash, as licences can that were filed before clashes were refused.
    var register = List<Held>()
    for i, shape in first {
      draft = Draft { shape, layout: if i == 0 { :pair } else { :single }, flaw: :sound }
      holder = if i == 1 { Party.bolt } else { :acme }
      reply = scenes.file_unchecked(client_of(people, holder), draft.blocks(), date_in(i))
      register.push(Held { ..newly_filed(holder, draft, i), number: reply.text_at("number") })
    }

    for action in actions {
      shared_before = model.shared_by_acme_and_bolt(register)
      take_action(people, edit register, action)
      expect shared_before.has_all(model.shared_by_acme_and_bolt(register))
    }

    // A refused action has left its licence alone, and no action has touched another.
    for held in register {
      expect licence_in(people.admin.get("/licences/{held.number}")) == held
    }

    var rng = random.new(seed)
    sort: List<model.Order> = [model.Order { key: :high_hz, is_descending: true }]
    for viewer in Party.all {
      for wanted in [probe.block(), scenes.span(700, 800, [0, 1, 2, 3])] {
        for expires_to in [none, some(date_in(year))] {
          Sent { low_hz, high_hz, cells, .. } = wanted
          query = Query { low_hz, high_hz, cells, expires_to, sort, limit: 2 }
          model.check_search(people, viewer, register, query)
        }
      }

      model.check_search(people, viewer, register, Query { is_clashing: true, limit: 2 })
      for _ in 0..4 {
        model.check_search(people, viewer, register, model.draw_query(edit rng, register))
        model.check_free(client_of(people, viewer), register, edit rng)
      }
    }
  })
}
