// Transferring a licence to another operator.
import json
import sql
import tasks
import server/db
import server/scenarios { Reply }
import server/test_db
import ./scenes {
  Rivals, amend, file, is_refused, pair, path_of, span, surrender, taken, transfer, with_seller,
}

with scenarios

fn state_of(licence: Reply) -> (Text, Text, Int) {
  expect licence.status() == 200
  (licence.text_at("holder"), licence.text_at("status"), licence.int_at("revision"))
}

test "a transfer gives the buyer the whole licence, and to the seller it no longer exists" {
  with_seller(given => {
    sold = transfer(given.admin, given.p, "bolt")
    expect state_of(sold) == ("bolt", "active", 2)
    for field in ["number", "blocks", "expires_on"] {
      expect sold.json_at(field) == given.p.json_at(field)
    }

    script = scenes.script_with(scenes.add_key(given.bolt, scenes.password_of("bolt")))
    expect script.get(path_of(sold)).body == sold.body
    expect given.acme.get(path_of(sold)).status() == 404
    expect amend(given.acme, sold, pair(703, 708, [5, 6])).status() == 404
    expect surrender(given.acme, sold).status() == 404
    expect given.acme.get(path_of(given.q)).body == given.q.body
    expect taken(file(given.acme, [span(703, 708, [5])])) == (5, 703)
    expect state_of(surrender(script, sold)) == ("bolt", "surrendered", 3)
  })
}

test "after a transfer, searches show the buyer's blocks, and nothing more is free" {
  with_seller(given => {
    free = "/free?low_hz=700&high_hz=735&cell=6"
    offers = `[{"low_hz":713,"high_hz":723},{"low_hz":728,"high_hz":733}]`
    expect given.acme.get(free).json_at("items") == offers
    seen_by_cora = given.cora.get("/blocks?cell=5&limit=1").body
    expect transfer(given.admin, given.p, "bolt").status() == 200

    for client in [given.bolt, given.admin] {
      found = client.get("/blocks?cell=5")
      expect found.int_at("total") == 2
      for i in 0..2 {
        expect found.text_at("items.{i}.holder") == "bolt"
        expect found.text_at("items.{i}.licence") == given.p.text_at("number")
      }
    }

    for client in [given.acme, given.cora] {
      found = client.get("/blocks?cell=5")
      expect found.int_at("total") == 2
      expect found.json_at("items")
        == `[{"low_hz":703,"high_hz":713,"cells":[5,6]},{"low_hz":758,"high_hz":768,"cells":[5,6]}]`
    }

    expect given.acme.get("/blocks?licence={given.p.text_at("number")}").int_at("total") == 0
    own = given.acme.get("/blocks?holder=acme")
    expect own.int_at("total") == 1 and own.text_at("items.0.licence") == given.q.text_at("number")
    expect given.acme.get(free).json_at("items") == offers

    // Not even a cursor tells a third operator of the sale.
    expect given.cora.get("/blocks?cell=5&limit=1").body == seen_by_cora
  })
}

test "the buyer amends a licence from its new revision, and it can be transferred back" {
  with_seller(given => {
    sold = transfer(given.admin, given.p, "bolt")
    narrower = pair(703, 708, [5, 6])
    expect is_refused(amend(given.bolt, given.p, narrower), 409, "stale_revision")
    expect state_of(amend(given.bolt, sold, narrower)) == ("bolt", "active", 3)

    expect transfer(given.admin, sold, "acme").status() == 200
    returned = given.acme.get(path_of(sold))
    expect state_of(returned) == ("acme", "active", 4)
    expect returned.json_at("blocks") == json.encode(narrower)
    expect given.bolt.get(path_of(sold)).status() == 404
  })
}

test "a transfer may come with an expiry, and its holder has to be an operator's code" {
  with_seller(given => {
    path = path_of(given.q)
    sold = given.admin.patch(path, `{"holder":"bolt","expires_on":"2045-01-01"}`)
    expect state_of(sold) == ("bolt", "active", 2) and sold.text_at("expires_on") == "2045-01-01"

    for holder in [`"nobody"`, "null", "5", `""`, `"Acme"`, `"tenant:acme"`, `"a\u0000"`] {
      for rest in ["", `,"expires_on":"2050-01-01"`] {
        refused = given.admin.patch(path, "\{\"holder\":{holder}{rest}}")
        expect (holder, refused.status(), refused.text_at("field")) == (holder, 400, "holder")
      }
    }

    expect given.is_unchanged(sold)
    expect state_of(transfer(given.admin, sold, "bolt")) == ("bolt", "active", 3)
  })
}

test "an ended licence can be transferred, and stays ended unless it's restored" {
  with_seller(given => {
    ended = surrender(given.acme, given.q)
    expect state_of(transfer(given.admin, ended, "cora")) == ("cora", "surrendered", 3)
    expect given.cora.get("/blocks?status=surrendered").int_at("total") == 1
    expect given.acme.get("/blocks?status=surrendered").int_at("total") == 0

    restored = given.admin.patch(path_of(ended), `{"holder":"bolt","status":"active"}`)
    expect state_of(restored) == ("bolt", "active", 4)
  })
}

test "only staff transfer a licence, and only one that exists" {
  with_seller(given => {
    for client in [given.acme, given.bolt] {
      expect transfer(client, given.p, "bolt").status() == 403
    }

    expect given.is_unchanged(given.p)
    expect given.admin.patch("/licences/L-0", `{"holder":"bolt"}`).status() == 404
  })
}

test "a repeat doesn't transfer again, or show the seller what it has sold" {
  with_seller(given => {
    (acme, admin) = (
      given.acme.with_header("idempotency-key", "k"),
      given.admin.with_header("idempotency-key", "k"),
    )
    filed = file(acme, [span(803, 808)])
    _ = simulate(only: [:lost_reply], () => transfer(admin, filed, "bolt"))
    expect state_of(transfer(admin, filed, "bolt")) == ("bolt", "active", 2)

    repeat = file(acme, [span(803, 808)])
    expect scenes.is_refused(repeat, 409, "already_done")
  })
}

// ## The revision that staff read

test "a seller can't swap what it's selling, once staff have read it" {
  with_seller(given => {
    offered = file(given.acme, [span(703, 723, [1, 2, 3])])
    swapped = amend(given.acme, offered, [span(803, 808, [9])])
    path = path_of(offered)
    for ruling in [
      `{"holder":"bolt","revision":1}`,
      `{"status":"revoked","revision":1}`,
      `{"expires_on":"2050-01-01","revision":3}`,
    ] {
      expect is_refused(given.admin.patch(path, ruling), 409, "stale_revision")
    }

    for revision in ["null", `"2"`, "2.5", "true", "[2]"] {
      refused = given.admin.patch(path, "\{\"holder\":\"bolt\",\"revision\":{revision}}")
      expect (revision, refused.status(), refused.text_at("field")) == (revision, 400, "revision")
    }

    expect state_of(swapped) == ("acme", "active", 2) and given.is_unchanged(swapped)
    current = `{"holder":"bolt","revision":2}`
    expect state_of(given.admin.patch(path, current)) == ("bolt", "active", 3)
    expect is_refused(given.admin.patch(path, current), 409, "stale_revision")
  })
}

test "a ruling is refused for its number, then its holder, then its revision, and then a clash" {
  scenes.with_register(people => {
    filed = file(people.acme, [span(703, 713, [3])])
    expect file(people.acme, [span(708, 718, [3])]).status() == 201
    (admin, path, to_zinc) = (people.admin, path_of(filed), `{"holder":"zinc","revision":2}`)
    expect admin.patch("/licences/L-0", to_zinc).status() == 404

    unknown = admin.patch(path, to_zinc)
    expect unknown.status() == 400 and unknown.text_at("field") == "holder"
    expect is_refused(admin.patch(path, `{"holder":"bolt","revision":2}`), 409, "stale_revision")
    expect taken(admin.patch(path, `{"holder":"bolt","revision":1}`)) == (3, 708)
    expect admin.get(path).body == filed.body
  })
}

// ## The buyer's quota

// Gives Bolt the surrendered licences B1, B2 and so on, in cell 900.
fn give_bolt(count: Int) {
  inserts: [Sql] = [
    """
      insert into licence select 'B' || n, 'tenant:bolt', id, 'surrendered', '2040-01-01', 2
      from band_plan, generate_series(1, {count}) n
      """,
    """
      insert into block
      select id, holder, id, 'unpaired', 703, 708, '[900]' from licence where holder = 'tenant:bolt'
      """,
  ]
  with db.Pool = db.new_pool(), db.Db = test_db.of_scene() {
    for insert in inserts { expect db.execute(db.unchecked(insert)) == count }
  }
}

test "a transferred licence counts toward the buyer's quota, and not the seller's" {
  set_time_limit(5m)
  with_seller(given => {
    give_bolt(100_000)
    expect is_refused(transfer(given.admin, given.q, "bolt"), 409, "too_many_licences")
      and given.is_unchanged(given.q)
    expect is_refused(
      given.admin.patch(path_of(given.q), `{"holder":"bolt","revision":2}`),
      409,
      "stale_revision",
    )

    // A clash is only reported if there's no other fault, and the present holder needs no room.
    expect file(given.acme, [span(703, 708, [5])]).status() == 201
    expect is_refused(transfer(given.admin, given.p, "bolt"), 409, "too_many_licences")
    expect given.admin.patch("/licences/B1", `{"holder":"bolt"}`).status() == 200

    expect given.admin.patch("/licences/B1", `{"holder":"cora"}`).status() == 200
    expect transfer(given.admin, given.q, "bolt").status() == 200
    expect is_refused(file(given.bolt, [span(803, 808)]), 409, "too_many_licences")
  })
}

test "of a filing and two transfers that race for the buyer's last licence, one gets it" {
  set_time_limit(5m)
  with_seller(given => {
    give_bolt(99_999)

    // Without the buyer's lock, all three would count its licences before any could add one.
    (replies, _) = scenes.behind_lock(
      "lock table licence in share mode",
      () => tasks.map_index(3, i => match i {
        0 => transfer(given.admin, given.p, "bolt")
        1 => transfer(given.admin, given.q, "bolt")
        else => file(given.bolt, [span(803, 808)])
      }),
      () => {},
      how_long: 1s,
    )

    expect replies.count(reply => reply.status() < 300) == 1
    expect replies.count(reply => is_refused(reply, 409, "too_many_licences")) == 2
  })
}

// ## Clashes

test "a transfer is refused whole if the seller would keep some of the same spectrum" {
  with_seller(given => {
    kept = file(given.acme, [span(763, 773, [6, 7])])
    ruling = `{"holder":"bolt","expires_on":"2045-01-01"}`
    expect taken(given.admin.patch(path_of(given.p), ruling)) == (6, 763)
    expect given.is_unchanged(given.p)

    // An ended licence clashes with nothing, so this is how both are sold.
    expect given.admin.patch(path_of(kept), `{"holder":"bolt","status":"revoked"}`).status() == 200
    expect taken(given.admin.patch(path_of(kept), `{"status":"active"}`)) == (6, 763)
    expect transfer(given.admin, given.p, "bolt").status() == 200
    expect given.admin.patch(path_of(kept), `{"status":"active"}`).status() == 200
  })
}

test "a transfer can't restore a licence over anyone's but the buyer's" {
  with_seller(given => {
    ended = surrender(given.acme, given.q)
    expect file(given.cora, [span(723, 728, [6])]).status() == 201
    path = path_of(ended)
    expect taken(given.admin.patch(path, `{"holder":"bolt","status":"active"}`)) == (6, 723)
    expect given.is_unchanged(ended)
    expect given.admin.patch(path, `{"holder":"cora","status":"active"}`).status() == 200
  })
}

test "an old clash doesn't pass to a buyer, and selling to the other side ends it" {
  with_seller(given => {
    _ = scenes.file_unchecked(given.cora, [span(708, 718, [5])])
    expect taken(transfer(given.admin, given.p, "bolt")) == (5, 708)
    expect state_of(transfer(given.admin, given.p, "acme")) == ("acme", "active", 2)
    expect state_of(transfer(given.admin, given.p, "cora")) == ("cora", "active", 3)
    expect given.admin.get("/blocks?clashing=true").int_at("total") == 0
  })
}

fn latest_grant() -> Text? { test_db.rows("select max(number) from licence_grant")[0][0] }

// A change that's under way only looks again at grants with a later number than it has seen.
test "an active licence's transfer is a new grant, and no transfer takes a grant away" {
  with_seller(given => {
    expect latest_grant() == "2"
    expect transfer(given.admin, given.q, "bolt").status() == 200 and latest_grant() == "3"
    ended = surrender(given.bolt, given.q)
    expect transfer(given.admin, ended, "cora").status() == 200 and latest_grant() == "3"
  })
}

// ## Races

// A change waits for this once it has been saved, and before it's committed.
const lock_on_grants: Sql = "lock table licence_grant in share mode"

// Returns the replies to a transfer of Q to Bolt, and to `meanwhile`, which is sent before that's
// committed.
fn Rivals.during_transfer(self, meanwhile: concurrent fn() -> Reply) -> (Reply, Reply) {
  scenes.behind_lock(lock_on_grants, () => transfer(@admin, @q, "bolt"), meanwhile)
}

test "a seller's change that was waiting for a transfer gets 404" {
  is_amendment = each(true, false)
  with_seller(given => {
    (sold, late) = given.during_transfer(() => if is_amendment {
      amend(given.acme, given.q, [span(723, 733, [6])])
    } else {
      surrender(given.acme, given.q)
    })

    expect late.status() == 404
    expect state_of(sold) == ("bolt", "active", 2) and given.is_unchanged(sold)
  })
}

test "until a transfer is committed the licence is the seller's, and its spectrum is never free" {
  with_seller(given => {
    (sold, refused) = given.during_transfer(() => {
      expect given.acme.get(path_of(given.q)).body == given.q.body
      expect given.bolt.get(path_of(given.q)).status() == 404
      expect given.cora.get("/free?low_hz=723&high_hz=728&cell=6").int_at("total") == 0
      file(given.cora, [span(723, 728, [6])])
    })

    expect sold.status() == 200 and taken(refused) == (6, 723)
  })
}

test "a ruling that was waiting for a transfer applies to the buyer's licence" {
  (ruling, holder) = each(
    (`{"expires_on":"2045-01-01"}`, "bolt"),
    (`{"holder":"acme"}`, "acme"),
    (`{"holder":"bolt"}`, "bolt"),
    (`{"holder":"cora"}`, "cora"),
  )
  with_seller(given => {
    (sold, ruled) = given.during_transfer(() => given.admin.patch(path_of(given.q), ruling))
    expect state_of(sold) == ("bolt", "active", 2)
    expect state_of(ruled) == (holder, "active", 3) and given.is_unchanged(ruled)
  })
}

test "an amendment that races a transfer is sold with the licence, or gets 404" {
  with_seller(given => {
    replies = simulate(only: [], () => tasks.map_index(3, i => match i {
      0 => transfer(given.admin, given.q, "bolt")
      1 => amend(given.acme, given.q, [span(723, 733, [6])])
      else => file(given.cora, [span(723, 728, [6])])
    }))

    held = given.bolt.get(path_of(given.q))
    expect held.body == replies[0].body and taken(replies[2]) == (6, 723)
    outcome = (replies[1].status(), held.int_at("blocks.0.high_hz"), held.int_at("revision"))
    expect outcome == (200, 733, 3) or outcome == (404, 728, 2)
  })
}

test "a ruling is stale if an amendment is saved while it waits" {
  terms = each(`"holder":"bolt"`, `"status":"revoked"`)
  with_seller(given => {
    (amended, ruled) = scenes.behind_lock(
      lock_on_grants,
      () => amend(given.acme, given.q, [span(803, 808, [9])]),
      () => given.admin.patch(path_of(given.q), "\{{terms},\"revision\":1}"),
    )

    expect is_refused(ruled, 409, "stale_revision") and given.is_unchanged(amended)
  })
}

test "a ruling is stale if a transfer is saved while it waits" {
  with_seller(given => {
    ruling = `{"holder":"cora","revision":1}`
    (sold, ruled) = given.during_transfer(() => given.admin.patch(path_of(given.q), ruling))
    expect is_refused(ruled, 409, "stale_revision") and given.is_unchanged(sold)
  })
}

test "a seller can't file over a licence while it's sold, and keep that too" {
  with_seller(given => {
    replies = simulate(only: [], () => tasks.map_index(2, i => if i == 0 {
      transfer(given.admin, given.q, "bolt")
    } else {
      file(given.acme, [span(723, 728, [6])])
    }))

    expect replies.count(reply => reply.status() < 300) == 1
    expect replies.count(reply => taken(reply) == (6, 723)) == 1
    expect given.admin.get("/blocks?clashing=true").int_at("total") == 0
  })
}

test "a restoring isn't refused for a licence that its holder is buying" {
  with_seller(given => {
    sold = surrender(given.acme, given.q)
    own = surrender(given.bolt, file(given.bolt, [span(723, 728, [6])]))
    statuses = simulate(only: [], () => tasks.map_index(2, i => {
      ruling = `{"holder":"bolt","status":"active"}`
      given.admin.patch(path_of(if i == 0 { sold } else { own }), ruling).status()
    }))

    expect statuses == [200, 200]
  })
}
