import sql
import tasks
import server/scenarios { Reply, anonymous }
import server/test_db
import ./scenes { is_refused, pair, path_of, signed_in, span, with_register, with_server }

with scenarios

fn count_rows(select: Sql) -> Int { test_db.rows(select).size }

test "an operator files a licence, and nobody else can" {
  with_register(people => {
    filed = scenes.file(people.acme, [span(713, 718), span(703, 708, [9, 2, 9])])
    expect filed.status() == 201 and filed.text_at("holder") == "acme"
    expect filed.text_at("status") == "active" and filed.text_at("expires_on") == "2040-01-01"
    expect filed.json_at("blocks.0")
      == `{"link":"unpaired","low_hz":703,"high_hz":708,"cells":[2,9]}`
    expect scenes.file(people.bolt, pair(723, 733)).int_at("blocks.size") == 2

    expect scenes.file(people.admin, [span(703, 708)]).status() == 403
    expect scenes.file(anonymous(), [span(703, 708)]).status() == 401
  })
}

test "a filing that breaks the plan is refused, and nothing of it is saved" {
  with_register(people => {
    expect is_refused(scenes.file(people.acme, []), 422, "no_blocks")
    expect is_refused(scenes.file(people.acme, [span(703, 708), span(713, 719)]), 422, "off_raster")
    expect is_refused(scenes.file(people.acme, pair(703, 713, gap_hz: 60)), 422, "wrong_duplex_gap")
    expect is_refused(scenes.file(people.acme, pair(703, 713)[..1]), 422, "not_a_pair")
    for malformed in [span(708, 708), span(708, 703), span(-2, 703), span(703, 708, [])] {
      expect scenes.file(people.acme, [malformed]).status() == 400
    }

    expect scenes.file(people.acme, [span(703, 708)], "0000-01-01").status() == 400
    expect count_rows("select id from licence union all select id from block") == 0
  })
}

test "a filing needs a plan, which then can't change" {
  with_server(() => {
    admin = signed_in("admin")
    acme = scenes.add_operator(admin, "acme")
    expect is_refused(scenes.file(acme, [span(703, 708)]), 409, "no_plan")
    expect admin.put("/plan", scenes.sample_plan).status() == 200
    expect scenes.file(acme, [span(703, 708)]).status() == 201
    expect is_refused(admin.put("/plan", scenes.sample_plan), 409, "plan_in_use")
  })
}

test "if a filing races a plan that would refuse it, only one is saved" {
  with_register(people => {
    statuses = simulate(only: [], () => tasks.map_index(2, i => if i == 0 {
      scenes.file(people.acme, [span(703, 708)]).status()
    } else {
      people.admin.put("/plan", `{"origin_hz":0,"step_hz":10,"duplex_gap_hz":50}`).status()
    }))

    expect statuses == [201, 409] or statuses == [409, 200] or statuses == [422, 200]
  })
}

test "a retry doesn't file twice, even if a reply is lost" {
  with_register(people => {
    acme = people.acme.with_header("idempotency-key", "k")
    _ = simulate(only: [:lost_reply], () => scenes.file(acme, pair(703, 713)))
    expect scenes.file(acme, pair(703, 713)).status() == 201
    expect count_rows("select id from licence") == 1 and count_rows("select id from block") == 2
  })
}

test "a licence is shown to its holder and to staff, and to a rival it doesn't exist" {
  with_register(people => {
    filed = scenes.file(people.acme, pair(703, 713))
    path = path_of(filed)
    expect people.acme.get(path).body == filed.body and people.admin.get(path).body == filed.body
    expect people.bolt.get(path).status() == 404
    expect people.bolt.get(path).body == people.bolt.get("/licences/L-0").body
  })
}

test "a pair moves as a whole, or not at all" {
  with_register(people => {
    filed = scenes.file(people.acme, pair(703, 713))
    expect is_refused(
      scenes.amend(people.acme, filed, pair(708, 718, gap_hz: 50)),
      422,
      "wrong_duplex_gap",
    )
    expect is_refused(scenes.amend(people.acme, filed, pair(704, 714)), 422, "off_raster")
    expect is_refused(scenes.amend(people.acme, filed, []), 422, "no_blocks")
    expect is_refused(scenes.amend(people.acme, filed, [span(703, 713)]), 422, "pairing_changed")
    expect people.acme.get(path_of(filed)).body == filed.body

    moved = scenes.amend(people.acme, filed, pair(708, 718))
    expect moved.int_at("revision") == 2 and moved.int_at("blocks.size") == 2
    expect moved.int_at("blocks.0.low_hz") == 708 and moved.int_at("blocks.1.low_hz") == 763
  })
}

test "an amendment adds and removes blocks, and the rest keep their ids" {
  with_register(people => {
    filed = scenes.file(people.acme, [span(703, 708, [1, 2]), span(713, 718)])
    [kept] = test_db.rows("select id from block where low_hz = 703") else panic("there's one")
    blocks = [span(703, 708, [2, 1]), span(703, 708, [1, 2]), span(723, 728)]
    expect scenes.amend(people.acme, filed, blocks).int_at("blocks.size") == 3
    expect test_db.rows("select id from block where low_hz = 703").has(kept)
    expect count_rows("select id from block where low_hz = 713") == 0
  })
}

test "only its holder amends or surrenders a licence, and only while it's active" {
  with_register(people => {
    filed = scenes.file(people.acme, [span(703, 708)])
    for (other, status) in [(people.bolt, 404), (people.admin, 403)] {
      expect scenes.amend(other, filed, [span(713, 718)]).status() == status
      expect scenes.surrender(other, filed).status() == status
    }

    expect people.acme.get(path_of(filed)).body == filed.body
    ended = scenes.surrender(people.acme, filed)
    expect ended.text_at("status") == "surrendered"
    expect is_refused(scenes.amend(people.acme, ended, [span(713, 718)]), 409, "not_active")
    expect is_refused(scenes.surrender(people.acme, filed), 409, "not_active")
  })
}

test "of three amendments sent at once, exactly one is saved" {
  with_register(people => {
    filed = scenes.file(people.acme, pair(703, 713))
    replies = simulate(only: [], () => tasks.map_index(3, i => {
      scenes.amend(people.acme, filed, pair(708 + 5 * i, 718 + 5 * i))
    }))

    [saved] = replies.filter(reply => reply.status() == 200) else panic("not exactly one was saved")
    expect replies.count(reply => is_refused(reply, 409, "stale_revision")) == 2
    expect people.acme.get(path_of(filed)).body == saved.body
  })
}

test "staff renew, revoke and restore a licence, and its holder can't" {
  with_register(people => {
    path = path_of(scenes.file(people.acme, [span(703, 708)]))
    expect people.admin.patch("/licences/L-0", `{"status":"revoked"}`).status() == 404

    revoked = people.admin.patch(path, `{"status":"revoked"}`)
    expect revoked.text_at("status") == "revoked" and revoked.text_at("expires_on") == "2040-01-01"
    expect people.acme.patch(path, `{"status":"active"}`).status() == 403
    expect is_refused(scenes.amend(people.acme, revoked, [span(713, 718)]), 409, "not_active")

    restored = people.admin.patch(path, `{"status":"active","expires_on":"9999-12-31"}`)
    expect restored.text_at("expires_on") == "9999-12-31"
    expect scenes.amend(people.acme, restored, [span(713, 718)]).status() == 200
  })
}

test "an amendment that races a revocation doesn't undo it" {
  with_register(people => {
    filed = scenes.file(people.acme, [span(703, 708)])
    statuses = simulate(only: [], () => tasks.map_index(2, i => if i == 0 {
      scenes.amend(people.acme, filed, [span(713, 718)]).status()
    } else {
      people.admin.patch(path_of(filed), `{"status":"revoked"}`).status()
    }))

    expect statuses == [200, 200] or statuses == [409, 200]
    after = people.acme.get(path_of(filed))
    expect after.text_at("status") == "revoked"
    expect after.int_at("blocks.0.low_hz") == if statuses[0] == 200 { 713 } else { 703 }
  })
}

test "filings that race for an operator's last licence don't both get it" {
  inserts: [Sql] = [
    "insert into band_plan values (1, 703, 5, 55)",
    "insert into operator values ('tenant:acme', 'acme', 'Acme')",
    """
      insert into licence select n::text, 'tenant:acme', 1, 'revoked', '2040-01-01', 1
      from generate_series(1, 99999) n
      """,
  ]
  scenes.with_rows(inserts, () => {
    expect scenes.add_account(signed_in("admin"), "ann", "acme").status() == 201
    ann = signed_in("ann")
    replies = tasks.map_index(2, _ => scenes.file(ann, [span(703, 708)]))
    expect replies.count(reply => reply.status() == 201) == 1
    expect replies.count(reply => is_refused(reply, 409, "too_many_licences")) == 1
  })
}

test "a ruling that sets nothing still makes a new revision" {
  with_register(people => {
    filed = scenes.file(people.acme, [span(703, 713, [3])])
    for (ruling, revision) in [("\{}", 2), (`{"revision":2}`, 3)] {
      ruled = people.admin.patch(path_of(filed), ruling)
      expect ruled.status() == 200
      expect ruled.body == filed.body.replace(`"revision":1`, "\"revision\":{revision}")
    }

    expect is_refused(
      scenes.amend(people.acme, filed, [span(703, 708, [3])]),
      409,
      "stale_revision",
    )
  })
}

test "a retry doesn't file twice, even if the first reply was too large to keep" {
  set_time_limit(5m)
  with_register(people => {
    cells = List.filled_by(10_000, i => 100_000 + i)
    blocks = List.filled_by(20, i => span(703 + 5 * i, 708 + 5 * i, cells))
    acme = people.acme.with_header("idempotency-key", "k")
    expect scenes.file(acme, blocks).status() == 201
    expect is_refused(scenes.file(acme, blocks), 409, "already_done")
    expect people.acme.get("/blocks?cell=100000").int_at("total") == 20
  })
}
