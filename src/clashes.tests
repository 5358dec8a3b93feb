// Refusing a change that would make a clash, and finding the clashes that there are.
import json
import sql
import tasks
import server/scenarios { TestClient }
import server/test_db
import ./block
import ./scenes { amend, file, pair, path_of, span, surrender, taken, with_rivals }

with scenarios

// Returns the low edge and the holder of each block that clashes.
fn clashing(client: TestClient, query: Str = "") -> List<(Int, Text)> {
  reply = client.get("/blocks?clashing=true&{query}")
  List.filled_by(reply.int_at("total"), i => {
    (reply.int_at("items.{i}.low_hz"), reply.text_at("items.{i}.holder"))
  })
}

test "a filing over a rival's block is refused, and one beside it or over its own isn't" {
  with_rivals(given => {
    expect taken(file(given.bolt, [span(708, 718, [6, 4, 5])])) == (5, 708)
    expect given.admin.get("/blocks?holder=bolt").int_at("total") == 2
    expect file(given.bolt, [span(704, 708, [5])]).text_at("code") == "off_raster"
    expect file(given.bolt, [span(713, 718, [5])]).status() == 201
    expect file(given.bolt, [span(703, 713, [7])]).status() == 201
    expect file(given.acme, [span(703, 708, [5])]).status() == 201
  })
}

test "a downlink or an amendment can clash too, and other refusals come first" {
  with_rivals(given => {
    expect taken(file(given.acme, pair(718, 723, [7]))) == (7, 773)

    wider = [span(698, 728, [6])]
    expect taken(amend(given.bolt, given.q, wider)) == (6, 703)
    expect given.bolt.get(path_of(given.q)).body == given.q.body

    stale = json.object().put("revision", 2).put("blocks", wider).finish()
    expect given.bolt.put("{path_of(given.q)}/blocks", stale).text_at("code") == "stale_revision"
    expect amend(given.bolt, given.q, pair(703, 708, [6])).text_at("code") == "pairing_changed"
  })
}

test "expiry frees nothing, and staff can't restore a licence over a rival's" {
  with_rivals(given => {
    expect given.admin.patch(path_of(given.p), `{"expires_on":"2020-01-01"}`).status() == 200
    expect taken(file(given.bolt, [span(703, 708, [5])])) == (5, 703)
    ended = surrender(given.acme, given.p)
    filed = file(given.bolt, [span(703, 708, [5])])
    expect filed.status() == 201

    ruling = `{"status":"active","expires_on":"2045-01-01"}`
    expect taken(given.admin.patch(path_of(given.p), ruling)) == (5, 703)
    expect given.acme.get(path_of(given.p)).body == ended.body
    expect surrender(given.bolt, filed).status() == 200
    expect given.admin.patch(path_of(given.p), ruling).status() == 200
  })
}

test "an old clash can be renewed, kept or given up, but not widened or taken again" {
  with_rivals(given => {
    filed = scenes.file_unchecked(given.bolt, [span(708, 718, [5])])
    expect clashing(given.admin) == [(703, "acme"), (708, "bolt")]
    expect clashing(given.acme) == [(703, "acme")] and clashing(given.cora).is_empty()

    renewal = `{"status":"active","expires_on":"2045-01-01"}`
    renewed = given.admin.patch(path_of(filed), renewal)
    expect renewed.status() == 200
    expect taken(file(given.bolt, [span(708, 713, [5])])) == (5, 708)

    kept = amend(given.bolt, renewed, [span(708, 723, [5])])
    expect kept.status() == 200
    expect taken(amend(given.bolt, kept, [span(703, 723, [5])])) == (5, 703)
    expect taken(amend(given.bolt, kept, [span(708, 723, [5, 6])])) == (6, 708)

    given_up = amend(given.bolt, kept, [span(713, 723, [5])])
    expect given_up.status() == 200 and clashing(given.admin).is_empty()
    expect taken(amend(given.bolt, given_up, [span(708, 723, [5])])) == (5, 708)
  })
}

const steps_before_clashes_were_refused = 17

test "clashes from before they were refused stay, and are found" {
  old_rows: [Sql] = [
    "insert into band_plan values (1, 703, 5, 55)",
    "insert into operator values ('tenant:acme', 'acme', 'Acme'), ('tenant:bolt', 'bolt', 'Bolt')",
    """
      insert into licence
      values ('P', 'tenant:acme', 1, 'active', '2040-01-01', 1), ('W', 'tenant:bolt', 1, 'active', '2040-01-01', 1)
      """,
    """
      insert into block values
        ('p', 'tenant:acme', 'P', 'unpaired', 703, 713, '[5,6]'),
        ('w', 'tenant:bolt', 'W', 'unpaired', 708, 718, '[5]')
      """,
  ]
  scenes.with_old_rows(steps_before_clashes_were_refused, old_rows, () => {
    admin = scenes.signed_in("admin")
    expect clashing(admin) == [(703, "acme"), (708, "bolt")]
    expect taken(file(scenes.add_operator(admin, "cora"), [span(713, 723, [5, 6])])) == (5, 713)
    expect admin.patch("/licences/W", `{"status":"revoked"}`).status() == 200
    expect clashing(admin).is_empty()
  })
}

const steps_before_blocks_had_a_status = 21

test "licences that ended before blocks had a status are free, found, and can be sold and restored" {
  cells = json.encode(List.filled_by(each(2, 200), i => i))
  old_rows: List<Sql> = [
    "insert into band_plan values (1, 703, 5, 55)",
    "insert into operator values ('tenant:acme', 'acme', 'Acme')",
    "insert into licence values ('P', 'tenant:acme', 1, 'surrendered', '2040-01-01', 2)",
    "insert into block values ('p', 'tenant:acme', 'P', 'unpaired', 703, 713, {cells})",
  ]
  scenes.with_old_rows(steps_before_blocks_had_a_status, old_rows, () => {
    admin = scenes.signed_in("admin")
    (bolt, cora) = (scenes.add_operator(admin, "bolt"), scenes.add_operator(admin, "cora"))
    (free, search) = ("/free?low_hz=703&high_hz=713&cell=1", "/blocks?cell=1")
    expect cora.get(free).int_at("total") == 1
    expect [admin, bolt, cora].map(client => client.get(search).int_at("total")) == [1, 0, 0]

    expect admin.patch("/licences/P", `{"holder":"bolt"}`).status() == 200
    expect cora.get(free).int_at("total") == 1
    expect [admin, bolt, cora].map(client => client.get(search).int_at("total")) == [1, 1, 0]

    expect admin.patch("/licences/P", `{"status":"active"}`).status() == 200
    expect cora.get(free).int_at("total") == 0 and taken(file(cora, [span(708, 718)])) == (1, 708)
  })
}

test "other conditions choose among the blocks that clash, wherever the clash is" {
  with_rivals(given => {
    _ = scenes.file_unchecked(given.bolt, [span(708, 718, [5, 9])])
    for query in ["cell=9", "low_hz=713", "holder=bolt"] {
      expect clashing(given.admin, query) == [(708, "bolt")]
      expect clashing(given.bolt, query) == [(708, "bolt")]
        and clashing(given.acme, query).is_empty()
    }

    expect clashing(given.admin, "sort=-low_hz") == [(708, "bolt"), (703, "acme")]
    expect clashing(given.admin, "status=revoked").is_empty()
  })
}

test "a licence in an old clash can be ended, and then not restored" {
  with_rivals(given => {
    filed = scenes.file_unchecked(given.bolt, [span(708, 718, [5])])
    expect surrender(given.bolt, filed).status() == 200
    expect given.admin.patch(path_of(filed), `{"status":"revoked"}`).status() == 200
    expect taken(given.admin.patch(path_of(filed), `{"status":"active"}`)) == (5, 708)
  })
}

test "a clash is found at the largest cells and frequencies, and neighbors there don't clash" {
  with_rivals(given => {
    (cell, hz) = (Int.max_value(), block.max_hertz - 7)
    expect file(given.acme, [span(hz, hz + 5, [cell])]).status() == 201
    expect file(given.bolt, [span(hz, hz + 5, [cell - 1]), span(3, hz, [cell])]).status() == 201
    expect taken(file(given.bolt, [span(3, hz + 5, [0, cell])])) == (cell, hz)
  })
}

test "the lowest refused cell is found among more blocks than are read at once" {
  set_time_limit(5m)
  with_rivals(given => {
    // Each of these starts in a cell that isn't wanted, and ends in one that is.
    for i in 0..21 {
      blocks = List.filled_by(100, j => span(803, 808, [100 + 100 * i + j, 5_000]))
      expect file(given.acme, blocks).status() == 201
    }

    // This block has the lowest cell that's wanted, which is free at its frequency.
    expect file(given.acme, [span(808, 813, [0, 4_500])]).status() == 201
    expect file(given.acme, [span(808, 813, [4_000])]).status() == 201
    wanted = span(803, 813, [1, 4_000, 4_500, 5_000])
    expect taken(file(given.bolt, [wanted, span(813, 818, [0])])) == (4_000, 808)
    expect taken(file(given.bolt, [wanted, span(798, 818, [0])])) == (0, 808)
    expect file(given.bolt, [span(803, 813, [1, 4_999])]).status() == 201

    // Among so many blocks, free spans are found by the index of cells.
    free = "/free?low_hz=798&high_hz=818&cell="
    for (cells, offers) in [
      ("3000", `[{"low_hz":798,"high_hz":818}]`),
      ("3000&cell=4500", `[{"low_hz":798,"high_hz":808},{"low_hz":813,"high_hz":818}]`),
      ("5000", `[{"low_hz":798,"high_hz":803},{"low_hz":808,"high_hz":818}]`),
    ] {
      expect surrender(given.cora, file(given.cora, [span(798, 818, [3_000])])).status() == 200
      expect given.bolt.get("{free}{cells}").json_at("items") == offers
    }
  })
}

test "a refused filing can be sent again under its idempotency key" {
  with_rivals(given => {
    bolt = given.bolt.with_header("idempotency-key", "k")
    for _ in 0..2 { expect taken(file(bolt, [span(703, 708, [5])])) == (5, 703) }
    expect surrender(given.acme, given.p).status() == 200
    expect file(bolt, [span(703, 708, [5])]).status() == 201
  })
}

// ## Races

type Way = filing | amendment | restoring

// Gets ready for the client to take 803 to 808 in cell 100, and returns the request that does.
fn prepare(staff: TestClient, client: TestClient, way: Way) -> (TestClient, Str, Text, Text) {
  wanted = [span(803, 808, [100])]
  body = json.object().put("blocks", wanted)
  match way {
    :filing => (client, "POST", "/licences", body.put("expires_on", "2040-01-01").finish())
    :amendment => {
      filed = scenes.file_unchecked(client, [span(903, 908, [100])])
      (client, "PUT", "{path_of(filed)}/blocks", body.put("revision", 1).finish())
    }
    :restoring => {
      ended = surrender(client, file(client, wanted))
      (staff, "PATCH", path_of(ended), `{"status":"active"}`)
    }
  }
}

test "of rivals who race for the same spectrum, exactly one gets it" {
  set_time_limit(5m)
  (first, second) = (each(Way.all), each(Way.all))
  with_rivals(given => {
    requests = [
      prepare(given.admin, given.acme, first),
      prepare(given.admin, given.bolt, second),
      prepare(given.admin, given.cora, :filing),
    ]
    replies = simulate(only: [], () => tasks.map_index(3, i => {
      (client, method, path, body) = requests[i]
      client.call(method, path, body)
    }))

    refused = replies.filter(reply => reply.status() >= 300)
    expect refused.size == 2 and refused.all(reply => taken(reply) == (100, 803))
    expect given.admin.get("/blocks?cell=100&high_hz=900&status=active").int_at("total") == 1
  })
}

test "a filing is refused while a rival swaps the block that's in its way for a smaller one" {
  with_rivals(given => {
    held = file(given.acme, [span(803, 813, [100])])
    statuses = simulate(only: [], () => tasks.map_index(2, i => if i == 0 {
      amend(given.acme, held, [span(803, 808, [100])]).status()
    } else {
      file(given.bolt, [span(803, 808, [100])]).status()
    }))

    expect statuses == [200, 409]

    // That holds in any order because the amendment is a grant, though it gains nothing.
    latest =
      test_db.rows("select licence_id, number from licence_grant order by number desc limit 1")
    expect latest[0][0] == held.text_at("number") and latest[0][1] == "5"
  })
}

test "while grants wait for one that's being saved, other requests don't" {
  with_rivals(given => {
    (replies, _) = scenes.behind_lock(
      "lock table licence_grant in share mode",
      () => tasks.map_index(20, i => {
        file(if i == 0 { given.bolt } else { given.cora }, [span(803, 808, [i])])
      }),
      () => scenes.expect_no_wait(() => {
        expect given.acme.get("/free?low_hz=700&high_hz=735&cell=5").status() == 200
        expect given.admin.patch(path_of(given.p), `{"expires_on":"2050-01-01"}`).status() == 200
        expect taken(file(given.acme, [span(723, 728, [6])])) == (6, 723)
        expect surrender(given.acme, given.p).status() == 200
      }),
    )

    expect replies.all(reply => reply.status() == 201)
  })
}
