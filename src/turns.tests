import sql
import tasks
import server/scenarios { Reply, TestClient, wait }
import ./scenes {
  Ending, behind_lock, change_password, expect_no_wait, password_of, span, with_register,
}

with scenarios

// Calls `flood` `count` times at once while `lock` keeps its requests waiting, and returns their
// replies. `meanwhile` mustn't have to wait for them.
fn during_flood(
  lock: Sql,
  flood: concurrent fn(Int) -> Reply,
  meanwhile: concurrent fn(),
  count: Size = 20,
) -> List<Reply> {
  behind_lock(lock, () => tasks.map_index(count, flood), () => expect_no_wait(meanwhile)).0
}

test "an operator's slow filings don't hold up a rival's search" {
  with_register(people => {
    script = scenes.script_with(scenes.add_key(people.acme, password_of("acme")))
    replies = during_flood(
      "lock table licence in share mode",
      _ => scenes.file(script, [span(703, 708)]),
      () => { expect people.bolt.get("/blocks").status() == 200 },
    )
    expect replies.all(reply => reply.status() == 201)
  })
}

type Senders = one_key | many_keys | many_people | keys_and_people
type Work = file | amend | search | show

fn clients_of_acme(people: scenes.Register, senders: Senders) -> List<TestClient> {
  List.filled_by(if senders is :one_key { 1 } else { 6 }, i => {
    if senders is :many_people or senders is :keys_and_people and i > 0 {
      expect scenes.add_account(people.admin, "person-{i}", "acme").status() == 201
      scenes.signed_in("person-{i}")
    } else {
      scenes.script_with(scenes.add_key(people.acme, password_of("acme")))
    }
  })
}

test "whatever slow work an operator sends, and whoever sends it, others are served meanwhile" {
  set_time_limit(5m)
  (senders, work) = (each(Senders.all), each(Work.all))
  with_register(people => {
    clients = clients_of_acme(people, senders)
    filed = List.filled_by(20, _ => scenes.file(people.acme, [span(703, 708)]))
    (own_key, rivals_key) = (
      scenes.add_key(people.acme, password_of("acme")),
      scenes.add_key(people.bolt, password_of("bolt")),
    )
    replies = during_flood(
      "lock table licence",
      i => {
        client = clients[i % clients.size]
        match work {
          :file => scenes.file(client, [span(713, 718)])
          :amend => scenes.amend(client, filed[i], [span(713, 718)])
          :search => client.get("/blocks")
          :show => client.get(scenes.path_of(filed[i]))
        }
      },
      () => {
        // Each of these needs a transaction, but not the table that's locked.
        expect people.bolt.delete("/keys/{rivals_key.text_at("id")}").status() == 204
        expect people.admin.post("/operators", `{"code":"cora","name":"Cora"}`).status() == 201

        // An operator's scripts don't keep its own people out either.
        if senders is :one_key | :many_keys {
          expect people.acme.delete("/keys/{own_key.text_at("id")}").status() == 204
        }
      },
    )

    expect replies.all(reply => reply.status() == if work is :file { 201 } else { 200 })
  })
}

test "a person can end a stolen session, however many searches it has waiting" {
  with_register(people => {
    stolen = scenes.signed_in("acme")
    _ = during_flood(
      "lock table licence",
      _ => stolen.get("/blocks"),
      () => {
        expect scenes.signed_in("acme").post("/logout", "").status() == 204
        expect change_password(people.acme, password_of("acme")).status() == 200
      },
    )

    expect stolen.get("/blocks").status() == 401
  })
}

test "staff can revoke a key, however many searches they have waiting" {
  with_register(people => {
    path = "/operators/acme/keys/{scenes.add_key(people.acme, password_of("acme")).text_at("id")}"
    _ = during_flood(
      "lock table licence",
      _ => people.admin.get("/blocks"),
      () => { expect people.admin.delete(path).status() == 204 },
    )
  })
}

test "a filing whose turn doesn't come is refused, and isn't saved" {
  with_register(people => {
    (replies, _) = behind_lock(
      "lock table licence",
      () => tasks.map_index(5, _ => scenes.file(people.acme, [span(703, 708)])),
      () => {},
      how_long: 27s,
    )

    expect replies.map(reply => reply.status()).sorted() == [201, 201, 201, 429, 429]
    expect people.acme.get("/blocks").int_at("total") == 3
  })
}

test "requests that are waiting when their key is revoked are told to sign in" {
  with_register(people => {
    key = scenes.add_key(people.acme, password_of("acme"))
    replies = during_flood(
      "lock table licence",
      _ => scenes.script_with(key).get("/blocks"),
      () => {
        expect people.acme.delete("/keys/{key.text_at("id")}").status() == 204
      },
    )

    expect replies.count(reply => reply.status() == 200) == 3
    expect replies.count(reply => reply.status() == 401) == 17
  })
}

// ## Ending access

// Like `during_flood`, once each of `filers` has a filing stuck in its transaction.
fn during_filings_and_flood(
  filers: [TestClient],
  flood: concurrent fn(Int) -> Reply,
  meanwhile: concurrent fn(),
  count: Size = 20,
) -> List<Reply> {
  (filings, replies) = tasks.all(
    () => {
      wait(20ms)
      tasks.map_index(filers.size, i => scenes.file(filers[i], [span(713, 718)]))
    },
    () => during_flood("lock table licence in share mode", flood, meanwhile, count),
  )

  // Only three of an operator's filings begin at once, so a fourth's access may end first.
  statuses = filings.map(reply => reply.status()).sorted()
  expect statuses.first_items(3).all(status => status == 201)
  expect statuses.all(status => status == 201 or status == 401)
  replies
}

fn expect_others_are_served(given: scenes.Keyed) {
  expect given.bob.get("/blocks").status() == 200
  expect scenes.try_login("admin", password_of("admin")).status() == 200
}

test "ending a busy caller's access 20 times at once holds up nobody else" {
  ending = each(Ending.all)
  scenes.with_keys(given => {
    is_key = ending.is_of_key()
    busy = if is_key { scenes.script_with(given.a1) } else { copy given.ann }
    replies = during_filings_and_flood(
      [busy, busy, busy],
      _ => ending.send(given.ann, given.admin, given.a1),
      () => {
        expect_others_are_served(given)

        // Nor does it delay ending any other access, even for the same sender.
        sender = if is_key { given.ann } else { given.amy }
        expect ending.send(sender, given.admin, given.a2).status() < 300
      },
    )

    expect replies.any(reply => reply.status() < 300)
    expect replies.all(
      reply => reply.status() < 300 or reply.status() == if is_key { 404 } else { 401 }
    )
    expect busy.get("/blocks").status() == 401
  })
}

// Each request that an operator's person can send and that saves something.
type Write = end(Ending) | revoke_unknown_key | log_in | add_key | file | amend | surrender

type Writes = List<Write> where 1 <= it.size <= 4
type Crowd = Int where 1 <= it <= 6

// Four of Acme's callers are busy, and its people send the writes in turn, again and again.
fn check_flood_of(writes: [Write], crowd: Crowd) {
  scenes.with_keys(given => {
    people = List.filled_by(crowd, i => {
      expect scenes.add_account(given.admin, "person-{i}", "acme").status() == 201
      scenes.signed_in("person-{i}")
    })

    replies = during_filings_and_flood(
      people.first_items(3) + [scenes.script_with(given.a1)],
      i => {
        wait(2ms * i)
        person = people[i % crowd]
        match writes[i / crowd % writes.size] {
          :end(ending) => ending.send(person, given.admin, given.a1)
          :revoke_unknown_key => person.delete("/keys/{i.hex(16)}")
          :log_in => scenes.try_login(person.name, password_of(person.name))
          :add_key => scenes.add_key(person, password_of(person.name))
          :file => scenes.file(person, [span(713, 718)])
          :amend => scenes.amend(person, given.licence, [span(713, 718)])
          :surrender => scenes.surrender(person, given.licence)
        }
      },
      () => {
        // Logins from one address take turns to be hashed, and a scene has only one address.
        if not writes.has(:log_in) { expect_others_are_served(given) }
        expect given.bob.get("/keys").status() == 200
        expect given.bob.delete("/keys/{given.b1.text_at("id")}").status() == 204
        expect given.admin.delete("/operators/acme/keys/{given.a2.text_at("id")}").status() == 204
      },
      count: 100,
    )

    // The library cancels a request that's waiting to hash a password once its session has ended.
    for i, reply in replies {
      if reply.status() < 500 { continue }
      expect reply.status() == 503 and writes[i / crowd % writes.size] is :add_key
      expect people[i % crowd].get("/keys").status() == 401
    }
  })
}

test "whatever writes an operator's people repeat, others are served" (
  writes: Writes,
  crowd: Crowd,
) {
  set_time_limit(20m)
  check_flood_of(writes, crowd)
}

// No two of the revocations are alike, but each waits behind its sender's logout.
test "others are served while people who are logging out revoke many keys" {
  check_flood_of([:end(:log_out), :revoke_unknown_key, :end(:revoke_as_staff)], each(1, 3))
}

test "a thief's slow bodies don't delay the owner's ending of access" {
  scenes.with_keys(given => {
    thief = scenes.signed_in("acme")
    (slow, path) = (thief.with_slow_body(10s), "/keys/{given.a1.text_at("id")}")
    _ = tasks.all(
      () => tasks.map_index(21, i => match i % 3 {
        0 => slow.post("/logout", `{"padding":true}`)
        1 => slow.call("DELETE", path, `{"padding":true}`)
        else => change_password(slow, "a wrong password")
      }),
      () => {
        wait(500ms)
        expect_no_wait(() => {
          expect given.ann.delete(path).status() == 204
          expect scenes.signed_in("acme").post("/logout", "").status() == 204
          expect change_password(given.ann, password_of("acme")).status() == 200
        })
      },
    )
  })
}
