import json
import sql
import tasks
import server/scenarios { Reply, TestClient, wait }
import ./scenes { hold, password_of, span, with_register }

with scenarios

// Calls `flood` 20 times at once while `lock` keeps its requests waiting, and returns their
// replies. `meanwhile` mustn't have to wait for them.
fn during_flood(
  lock: Sql,
  flood: concurrent fn(Int) -> Reply,
  meanwhile: concurrent fn(),
) -> List<Reply> {
  tasks.all(
    () => {
      wait(100ms)
      tasks.map_index(20, flood)
    },
    () => hold(lock, 2s),
    () => {
      wait(500ms)
      began = Clock.monotonic()
      meanwhile()
      expect Clock.monotonic() - began < 1s
    },
  ).0
}

test "an operator's slow filings don't hold up a rival's search" {
  with_register(people => {
    script = scenes.script_with(scenes.add_key(people.acme, password_of("acme")))
    replies = during_flood(
      "lock table licence in share mode",
      _ => scenes.file(script, [span(703, 708)]),
      () => { expect people.bolt.get("/blocks").status() == 200 },
    )
    expect replies.all(reply => reply.status() == 201)
  })
}

type Senders = one_key | many_keys | many_people | keys_and_people
type Work = file | amend | search | show

fn clients_of_acme(people: scenes.Register, senders: Senders) -> List<TestClient> {
  List.filled_by(if senders is :one_key { 1 } else { 6 }, i => {
    if senders is :many_people or senders is :keys_and_people and i > 0 {
      expect scenes.add_account(people.admin, "person-{i}", "acme").status() == 201
      scenes.signed_in("person-{i}")
    } else {
      scenes.script_with(scenes.add_key(people.acme, password_of("acme")))
    }
  })
}

test "whatever slow work an operator sends, and whoever sends it, others are served meanwhile" {
  set_time_limit(5m)
  (senders, work) = (each(Senders.all), each(Work.all))
  with_register(people => {
    clients = clients_of_acme(people, senders)
    filed = List.filled_by(20, _ => scenes.file(people.acme, [span(703, 708)]))
    (own_key, rivals_key) = (
      scenes.add_key(people.acme, password_of("acme")),
      scenes.add_key(people.bolt, password_of("bolt")),
    )
    replies = during_flood(
      "lock table licence",
      i => {
        client = clients[i % clients.size]
        match work {
          :file => scenes.file(client, [span(713, 718)])
          :amend => scenes.amend(client, filed[i], [span(713, 718)])
          :search => client.get("/blocks")
          :show => client.get(scenes.path_of(filed[i]))
        }
      },
      () => {
        // Each of these needs a transaction, but not the table that's locked.
        expect people.bolt.delete("/keys/{rivals_key.text_at("id")}").status() == 204
        expect people.admin.post("/operators", `{"code":"cora","name":"Cora"}`).status() == 201

        // An operator's scripts don't keep its own people out either.
        if senders is :one_key | :many_keys {
          expect people.acme.delete("/keys/{own_key.text_at("id")}").status() == 204
        }
      },
    )

    expect replies.all(reply => reply.status() == if work is :file { 201 } else { 200 })
  })
}

test "a person can end a stolen session, however many searches it has waiting" {
  with_register(people => {
    stolen = scenes.signed_in("acme")
    _ = during_flood(
      "lock table licence",
      _ => stolen.get("/blocks"),
      () => {
        expect scenes.signed_in("acme").post("/logout", "").status() == 204
        change = `{"password":"the password of acme","new_password":"a better password"}`
        expect people.acme.put("/password", change).status() == 200
      },
    )

    expect stolen.get("/blocks").status() == 401
  })
}

test "staff can revoke a key, however many searches they have waiting" {
  with_register(people => {
    path = "/operators/acme/keys/{scenes.add_key(people.acme, password_of("acme")).text_at("id")}"
    _ = during_flood(
      "lock table licence",
      _ => people.admin.get("/blocks"),
      () => { expect people.admin.delete(path).status() == 204 },
    )
  })
}

test "a filing whose turn doesn't come is refused, and isn't saved" {
  with_register(people => {
    (replies, _) = tasks.all(
      () => {
        wait(100ms)
        tasks.map_index(5, _ => scenes.file(people.acme, [span(703, 708)]))
      },
      () => hold("lock table licence", 27s),
    )

    expect replies.map(reply => reply.status()).sorted() == [201, 201, 201, 429, 429]
    expect people.acme.get("/blocks").int_at("total") == 3
  })
}

test "requests that are waiting when their key is revoked are told to sign in" {
  with_register(people => {
    key = scenes.add_key(people.acme, password_of("acme"))
    replies = during_flood(
      "lock table licence",
      _ => scenes.script_with(key).get("/blocks"),
      () => {
        expect people.acme.delete("/keys/{key.text_at("id")}").status() == 204
      },
    )

    expect replies.count(reply => reply.status() == 200) == 3
    expect replies.count(reply => reply.status() == 401) == 17
  })
}

// ## Ending access

type Ending = log_out | new_password | revoke_key | revoke_as_staff

fn Ending.send(self, person: TestClient, staff: TestClient, key_id: Str) -> Reply {
  match self {
    :log_out => person.post("/logout", "")
    :new_password => change_password(person, password_of(person.name))
    :revoke_key => person.delete("/keys/{key_id}")
    :revoke_as_staff => staff.delete("/operators/acme/keys/{key_id}")
  }
}

fn change_password(person: TestClient, current: Str) -> Reply {
  body = json.object().put("password", current).put("new_password", "a better password")
  person.put("/password", body.finish())
}

// Like `during_flood`, once each of `filers` has a filing stuck in its transaction.
fn during_filings_and_flood(
  filers: [TestClient],
  flood: concurrent fn(Int) -> Reply,
  meanwhile: concurrent fn(),
) -> List<Reply> {
  (filings, replies) = tasks.all(
    () => {
      wait(20ms)
      tasks.map_index(filers.size, i => scenes.file(filers[i], [span(713, 718)]))
    },
    () => during_flood("lock table licence in share mode", flood, meanwhile),
  )

  expect filings.all(reply => reply.status() == 201)
  replies
}

fn expect_others_are_served(given: scenes.Keyed) {
  expect given.bob.get("/blocks").status() == 200
  expect scenes.try_login("admin", password_of("admin")).status() == 200
}

test "ending a busy caller's access 20 times at once holds up nobody else" {
  ending = each(Ending.all)
  scenes.with_keys(given => {
    is_key = ending is :revoke_key | :revoke_as_staff
    busy = if is_key { scenes.script_with(given.a1) } else { copy given.ann }
    replies = during_filings_and_flood(
      [busy, busy, busy],
      _ => ending.send(given.ann, given.admin, given.a1.text_at("id")),
      () => {
        expect_others_are_served(given)

        // Nor does it delay ending any other access, even for the same sender.
        expect ending.send(
          if is_key { given.ann } else { given.amy },
          given.admin,
          given.a2.text_at("id"),
        ).status() < 300
      },
    )

    expect replies.any(reply => reply.status() < 300)
    expect replies.all(
      reply => reply.status() < 300 or reply.status() == if is_key { 404 } else { 401 }
    )
    expect busy.get("/blocks").status() == 401
  })
}
