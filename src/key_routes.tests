import sql
import tasks
import server/scenarios { Reply, checkpoint, day, kill, start, wait }
import ./scenes {
  disable_maker, ids_in, password_of, path_of, script_with, span, with_keys, with_register,
}

with scenarios

test "a script files and searches as its operator, until its key is revoked" {
  with_register(people => {
    rivals = scenes.file(people.bolt, [span(703, 708)])
    key = scenes.add_key(people.acme, password_of("acme"))
    script = script_with(key)
    filed = scenes.file(script, [span(713, 718)])
    expect filed.text_at("holder") == "acme"
    expect scenes.amend(script, filed, [span(723, 728)]).status() == 200
    expect script.get("/blocks").body == people.acme.get("/blocks").body
    expect script.get(path_of(rivals)).status() == 404

    expect people.bolt.get("/keys").int_at("items.size") == 0
    expect people.bolt.delete("/keys/{key.text_at("id")}").status() == 404
    expect people.acme.get("/keys").text_at("items.0.id") == key.text_at("id")
    expect people.acme.delete("/keys/{key.text_at("id")}").status() == 204
    expect script.get("/blocks").status() == 401
    expect people.acme.get(path_of(filed)).status() == 200
  })
}

test "making a key takes an operator's session and password" {
  with_register(people => {
    expect scenes.add_key(people.acme, "a wrong password").status() == 403
    expect scenes.add_key(people.admin, password_of("admin")).status() == 403
    script = script_with(scenes.add_key(people.acme, password_of("acme")))
    expect scenes.add_key(script, password_of("acme")).status() == 401
    expect script.get("/keys").status() == 401 and script.get("/operators").status() == 401
  })
}

test "disabling someone revokes their keys, and leaves colleagues' keys and the licences" {
  with_keys(given => {
    expect disable_maker(given.admin, given.a1).status() == 204
    expect given.ann.get("/blocks").status() == 401
    for script in [script_with(given.a1), script_with(given.a2)] {
      expect script.get("/blocks").status() == 401
      expect scenes.file(script, [span(713, 718)]).status() == 401
      expect scenes.surrender(script, given.licence).status() == 401
    }

    expect script_with(given.m1).get("/blocks").status() == 200
    expect script_with(given.b1).get("/blocks?cell=5").int_at("total") == 1
    expect given.amy.get(path_of(given.licence)).body == given.licence.body
    expect ids_in(given.amy.get("/keys")) == [given.m1.text_at("id")]
    expect disable_maker(given.admin, given.a1).status() == 204
  })
}

// Up to this many migrations, disabling someone left their keys alone.
const steps_while_keys_outlasted = 14

// Ann is disabled, and Amy isn't. Each has a key, whose secret is made from its id.
const anns_old_key: Str = "1855cd99f9735c11"
const amys_old_key: Str = "12afd8f3e7e1c473"

const old_rows: [Sql] = [
  "insert into operator (id, code, name) values ('tenant:acme', 'acme', 'Acme')",
  """
    insert into st_member (id, name, login_name, stamp, disabled)
    values ('ann', 'ann', 'ann', '', true), ('amy', 'amy', 'amy', '', false)
    """,
  """
    insert into st_seat (tenant, who, role)
    select 'tenant:acme', who, 'filer'
    from unnest(array['ann', 'amy', 'key:1855cd99f9735c11', 'key:12afd8f3e7e1c473']) who
    """,
  """
    insert into st_key (id, sum, holder, maker, kind, seat, scopes, name, made)
    select id, sha256(('key_' || id || id)::bytea), tenant, maker, 'tenant', n, '', 'script', now()
    from (values ('1855cd99f9735c11', 'ann'), ('12afd8f3e7e1c473', 'amy')) old_key (id, maker)
    join st_seat on who = 'key:' || id
    """,
]

test "an upgrade revokes leavers' keys from when a disabling left them alone" {
  scenes.with_old_rows(steps_while_keys_outlasted, old_rows, () => {
    for (id, status) in [(amys_old_key, 200), (anns_old_key, 401)] {
      expect scenes.script_sending("key_{id}{id}").get("/blocks").status() == status
    }

    expect scenes.add_account(scenes.signed_in("admin"), "al", "acme").status() == 201
    expect ids_in(scenes.signed_in("al").get("/keys")) == [amys_old_key]
  })
}

test "a key outlasts its maker's password, and doesn't expire" {
  with_register(people => {
    script = script_with(scenes.add_key(people.acme, password_of("acme")))
    expect scenes.change_password(people.acme, password_of("acme")).status() == 200
    kill()
    wait(day * 800)
    start([])

    filed = scenes.file(script, [span(703, 708)])
    expect scenes.surrender(script, filed).text_at("status") == "surrendered"
  })
}

test "any of an operator's people can amend its licences and revoke its keys, and a key can't" {
  with_register(people => {
    filed = scenes.file(people.acme, [span(703, 708)])
    key = scenes.add_key(people.acme, password_of("acme"))
    expect script_with(key).delete("/keys/{key.text_at("id")}").status() == 401

    expect scenes.add_account(people.admin, "ann", "acme").status() == 201
    ann = scenes.signed_in("ann")
    expect scenes.amend(ann, filed, [span(713, 718)]).status() == 200
    expect ann.delete("/keys/{key.text_at("id")}").status() == 204
    expect script_with(key).get("/blocks").status() == 401
  })
}

test "staff list an operator's keys as its people do, and revoke one" {
  with_keys(given => {
    listed = given.admin.get("/operators/acme/keys")
    expect ids_in(listed) == [given.a1, given.a2, given.m1].map(key => key.text_at("id"))
    expect listed.body == given.amy.get("/keys").body and not listed.contains("key_")

    pages = scenes.all_pages(given.admin, "/operators/acme/keys?limit=2")
    expect pages.size == 2 and pages.flat_map(page => ids_in(page)) == ids_in(listed)

    revoked = given.admin.delete("/operators/acme/keys/{given.a1.text_at("id")}")
    expect revoked.status() == 204 and revoked.body == ""
    expect script_with(given.a1).get("/blocks").status() == 401
    expect script_with(given.a2).get("/blocks").status() == 200
    expect given.ann.get("/blocks").status() == 200
  })
}

test "staff's key routes are for staff alone, and need the key's own operator" {
  with_keys(given => {
    a1 = given.a1.text_at("id")
    expect given.admin.delete("/operators/acme/keys/{given.b1.text_at("id")}").status() == 404
    expect given.admin.delete("/operators/nobody/keys/{a1}").status() == 404
    expect given.admin.get("/operators/nobody/keys").status() == 404
    for (client, status) in [
      (given.ann, 403),
      (given.bob, 403),
      (script_with(given.a1), 401),
      (scenarios.anonymous(), 401),
    ] {
      expect client.get("/operators/acme/keys").status() == status
      expect client.delete("/operators/acme/keys/{a1}").status() == status
    }

    for key in [given.a1, given.a2, given.m1, given.b1] {
      expect script_with(key).get("/blocks").status() == 200
    }
  })
}

test "an operator may have 1,000 keys, whoever made them" {
  set_time_limit(10m)
  with_keys(given => {
    for _ in 0..997 {
      expect scenes.add_key(given.ann, password_of("acme")).status() == 201
    }

    refused = scenes.add_key(given.amy, password_of("amy"))
    expect scenes.is_refused(refused, 409, "too_many_keys")
    expect scenes.add_key(given.bob, password_of("bolt")).status() == 201

    expect given.ann.delete("/keys/{given.a1.text_at("id")}").status() == 204
    last = scenes.add_key(given.amy, password_of("amy"))
    expect last.status() == 201 and scenes.add_key(given.amy, password_of("amy")).status() == 409

    // A disabling reaches every one of them, and makes room.
    expect disable_maker(given.admin, given.a1).status() == 204
    expect ids_in(given.amy.get("/keys")) == [given.m1.text_at("id"), last.text_at("id")]
    expect scenes.add_key(given.amy, password_of("amy")).status() == 201
  })
}

// Races `end` against the writes of Acme's person, or of the key that it's given. The loser of a
// deadlock is run again, but against a caller who stays busy it can lose every time.
fn check_no_deadlock(
  is_key_busy: Bool,
  status: Int,
  end: concurrent fn(scenes.Register, Reply) -> Reply,
) {
  with_register(people => {
    key = scenes.add_key(people.acme, password_of("acme"))
    busy = if is_key_busy { script_with(key) } else { copy people.acme }
    (to_amend, to_surrender) =
      (scenes.file(busy, [span(703, 708)]), scenes.file(busy, [span(703, 708)]))
    since = checkpoint()
    replies = simulate(only: [], () => tasks.map_index(4, i => match i {
      0 => scenes.file(busy, [span(713, 718)])
      1 => end(people, key)
      2 => scenes.amend(busy, to_amend, [span(713, 718)])
      else => scenes.surrender(busy, to_surrender)
    }))

    expect not since.was_logged("deadlock")
    expect replies[1].status() == status
    expect busy.get("/blocks").status() == 401

    // Each write was either saved or refused for its caller.
    for (i, saved) in [(0, 201), (2, 200), (3, 200)] {
      expect replies[i].status() == saved or replies[i].status() == 401
    }
  })
}

test "ending a busy session or key doesn't deadlock with its writes" {
  set_time_limit(5m)
  ending = each(scenes.Ending.all)
  status = if ending is :new_password { 200 } else { 204 }
  check_no_deadlock(ending.is_of_key(), status, (people, key) => {
    ending.send(people.acme, people.admin, key)
  })
}

test "disabling a busy person doesn't deadlock with their writes" {
  set_time_limit(5m)
  check_no_deadlock(is_key_busy: false, 204, (people, key) => disable_maker(people.admin, key))
}
