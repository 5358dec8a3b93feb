import tasks
import server/scenarios { checkpoint, day, kill, start, wait }
import ./scenes { password_of, path_of, script_with, span, with_register }

with scenarios

test "a script files and searches as its operator, until its key is revoked" {
  with_register(people => {
    rivals = scenes.file(people.bolt, [span(703, 708)])
    key = scenes.add_key(people.acme, password_of("acme"))
    script = script_with(key)
    filed = scenes.file(script, [span(713, 718)])
    expect filed.text_at("holder") == "acme"
    expect scenes.amend(script, filed, [span(723, 728)]).status() == 200
    expect script.get("/blocks").body == people.acme.get("/blocks").body
    expect script.get(path_of(rivals)).status() == 404

    expect people.bolt.get("/keys").int_at("items.size") == 0
    expect people.bolt.delete("/keys/{key.text_at("id")}").status() == 404
    expect people.acme.get("/keys").text_at("items.0.id") == key.text_at("id")
    expect people.acme.delete("/keys/{key.text_at("id")}").status() == 204
    expect script.get("/blocks").status() == 401
    expect people.acme.get(path_of(filed)).status() == 200
  })
}

test "making a key takes an operator's session and password" {
  with_register(people => {
    expect scenes.add_key(people.acme, "a wrong password").status() == 403
    expect scenes.add_key(people.admin, password_of("admin")).status() == 403
    script = script_with(scenes.add_key(people.acme, password_of("acme")))
    expect scenes.add_key(script, password_of("acme")).status() == 401
    expect script.get("/keys").status() == 401 and script.get("/operators").status() == 401
  })
}

test "a key outlasts the account that made it" {
  with_register(people => {
    key = scenes.add_key(people.acme, password_of("acme"))
    expect people.admin.post("/accounts/{key.text_at("creator")}/disable", "").status() == 204
    expect people.acme.get("/blocks").status() == 401
    expect script_with(key).get("/blocks").status() == 200
  })
}

test "a key outlasts its maker's password, and doesn't expire" {
  with_register(people => {
    script = script_with(scenes.add_key(people.acme, password_of("acme")))
    change = `{"password":"the password of acme","new_password":"a better password"}`
    expect people.acme.put("/password", change).status() == 200
    kill()
    wait(day * 800)
    start([])

    path = path_of(scenes.file(script, [span(703, 708)]))
    expect script.post("{path}/surrender", "").text_at("status") == "surrendered"
  })
}

test "any of an operator's people can amend its licences and revoke its keys, and a key can't" {
  with_register(people => {
    filed = scenes.file(people.acme, [span(703, 708)])
    key = scenes.add_key(people.acme, password_of("acme"))
    expect script_with(key).delete("/keys/{key.text_at("id")}").status() == 401

    expect scenes.add_account(people.admin, "ann", "acme").status() == 201
    ann = scenes.signed_in("ann")
    expect scenes.amend(ann, filed, [span(713, 718)]).status() == 200
    expect ann.delete("/keys/{key.text_at("id")}").status() == 204
    expect script_with(key).get("/blocks").status() == 401
  })
}

type Ending = revoke_key | log_out | new_password | disable_account

// The loser of a deadlock is run again, but against a caller who stays busy it can lose every time.
test "however a busy caller's access is ended, that doesn't deadlock with its writes" {
  set_time_limit(5m)
  ending = each(Ending.all)
  with_register(people => {
    key = scenes.add_key(people.acme, password_of("acme"))
    busy = if ending is :revoke_key { script_with(key) } else { copy people.acme }
    (to_amend, to_surrender) =
      (scenes.file(busy, [span(703, 708)]), scenes.file(busy, [span(703, 708)]))
    since = checkpoint()
    replies = simulate(only: [], () => tasks.map_index(4, i => match i {
      0 => scenes.file(busy, [span(713, 718)])
      1 => match ending {
        :revoke_key => people.acme.delete("/keys/{key.text_at("id")}")
        :log_out => people.acme.post("/logout", "")
        :new_password => people.acme.put(
          "/password",
          `{"password":"the password of acme","new_password":"a better password"}`,
        )
        :disable_account => people.admin.post("/accounts/{key.text_at("creator")}/disable", "")
      }
      2 => scenes.amend(busy, to_amend, [span(713, 718)])
      else => busy.post("{path_of(to_surrender)}/surrender", "")
    }))

    expect not since.was_logged("deadlock")
    expect replies[1].status() == if ending is :new_password { 200 } else { 204 }
    expect busy.get("/blocks").status() == 401

    // Each write was either saved or refused for its caller.
    for (i, saved) in [(0, 201), (2, 200), (3, 200)] {
      expect replies[i].status() == saved or replies[i].status() == 401
    }
  })
}
