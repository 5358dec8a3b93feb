import server/scenarios
import ./scenes { password_of, path_of, script_with, span, with_register }

with scenarios

test "a script files and searches as its operator, until its key is revoked" {
  with_register(people => {
    rivals = scenes.file(people.bolt, [span(703, 708)])
    key = scenes.add_key(people.acme, password_of("acme"))
    script = script_with(key)
    filed = scenes.file(script, [span(713, 718)])
    expect filed.text_at("holder") == "acme"
    expect scenes.amend(script, filed, [span(723, 728)]).status() == 200
    expect script.get("/blocks").body == people.acme.get("/blocks").body
    expect script.get(path_of(rivals)).status() == 404

    expect people.bolt.get("/keys").int_at("items.size") == 0
    expect people.bolt.delete("/keys/{key.text_at("id")}").status() == 404
    expect people.acme.get("/keys").text_at("items.0.id") == key.text_at("id")
    expect people.acme.delete("/keys/{key.text_at("id")}").status() == 204
    expect script.get("/blocks").status() == 401
    expect people.acme.get(path_of(filed)).status() == 200
  })
}

test "making a key takes an operator's session and password" {
  with_register(people => {
    expect scenes.add_key(people.acme, "a wrong password").status() == 403
    expect scenes.add_key(people.admin, password_of("admin")).status() == 403
    script = script_with(scenes.add_key(people.acme, password_of("acme")))
    expect scenes.add_key(script, password_of("acme")).status() == 401
    expect script.get("/keys").status() == 401 and script.get("/operators").status() == 401
  })
}

test "a key outlasts the account that made it" {
  with_register(people => {
    key = scenes.add_key(people.acme, password_of("acme"))
    expect people.admin.post("/accounts/{key.text_at("creator")}/disable", "").status() == 204
    expect people.acme.get("/blocks").status() == 401
    expect script_with(key).get("/blocks").status() == 200
  })
}
