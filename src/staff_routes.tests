import server/scenarios
import ./scenes { signed_in, with_server }

with scenarios

test "no two operators have the same code" {
  with_server(() => {
    admin = signed_in("admin")
    expect admin.post("/operators", `{"code":"acme","name":"Acme"}`).status() == 201
    expect admin.post("/operators", `{"code":"acme","name":"Other"}`).status() == 409
    expect admin.post("/operators", `{"code":"ACME","name":"Other"}`).status() == 400
    expect admin.get("/operators").json_at("items") == `[{"code":"acme","name":"Acme"}]`
  })
}

test "an account is either staff or an operator's" {
  with_server(() => {
    admin = signed_in("admin")
    acme = scenes.add_operator(admin, "acme")
    expect admin.post("/accounts", `{"name":"ann","password":"a long password"}`).status() == 400
    expect scenes.add_account(admin, "ann", "nobody").status() == 400
    expect scenes.add_account(acme, "ann", none).status() == 403
    expect scenes.add_account(admin, "ann", none).status() == 201

    listed = signed_in("ann").get("/accounts")
    expect listed.int_at("items.size") == 3 and listed.text_at("items.0.operator") == "acme"
    expect acme.get("/accounts").status() == 403 and acme.get("/operators").status() == 403
  })
}

test "a disabled account is logged out, and staff can't disable the admin" {
  with_server(() => {
    admin = signed_in("admin")
    id = scenes.add_account(admin, "ann", none).text_at("id")
    ann = signed_in("ann")
    admin_id = ann.get("/accounts").text_at("items.0.id")
    expect ann.post("/accounts/{admin_id}/disable", "").status() == 403
    expect admin.post("/accounts/{id}/disable", "").status() == 204
    expect ann.get("/accounts").status() == 401
  })
}

test "any of the staff can add staff, but only the admin can disable them" {
  with_server(() => {
    admin = signed_in("admin")
    expect scenes.add_account(admin, "ann", none).status() == 201
    ann = signed_in("ann")
    path = "/accounts/{scenes.add_account(ann, "bo", none).text_at("id")}/disable"
    expect ann.post(path, "").status() == 403 and signed_in("bo").get("/accounts").status() == 200
    expect admin.post(path, "").status() == 204
  })
}

test "the list of accounts says who is disabled, on every page" {
  scenes.with_keys(given => {
    expect scenes.disable_maker(given.admin, given.a1).status() == 204
    shown = scenes.all_pages(given.admin, "/accounts?limit=1")
      .map(page => "{page.text_at("items.0.name")} {page.json_at("items.0.is_disabled")}")
    expect shown == ["acme true", "admin false", "amy false", "bolt false"]
  })
}
