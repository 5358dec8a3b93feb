import sql
import tasks
import server/scenarios { Reply, TestClient }
import ./scenes { is_refused, signed_in, with_server }

with scenarios

test "no two operators have the same code" {
  with_server(() => {
    admin = signed_in("admin")
    expect admin.post("/operators", `{"code":"acme","name":"Acme"}`).status() == 201
    expect admin.post("/operators", `{"code":"acme","name":"Other"}`).status() == 409
    expect admin.post("/operators", `{"code":"ACME","name":"Other"}`).status() == 400
    expect admin.get("/operators").json_at("items") == `[{"code":"acme","name":"Acme"}]`
  })
}

test "an account is either staff or an operator's" {
  with_server(() => {
    admin = signed_in("admin")
    acme = scenes.add_operator(admin, "acme")
    expect admin.post("/accounts", `{"name":"ann","password":"a long password"}`).status() == 400
    expect scenes.add_account(admin, "ann", "nobody").status() == 400
    expect scenes.add_account(acme, "ann", none).status() == 403
    expect scenes.add_account(admin, "ann", none).status() == 201

    listed = signed_in("ann").get("/accounts")
    expect listed.int_at("items.size") == 3 and listed.text_at("items.0.operator") == "acme"
    expect acme.get("/accounts").status() == 403 and acme.get("/operators").status() == 403
  })
}

test "a disabled account is logged out, and staff can't disable the admin" {
  with_server(() => {
    admin = signed_in("admin")
    id = scenes.add_account(admin, "ann", none).text_at("id")
    ann = signed_in("ann")
    admin_id = ann.get("/accounts").text_at("items.0.id")
    expect ann.post("/accounts/{admin_id}/disable", "").status() == 403
    expect admin.post("/accounts/{id}/disable", "").status() == 204
    expect ann.get("/accounts").status() == 401
  })
}

test "any of the staff can add staff, but only the admin can disable them" {
  with_server(() => {
    admin = signed_in("admin")
    expect scenes.add_account(admin, "ann", none).status() == 201
    ann = signed_in("ann")
    path = "/accounts/{scenes.add_account(ann, "bo", none).text_at("id")}/disable"
    expect ann.post(path, "").status() == 403 and signed_in("bo").get("/accounts").status() == 200
    expect admin.post(path, "").status() == 204
  })
}

test "the list of accounts says who is disabled, on every page" {
  scenes.with_keys(given => {
    expect scenes.disable_maker(given.admin, given.a1).status() == 204
    shown = scenes.all_pages(given.admin, "/accounts?limit=1")
      .map(page => "{page.text_at("items.0.name")} {page.json_at("items.0.is_disabled")}")
    expect shown == ["acme true", "admin false", "amy false", "bolt false"]
  })
}

// ## Replacing an admin

fn restart_with_admin(name: Str) {
  scenarios.start(["ADMIN_NAME={name}", "ADMIN_PASSWORD={scenes.password_of(name)}"])
}

fn path_to_disable(staff: TestClient, name: Str) -> Text {
  listed = staff.get("/accounts")
  for i, id in scenes.ids_in(listed) {
    if listed.text_at("items.{i}.name") == name { return "/accounts/{id}/disable" }
  }

  panic("no account has that name")
}

fn disable(staff: TestClient, name: Str) -> Reply { staff.post(path_to_disable(staff, name), "") }

fn is_shut_out(client: TestClient) -> Bool {
  client.get("/accounts").status() == 401
    and is_refused(scenes.try_login(client.name, scenes.password_of(client.name)), 403, "shut_out")
}

test "a new admin can shut the last one out, and not the other way around" {
  with_server(() => {
    admin = signed_in("admin")
    restart_with_admin("second")
    second = signed_in("second")
    expect is_refused(disable(admin, "second"), 403, "outranked")
    expect disable(second, "admin").status() == 204 and is_shut_out(admin)

    restart_with_admin("admin")
    expect is_shut_out(admin)

    restart_with_admin("third")
    expect is_refused(disable(second, "third"), 403, "outranked")
    expect disable(signed_in("third"), "second").status() == 204 and is_shut_out(second)
  })
}

test "a new admin can disable those from when all admins had one rank" {
  old_admins: [Sql] = [
    """
      insert into st_member (id, name, login_name, stamp, role)
      values ('ann', 'ann', 'ann', '', 2), ('amy', 'amy', 'amy', '', 2)
      """,
  ]
  scenes.with_rows(old_admins, () => {
    admin = signed_in("admin")
    for name in ["ann", "amy"] { expect disable(admin, name).status() == 204 }
  })
}

type Colleague = admin | second | third | fourth
type Step = restart(Colleague) | add_staff(Colleague) | disable(by: Colleague, whom: Colleague)
type Steps = List<Step> where it.size <= 8

test "after any history, admins outrank those before them, and a new one can shut everyone out" (
  steps: Steps,
) {
  set_time_limit(10m)
  with_server(() => {
    var clients = Map.of_pairs([(Colleague.admin, signed_in("admin"))])
    var admins: List<Colleague> = [:admin], disabled = Set<Colleague>()
    for step in steps {
      match step {
        :restart(who) => {
          restart_with_admin(who.name)
          if clients.has(who) { continue }
          clients[who] = signed_in(who.name)
          admins.push(who)
        }
        :add_staff(who) => if not clients.has(who) {
          expect scenes.add_account(clients[admins[admins.size - 1]], who.name, none).status()
            == 201
          clients[who] = signed_in(who.name)
        }
        :disable(who, whom) => if clients.has(who) and clients.has(whom) and not disabled.has(who) {
          reply = disable(clients[who], whom.name)
          if admins.find(who) is some(at) and not admins[at..].has(whom) {
            expect reply.status() == 204
            disabled.add(whom)
          } else {
            expect is_refused(reply, 403, "outranked")
          }
        }
      }
    }

    for who, client in clients { expect is_shut_out(client) == disabled.has(who) }
    restart_with_admin("last")
    for _, client in clients {
      expect disable(signed_in("last"), client.name).status() == 204 and is_shut_out(client)
    }
  })
}

// The loser of a deadlock is run again, but against an admin who keeps trying it can lose every
// time.
test "an admin can't fend off being disabled by trying to disable the new one" {
  with_server(() => {
    admin = signed_in("admin")
    restart_with_admin("second")
    second = signed_in("second")
    paths = [path_to_disable(second, "admin"), path_to_disable(admin, "second")]
    since = scenarios.checkpoint()
    replies =
      simulate(only: [], () => tasks.map_index(2, i => [second, admin][i].post(paths[i], "")))
    expect replies[0].status() == 204 and not since.was_logged("deadlock")
    expect is_shut_out(admin) and not is_shut_out(second)
  })
}
