import server/scenarios
import ./scenes { password_of, signed_in, try_login, with_server }

with scenarios

test "a login needs the password, and lasts until a logout" {
  with_server(() => {
    expect try_login("admin", "a wrong password").status() == 401
    admin = signed_in("admin")
    expect admin.post("/logout", "").status() == 204
    expect admin.post("/logout", "").status() == 401
  })
}

test "a new password ends the old one and its sessions" {
  with_server(() => {
    admin = signed_in("admin")
    expect scenes.change_password(admin, "a wrong password").status() == 403
    expect scenes.change_password(admin, password_of("admin")).status() == 200
    expect admin.post("/logout", "").status() == 401
    expect try_login("admin", password_of("admin")).status() == 401
    expect try_login("admin", scenes.better_password).status() == 200
  })
}

test "a person's 21st login ends their first session" {
  scenes.with_register(people => {
    var later = List.filled_by(19, _ => signed_in("bolt"))
    expect people.bolt.get("/keys").status() == 200
    later.push(signed_in("bolt"))
    expect people.bolt.get("/keys").status() == 401
    for session in later { expect session.get("/keys").status() == 200 }
  })
}
