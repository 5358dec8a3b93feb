// These look for a way in which one operator can learn about or change another's holdings.
import server/access_test { Customer }
import server/scenarios { Reply, TestClient }
import server/two_worlds
import ./scenes { password_of, path_of, signed_in, span, with_server }

with scenarios

fn with_plan(scene: fn()) {
  with_server(() => {
    expect signed_in("admin").put("/plan", scenes.sample_plan).status() == 200
    scene()
  })
}

const searches: List<Text> = [
  "sort=low_hz",
  "sort=expires_on",
  "sort=-expires_on",
  "sort=holder",
  "sort=-licence",
  "sort=link,status",
  "expires_from=2035-01-01",
  "expires_to=2035-01-01",
  "holder=acme",
  "status=active",
  "status=revoked",
  "cell=1&low_hz=705",
]

// Returns each search at every page size, so that each row's cursor is compared too.
fn search_paths() -> List<Text> {
  searches.flat_map(query => List.filled_by(5, i => "/blocks?limit={i + 1}&{query}"))
}

// These have nothing to do with the register, and each would take two more runs of the scene.
const account_writes: [Str] = [
  "POST /login", "POST /logout", "PUT /password", "POST /keys", "DELETE /keys/:id",
]

// The scene is played twice, and Bolt has to be sent the same bytes each time.
fn bolt_cannot_tell(
  first: fn(scenes.Register, TestClient) -> Reply,
  second: fn(scenes.Register, TestClient) -> Reply,
) {
  two_worlds.run(with_plan, worlds => {
    admin = signed_in("admin")
    people = scenes.Register {
      admin,
      acme: scenes.add_operator(admin, "acme"),
      bolt: scenes.add_operator(admin, "bolt"),
    }

    cora = scenes.add_operator(admin, "cora")
    own = scenes.file(people.bolt, [span(703, 708)], "2035-01-01")
    _ = scenes.file(people.acme, [span(703, 713), span(758, 768)], "2035-01-01")
    _ = worlds.secretly_either(
      admin,
      [people.bolt],
      () => first(people, cora),
      () => second(people, cora),
    )
    expect scenes.amend(people.bolt, own, [span(703, 713)]).status() == 200
    worlds.also_get(search_paths())
  }, except: account_writes)
}

test "a rival can't tell a block's holder, expiry or pairing" {
  set_time_limit(15m)
  bolt_cannot_tell(
    (people, _) => scenes.file(people.acme, scenes.pair(703, 758), "2020-01-01"),
    (_, cora) => scenes.file(cora, [span(703, 713), span(758, 768)], "2050-01-01"),
  )
}

test "a rival can't tell that an ended licence ever existed" {
  set_time_limit(15m)
  bolt_cannot_tell(
    (people, _) => people.admin.patch(
      path_of(scenes.file(people.acme, [span(703, 708)])),
      `{"status":"revoked"}`,
    ),
    (people, _) => people.admin.get("/plan"),
  )
}

fn set_up_operator(name: Str) -> Customer {
  admin = signed_in("admin")
  person = scenes.add_operator(admin, name)
  script = scenes.script_with(scenes.add_key(person, password_of(name)))
  _ = scenes.add_key(person, password_of(name))
  _ = scenes.amend(person, scenes.file(person, [span(703, 708)]), [span(713, 718)])
  _ = scenes.amend(script, scenes.file(script, scenes.pair(703, 758)), scenes.pair(708, 763))
  _ = scenes.add_account(admin, "clerk-for-{name}", none)
  Customer {
    people: [person, script],
    staff: [admin],
    staff_only: ["/operators", "/accounts/*", "PUT /plan", "PATCH /licences/:number"],
  }
}

// This finds each route by itself, including any that's added later.
test "each route keeps operators apart" {
  set_time_limit(15m)
  access_test.run(with_plan, set_up_operator, [
    :shared("GET /plan"),
    // It's meant to show rivals' spans. The two tests above check that it shows nothing more.
    :shared_reply("GET /blocks"),
  ])
}
