// These look for a way in which one operator can learn about or change another's holdings.
import random
import server/access_test { Customer }
import server/request_search
import server/scenarios { Reply, TestClient }
import server/test_db
import server/two_worlds
import ./model
import ./scenes { password_of, path_of, signed_in, span, with_server }

with scenarios

fn with_plan(scene: fn()) {
  with_server(() => {
    expect signed_in("admin").put("/plan", scenes.sample_plan).status() == 200
    scene()
  })
}

const searches: List<Text> = [
  "sort=low_hz",
  "sort=expires_on",
  "sort=-expires_on",
  "sort=holder",
  "sort=-licence",
  "sort=link,status",
  "expires_from=2035-01-01",
  "expires_to=2035-01-01",
  "holder=acme",
  "status=active",
  "status=revoked",
  "cell=1&low_hz=705",
  "clashing=true",
]

// Returns searches for each of the licences, and with a list of cells that's long enough to be
// hashed.
fn searches_naming(licences: [Reply]) -> List<Text> {
  cells = List.filled_by(40, cell => "cell={cell}").join("&")
  licences.map(licence => "licence={licence.text_at("number")}")
    + ["holder=cora", cells, "{cells}&sort=-expires_on", "{cells}&expires_to=2035-01-01"]
}

// Returns each search at every page size, so that each row's cursor is compared too.
fn search_paths() -> List<Text> {
  searches.flat_map(query => List.filled_by(5, i => "/blocks?limit={i + 1}&{query}"))
    + ["/free?low_hz=0&high_hz=900&cell=1&limit=1", "/free?low_hz=0&high_hz=900&cell=1&paired=true"]
}

// These have nothing to do with the register, and each would take two more runs of the scene.
const account_writes: [Str] = [
  "POST /login",
  "POST /logout",
  "PUT /password",
  "POST /keys",
  "DELETE /keys/:id",
  "DELETE /operators/:code/keys/:id",
]

const other_writes: [Str] = [
  "POST /licences",
  "PUT /licences/:number/blocks",
  "POST /licences/:number/surrender",
  "PATCH /licences/:number",
  "PUT /plan",
  "POST /operators",
  "POST /accounts",
  "POST /accounts/:id/disable",
]

// These are tried apart, because all of a scene's pages would be read again for each route that
// writes.
type Probe = every_route | every_page

// The scene is played twice, and Bolt has to be sent the same bytes each time.
fn bolt_cannot_tell(
  first: fn(scenes.Register, TestClient) -> Reply,
  second: fn(scenes.Register, TestClient) -> Reply,
) {
  probe = each(Probe.all)
  skipped = if probe is :every_route { copy account_writes } else { account_writes + other_writes }
  two_worlds.run(with_plan, worlds => {
    admin = signed_in("admin")
    people = scenes.Register {
      admin,
      acme: scenes.add_operator(admin, "acme"),
      bolt: scenes.add_operator(admin, "bolt"),
    }

    cora = scenes.add_operator(admin, "cora")
    own = scenes.file(people.bolt, [span(703, 708)], "2035-01-01")
    known = scenes.file_unchecked(people.acme, [span(703, 713), span(758, 768)], "2035-01-01")
    secret = worlds.secretly_either(
      admin,
      [people.bolt],
      () => first(people, cora),
      () => second(people, cora),
    )
    expect scenes.amend(people.bolt, own, [span(703, 713)]).text_at("code") == "occupied"
    expect scenes.amend(people.bolt, own, [span(698, 708)]).status() == 200
    match probe {
      :every_route => worlds.also_get(search_paths())
      :every_page => for query in searches + searches_naming([own, known, secret]) {
        _ = scenes.all_pages(people.bolt, "/blocks?limit=1&{query}")
      }
    }
  }, except: skipped)
}

test "a rival can't tell a block's holder, expiry or pairing" {
  set_time_limit(15m)
  bolt_cannot_tell(
    (people, _) => scenes.file_unchecked(people.acme, scenes.pair(703, 713), "2020-01-01"),
    (_, cora) => scenes.file_unchecked(cora, [span(703, 713), span(758, 768)], "2050-01-01"),
  )
}

test "a rival can't tell that an ended licence ever existed" {
  set_time_limit(15m)
  bolt_cannot_tell(
    (people, _) => people.admin.patch(
      path_of(scenes.file_unchecked(people.acme, [span(698, 708)])),
      `{"status":"revoked"}`,
    ),
    (people, _) => people.admin.get("/plan"),
  )
}

// The two worlds above draw the same random numbers, so their licences have the same numbers. This
// changes those too. Each of Acme's active blocks moves to a licence of its own, with another
// number and expiry, and about half go to Cora. Its ended licences are wiped out.
fn disguise_acme(salt: Str) -> List<Sql> {
  [
    """
      insert into licence (id, holder, plan_id, status, expires_on, revision)
      select 'L-' || left(md5({salt} || block.id), 24),
        case when md5(block.id || {salt}) < '8' then 'tenant:acme' else 'tenant:cora' end,
        plan_id, licence.status, date '2025-06-01' + 7 * get_byte(sha256(({salt} || block.id)::bytea), 0), 9
      from block join licence on licence.id = block.licence_id
      where block.holder = 'tenant:acme' and licence.status = 'active'
      """,
    """
      update block set holder = licence.holder, licence_id = licence.id, link = 'unpaired'
      from licence where licence.id = 'L-' || left(md5({salt} || block.id), 24)
      """,
    """
      delete from block
      where licence_id in (select id from licence where holder = 'tenant:acme' and revision <> 9)
      """,
    """
      delete from licence_grant
      where licence_id in (select id from licence where holder = 'tenant:acme' and revision <> 9)
      """,
    "delete from licence where holder = 'tenant:acme' and revision <> 9",
  ]
}

// Returns each page of each search, exactly as it's sent.
fn answers(client: TestClient, queries: [model.Query]) -> List<List<Text>> {
  queries.map(query => {
    pages: List<Reply> = if query.is_refused() {
      [client.get(query.path())]
    } else {
      scenes.all_pages(client, query.path())
    }

    pages.map(page => page.body)
  })
}

test "no page of a search changes when rivals' holders, numbers and expiry dates do" {
  set_time_limit(5m)
  seed = each(0..3)
  scenes.with_register(people => {
    _ = scenes.add_operator(people.admin, "cora")
    register = model.fill(people)
    var queries = register.map(held => model.Query { licence: held.number, limit: 1 })
    for key in model.Key.all {
      for is_descending in [false, true] {
        queries.push(model.Query { sort: [model.Order { key, is_descending }], limit: 1 })
      }
    }

    var rng = random.new(u64(seed))
    for _ in 0..60 { queries.push(model.draw_query(edit rng, register)) }

    before = answers(people.bolt, queries)
    seen_by_staff = people.admin.get("/blocks").body
    with db.Pool = db.new_pool(), db.Db = test_db.of_scene() {
      for statement in disguise_acme("{seed}") { expect db.execute(db.unchecked(statement)) > 0 }
    }

    expect people.admin.get("/blocks").body != seen_by_staff
    for i, after in answers(people.bolt, queries) {
      expect (queries[i].path(), after) == (queries[i].path(), before[i])
    }
  })
}

// A cursor shows a block's id, so that mustn't come from its licence, or from when it was filed.
test "a block's id says nothing of its licence" {
  scenes.with_register(people => {
    filed = scenes.file(people.acme, List.filled_by(20, i => span(703, 708, [i])))
    ids = test_db.rows("select id from block order by cell_numbers")
      .map(row => row[0] else panic("it's a key"))
    expect ids.size == 20 and not ids.is_sorted()

    // No eight characters in a row are in any other id, or in the licence's number or holder.
    names = ids + [filed.text_at("number"), "tenant:acme", filed.text_at("expires_on")]
    for id in ids {
      expect id.size == 24
      for at in 0..=16 {
        expect names.count(name => name.contains(id[at..at + 8])) == 1
      }
    }
  })
}

// The access test only gets one guess at each parameter, because it adds a body to the later ones,
// and a search refuses that. It guesses the first value that the set-up sent under that name, to
// any route. So the first `after` has to suit a plain `GET /blocks`. The one for `GET /free` goes
// in that route's shortest request, which the test copies.
fn send_searches(person: TestClient, cell: Int) {
  free = "/free?low_hz=700&high_hz=800&cell={cell}"
  for path in [
    "/blocks?after={person.get("/blocks?limit=1").text_at("next")}",
    "{free}&after={person.get("{free}&limit=1&paired=true&width_hz=1").text_at("next")}",
    "/blocks?sort=low_hz",
    "/blocks?clashing=true",
  ] {
    expect person.get(path).status() == 200
  }
}

fn set_up_operator(name: Str) -> Customer {
  admin = signed_in("admin")
  person = scenes.add_operator(admin, name)
  script = scenes.script_with(scenes.add_key(person, password_of(name)))
  _ = scenes.add_key(person, password_of(name))

  // Each operator has a cell of its own, so that they don't clash.
  cells: List<Int> = [access_test.names.find(name) else panic("the test chooses the names")]
  single = scenes.file(person, [span(703, 708, cells)])
  expect scenes.amend(person, single, [span(713, 718, cells)]).status() == 200
  paired = scenes.file(script, scenes.pair(703, 713, cells))
  expect scenes.amend(script, paired, scenes.pair(708, 718, cells)).status() == 200
  send_searches(person, cells[0])
  _ = scenes.add_account(admin, "clerk-for-{name}", none)
  Customer {
    people: [person, script],
    staff: [admin],
    staff_only: ["/operators/*", "/accounts/*", "PUT /plan", "PATCH /licences/:number"],
  }
}

// This finds each route by itself, including any that's added later.
test "each route keeps operators apart" {
  set_time_limit(15m)
  access_test.run(with_plan, set_up_operator, [
    :shared("GET /plan"),
    // These are meant to show rivals' spans. The tests above check that they show nothing more.
    :shared_reply("GET /blocks"),
    :shared_reply("GET /free"),
  ])
}

// A 500 here would mean that a route lacks a refusal, and left it to the check on saving.
test "no generated request gets a 500" {
  set_time_limit(15m)

  // A generated seed would make this take half an hour.
  request_search.run(with_plan, each(1, 2), set_up_operator)
}
