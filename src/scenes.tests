// Helpers for scenes, which run the real server beside an empty database, on a simulated network
// and clock.
import json
import sql
import tasks
import server/db { Schema }
import server/scenarios { Reply, TestClient, anonymous, as_user, wait }
import server/test_db
import ./database
import ./main

pub fn with_server(scene: fn()) { with_rows([], scene) }

pub fn with_rows(inserts: [Sql], scene: fn()) {
  with_old_rows(database.Migrations.steps.size, inserts, scene)
}

// The rows are added after the first `step_count` migrations, and the server runs the rest.
pub fn with_old_rows(step_count: Int, inserts: [Sql], scene: fn()) {
  settings: [Str] = ["ADMIN_NAME=admin", "ADMIN_PASSWORD={password_of("admin")}"]
  steps = database.Migrations.steps[..step_count]
  test_db.run(main.main, steps, settings: settings, inserts: inserts, scene)
}

// ## Requests that have to wait

// Takes a lock in the server's database, and keeps it for `how_long`. `stuck` is called once it's
// held, and `meanwhile` once those requests are waiting for it. Returns what each returned.
pub fn behind_lock<A: Owned, B: Owned>(
  lock: Sql,
  stuck: concurrent fn() -> A,
  meanwhile: concurrent fn() -> B,
  how_long: Duration = 2s,
) -> (A, B) {
  (first, second, _) = tasks.all(
    () => {
      wait(100ms)
      stuck()
    },
    () => {
      wait(500ms)
      meanwhile()
    },
    () => hold(lock, how_long),
  )

  (first, second)
}

pub fn expect_no_wait(requests: fn()) {
  began = Clock.monotonic()
  requests()
  expect Clock.monotonic() - began < 1s
}

fn hold(lock: Sql, how_long: Duration) {
  var opened = test_db.of_scene()
  opened.idle_transaction_timeout = none  // It's in real time, which a slow machine could use up.
  with db.Pool = db.new_pool(), db.Db = opened {
    db.transaction_no_retry(tx => {
      tx.execute(db.unchecked(lock))
      _ = tx.one<Int>("select 1")  // This sends the lock, which was only queued.
      _ = tasks.sleep(how_long)
    })
  }
}

// ## People

pub fn password_of(name: Str) -> Text { "the password of {name}" }

pub fn try_login(name: Str, password: Str) -> Reply {
  anonymous().post("/login", json.object().put("name", name).put("password", password).finish())
}

pub fn signed_in(name: Str) -> TestClient {
  as_user(name).with_login(try_login(name, password_of(name)))
}

pub const better_password: Str = "a better password"

pub fn change_password(person: TestClient, current: Str, new: Str = better_password) -> Reply {
  person.put("/password", json.object().put("password", current).put("new_password", new).finish())
}

pub const sample_plan: Str = `{"origin_hz":703,"step_hz":5,"duplex_gap_hz":55}`

pub fn add_account(staff: TestClient, name: Str, operator: Str?) -> Reply {
  login = json.object().put("name", name).put("password", password_of(name))
  body = if operator is some(code) {
    login.put("operator", code)
  } else {
    login.put("is_staff", true)
  }

  staff.post("/accounts", body.finish())
}

// Adds an operator, and returns one of its people, who has the same name.
pub fn add_operator(staff: TestClient, code: Str) -> TestClient {
  body = json.object().put("code", code).put("name", "{code} Ltd").finish()
  expect staff.post("/operators", body).status() == 201
  expect add_account(staff, code, code).status() == 201
  signed_in(code)
}

// A register that has the sample plan and two operators.
pub data Register { admin: TestClient, acme: TestClient, bolt: TestClient }

pub fn with_register(scene: fn(Register)) {
  with_server(() => {
    admin = signed_in("admin")
    expect admin.put("/plan", sample_plan).status() == 200
    scene(Register { admin, acme: add_operator(admin, "acme"), bolt: add_operator(admin, "bolt") })
  })
}

// ## Licences

// A block as a client sends it, which needn't be valid.
pub data Sent is json.Json { link: Text = "unpaired", low_hz: Int, high_hz: Int, cells: List<Int> }

pub fn span(low_hz: Int, high_hz: Int, take cells: List<Int> = [1]) -> Sent {
  Sent { low_hz, high_hz, cells }
}

// An uplink, and the downlink that's `gap_hz` above it. The sample plan's gap is 55.
pub fn pair(low_hz: Int, high_hz: Int, cells: List<Int> = [1], gap_hz: Int = 55) -> List<Sent> {
  [
    Sent { link: "uplink", low_hz, high_hz, cells },
    Sent { link: "downlink", low_hz: low_hz + gap_hz, high_hz: high_hz + gap_hz, cells },
  ]
}

pub fn file(client: TestClient, blocks: [Sent], expires_on: Str = "2040-01-01") -> Reply {
  client.post(
    "/licences",
    json.object().put("expires_on", expires_on).put("blocks", blocks).finish(),
  )
}

// Files as the server did before it refused clashes. The blocks are filed in cells that nobody
// uses, and then moved behind the server's back.
pub fn file_unchecked(client: TestClient, blocks: [Sent], expires_on: Str = "2040-01-01") -> Reply {
  far = 1_000_000
  moved = blocks.map(each => Sent { ..each, cells: each.cells.map(cell => cell + far) })
  filed = file(client, moved, expires_on)
  move_back: Sql = """
    update block
    set cells = array_to_json(array(select cell - {far} from unnest(cell_numbers) cell))::text
    where licence_id = {filed.text_at("number")}
    """
  with db.Pool = db.new_pool(), db.Db = test_db.of_scene() {
    expect db.execute(db.unchecked(move_back)) == blocks.size
  }

  client.get(path_of(filed))
}

// Returns the path of the licence in a reply.
pub fn path_of(licence: Reply) -> Text { "/licences/{licence.text_at("number")}" }

// Amends the licence as it was in the reply `seen`.
pub fn amend(client: TestClient, seen: Reply, blocks: [Sent]) -> Reply {
  body = json.object().put("revision", seen.int_at("revision")).put("blocks", blocks)
  client.put("{path_of(seen)}/blocks", body.finish())
}

pub fn surrender(client: TestClient, licence: Reply) -> Reply {
  surrender_number(client, licence.text_at("number"))
}

pub fn surrender_number(client: TestClient, number: Str) -> Reply {
  client.post("/licences/{number}/surrender", "")
}

pub fn transfer(staff: TestClient, licence: Reply, buyer: Str) -> Reply {
  staff.patch(path_of(licence), json.object().put("holder", buyer).finish())
}

// ## Replies

pub fn is_refused(reply: Reply, status: Int, code: Str) -> Bool {
  reply.status() == status and reply.text_at("code") == code
}

// If the reply refuses a clash, returns its cell and frequency. It mustn't say anything else.
pub fn taken(reply: Reply) -> (Int, Int)? {
  if not is_refused(reply, 409, "occupied") { return none }
  (cell, hz) = (reply.int_at("taken.cell"), reply.int_at("taken.hz"))
  expect reply.body
    == `{"error":"A rival holds some of that spectrum.","code":"occupied","taken":`
      + "\{\"cell\":{cell},\"hz\":{hz}}}"
  (cell, hz)
}

// Returns each page of a search, by following `next` to the end.
pub fn all_pages(client: TestClient, path: Str) -> List<Reply> {
  var pages: List<Reply> = [client.get(path)]
  loop {
    page = pages[pages.size - 1]
    expect page.status() == 200 and pages.size <= 100
    next = json.parse(page.body).at("next").opt_text() else return pages
    pages.push(client.get("{path}&after={next}"))
  }
}

// Returns the id of each item on a page.
pub fn ids_in(page: Reply) -> List<Text> {
  List.filled_by(page.int_at("items.size"), i => page.text_at("items.{i}.id"))
}

// ## Keys

pub fn add_key(person: TestClient, password: Str) -> Reply {
  person.post(
    "/keys",
    json.object().put("label", "script of {person.name}").put("password", password).finish(),
  )
}

pub fn script_with(key: Reply) -> TestClient { script_sending(key.text_at("key")) }

pub fn script_sending(secret: Str) -> TestClient {
  as_user("script").with_header("authorization", "Bearer {secret}")
}

// Disables whoever made the key.
pub fn disable_maker(staff: TestClient, key: Reply) -> Reply {
  staff.post("/accounts/{key.text_at("creator")}/disable", "")
}

// The ways to end the session of one of Acme's people, or one of its keys.
pub type Ending = log_out | new_password | revoke_key | revoke_as_staff

pub fn Ending.is_of_key(self) -> Bool { self is :revoke_key | :revoke_as_staff }

pub fn Ending.send(self, person: TestClient, staff: TestClient, key: Reply) -> Reply {
  match self {
    :log_out => person.post("/logout", "")
    :new_password => change_password(person, password_of(person.name))
    :revoke_key => person.delete("/keys/{key.text_at("id")}")
    :revoke_as_staff => staff.delete("/operators/acme/keys/{key.text_at("id")}")
  }
}

// Ann and Amy work for Acme, and Bob for Bolt. Each key is named after its maker. Acme has a block
// in cell 5, and Bolt in cell 6.
pub data Keyed {
  admin: TestClient,
  ann: TestClient,
  amy: TestClient,
  bob: TestClient,
  a1: Reply,
  a2: Reply,
  m1: Reply,
  b1: Reply,
  licence: Reply,  // Acme's.
}

pub fn with_keys(scene: fn(Keyed)) {
  with_register(people => {
    expect add_account(people.admin, "amy", "acme").status() == 201
    (ann, amy, bob) = (people.acme, signed_in("amy"), people.bolt)
    expect file(bob, [span(703, 708, [6])]).status() == 201
    scene(Keyed {
      admin: people.admin,
      ann,
      amy,
      bob,
      a1: add_key(ann, password_of(ann.name)),
      a2: add_key(ann, password_of(ann.name)),
      m1: add_key(amy, password_of(amy.name)),
      b1: add_key(bob, password_of(bob.name)),
      licence: file(ann, [span(703, 708, [5])]),
    })
  })
}

// ## Three operators

// Acme holds the pair P, from 703 to 713 in cells 5 and 6. Q is from 723 to 728 in cell 6. Cora
// holds nothing.
pub data Rivals {
  admin: TestClient,
  acme: TestClient,
  bolt: TestClient,
  cora: TestClient,
  p: Reply,
  q: Reply,
}

fn add_rivals(people: Register, holder_of_q: TestClient) -> Rivals {
  Register { admin, acme, bolt } = people
  Rivals {
    admin,
    acme,
    bolt,
    cora: add_operator(admin, "cora"),
    p: file(acme, pair(703, 713, [5, 6])),
    q: file(holder_of_q, [span(723, 728, [6])]),
  }
}

// Bolt holds Q, and a block in cell 7.
pub fn with_rivals(scene: fn(Rivals)) {
  with_register(people => {
    rivals = add_rivals(people, holder_of_q: people.bolt)
    expect file(people.bolt, [span(773, 778, [7])]).status() == 201
    scene(rivals)
  })
}

// Acme holds Q too, and Bolt holds nothing.
pub fn with_seller(scene: fn(Rivals)) {
  with_register(people => scene(add_rivals(people, holder_of_q: people.acme)))
}

pub fn Rivals.is_unchanged(self, licence: Reply) -> Bool {
  @admin.get(path_of(licence)).body == licence.body
}
