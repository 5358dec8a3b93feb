// These look for a way in which a key can outlast the account that made it.
import sql
import tasks
import server/scenarios { Reply, TestClient, checkpoint, kill, start, wait }
import ./scenes { Keyed, disable_maker, ids_in, password_of, script_with, span, with_keys }

with scenarios

// ## Any history of people and keys

type Who = ann | amy | bob
type Which = Int where 0 <= it <= 7

type Step =
  | make_key(Who)
  | revoke(by: Who, which: Which)
  | revoke_as_staff(operator_of: Who, which: Which)
  | change_password(Who)
  | disable(Who)
  | crash

type Steps = List<Step> where it.size <= 8

data Person { id: Text, operator: Text, client: TestClient, is_disabled: Bool = false }
data MadeKey { reply: Reply, maker: Who, is_revoked: Bool = false }
data World { admin: TestClient, people: List<Person>, keys: List<MadeKey> }

fn world_of(given: Keyed) -> World {
  World {
    admin: given.admin,
    people: [
      Person { id: given.a1.text_at("creator"), operator: "acme", client: given.ann },
      Person { id: given.m1.text_at("creator"), operator: "acme", client: given.amy },
      Person { id: given.b1.text_at("creator"), operator: "bolt", client: given.bob },
    ],
    keys: [
      MadeKey { reply: given.a1, maker: :ann },
      MadeKey { reply: given.a2, maker: :ann },
      MadeKey { reply: given.m1, maker: :amy },
      MadeKey { reply: given.b1, maker: :bob },
    ],
  }
}

fn World.is_live(self, key: MadeKey) -> Bool {
  not key.is_revoked and not @people[Int(key.maker)].is_disabled
}

fn World.live_ids(self, operator: Str) -> List<Text> {
  @keys
    .filter(key => @is_live(key) and @people[Int(key.maker)].operator == operator)
    .map(key => key.reply.text_at("id"))
    .sorted()
}

fn World.take_step(edit self, step: Step) {
  match step {
    :make_key(who) => {
      person = @people[Int(who)]
      reply = scenes.add_key(person.client, password_of(person.client.name))
      expect reply.status() == if person.is_disabled { 401 } else { 201 }
      if not person.is_disabled { @keys.push(MadeKey { reply, maker: who }) }
    }
    :revoke(who, which) => {
      (person, at) = (@people[Int(who)], which % @keys.size)
      id = @keys[at].reply.text_at("id")
      is_theirs = @live_ids(person.operator).has(id)
      status = if person.is_disabled { 401 } else if is_theirs { 204 } else { 404 }
      expect person.client.delete("/keys/{id}").status() == status
      if status == 204 { @keys[at].is_revoked = true }
    }
    :revoke_as_staff(who, which) => {
      (operator, at) = (@people[Int(who)].operator, which % @keys.size)
      id = @keys[at].reply.text_at("id")
      status = if @live_ids(operator).has(id) { 204 } else { 404 }
      expect @admin.delete("/operators/{operator}/keys/{id}").status() == status
      if status == 204 { @keys[at].is_revoked = true }
    }
    :change_password(who) => {
      edit person = @people[Int(who)]
      password = password_of(person.client.name)
      expect scenes.change_password(person.client, password, new: password).status()
        == if person.is_disabled { 401 } else { 200 }
      if not person.is_disabled { person.client = scenes.signed_in(person.client.name) }
    }
    :disable(who) => {
      expect @admin.post("/accounts/{@people[Int(who)].id}/disable", "").status() == 204
      @people[Int(who)].is_disabled = true
    }
    :crash => {
      kill()
      start([])
    }
  }
}

test "a key works and is listed until it's revoked or its maker is disabled" (steps: Steps) {
  set_time_limit(10m)
  with_keys(given => {
    var world = world_of(given)
    for step in steps {
      world.take_step(step)
      for key in world.keys {
        expect script_with(key.reply).get("/blocks").status()
          == if world.is_live(key) { 200 } else { 401 }
      }

      for person in world.people.filter(person => not person.is_disabled) {
        expect ids_in(person.client.get("/keys")).sorted() == world.live_ids(person.operator)
      }

      for code in ["acme", "bolt"] {
        expect ids_in(given.admin.get("/operators/{code}/keys")).sorted() == world.live_ids(code)
      }
    }
  })
}

// ## Whatever else is happening at that moment

type Meanwhile = making_a_key | filing | colleague_revoking | disabling_too

fn act(given: Keyed, meanwhile: Meanwhile, key: Reply) -> Reply {
  match meanwhile {
    :making_a_key => scenes.add_key(given.ann, password_of(given.ann.name))
    :filing => scenes.file(script_with(key), [span(713, 718)])
    :colleague_revoking => given.amy.delete("/keys/{key.text_at("id")}")
    :disabling_too => disable_maker(given.admin, key)
  }
}

// The statuses that it gets if it comes before the disabling, and after.
table outcomes(meanwhile: Meanwhile) -> (Int, Int) {
  :making_a_key       => (201, 401)
  :filing             => (201, 401)
  :colleague_revoking => (204, 404)
  :disabling_too      => (204, 204)
}

test "no key outlasts a disabling, whatever races it" {
  set_time_limit(10m)
  meanwhile = each(Meanwhile.all)
  with_keys(given => {
    since = checkpoint()
    replies = simulate(only: [], () => tasks.map_index(3, i => match i {
      0 => act(given, meanwhile, given.a1)
      1 => disable_maker(given.admin, given.a1)
      else => act(given, meanwhile, given.a2)
    }))

    expect replies[1].status() == 204 and not since.was_logged("deadlock")
    (if_first, if_second) = outcomes(meanwhile)
    var keys: List<Reply> = [given.a1, given.a2]
    for reply in [replies[0], replies[2]] {
      expect reply.status() == if_first or reply.status() == if_second
      if meanwhile is :making_a_key and reply.status() == 201 { keys.push(reply) }
    }

    for key in keys { expect script_with(key).get("/blocks").status() == 401 }
    expect ids_in(given.amy.get("/keys")) == [given.m1.text_at("id")]
  })
}

// Disables Ann while two of these are stuck in their transactions, behind `lock`.
fn disable_during(given: Keyed, meanwhile: Meanwhile, lock: Sql) -> List<Reply> {
  (replies, disabling) = scenes.behind_lock(
    lock,
    () => tasks.map_index(2, i => {
      wait(200ms * i)
      act(given, meanwhile, given.a1)
    }),
    () => {
      wait(500ms)
      disable_maker(given.admin, given.a1)
    },
  )

  expect disabling.status() == 204
  expect ids_in(given.amy.get("/keys")) == [given.m1.text_at("id")]
  replies
}

test "a key that's half made when its maker is disabled is revoked too" {
  with_keys(given => {
    key = disable_during(given, :making_a_key, "lock table st_key in share mode")[0]
    expect key.status() == 201 and script_with(key).get("/blocks").status() == 401
  })
}

test "a filing that's waiting when its key's maker is disabled is saved, or told to sign in" {
  with_keys(given => {
    replies = disable_during(given, :filing, "lock table licence in share mode")
    statuses = replies.map(reply => reply.status())
    expect statuses == [201, 401] or statuses == [201, 201]
    expect given.amy.get("/blocks?cell=1").int_at("total")
      == statuses.count(status => status == 201)
  })
}

test "a disabling that's cut short stops all of the keys or none, and can be sent again" {
  set_time_limit(10m)
  with_keys(given => {
    _ = simulate(() => disable_maker(given.admin, given.a1))
    status = given.ann.get("/blocks").status()
    for key in [given.a1, given.a2] { expect script_with(key).get("/blocks").status() == status }

    expect disable_maker(given.admin, given.a1).status() == 204
    expect ids_in(given.amy.get("/keys")) == [given.m1.text_at("id")]
  })
}
