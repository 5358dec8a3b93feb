import random
import server/scenarios { Reply, TestClient, anonymous }
import ./model
import ./scenes { file, pair, surrender, with_rivals }

with scenarios

fn spans_in(page: Reply) -> List<(Int, Int)> {
  json.decode_strict<Offers>(page.body).items.map(each => (Int(each.low_hz), Int(each.high_hz)))
}

// Returns what's free from 700 to 735, on a page that has it all.
fn free_in(client: TestClient, query: Str) -> List<(Int, Int)> {
  reply = client.get("/free?low_hz=700&high_hz=735&{query}")
  expect reply.int_at("total") == reply.int_at("items.size") and not reply.contains("next")
  spans_in(reply)
}

test "everyone who can search is offered the same free spans" {
  with_rivals(given => {
    script = scenes.script_with(scenes.add_key(given.bolt, scenes.password_of("bolt")))
    for client in [given.admin, given.acme, given.cora, script] {
      expect client.get("/free?low_hz=700&high_hz=735&cell=6&cell=7").body
        == `{"items":[{"low_hz":713,"high_hz":723},{"low_hz":728,"high_hz":733}],"total":2}`
    }

    expect anonymous().get("/free?low_hz=700&high_hz=735&cell=6").status() == 401
    for width_hz in [6, 10] {
      expect free_in(given.cora, "cell=6&cell=7&width_hz={width_hz}") == [(713, 723)]
    }

    expect free_in(given.cora, "cell=9") == [(703, 733)]
    expect surrender(given.bolt, given.q).status() == 200
    expect free_in(given.cora, "cell=6&cell=7&paired=false") == [(713, 733)]
  })
}

test "a licence that's past its expiry isn't free until it's ended" {
  with_rivals(given => {
    path = scenes.path_of(given.p)
    expect given.admin.patch(path, `{"expires_on":"2020-01-01"}`).status() == 200
    expect free_in(given.bolt, "cell=5") == [(713, 733)]
    expect given.admin.patch(path, `{"status":"expired"}`).status() == 200
    expect free_in(given.bolt, "cell=5") == [(703, 733)]
  })
}

test "free spans come a page at a time, and none is skipped if it grows meanwhile" {
  with_rivals(given => {
    path = "/free?low_hz=700&high_hz=735&cell=6&cell=7&limit=1"
    pages = scenes.all_pages(given.cora, path)
    expect pages.map(page => spans_in(page)) == [[(713, 723)], [(728, 733)]]
    expect pages.all(page => page.int_at("total") == 2)

    expect surrender(given.bolt, given.q).status() == 200
    expect spans_in(given.cora.get("{path}&after={pages[0].text_at("next")}")) == [(713, 733)]

    of_a_search = given.cora.get("/blocks?limit=1").text_at("next")
    expect given.cora.get("{path}&after={of_a_search}").status() == 400
  })
}

test "an uplink is offered only if its downlink is free too" {
  with_rivals(given => {
    query = "cell=6&cell=7&paired=true"
    expect free_in(given.cora, query) == [(713, 718), (728, 733)]
    expect free_in(given.cora, "{query}&width_hz=10").is_empty()
    expect file(given.cora, pair(713, 718, [6, 7])).status() == 201
    expect free_in(given.cora, query) == [(728, 733)]

    wide = given.cora.get("/free?low_hz=700&high_hz=900&cell=9&paired=true&width_hz=55")
    expect spans_in(wide) == [(703, 898)]
  })
}

test "a request for free spans needs a range and cells, and nothing that it would ignore" {
  with_rivals(given => {
    path = "/free?low_hz=704&high_hz=712&cell=9"
    expect given.cora.get(path).body == `{"items":[],"total":0}`
    more_cells = List.filled_by(999, i => "cell={100 + i}").join("&")
    for fine in ["after=", "width_hz=60", more_cells] {
      expect given.cora.get("{path}&{fine}").status() == 200
    }

    for query in [
      "low_hz=704&high_hz=712", "high_hz=712&cell=9", "low_hz=704&cell=9",
      "low_hz=712&high_hz=712&cell=9", "low_hz=&high_hz=712&cell=9", "low_hz=-1&high_hz=712&cell=9",
      "low_hz=0&high_hz=3000000000001&cell=9",
    ] {
      expect (query, given.cora.get("/free?{query}").status()) == (query, 400)
    }

    for (name, value) in [
      ("sort", "low_hz"),
      ("status", "active"),
      ("cell", ""),
      ("cell", "-1"),
      ("paired", "yes"),
      ("paired", "on"),
      ("paired", ""),
      ("width_hz", "0"),
      ("width_hz", "1.5"),
      ("width_hz", ""),
      ("width_hz", "56&paired=true"),
      ("width_hz", "60&paired=true"),
      ("limit", "0"),
      ("limit", "101"),
      ("limit", ""),
      ("paired", "true&paired=false"),
      ("cell", "1&{more_cells}"),
    ] {
      reply = given.cora.get("{path}&{name}={value}")
      expect (name, value, reply.status()) == (name, value, 400)
      expect reply.text_at("field").starts_with(name)
    }

    expect given.cora.get("{path}&after=nonsense").status() == 400
    expect given.cora.call("GET", path, "cell=5", :form).status() == 400
  })
}

test "generated requests are offered what a plain list leaves free" {
  set_time_limit(5m)
  scenes.with_register(people => {
    register = model.fill(people)
    var rng = random.new(1)
    for i in 0..150 {
      model.check_free(model.client_of(people, model.Party.all[i % 3]), register, edit rng)
    }
  })
}

test "nothing is offered before there's a plan" {
  scenes.with_server(() => {
    reply = scenes.signed_in("admin").get("/free?low_hz=700&high_hz=735&cell=6")
    expect scenes.is_refused(reply, 409, "no_plan")
  })
}

// A pair from 703 to 713, whose two blocks are in different cells.
fn split_pair(uplink_cell: Int, downlink_cell: Int) -> List<scenes.Sent> {
  [pair(703, 713, [uplink_cell])[0], pair(703, 713, [downlink_cell])[1]]
}

test "each block of a pair occupies only its own cells" {
  scenes.with_register(people => {
    expect file(people.acme, split_pair(1, 2)).status() == 201
    path = "/free?low_hz=703&high_hz=723"
    expect spans_in(people.bolt.get("{path}&cell=2")) == [(703, 723)]
    for cell in [1, 2] {
      expect spans_in(people.bolt.get("{path}&cell={cell}&paired=true")) == [(713, 723)]
    }

    expect file(people.bolt, split_pair(2, 1)).status() == 201
    expect people.admin.get("/blocks?clashing=true").int_at("total") == 0
  })
}

// `spans_used_in` looks in one way for under 500 blocks, and in another for more.
test "free spans are found among 499, 500 and 501 blocks" {
  set_time_limit(5m)
  scenes.with_register(people => {
    channels = List.filled_by(501, i => scenes.span(703 + 5 * i, 708 + 5 * i, [10, 12]))
    path = "/free?low_hz=703&high_hz=3213"
    for (from, to, first_free_hz) in [(0, 499, 3_198), (499, 500, 3_203), (500, 501, 3_208)] {
      for blocks in channels[from..to].chunks(100) {
        expect file(people.acme, blocks).status() == 201
      }

      expect spans_in(people.bolt.get("{path}&cell=12")) == [(first_free_hz, 3_213)]
      expect spans_in(people.bolt.get("{path}&cell=11")) == [(703, 3_213)]
    }
  })
}
