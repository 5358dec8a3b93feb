import random
import server/scenarios { Reply, TestClient, anonymous, day, kill, start, wait }
import ./model { Key, Order, Party, Query }
import ./scenes { pair, path_of, signed_in, span, with_register }

with scenarios

// Returns the low edge of each block that a search finds, on a page that has them all.
fn lows(client: TestClient, query: Str) -> List<Int> {
  reply = client.get("/blocks?{query}")
  expect reply.int_at("items.size") == reply.int_at("total")
  List.filled_by(reply.int_at("total"), i => reply.int_at("items.{i}.low_hz"))
}

test "a block is found if it shares some width and a cell" {
  with_register(people => {
    _ = scenes.file(people.acme, [
      span(703, 708, [1, 2]),
      span(708, 713, [2, 3]),
      span(713, 718, [12]),
    ])
    for client in [people.acme, people.bolt, people.admin] {
      expect lows(client, "") == [703, 708, 713]
      expect lows(client, "low_hz=708&high_hz=713") == [708]
      expect lows(client, "low_hz=707&high_hz=714") == [703, 708, 713]
      expect lows(client, "low_hz=718").is_empty() and lows(client, "high_hz=703").is_empty()
      expect lows(client, "cell=2") == [703, 708] and lows(client, "cell=1&cell=12") == [703, 713]
      expect lows(client, "low_hz=708&cell=1").is_empty()
    }
  })
}

test "a long list of cells finds the same blocks as a short one" {
  with_register(people => {
    _ = scenes.file(people.acme, [
      span(703, 708, [1, 2]),
      span(708, 713, [2, 3]),
      span(713, 718, [12]),
    ])
    unused = List.filled_by(998, i => "&cell={100 + i}").join("")
    for client in [people.acme, people.bolt, people.admin] {
      expect lows(client, "cell=2{unused}") == [703, 708]
        and lows(client, "cell=4{unused}").is_empty()
      expect lows(client, "cell=1&cell=12{unused}") == [703, 713]
      expect client.get("/blocks?cell=1&cell=2&cell=3{unused}").status() == 400
    }
  })
}

test "wide blocks are found as narrow ones are, wherever their cell is in the list" {
  set_time_limit(5m)
  viewer = each(Party.all)
  with_register(people => {
    // As JSON, these cells take 3, 255, 256, 257 and 2,503 bytes.
    more = List.filled_by(500, i => 5_000 + i)
    blocks = [
      span(703, 708, [1]),
      span(703, 708, [100] + more[..50]),
      span(708, 713, [1_000] + more[..50]),
      span(708, 713, more[..50] + [10_000]),
      span(713, 718, [1] + more),
    ]
    var register = List<model.Held>()
    for status in ["active", "revoked"] {
      register.push(model.add_licence(people, :acme, blocks, "2040-01-01", status))
    }

    for cell in [1, 100, 1_000, 10_000, 5_049, 5_499, 5_500] {
      for (count, at) in [(1, 0), (32, 31), (33, 0), (33, 31), (33, 32), (65, 64), (1_000, 999)] {
        cells = List.filled_by(count, i => if i == at { cell } else { 20_000 + i })
        model.check_search(people, viewer, register, Query { cells, limit: 3 })
        model.check_search(people, viewer, register, Query { cells, high_hz: 708 })
      }
    }
  })
}

test "a rival sees a span and its cells, and the holder and staff see it all" {
  with_register(people => {
    number = scenes.file(people.acme, pair(703, 713)).text_at("number")
    occupied = `{"low_hz":703,"high_hz":713,"cells":[1]`
    expect people.bolt.get("/blocks").json_at("items.0") == occupied + "}"

    details = `,"link":"uplink","holder":"acme","licence":"NUMBER","status":"active","expires_on":"2040-01-01"}`
    for client in [people.acme, people.admin] {
      expect client.get("/blocks").json_at("items.0")
        == occupied + details.replace("NUMBER", number)
    }

    for query in [
      "holder=acme",
      "licence={number}",
      "expires_from=2040-01-01",
      "expires_to=2040-01-01",
    ] {
      expect lows(people.acme, query) == [703, 758] and lows(people.admin, query) == [703, 758]
      expect lows(people.bolt, query).is_empty()
    }
  })
}

test "a licence occupies its blocks until it's ended, even after its expiry" {
  with_register(people => {
    path = path_of(scenes.file(people.acme, [span(703, 708)], "2027-03-02"))
    kill()
    wait(day * 3)
    start([])
    expect lows(people.bolt, "status=active") == [703]

    expect people.admin.patch(path, `{"status":"expired"}`).status() == 200
    expect lows(people.bolt, "").is_empty() and lows(people.bolt, "status=expired").is_empty()
    expect lows(people.acme, "status=expired") == [703] and lows(people.admin, "") == [703]
  })
}

test "sorting by expiry orders my blocks, and leaves rivals' tied" {
  with_register(people => {
    _ = scenes.file(people.acme, [span(703, 708)], "2050-01-01")
    _ = scenes.file(people.bolt, [span(708, 713)], "2060-01-01")
    _ = scenes.file(people.bolt, [span(713, 718)], "2030-01-01")
    _ = scenes.file(people.acme, [span(718, 723)], "2040-01-01")
    expect lows(people.admin, "sort=expires_on,low_hz") == [713, 718, 703, 708]
    expect lows(people.acme, "sort=expires_on,low_hz") == [718, 703, 708, 713]
    expect lows(people.acme, "sort=-expires_on,low_hz") == [708, 713, 703, 718]
  })
}

test "every sort is in order across its pages, whether or not rivals' blocks have a value" {
  set_time_limit(5m)
  viewer = each(Party.all)
  with_register(people => {
    register = model.fill(people)
    for key in Key.all {
      for is_descending in [false, true] {
        // With one block on a page, every block's cursor is followed.
        query = Query { sort: [Order { key, is_descending }], limit: 1 }
        model.check_search(people, viewer, register, query)
      }
    }
  })
}

test "a second sort key orders the ties of the first, across pages" {
  set_time_limit(5m)
  (is_first_descending, is_second_descending) = (each(false, true), each(false, true))
  with_register(people => {
    register = model.fill(people)
    for first in [Key.high_hz, :status, :link, :expires_on] {
      for second in [Key.width_hz, :holder, :licence] {
        sort: List<Order> = [
          Order { key: first, is_descending: is_first_descending },
          Order { key: second, is_descending: is_second_descending },
        ]
        model.check_search(people, :bolt, register, Query { sort, limit: 1 })
      }
    }
  })
}

test "searches that mix conditions, sorts and page sizes agree with a plain list" {
  set_time_limit(5m)
  viewer = each(Party.all)
  with_register(people => {
    register = model.fill(people)
    var rng = random.new(u64(Int(viewer)))
    for _ in 0..150 {
      model.check_search(people, viewer, register, model.draw_query(edit rng, register))
    }
  })
}

test "an amendment between pages doesn't repeat or skip the blocks that it left alone" {
  with_register(people => {
    tied = List.filled_by(8, i => span(703, 708, [i]))
    filed = scenes.file(people.acme, tied)
    first = people.bolt.get("/blocks?limit=4")
    path = "/blocks?limit=4&after={first.text_at("next")}"
    rest = people.bolt.get(path).json_at("items")

    expect scenes.amend(people.acme, filed, tied.reversed() + [span(698, 703)]).status() == 200
    expect people.bolt.get(path).json_at("items") == rest
  })
}

test "a search needs a caller, and conditions that make sense" {
  with_register(people => {
    expect anonymous().get("/blocks").status() == 401
    for query in [
      "low_hz=705&high_hz=705", "low_hz=710&high_hz=705", "low_hz=-1", "cell=x", "status=lost",
      "expires_to=0000-01-01", "holder=%00", "sort=cells", "limit=0", "after=nonsense",
      "clashing=false", "clashing=1", "clashing=True", "clashing=", "clashing=true&clashing=false",
    ] {
      expect (query, people.acme.get("/blocks?{query}").status()) == (query, 400)
    }
  })
}

test "a search is refused, by name, for a parameter that it doesn't know or that's empty" {
  scenes.with_keys(given => {
    for client in [given.ann, given.admin, scenes.script_with(given.a1)] {
      for (query, field) in [
        ("cells=5", "cells"),
        ("Cell=5", "Cell"),
        ("cell=5&low=1", "low"),
        ("holder=", "holder"),
        ("licence=", "licence"),
        ("expires_from=", "expires_from"),
        ("expires_to=", "expires_to"),
      ] {
        reply = client.get("/blocks?{query}")
        expect (query, reply.status()) == (query, 400)
        expect reply.text_at("field") == field
      }
    }
  })
}

test "a search is refused if it has a body, of any kind or size" {
  scenes.with_keys(given => {
    for client in [given.ann, given.admin, scenes.script_with(given.a1)] {
      expect client.call("GET", "/blocks", "cell=5", :form).status() == 400
      expect client.call("GET", "/blocks", `{"cell":5}`).status() == 400
      expect client.call("GET", "/blocks", " ", :text).status() == 400
      expect client.call("GET", "/blocks", "cell=5&".repeat(10_000), :form).status() == 400
      expect client.call("GET", "/blocks", "").status() == 200
    }
  })
}

test "expiry dates can't be in the wrong order, but may be the same" {
  scenes.with_keys(given => {
    expect given.ann.get("/blocks?expires_from=2040-01-02&expires_to=2040-01-01").status() == 400
    expect lows(given.ann, "expires_from=2040-01-01&expires_to=2040-01-01") == [703]
  })
}

test "what isn't a condition may be empty, and a condition may match nothing" {
  scenes.with_keys(given => {
    expect lows(given.ann, "cell=5&limit=10&after=&sort=&") == [703]
    for query in ["holder=bolt", "holder=nobody", "licence=L-0"] {
      expect lows(given.ann, query).is_empty()
    }

    // Only a search refuses a parameter that it doesn't know.
    expect given.ann.get("/keys?cells=5").status() == 200
  })
}

// Each of README.md's conditions, with a value that Acme's one block doesn't meet.
const unmet: List<(Text, Text)> = [
  ("low_hz", "708"),
  ("high_hz", "703"),
  ("cell", "7"),
  ("status", "revoked"),
  ("expires_from", "2040-01-02"),
  ("expires_to", "2039-12-31"),
  ("holder", "bolt"),
  ("licence", "L-0"),
  ("clashing", "true"),
]

// The ways in which a client might send a condition, or slip in sending it.
fn spellings(name: Str, value: Str) -> List<Text> {
  names: List<Text> = [
    name,
    name.upper_ascii(),
    "{name}s",
    "{name}[]",
    "{name}+",
    "?{name}",
    "amp;{name}",
    name[..name.size - 1],
    "%{Int(name[0]).hex(2)}{name[1..]}",
    "",
  ]
  names.map(each => "{each}={value}")
    + [name, "{name}=", "{name}=&{name}=", "{name}=&{name}={value}", "{name}={value}&{name}="]
    + ["{name}:{value}", "{name}%3D{value}", "{name}=+", "sort=low_hz;{name}={value}"]
}

test "however a condition is sent, the search applies it or is refused" {
  set_time_limit(5m)
  with_register(people => {
    _ = scenes.file(people.acme, [span(703, 708)])
    for (name, value) in unmet {
      expect lows(people.acme, "{name}={value}").is_empty()
      for sent in spellings(name, value) {
        for query in [sent, "limit=5&&{sent}&after="] {
          reply = people.acme.get("/blocks?{query}")
          expect (query, reply.status() == 400 or reply.int_at("total") == 0) == (query, true)
        }
      }
    }
  })
}

type Word = Text where it.size <= 40
type Parameters = List<(Word, Word)> where it.size <= 20

test "a search names any parameter that README.md doesn't list" (parameters: Parameters) {
  set_time_limit(5m)
  listed = unmet.map(((name, _)) => name) + ["sort", "limit", "after"]
  scenes.with_server(() => {
    admin = signed_in("admin")
    for (name, value) in parameters {
      if listed.has(name) { continue }
      reply = admin.get("/blocks?cell=5&{name.percent_encode()}={value.percent_encode()}")
      expect reply.status() == 400
      expect (json.parse(reply.body).at("field").opt_text() else "") == name
    }
  })
}

// The index of ended blocks has "staff" beside operators' ids, and is also asked for "nobody".
test "an operator whose code is staff or nobody finds only its own ended blocks" {
  with_register(people => {
    holders: List<TestClient> = [
      people.acme,
      scenes.add_operator(people.admin, "staff"),
      scenes.add_operator(people.admin, "nobody"),
    ]
    for holder in holders {
      filed = scenes.file(holder, [span(703, 708, List.filled_by(200, i => 1_000 + i))])
      expect scenes.surrender(holder, filed).status() == 200
    }

    for count in [1, 33] {
      query = List.filled_by(count, i => "cell={1_000 + i}").join("&")
      for holder in holders {
        found = holder.get("/blocks?{query}")
        expect found.int_at("total") == 1 and found.text_at("items.0.holder") == holder.name
      }

      expect lows(people.bolt, query).is_empty() and lows(people.admin, query) == [703, 703, 703]
    }
  })
}

test "only a search's body is refused, and a stranger is told to sign in first" {
  with_register(people => {
    body = `{"cell":5}`
    for path in ["/blocks?cell=5", "/free?low_hz=703&high_hz=708&cell=5"] {
      expect people.acme.call("GET", path, body).status() == 400
      expect anonymous().call("GET", path, body).status() == 401
    }

    expect people.acme.call("GET", "/keys", body).status() == 200
  })
}
