import sql
import tasks
import server/db
import server/scenarios { Reply, wait }
import server/test_db
import ./scenes { password_of, span, with_register }

with scenarios

fn hold_for_two_seconds(lock: Sql) {
  var opened = test_db.of_scene()
  opened.idle_transaction_timeout = none  // It's in real time, which a slow machine could use up.
  with db.Pool = db.new_pool(), db.Db = opened {
    db.transaction_no_retry(tx => {
      tx.execute(db.unchecked(lock))
      _ = tx.one<Int>("select 1")  // This sends the lock, which was only queued.
      _ = tasks.sleep(2s)
    })
  }
}

// Calls `flood` 20 times at once while `lock` keeps its requests waiting, and returns their
// replies. `meanwhile` mustn't have to wait for them.
fn during_flood(
  lock: Sql,
  flood: concurrent fn(Int) -> Reply,
  meanwhile: concurrent fn(),
) -> List<Reply> {
  tasks.all(
    () => {
      wait(100ms)
      tasks.map_index(20, flood)
    },
    () => hold_for_two_seconds(lock),
    () => {
      wait(500ms)
      began = Clock.monotonic()
      meanwhile()
      expect Clock.monotonic() - began < 1s
    },
  ).0
}

test "an operator's slow filings don't hold up a rival's search" {
  with_register(people => {
    script = scenes.script_with(scenes.add_key(people.acme, password_of("acme")))
    replies = during_flood(
      "lock table licence in share mode",
      _ => scenes.file(script, [span(703, 708)]),
      () => { expect people.bolt.get("/blocks").status() == 200 },
    )
    expect replies.all(reply => reply.status() == 201)
  })
}
