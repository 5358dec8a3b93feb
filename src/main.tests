// Scenes run the real server beside an empty database, on a simulated network and clock.
import sql
import server/db { Schema }
import server/scenarios { anonymous }
import server/test_db

with scenarios

test "there's no plan at first" {
  test_db.run(main, database.Migrations.steps, () => {
    expect anonymous().get("/plan").status() == 404
  })
}

test "anyone can read the plan" {
  inserts: [Sql] = ["insert into band_plan (origin_hz, step_hz, duplex_gap_hz) values (703, 5, 55)"]
  test_db.run(main, database.Migrations.steps, inserts: inserts, () => {
    expect anonymous().get("/plan").body == `{"origin_hz":703,"step_hz":5,"duplex_gap_hz":55}`
  })
}
