import sql
import server/scenarios { anonymous }
import server/test_db
import ./scenes { signed_in, sample_plan, with_register, with_server }

with scenarios

test "staff set the plan, and anyone can read it" {
  with_server(() => {
    admin = signed_in("admin")
    expect anonymous().put("/plan", sample_plan).status() == 401
    expect anonymous().get("/plan").status() == 404
    expect admin.put("/plan", `{"origin_hz":703,"step_hz":5,"duplex_gap_hz":56}`).status() == 400
    expect admin.put("/plan", `{"origin_hz":0,"step_hz":1,"duplex_gap_hz":1}`).status() == 200
    expect admin.put("/plan", sample_plan).status() == 200
    expect anonymous().get("/plan").body == sample_plan
  })
}

test "the database keeps a plan that's in use as it is, whatever is sent to it" {
  statement: Sql = each("update band_plan set step_hz = 11", "delete from band_plan")
  with_register(people => {
    expect scenes.file(people.acme, [scenes.span(703, 708)]).status() == 201
    with db.Pool = db.new_pool(), db.Db = test_db.of_scene() {
      expect db.execute(db.unchecked(statement)) fails error.Error { .. }
    }

    expect anonymous().get("/plan").body == sample_plan
  })
}
