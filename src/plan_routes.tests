import server/scenarios { anonymous }
import ./scenes { signed_in, sample_plan, with_server }

with scenarios

test "staff set the plan, and anyone can read it" {
  with_server(() => {
    admin = signed_in("admin")
    expect anonymous().put("/plan", sample_plan).status() == 401
    expect anonymous().get("/plan").status() == 404
    expect admin.put("/plan", `{"origin_hz":703,"step_hz":5,"duplex_gap_hz":56}`).status() == 400
    expect admin.put("/plan", `{"origin_hz":0,"step_hz":1,"duplex_gap_hz":1}`).status() == 200
    expect admin.put("/plan", sample_plan).status() == 200
    expect anonymous().get("/plan").body == sample_plan
  })
}
