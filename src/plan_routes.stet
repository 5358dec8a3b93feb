// The routes of the band plan, which staff set and anyone may read.
import error
import server/db { Tx }
import server/http { Anyone, Staff }
import server/verbs { Verbs }
import ./access
import ./plan { Plan }

pub fn add_routes(edit router: http.Router<Text>) {
  router.read("GET /plan", show)
  router.change("PUT /plan", replace_plan)
}

fn show(_: Anyone) -> Plan { error.found(db.one<Plan>("select * from {access.plans()}")) }

// The row is deleted and not updated. Each licence has a foreign key to it, so a filing that's
// under way can't be checked against one plan and saved under another.
fn replace_plan(staff: Staff<Text>, edit tx: Tx, new: Plan) -> Plan {
  licences = access.licences(access.staff_reader(staff))
  if tx.one<Text>("select id from {licences} limit 1") is not none {
    fail error.conflict("Licences have been filed under the current plan.", code: "plan_in_use")
  }

  plans = access.plans_for_staff(staff)
  tx.execute("delete from {plans}")
  tx.insert(plans, new)
  new
}
