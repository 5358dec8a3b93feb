// The routes of the band plan, which staff set and anyone may read.
import error
import server/db { Tx }
import server/http { Anyone, Staff }
import server/verbs { Verbs }
import ./access
import ./plan { Plan }

pub fn add_routes(edit router: http.Router<Text>) {
  router.read("GET /plan", show)
  router.change("PUT /plan", replace_plan)
}

fn show(_: Anyone) -> Plan { error.found(db.one<Plan>("select * from {access.plans()}")) }

fn replace_plan(staff: Staff<Text>, edit tx: Tx, new: Plan) -> Plan {
  plans = access.plans_for_staff(staff)
  tx.execute("delete from {plans}")
  tx.insert(plans, new)
  new
}
