// The routes of the band plan, which is public.
import error
import server/db
import server/http { Anyone }
import server/verbs { Verbs }
import ./access
import ./plan { Plan }

pub fn add_routes(edit router: http.Router<()>) { router.read("GET /plan", show) }

fn show(_: Anyone) -> Plan { error.found(db.one<Plan>("select * from {access.plans()}")) }
