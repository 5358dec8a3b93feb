// Who is calling, and which rows they may reach. A statement takes each table from one of these
// functions, so a handler can't forget whose rows it's reading.
import sql { Row }
import server/auth
import server/http { Staff }
import server/members_sql
import server/tables
import ./database { accounts }
import ./plan { Plan }

// ## Callers

// Staff can only manage accounts of a lower rank, so the admin can disable other staff.
pub const staff_rank = 1
pub const admin_rank = 2

pub fn sign_in(request: http.SignInRequest) -> auth.SignIn<Text> {
  members_sql.identify_caller(request, accounts)
}

// ## The band plan

pub type Plans {}
pub data StoredPlan is Row { id: Int, plan: Plan }

Plans is tables.Unowned {
  name = "band_plan"
  Public = StoredPlan
}

// There's one row at most.
pub fn plans() -> sql.Rows<StoredPlan> { Plans.readable() }

pub fn plans_for_staff(staff: Staff<Text>) -> sql.Writable<Plans, sql.Everyone> {
  Plans.whole().for_staff(staff)
}
