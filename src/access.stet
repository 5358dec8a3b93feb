// Who is calling, and which rows they may reach. A statement takes each table from one of these
// functions, so a handler can't forget whose rows it's reading.
import json { Json }
import sql { Row }
import server/auth
import server/http { Staff }
import server/members_sql
import server/row_ids
import server/tables { OfTenant }
import ./database { accounts }
import ./plan { Plan }

// ## Callers

// Staff can only manage accounts of a lower rank, so the admin can disable other staff.
pub const staff_rank = 1
pub const admin_rank = 2

pub fn sign_in(request: http.SignInRequest) -> auth.SignIn<Text> {
  members_sql.identify_caller(request, accounts)
}

// ## The band plan

pub type Plans {}
pub data StoredPlan is Row { id: Int, plan: Plan }

Plans is tables.Unowned {
  name = "band_plan"
  Public = StoredPlan
}

// There's one row at most.
pub fn plans() -> sql.Rows<StoredPlan> { Plans.readable() }

pub fn plans_for_staff(staff: Staff<Text>) -> sql.Writable<Plans, sql.Everyone> {
  Plans.whole().for_staff(staff)
}

// ## Operators
// Each operator is a tenant. An account that isn't staff has a seat at exactly one.

pub type Operators {}

Operators is tables.OfTenant {
  name = "operator"
  tenant_column = "id"
}

pub Operators is row_ids.Table {
  fn column() -> row_ids.Column { Operators.whole().ids_in("id") }
}

pub data Seat is Row { role: Text }
pub type Seats = tables.Seats<Seat>

// All of an operator's people may do the same things.
pub const filer_role: Str = "filer"

pub fn operators_for_staff(staff: Staff<Text>) -> sql.Writable<Operators, sql.Everyone> {
  Operators.whole().for_staff(staff)
}

pub fn seats_for_staff(staff: Staff<Text>) -> sql.Writable<Seats, sql.Everyone> {
  Seats.whole().for_staff(staff)
}

pub data Account is Json, Row { id: Text, name: Text, operator: Text? }

pub fn accounts_for_staff(staff: Staff<Text>) -> sql.Rows<Account> {
  """
    select member.id, member.name, seat.tenant as operator
    from {members_sql.member_names()} member
    left join {seats_for_staff(staff)} seat on seat.who = member.id
    """
}
