// Who is calling, and which rows they may reach. A statement takes each table from one of these
// functions, so a handler can't forget whose rows it's reading.
import sql { Row }
import server/tables
import ./plan { Plan }

// ## The band plan

pub type Plans {}
pub data StoredPlan is Row { id: Int, plan: Plan }

Plans is tables.Unowned {
  name = "band_plan"
  Public = StoredPlan
}

// There's one row at most.
pub fn plans() -> sql.Rows<StoredPlan> { Plans.readable() }
