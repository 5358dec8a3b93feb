// Who is calling, and which rows they may reach. A statement takes each table from one of these
// functions, so a handler can't forget whose rows it's reading.
import error
import json { Json }
import sql { Row }
import server/api_keys_sql
import server/auth
import server/db { Tx }
import server/db_group
import server/declared
import server/http { MaybeStaff, SignedIn, Staff }
import server/members_sql
import server/owned
import server/row
import server/row_ids { Id }
import server/tables { Admits, OfTenant }
import server/verbs
import ./block { Cell, Cells, Hertz, Link }
import ./database { accounts, extent }
import ./holding { Expiry, Licence, Status }
import ./plan { Plan }
import ./span { Span }

// ## Callers

// Staff can only manage accounts of a lower rank, so an admin can disable other staff.
pub const staff_rank = 1

// A new admin outranks every account that there is, so that earlier admins can be disabled too.
pub fn next_admin_rank() -> Int {
  var highest = staff_rank, after = ""
  loop {
    page = members_sql.list(after, limit: 1_000)
    for member in page.items { highest = max(highest, member.role) }
    after = page.next else return highest + 1
  }
}

// A key works only on routes that are under these options. The `_` lets sessions use them too.
pub const accepts_keys: http.Options = http.Options { caller_kinds: ["_", "key"] }

// Sessions and keys are both sent as bearer tokens.
pub fn sign_in(request: http.SignInRequest) -> auth.SignIn<Text> {
  person = members_sql.identify_caller(request, accounts)
  if person is not :unknown { return person }
  api_keys_sql.by_api_key(request.bearer(), members_sql.account_of)
}

// One of an operator's people or scripts. Its changes take turns, because admitting one locks it.
pub check Operator { pub readonly caller: SignedIn<Text>, pub readonly tenant: owned.Tenant }

pub Operator is verbs.Caller<Text> {
  checks = ["operator"]
  fn admit(take by: SignedIn<Text>, _given: (), edit tx: Tx) -> Operator {
    operator_of(edit tx, by)
  }
}

fn operator_of(edit tx: Tx, caller: SignedIn<Text>) -> Operator {
  Operator { caller, tenant: tenant_of(edit tx, caller, lock: true) }
}

fn tenant_of(edit tx: Tx, caller: SignedIn<Text>, lock: Bool) -> owned.Tenant {
  id = tx.one<Text>("select tenant from {Seats.rows_naming(caller.owner())}")
    else fail not_seated(caller)

  // The seat can go while this waits for the lock.
  Seats.admit_in(edit tx, caller.owner(), id, lock).0 catch error.Error { status: 404, .. } {
    fail not_seated(caller)
  }
}

// A key only lacks a seat if it has been revoked since it signed in.
fn not_seated(caller: SignedIn<Text>) -> error.Error {
  if api_keys_sql.caller_key_id(caller) is none {
    error.forbidden("Only an operator can do that.")
  } else {
    error.new(401, "The key has been revoked.", code: "key_ended")
  }
}

// One of an operator's people, who is revoking a key. This mustn't lock the operator. A key's
// changes hold the key while they wait for that lock, so the two would deadlock.
pub check Revoker { pub readonly tenant: owned.Tenant }

pub Revoker is verbs.Caller<Text> {
  checks = ["operator"]
  fn admit(take by: SignedIn<Text>, _given: (), edit tx: Tx) -> Revoker {
    Revoker { tenant: tenant_of(edit tx, by, lock: false) }
  }
}

// Anyone who may read the register.
pub check Reader { who: Who }
type Who = staff(Staff<Text>) | operator(Operator)

pub Reader is verbs.Caller<Text> {
  checks = ["staff or operator"]
  fn admit(take by: MaybeStaff<Text>, _given: (), edit tx: Tx) -> Reader {
    if by.staff is some(staff) {
      staff_reader(staff)
    } else {
      operator_of(edit tx, by.caller).reader()
    }
  }
}

pub fn staff_reader(staff: Staff<Text>) -> Reader { Reader { who: :staff(staff) } }
pub fn Operator.reader(self) -> Reader { Reader { who: :operator(self) } }

// Whether the reader sees the licences of the operator that has this code.
pub fn Reader.sees_in_full(self, code: Str) -> Bool {
  match @who {
    :staff(_) => true
    :operator(operator) => operator.tenant.id == tenant_id(code)
  }
}

// Whether the reader is an operator, and this code isn't its own.
pub spec fn is_rival(reader: Reader, code: Str) -> Bool {
  reader.who is :operator(operator) and operator.tenant.id.bytes != "tenant:".bytes + code.bytes
}

// ## The band plan

pub type Plans {}
pub data StoredPlan is Row { id: Int, plan: Plan }

Plans is tables.Unowned {
  name = "band_plan"
  Public = StoredPlan
}

// There's one row at most.
pub fn plans() -> sql.Rows<StoredPlan> { Plans.readable() }

pub fn current_plan(edit tx: Tx) -> StoredPlan {
  tx.one<StoredPlan>("select * from {plans()}")
    else fail error.conflict("Staff haven't set the band plan yet.", code: "no_plan")
}

pub fn plans_for_staff(staff: Staff<Text>) -> sql.Writable<Plans, sql.Everyone> {
  Plans.whole().for_staff(staff)
}

// ## Operators
// Each operator is a tenant. An account that isn't staff has a seat at exactly one. Clients know an
// operator by its code, and never see its id.

pub type Operators {}

Operators is tables.OfTenant {
  name = "operator"
  tenant_column = "id"
}

pub Operators is row_ids.Table {
  fn column() -> row_ids.Column { Operators.whole().ids_in("code") }
}

// The library only admits callers to a tenant whose id has this prefix, which no member's can have.
pub fn tenant_id(code: Str) -> Text { "tenant:{code}" }

pub data Seat is Row { role: Text }
pub type Seats = tables.Seats<Seat>

data Seated is Row { tenant: Text }

// Returns the id of the operator that a caller belongs to. It doesn't admit them to anything.
pub fn operator_id_of(caller_id: Str) -> Text? {
  db.one<Text>("select tenant from {Seats.whole().any_owner_read<Seated>("who = {caller_id}")}")
}

// All of an operator's people and keys have the same role.
pub const filer_role: Str = "filer"

pub fn operators_for_staff(staff: Staff<Text>) -> sql.Writable<Operators, sql.Everyone> {
  Operators.whole().for_staff(staff)
}

pub fn seats_for_staff(staff: Staff<Text>) -> sql.Writable<Seats, sql.Everyone> {
  Seats.whole().for_staff(staff)
}

pub data Account is Json, Row { id: Text, name: Text, operator: Text? }

pub fn accounts_for_staff(staff: Staff<Text>) -> sql.Rows<Account> {
  """
    select member.id, member.name, operator.code as operator
    from {members_sql.member_names()} member
    left join {seats_for_staff(staff)} seat on seat.who = member.id
    left join {operators_for_staff(staff)} on operator.id = seat.tenant
    """
}

// Fails with 404 if no operator has this code.
pub fn operator_for_staff(_: Staff<Text>, code: Str) -> owned.Tenant {
  error.found(owned.owner_by_row(Operators.whole(), "code", code))
}

pub fn operator_for_staff_in(_: Staff<Text>, edit tx: Tx, code: Str) -> owned.Tenant {
  error.found(owned.owner_by_row_in(edit tx, Operators.whole(), "code", code))
}

// Returns the operator that an account works for, or none if it's staff.
pub fn employer_for_staff(_: Staff<Text>, account_id: Str) -> owned.Tenant? {
  owned.owner_by_row(Seats.whole(), "who", account_id)
}

// A key belongs to the operator, so any of its people can revoke it, and it survives a change of
// its maker's password.
pub fn key_rights(operator: Operator) -> api_keys_sql.Rights {
  api_keys_sql.tenant_key_rights(operator.tenant, filer_role, [filer_role])
}

// ## Licences and their blocks

pub type Licences {}

Licences is tables.OfTenant {
  name = "licence"
  tenant_column = "holder"
}

pub Licences is row_ids.Table {
  fn column() -> row_ids.Column { Licences.whole().ids_in("id") }
}

pub type Blocks {}

Blocks is tables.OfTenant {
  name = "block"
  tenant_column = "holder"
}

pub data HeldLicence is Row { id: Id<Licences>, holder: Id<Operators>, licence: Licence }

// The licences that the reader sees in full. For staff that's everyone's.
pub fn licences(reader: Reader) -> sql.Rows<HeldLicence> {
  (held, holders) = match reader.who {
    :staff(staff) =>
      (Licences.whole().for_staff(staff).read_only(), operators_for_staff(staff).read_only())
    :operator(operator) => (Licences.readable(operator.tenant), Operators.readable(operator.tenant))
  }

  """
    select licence.id, operator.code as holder, plan_id, status, expires_on, revision
    from {held} join {holders} on operator.id = licence.holder
    """
}

// The blocks of those licences.
pub fn blocks(reader: Reader) -> sql.Rows<Blocks> {
  match reader.who {
    :staff(staff) => Blocks.whole().for_staff(staff).read_only()
    :operator(operator) => Blocks.readable(operator.tenant)
  }
}

pub fn count_licences(edit tx: Tx, holder: owned.Tenant) -> Int {
  row.required(tx.one<Int>("select count(*) from {Licences.readable(holder)}"))
}

// The only way to write these tables is as a group.
pub check HoldingKey {
  pub readonly group: db_group.Key,
  pub readonly holder: owned.Tenant,
  pub readonly number: Text,
}

// Under a rival's number, the group is empty.
pub fn holding_key(operator: Operator, number: Str) -> HoldingKey {
  key_in(operator.tenant, number)
}

// Rulings on a licence take turns, so that it isn't transferred after its holder is looked up. This
// lock comes first, and then the buyer's, the groups' and the grants'.
pub fn holding_key_for_staff(_: Staff<Text>, edit tx: Tx, number: Str) -> HoldingKey {
  tx.execute("select pg_advisory_xact_lock(hashtext(current_schema()), hashtext({number}))")
  key_in(error.found(owned.owner_by_row_in(edit tx, Licences.whole(), "id", number)), number)
}

// Returns the key that a licence has once it's held by the operator that has this code.
pub fn buyers_key_for_staff(_: Staff<Text>, edit tx: Tx, number: Str, code: Str) -> HoldingKey {
  found = owned.owner_by_row_in(edit tx, Operators.whole(), "code", code)
  key_in(error.check_field("holder", found, "must be an operator's code"), number)
}

fn key_in(holder: owned.Tenant, number: Str) -> HoldingKey {
  group = db_group.owned_tables(Licences.writable(holder))
    .with_table(Blocks.writable(holder))
    .key(["{number}"])
  HoldingKey { group, holder, number }
}

// ## What a search reads

// A block with its licence's details, which are none if it's a rival's. `active_cells`,
// `ended_cells`, `is_in_full` and `extent` are spelled as they are in the indexes.
pub data Entry is Row {
  id: Text,
  low_hz: Hertz,
  high_hz: Hertz,
  width_hz: Int,
  cells: json.AsText<Cells>,
  cell_numbers: List<Cell>,
  active_cells: List<Cell>?,
  ended_cells: List<Cell>?,
  is_in_full: Bool,
  extent: Text?,
  status: Status,
  link: Link?,
  holder: Text?,
  licence: Text?,
  expires_on: Expiry?,
}

// A rival's details aren't in these rows, so no filter, order, count or cursor can depend on them.
pub fn entries(reader: Reader) -> sql.Rows<Entry> {
  own_id: Text? = if reader.who is :operator(own) { own.tenant.id } else { none }
  in_full: sql.Rows<Entry> = """
    select block.id, low_hz, high_hz, high_hz - low_hz as width_hz, cells, cell_numbers,
      case when block.status = 'active' then cell_numbers end as active_cells,
      case when block.status <> 'active' then cell_numbers end as ended_cells,
      ({own_id}::text is null or array[block.holder, 'staff'] && array[{own_id}::text]) as is_in_full,
      extent, held.status, link, held.holder, held.id as licence, held.expires_on
    from (select *, {extent} as extent from {blocks(reader)}) block
    join {licences(reader)} held on held.id = block.licence_id
    """
  :operator(operator) = reader.who else return in_full
  """
    select * from {in_full} own
    union all
    select id, low_hz, high_hz, high_hz - low_hz, cells, cell_numbers,
      case when status = 'active' then cell_numbers end, null, false, {extent},
      'active', null, null, null, null
    from {rivals_occupancy(operator.tenant)} rival
    """
}

// ## Occupancy

// All that an operator can read of a rival's block. The id is random.
pub data Occupancy is Row {
  id: Text,
  low_hz: Hertz,
  high_hz: Hertz,
  cells: json.AsText<Cells>,
  cell_numbers: List<Cell>,
  status: Status,
}

// Everyone's blocks that are in use. This mustn't look at expiry, or the day that a block
// disappeared would give the date away.
pub fn occupancy(_: Reader) -> sql.Rows<Occupancy> {
  Blocks.whole().any_owner_read<Occupancy>("status = 'active'")
}

// The same, without the operator's own.
pub fn rivals_occupancy(operator: owned.Tenant) -> sql.Rows<Occupancy> {
  Blocks.whole().any_owner_read<Occupancy>("holder <> {operator.id} and status = 'active'")
}

// ## The database's functions
// These read everyone's blocks, so call them only from here. database.stet says how they work.

pub const sql_functions: List<declared.Allowed> =
  tables.views_and_functions(["wide_blocks_in", "spans_used_in"])

pub data BlockId is Row { id: Text }

// Selects the blocks in any of the cells whose own cells take more than `over_bytes`. An ended one
// is selected only for its holder's id, or for "staff". No operator can pass for that, whatever its
// code is, because each id begins with "tenant:".
pub fn wide_ids_in(reader: Reader, cells: [Cell], over_bytes: Int) -> sql.Rows<BlockId> {
  tables.any_views_and_functions()
  seen_by: Text = if reader.who is :operator(operator) { operator.tenant.id } else { "staff" }
  "select wide_blocks_in({cells}::bigint[], {over_bytes}, {seen_by}) as id"
}

// Selects every active block in the cell. Any block's cells take more than 0 bytes, so none is too
// narrow. "nobody" is neither an operator's id nor "staff", so no ended block is selected.
pub fn active_ids_in(cell: Cell) -> sql.Rows<BlockId> {
  tables.any_views_and_functions()
  "select wide_blocks_in(array[{cell}::bigint], 0, 'nobody') as id"
}

// Returns the spans of active licences' blocks that overlap `range` in any of the cells. They're
// the same for every reader, and a search would show each of them.
pub fn spans_in_use(_: Reader, edit tx: Tx, cells: [Cell], range: Span) -> List<Span> {
  tables.any_views_and_functions()
  tx.all<Span>("select * from spans_used_in({cells}::bigint[], {range.low_hz}, {range.high_hz})")
}

// ## What a grant reads
// Some of these rows are rivals' ended blocks, so package.stet keeps these functions to
// grants.stet.

pub type Grants {}
Grants is tables.Shared { name = "licence_grant" }

pub fn grants() -> sql.Writable<Grants, sql.Everyone> { Grants.rows() }

pub fn blocks_under(key: HoldingKey) -> sql.Rows<Occupancy> {
  Blocks.whole().any_owner_read<Occupancy>("licence_id = {key.number}")
}

pub fn rivals_blocks(key: HoldingKey) -> sql.Rows<Occupancy> {
  Blocks.whole().any_owner_read<Occupancy>("holder <> {key.holder.id}")
}

// The blocks of rivals' licences that have had a later grant.
pub fn rivals_blocks_granted_after(key: HoldingKey, grant: Int) -> sql.Rows<Occupancy> {
  later = grants().where("number > {grant}")
  Blocks.whole().any_owner_read<Occupancy>("""
    holder <> {key.holder.id} and licence_id = any(array(select later.licence_id from {later} later))
    """)
}
