// Staff add operators, and the accounts of operators' people and of other staff.
import error
import json { Json }
import sql { Row }
import server/db { Page, Tx }
import server/http { Created, Response, Staff }
import server/members
import server/members_sql
import server/owned
import server/row_ids { Id }
import server/verbs { Verbs }
import ./access { Account, Operators }
import ./database { accounts }
import ./holding { Code }
import ./key_routes

pub fn add_routes(edit router: http.Router<Text>) {
  router.read("GET /operators", list_operators)
  router.change("POST /operators", add_operator)
  router.read("GET /accounts", list_accounts)
  router.write("POST /accounts/:id/disable", disable_account)
  router.with(
    members.slow,
    group => group.change_after("POST /accounts", hash_password, add_account),
  )
}

type Paging = owned.Wanted<100>

// ## Operators

type Name = Text where 1 <= it.char_count() <= 200

data NewOperator is Json { code: Code, name: Name }
data ListedOperator is Json, Row { code: Id<Operators>, name: Text }

fn list_operators(staff: Staff<Text>, paging: Paging) -> Page<ListedOperator> {
  db.page<ListedOperator>(access.operators_for_staff(staff), "code", paging.page())
}

fn add_operator(staff: Staff<Text>, edit tx: Tx, new: NewOperator) -> Created<ListedOperator> {
  added = tx.execute_one<ListedOperator>("""
    insert into {access.operators_for_staff(staff)} (id, code, name)
    values ({access.tenant_id(new.code)}, {new.code}, {new.name})
    on conflict do nothing returning *
    """)
  Created(added else fail error.conflict("Another operator has that code.", code: "taken"))
}

// ## Accounts

data ListedAccount is Json { id: Text, name: Text, operator: Text?, is_disabled: Bool }

fn list_accounts(staff: Staff<Text>, paging: Paging) -> Page<ListedAccount> {
  page = db.page<Account>(access.accounts_for_staff(staff), "name, id", paging.page())
  Page { items: page.items.map(account => listed(account)), next: page.next }
}

// A statement can only read a member's id and name, so the library is asked for the rest.
fn listed(account: Account) -> ListedAccount {
  Account { id, name, operator } = account
  member = members_sql.get(id) else panic("accounts are never removed")
  ListedAccount { id, name, operator, is_disabled: member.disabled }
}

// Staff have to be asked for by name, so that a forgotten `operator` can't make one.
data NewAccount is Json {
  name: Text,
  password: Text,
  operator: Code? = none,
  is_staff: Bool = false,
} where is_staff == (operator is none), "must have either an operator or is_staff"

data HashedAccount { name: Text, password: members.PasswordHash, operator: Code? }

fn hash_password(_: Staff<Text>, take _key: http.CallKey, new: NewAccount) -> HashedAccount {
  password = members.hash_password(new.password, accounts)
  HashedAccount { name: new.name, password, operator: new.operator }
}

fn add_account(staff: Staff<Text>, edit tx: Tx, new: HashedAccount) -> Response {
  member = members.add_account(edit tx, new.name, new.password, accounts)
  if new.operator is some(code) {
    found = tx.one<Text>("select id from {access.operators_for_staff(staff)} where code = {code}")
    tenant = error.check_field("operator", found, "must be an operator's code")
    tx.execute("""
      insert into {access.seats_for_staff(staff)} (tenant, who, role)
      values ({tenant}, {member.id}, {access.filer_role})
      """)
  } else {
    members.set_role(edit tx, member.id, access.staff_rank, members.as_staff(staff), accounts)
  }

  http.json(201, json.encode(Account { id: member.id, name: member.name, operator: new.operator }))
}

// For someone who has left. They're logged out, they can't log in again, and a trigger stops their
// keys. That's committed first, or busy keys could take turns to hold it up until it timed out.
fn disable_account(staff: Staff<Text>, id: Str) {
  db.transaction(tx => members.disable(edit tx, id, members.as_staff(staff), accounts))
  key_routes.revoke_leavers_keys(staff, id)
}
