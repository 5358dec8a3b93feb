// An operator's people make and revoke the keys that its scripts sign in with. Staff can list and
// revoke any operator's.
import error
import json { Json }
import server/account { Password }
import server/api_keys_sql
import server/auth
import server/db { Page, Tx }
import server/http { Request, Response, Staff }
import server/members
import server/members_sql
import server/owned
import server/verbs { Verbs }
import ./access { Operator, Revoker }
import ./database { accounts }
import ./intake { SpecialPath }

// These handlers can't take their own turns, as a logout's does, because a change already holds a
// connection when its handler begins.
pub const special_paths: List<SpecialPath> = [
  SpecialPath { path: "/keys/:id", intake: :revocation },
  SpecialPath { path: "/operators/:code/keys/:id", intake: :revocation },
]

pub fn add_routes(edit router: http.Router<Text>) {
  router.read("GET /keys", list_keys)
  router.change("DELETE /keys/:id", revoke_key)
  router.with(members.slow, group => group.change_after("POST /keys", confirm, add_key))
  router.read("GET /operators/:code/keys", list_keys_as_staff)
  router.change("DELETE /operators/:code/keys/:id", revoke_key_as_staff)
}

const max_keys = 1_000  // For each operator.

type Paging = owned.Wanted<100>

fn list_keys(operator: Operator, paging: Paging) -> Page<api_keys_sql.Key> {
  api_keys_sql.list(operator.tenant, paging.page(), members_sql.account_of)
}

fn revoke_key(revoker: Revoker, edit tx: Tx, id: Str) {
  api_keys_sql.revoke(edit tx, revoker.tenant, id)
}

fn list_keys_as_staff(staff: Staff<Text>, code: Str, paging: Paging) -> Page<api_keys_sql.Key> {
  api_keys_sql.list(access.operator_for_staff(staff, code), paging.page(), members_sql.account_of)
}

// This mustn't lock the operator, for the same reason as a `Revoker`.
fn revoke_key_as_staff(staff: Staff<Text>, edit tx: Tx, code: Str, id: Str) {
  tenant = access.operator_for_staff_in(staff, edit tx, code)
  api_keys_sql.revoke(edit tx, tenant, id)
}

// Revokes the keys of an account that has been disabled, which has already stopped them. So this
// only waits for the writes that had begun, however many keys there are.
pub fn revoke_leavers_keys(staff: Staff<Text>, account_id: Str) {
  tenant = access.employer_for_staff(staff, account_id) else return
  all_at_once = db.PageRequest { limit: max_keys }
  keys = api_keys_sql.list(tenant, all_at_once, members_sql.account_of).items
  db.transaction(tx => {
    for key in keys.filter(key => key.creator == account_id) {
      // Someone else may have revoked it meanwhile.
      api_keys_sql.revoke(edit tx, tenant, key.id) catch error.Error { status: 404, .. } {}
    }
  })
}

data NewKey is Json { label: Text, password: Password }

// A key outlasts a session, so a stolen session mustn't be enough to make one. Returns the label.
fn confirm(operator: Operator, take _key: http.CallKey, request: Request, new: NewKey) -> Text {
  members.confirm_caller(request, operator.caller, new.password, accounts)
  new.label
}

// Only the key's hash is stored, so this reply is the one time that it's shown.
fn add_key(operator: Operator, edit tx: Tx, label: Text) -> Response {
  token = auth.new_prefixed_token("key_")
  options = api_keys_sql.Options { sessions: accounts.sessions() }
  key = api_keys_sql.add(
    edit tx,
    operator.caller,
    label,
    token,
    options,
    access.key_rights(operator),
    max_keys,
  )
  http.json(201, json.encode(key)).with_token("key", token)
}
