// Admins add accounts, and hand out their tokens.
import error
import json { Json }
import sql { Row }
import server/auth
import server/db { Page, Tx }
import server/http { Created }
import server/row
import ./access { Admin, Manager, Role }
import ./api { Added, Name, Paging }
import ./queries { Routes }
import ./schools

pub fn add_routes(edit router: any Routes of Text) {
  router.get("GET /accounts", list_accounts)
  router.change("POST /accounts", create_account)

  // A token is never stored, so a retry can't be sent the same one. It gets a new one.
  router.change("POST /accounts/:id/token", replace_token, key: :ignored)
  router.change("DELETE /accounts/:id/token", revoke_token)
}

data Account is Json, Row { id: Int, name: Text, role: Role, school_id: Int? }

fn list_accounts(manager: Manager, edit tx: Tx, paging: Paging) -> Page<Account> {
  tx.page<Account>(access.accounts(manager), "id", paging.page())
}

data NewAccount is Json { name: Name, role: Role, school_id: Int? = none }

fn create_account(admin: Admin, edit tx: Tx, new: NewAccount) -> Created<Added> {
  error.check(
    (new.role is :admin) == (new.school_id is none),
    "A technician or a teacher needs a school_id, and an admin has none.",
  )
  if new.school_id is some(id) { _ = schools.find(edit tx, id) }

  Created(row.required(tx.execute_one<Added>("""
    insert into {access.managed_accounts(admin)} (name, role, school_id)
    values ({new.name}, {new.role}, {new.school_id}) returning id
    """)))
}

// The account's last token stops working.
fn replace_token(admin: Admin, edit tx: Tx, id: Int) -> http.Response {
  refuse_first_admin(id)
  token = auth.new_token()
  tx.must_change(
    "update {access.managed_accounts(admin)} set token_hash = {token.hash} where id = {id}"
  )
  http.json_with_token(201, "token", token)
}

fn revoke_token(admin: Admin, edit tx: Tx, id: Int) {
  refuse_first_admin(id)
  tx.must_change("update {access.managed_accounts(admin)} set token_hash = null where id = {id}")
}

// Otherwise revoking this token would seem to work, and change nothing.
fn refuse_first_admin(id: Int) {
  if id == access.first_admin_id {
    fail error.conflict("This account's token is the ADMIN_TOKEN setting.", code: "first_admin")
  }
}
