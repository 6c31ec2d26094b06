// Planners add accounts, and hand out their tokens.
import error
import json { Json }
import sql { Row }
import server/auth
import server/db { Page, Tx }
import server/http { Created, Staff }
import server/row
import server/verbs { Verbs }
import ./access { Bearer, Planner, Role }
import ./names { Name }
import ./options { Only, Paging }

pub fn add_routes(edit router: http.Router<Bearer>) {
  router.read("GET /accounts", list_accounts)
  router.change("POST /accounts", add_account)
  router.change("DELETE /accounts/:id/token", end_token)

  // A token is never stored, so a retry can't be sent the same one. It gets a new one.
  router.change("POST /accounts/:id/token", replace_token, key: :ignored)
}

data Account is Json, Row { id: Int, name: Text, role: Role }

fn list_accounts(planner: Staff<Bearer>, _: Only<Paging>, paging: Paging) -> Page<Account> {
  db.page<Account>(access.accounts(planner), "id", paging.page())
}

data NewAccount is Json { name: Name, role: Role }
data Added is Json, Row { id: Int }

fn add_account(planner: Planner, edit tx: Tx, new: NewAccount) -> Created<Added> {
  Created(row.required(tx.execute_one<Added>("""
    insert into {access.accounts_for(planner)} (name, role) values ({new.name}, {new.role})
    returning *
    """)))
}

// No request can end the admin's token, so none may seem to.
fn check_token_is_stored(id: Int) {
  if id == access.admin_id {
    fail error.conflict(
      "that account's token is ADMIN_TOKEN, so change the setting and restart",
      code: "token_is_a_setting",
    )
  }
}

// The account's last token stops working.
fn replace_token(planner: Planner, edit tx: Tx, id: Int) -> http.Response {
  check_token_is_stored(id)
  token = auth.new_token()
  access.set_token(edit tx, planner, id, token.hash)
  http.json_with_token(201, "token", token)
}

fn end_token(planner: Planner, edit tx: Tx, id: Int) {
  check_token_is_stored(id)
  access.set_token(edit tx, planner, id, none)
}
