// Admins list, add and close accounts, and hand out their tokens.
import error
import json { Json }
import sql { Row }
import server/auth
import server/db { Page, Tx }
import server/http { Created, Staff }
import server/owned
import server/verbs { Verbs }
import ./access { Admin, Role }
import ./network { Name }

pub fn add_routes(edit router: http.Router<access.Login>) {
  router.read("GET /accounts", list_accounts)
  router.change("POST /accounts", add_account)
  router.change("POST /accounts/:id/token", replace_token)
  router.change("DELETE /accounts/:id", close_account)
}

data Account is Json, Row { id: Int, name: Name, role: Role, has_token: Bool }

fn list_accounts(admin: Staff<access.Login>, paging: owned.Wanted<100>) -> Page<Account> {
  rows: sql.Rows<Account> = """
    select id, name, role, token_hash is not null as has_token
    from {access.accounts_to_list(admin)}
    """
  db.page<Account>(rows, "id", paging.page())
}

data NewAccount is Json { name: Name, role: Role }
data Added is Json, Row { id: Int }

fn add_account(admin: Admin, edit tx: Tx, new: NewAccount) -> Created<Added> {
  added = tx.execute_one<Added>("""
    insert into {access.accounts(admin)} (name, role) values ({new.name}, {new.role})
    on conflict (name) do nothing returning *
    """)
    else fail error.conflict("Another account has that name.", code: "name_taken")

  Created(added)
}

// The account's last token stops working.
fn replace_token(admin: Admin, edit tx: Tx, id: Int) -> http.Response {
  if id == access.admin_id {
    fail error.conflict("Only ADMIN_TOKEN signs in as the first account.", code: "first_account")
  }

  token = auth.new_token()
  tx.must_change("update {access.accounts(admin)} set token_hash = {token.hash} where id = {id}")
  http.json_with_token(201, "token", token)
}

// No other row refers to an account, and the table's sequence never gives an id out again.
fn close_account(admin: Admin, edit tx: Tx, id: Int) {
  if id == access.admin_id {
    fail error.conflict("The first account can't be closed.", code: "first_account")
  }

  tx.must_change("delete from {access.accounts(admin)} where id = {id}")
}
