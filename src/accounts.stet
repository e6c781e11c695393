// Admin adds accounts and hands out their tokens. Any curator lists them, and replaces their own.
import json { Json }
import sql { Row }
import server/auth
import server/db { Page, Tx }
import server/http { Created }
import server/row
import server/verbs { Verbs }
import ./access { Admin, Curator, Role }
import ./fields { Name, Paging }
import ./requests { NoFields, OptionalBody }

pub fn add_routes(edit router: http.Router<access.Token>) {
  router.query("GET /accounts", list)
  router.change("POST /accounts", add_account)

  // A token is never stored, so a retry can't be sent the same one. It gets a new one.
  router.change("POST /accounts/:id/token", replace_token, key: :ignored)
}

data Account is Json, Row { id: Int, name: Text, role: Role }

fn list(curator: Curator, edit tx: Tx, paging: Paging) -> Page<Account> {
  tx.page<Account>(access.accounts(curator), "id", paging.page())
}

data NewAccount is Json { name: Name, role: Role }
data Added is Json, Row { id: Int }

fn add_account(admin: Admin, edit tx: Tx, new: NewAccount) -> Created<Added> {
  Created(row.required(tx.execute_one<Added>("""
    insert into {access.accounts_to_manage(admin)} (name, role) values ({new.name}, {new.role})
    returning *
    """)))
}

// The last token that the account was issued stops working. ADMIN_TOKEN is a setting, so it goes on
// signing in as account 1. `must_change` fails with 404 if no row matches.
fn replace_token(
  curator: Curator,
  edit tx: Tx,
  id: Int,
  body: OptionalBody<NoFields>,
) -> http.Response {
  account = access.account_to_reissue(curator, id)
  _ = body.fields()
  token = auth.new_token()
  tx.must_change("update {account} set token_hash = {token.hash} where id = {id}")
  http.json_with_token(201, "token", token)
}
