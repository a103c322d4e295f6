// Supervisors add accounts, and hand out their tokens.
import json { Json }
import sql { Row }
import server/auth
import server/db { Page, Tx }
import server/http { Created }
import server/row
import server/row_ids
import server/verbs { Verbs }
import ./access { AccountId, Role, Supervisor }
import ./inputs { Name, NoBody, Paging }

pub fn add_routes(edit router: http.Router<AccountId>) {
  router.read("GET /accounts", list)
  router.change("POST /accounts", add_account)

  // A token is never stored, so a retry can't be sent the same one. It gets a new one.
  router.change("POST /accounts/:id/token", replace_token, key: :ignored)
}

data Account is Json, Row { id: AccountId, name: Text, role: Role }

fn list(supervisor: Supervisor, paging: Paging) -> Page<Account> {
  db.page<Account>(access.accounts_for(supervisor), "id", paging.page())
}

data NewAccount is Json { name: Name, role: Role }
data Added is Json, Row { id: AccountId }

// No account is deleted, so repeating an Idempotency-Key needn't look for it.
Added is row_ids.Searchable { skip id }

fn add_account(supervisor: Supervisor, edit tx: Tx, new: NewAccount) -> Created<Added> {
  Created(row.required(tx.execute_one<Added>("""
    insert into {access.accounts_for(supervisor)} (name, role) values ({new.name}, {new.role})
    returning *
    """)))
}

// The account's last token stops working. `must_change` fails with 404 if no row matches.
fn replace_token(
  supervisor: Supervisor,
  edit tx: Tx,
  id: AccountId,
  _body: NoBody,
) -> http.Response {
  token = auth.new_token()
  tx.must_change(
    "update {access.accounts_for(supervisor)} set token_hash = {token.hash} where id = {id}"
  )
  http.json_with_token(201, "token", token)
}
