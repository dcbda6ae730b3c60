// Accounts and their tokens. main.tests tries each role on every route.
import sql
import server/scenarios { TestClient, anonymous, start }
import /src/main { with_old_rows, with_server }
import ./helpers/replies { expect_refusal }
import ./helpers/requests { add_account, admin, admin_token, with_token }

with main

test "the health check needs no token" {
  with_server(() => { expect anonymous().get("/healthz").status() == 200 })
}

test "only an admin hands out tokens, and a new token ends the last one" {
  with_server(() => {
    ann = add_account("ann", :claims)
    expect anonymous().post("/accounts/2/token", "").status() == 401
    expect ann.post("/accounts/2/token", "").status() == 403
    expect admin().post("/accounts/2/token", "").status() == 201
    expect ann.post("/accounts/2/token", "").status() == 401
  })
}

test "the first admin's token is a setting, so a request can't replace it" {
  with_server(() => {
    expect_refusal(admin().post("/accounts/1/token", ""), 409, "token_is_setting")
    expect admin().get("/vessels").status() == 200
  })
}

test "an upgrade ends a token that was stored for the first admin, and no other" {
  inserts: List<Sql> = [
    "update account set token_hash = sha256('first') where id = 1",
    "insert into account (name, role, token_hash) values ('ann', 'admin', sha256('second'))",
  ]
  with_old_rows(lacking: "first_admin_has_no_stored_token", inserts, () => {
    expect with_token("first", "first").get("/vessels").status() == 401
    expect with_token("ann", "second").get("/vessels").status() == 200
    expect admin().get("/vessels").status() == 200
  })
}

// Account 1 is the first admin's.
type AccountId = Int where 1 <= it <= 3
type TokenChange = ask_for(AccountId) | change_setting
type TokenChanges = List<TokenChange> where it.size <= 6

test "of all the tokens that an account has had, only the latest works" (changes: TokenChanges) {
  with_server(() => {
    var setting = admin()
    var holders: List<List<TestClient>> = [
      [admin()],
      [add_account("ann", :admin)],
      [add_account("sam", :surveyor)],
    ]

    for index, change in changes {
      match change {
        :ask_for(id) => {
          reply = setting.post("/accounts/{id}/token", "")
          if id != 1 { expect reply.status() == 201 }
          if reply.status() == 201 {
            holders[id - 1].push(with_token("holder {index}", reply.text_at("token")))
          }
        }
        :change_setting => {
          token = "{admin_token} {index}"
          Keys.put("ADMIN_TOKEN", token.bytes)
          start([])
          setting = with_token("holder {index}", token)
          holders[0].push(setting)
        }
      }

      for tokens in holders {
        for i, holder in tokens {
          expect holder.get("/vessels").status() == if i == tokens.size - 1 { 200 } else { 401 }
        }
      }
    }
  })
}
