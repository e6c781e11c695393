// Accounts and their tokens.
import keys
import tasks
import server/scenarios { anonymous, start, wait }
import server/test_db
import ./database
import ./main as program
import ./scene { curator, gift_body, new_token, with_server, with_token }
import ./writes { Write }

with scenarios, Keys, keys.KeyChecks = scene.fake_keys()

const new_curator: Str = `{"name":"Di","role":"curator"}`

test "only admin adds an account or issues another's token, so a curator can be shut out" {
  with_server(() => {
    (cy, val) = (scene.add_account("Cy", "curator"), scene.add_account("Val", "volunteer"))
    for id in [1, 3, 99] { expect cy.post("/accounts/{id}/token", "").status() == 403 }
    expect cy.post("/accounts", new_curator).status() == 403
    expect val.get("/gifts").status() == 200
    expect cy.get("/accounts").int_at("items.size") == 3

    own = cy.post("/accounts/2/token", "")
    expect own.status() == 201
    cy_again = with_token("Cy again", own.text_at("token"))
    expect cy_again.get("/gifts").status() == 200
    _ = new_token("nobody", account_id: 2)
    expect cy.get("/gifts").status() == 401 and cy_again.get("/gifts").status() == 401
    expect curator().post("/accounts/99/token", "").status() == 404

    admin = new_token("admin again", account_id: 1)
    expect admin.post("/accounts", new_curator).status() == 201
    expect admin.post("/accounts/4/token", "").status() == 201
  })
}

test "a volunteer can't issue even their own token, and a new token ends the last one" {
  with_server(() => {
    val = scene.add_account("val", "volunteer")
    expect val.post("/gifts", gift_body("Ada")).status() == 201
    expect anonymous().post("/gifts", gift_body("Ada")).status() == 401
    expect val.post("/accounts/2/token", "").status() == 403
    expect curator().post("/accounts/2/token", "").status() == 201
    expect val.post("/gifts", gift_body("Ada")).status() == 401
  })
}

test "only a curator lists the accounts, oldest first and without their tokens" {
  with_server(() => {
    vi = scene.add_account("Vi", "volunteer")
    _ = new_token("first", account_id: 1)  // A row that has been updated keeps its place.
    admin_row = `{"id":1,"name":"admin","role":"curator"}`
    vi_row = `{"id":2,"name":"Vi","role":"volunteer"}`
    expect curator().get("/accounts").json_at("items") == "[{admin_row},{vi_row}]"

    first = curator().get("/accounts?limit=1")
    expect first.json_at("items") == "[{admin_row}]"
    rest = curator().get("/accounts?limit=1&after={first.text_at("next")}")
    expect rest.json_at("items") == "[{vi_row}]"
    expect vi.get("/accounts").status() == 403 and anonymous().get("/accounts").status() == 401
  })
}

test "a curator can't take an account back with a request that began before the token ended" {
  with_server(() => {
    cy = scene.add_account("cy", "curator")
    replies = tasks.map_index(2, index => {
      if index == 0 {
        return cy.with_slow_body(1s).post("/accounts/2/token", "\{}")
      }

      wait(200ms)
      curator().post("/accounts/2/token", "")
    })

    expect replies.map(reply => reply.status()) == [401, 201]
    successor = with_token("successor", replies[1].text_at("token"))
    expect successor.get("/gifts").status() == 200
  })
}

test "a write that's still arriving is only saved if its token hasn't ended" {
  set_time_limit(5m)
  with_server(() => {
    writes.set_up()
    Write { path, body, .. } = writes.all[each(0..writes.all.size)]
    sender_id = if path.starts_with("/accounts") { 1 } else { 2 }
    sender = new_token("sender", sender_id)
    before = writes.snapshot(sender_id)
    has_ended = each(false, true)
    (reply, _) = tasks.all(
      () => sender.with_slow_body(1s).post(path, body),
      () => {
        wait(200ms)
        if has_ended { _ = new_token("successor", sender_id) }
      },
    )

    expect (writes.snapshot(sender_id) == before) == has_ended
    expect if has_ended { reply.status() == 401 } else { reply.status() is 200 | 201 }
  })
}

test "ADMIN_TOKEN outlasts a new token for its account, and ends when the setting changes" {
  with_server(() => {
    first = new_token("first", account_id: 1)
    second = new_token("second", account_id: 1)
    expect [curator(), first, second].map(client => client.get("/gifts").status())
      == [200, 401, 200]

    Keys.put("ADMIN_TOKEN", "another token for the admin".bytes)
    start([])
    admin = with_token("new admin", "another token for the admin")
    expect [curator(), admin, second].map(client => client.get("/gifts").status())
      == [401, 200, 200]
  })
}

test "the server only starts with an ADMIN_TOKEN of at least 16 bytes" {
  test_db.run(program.main, database.Migrations.steps, autostart: false, () => {
    _ = Keys.known.swap_remove("ADMIN_TOKEN")
    if each(false, true) { Keys.put("ADMIN_TOKEN", "x".repeat(15).bytes) }
    refused = scenarios.run_command("")
    expect refused.exit_code == 2 and refused.stderr.contains("ADMIN_TOKEN")

    Keys.put("ADMIN_TOKEN", "x".repeat(16).bytes)
    start([])
    admin = with_token("admin", "x".repeat(16))
    expect scenarios.becomes_true(1m, () => admin.get("/gifts").end is :status(200))
  })
}
