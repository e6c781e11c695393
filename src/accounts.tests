import keys
import server/scenarios
import server/test_db
import ./database
import ./main as program
import ./scene { curator, new_token, with_server, with_token }

with scenarios, Keys, keys.KeyChecks = scene.fake_keys()

const new_curator: Str = `{"name":"Di","role":"curator"}`

test "only admin adds an account or issues another's token, so a curator can be shut out" {
  with_server(() => {
    (cy, val) = (scene.add_account("Cy", "curator"), scene.add_account("Val", "volunteer"))
    for id in [1, 3, 99] { expect cy.post("/accounts/{id}/token", "").status() == 403 }
    expect cy.post("/accounts", new_curator).status() == 403
    expect val.get("/gifts").status() == 200
    expect cy.get("/accounts").int_at("items.size") == 3

    own = cy.post("/accounts/2/token", "")
    expect own.status() == 201
    cy_again = with_token("Cy again", own.text_at("token"))
    expect cy_again.get("/gifts").status() == 200
    _ = new_token("nobody", account_id: 2)
    expect cy.get("/gifts").status() == 401 and cy_again.get("/gifts").status() == 401
    expect curator().post("/accounts/99/token", "").status() == 404

    admin = new_token("admin again", account_id: 1)
    expect admin.post("/accounts", new_curator).status() == 201
    expect admin.post("/accounts/4/token", "").status() == 201
  })
}

test "the server only starts with an ADMIN_TOKEN of at least 16 bytes" {
  test_db.run(program.main, database.Migrations.steps, autostart: false, () => {
    _ = Keys.known.swap_remove("ADMIN_TOKEN")
    if each(false, true) { Keys.put("ADMIN_TOKEN", "x".repeat(15).bytes) }
    refused = scenarios.run_command("")
    expect refused.exit_code == 2 and refused.stderr.contains("ADMIN_TOKEN")

    Keys.put("ADMIN_TOKEN", "x".repeat(16).bytes)
    scenarios.start([])
    admin = with_token("admin", "x".repeat(16))
    expect scenarios.becomes_true(1m, () => admin.get("/gifts").end is :status(200))
  })
}
