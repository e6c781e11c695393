// Who may do what.
import server/scenarios { anonymous }
import ./scene { add_account, curator, gift_body, with_server }

with scenarios, Keys, KeyChecks = scene.fake_keys()

test "only a curator hands out tokens, and a new token ends the last one" {
  with_server(() => {
    val = add_account("val", "volunteer")
    expect val.post("/gifts", gift_body("Ada")).status() == 201
    expect anonymous().post("/gifts", gift_body("Ada")).status() == 401
    expect val.post("/accounts/2/token", "").status() == 403
    expect curator().post("/accounts/2/token", "").status() == 201
    expect val.post("/gifts", gift_body("Ada")).status() == 401
  })
}
