// A write is refused if it was sent something that it would have to ignore.
import keys
import server/scenarios { anonymous }
import ./scene {
  add_account, add_condition, add_gift, add_object, curator, gift_body, refusal, with_server,
}
import ./writes { Write }

with scenarios, Keys, keys.KeyChecks = scene.fake_keys()

test "numbers in the address don't end a whole loan, condition or proposal" {
  with_server(() => {
    val = add_account("Val", "volunteer")
    gift = add_gift("Ada", "2026-05-01")
    (teapot, jug) = (add_object(gift, "Teapot"), add_object(gift, "Jug", ["jug", "stopper"]))
    _ = (add_condition(gift, "no_loan", [teapot]), scene.lend([jug]))

    slip = "/loans/1/return?numbers=2026.1.2.1"
    expect refusal(curator().post(slip, "")) == "400 unknown_name"
    expect curator().get("/loans/1").json_at("still_out") == `["2026.1.2.1","2026.1.2.2"]`
    expect val.post(slip, "").status() == 403 and anonymous().post(slip, "").status() == 401

    reason = `{"reason":"The donor wrote"}`
    expect refusal(curator().post("/conditions/1/release?numbers=2026.1.1.1", reason))
      == "400 unknown_name"
    expect curator().get("/changes").json_at("items") == "[]"
    expect refusal(val.post("/gifts?x=1", gift_body("Ben"))) == "400 unknown_name"
    expect curator().get("/gifts?x=1").int_at("items.size") == 1
    expect scene.post_return(1).status() == 200

    _ = scene.propose([jug])
    expect refusal(curator().post("/disposals/2/complete?numbers=2026.1.2.1", ""))
      == "400 unknown_name"
    expect curator().get("/disposals/2").text_at("state") == "proposed_for_disposal"
  })
}

test "a query parameter is refused before any 409, and a bare question mark has none" {
  with_server(() => {
    _ = scene.lend([add_object(add_gift("Ada"), "Jug")])
    keyed = curator().with_header("idempotency-key", "k")
    expect keyed.post("/loans/1/return?", "").status() == 200
    expect scene.post_return(1).text_at("code") == "closed"
    expect keyed.post("/loans/1/return", "\{}").text_at("code") == "key_reused"
    for client in [curator(), keyed] {
      expect refusal(client.post("/loans/1/return?x=1", "")) == "400 unknown_name"
    }
  })
}

test "no write goes ahead with a query parameter" {
  query = each("x=1", "x", "x=", "=1", "&numbers=2027.1.1.1", "limit=1", "reason=Moth", "%ff")
  with_server(() => {
    writes.set_up()
    before = writes.snapshot(sender_id: 1)
    for Write { path, body, .. } in writes.all {
      expect refusal(curator().post("{path}?{query}", body)) == "400 unknown_name"
    }

    expect writes.snapshot(sender_id: 1) == before
  })
}

test "closing, withdrawing and issuing a token take no fields, and nothing but an empty object" {
  with_server(() => {
    val = add_account("Val", "volunteer")
    gift = add_gift("Ada", "2026-05-01")
    tea = add_object(gift, "Tea things", ["teapot", "tray"])
    _ = (scene.exhibit([tea]), scene.propose([add_object(gift, "Jug", ["jug", "stopper"])]))
    for (path, slip) in [
      ("/exhibits/1/close", `{"numbers": ["2026.1.1.2"]}`),
      ("/disposals/2/withdraw", `{"numbers": ["2026.1.2.1"]}`),
      ("/accounts/2/token", `{"role": "curator"}`),
    ] {
      expect refusal(curator().post(path, slip)) == "400 unknown_name"
      for body in ["junk", "[]", "null"] { expect curator().post(path, body).status() == 400 }
    }

    for part in ["{tea}.1", "{tea}.2"] { expect scene.part_at(part).status == "on_exhibit" }
    expect curator().get("/disposals/2").text_at("state") == "proposed_for_disposal"
    expect val.get("/gifts").status() == 200

    nothing = each("", "\{}", " \{ }\n")
    expect curator().post("/exhibits/1/close", nothing).status() == 200
    expect curator().post("/disposals/2/withdraw", nothing).status() == 200
    expect curator().post("/accounts/2/token", nothing).status() == 201
  })
}

test "no write goes ahead with a field that it doesn't know, or a body that isn't an object" {
  with_server(() => {
    writes.set_up()
    before = writes.snapshot(sender_id: 1)
    Write { path, body, .. } = writes.all[each(0..writes.all.size)]
    opening: Text = if body == `{}` { `{` } else { "{body.trim_suffix(`}`)}," }
    for value in [`["2027.1.1.2"]`, "null"] {
      expect refusal(curator().post(path, "{opening}\"only\":{value}}")) == "400 unknown_name"
    }

    for other in ["junk", "[]", "null", " ", "[{body}]", "{body}{body}"] {
      expect curator().post(path, other).status() == 400
    }

    expect curator().post(path, "only=2027.1.1.2", :form).status() == 400
    expect writes.snapshot(sender_id: 1) == before
  })
}
