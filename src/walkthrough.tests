// One small register, taken through the edges of its routes in turn. Each step builds on the last.
import json
import keys
import server/scenarios { Reply }
import ./scene {
  Terms, add_gift, by_donor, by_word, curator, issued, post_gift, refusal, with_server,
}

with scenarios, Keys, keys.KeyChecks = scene.fake_keys()

const received_on: Str = "2026-05-01"
const box: Str = "2026.1.1"
const cup: Str = "2026.1.1.1"
const saucer: Str = "2026.1.1.2"
const spoon: Str = "2026.1.1.3"
const tray: Str = "2026.1.1.4"

fn what_is_too_large_uses_no_number() {
  expect post_gift("x".repeat(201), received_on).status() == 400
  expect post_gift("Ada", received_on, List.filled(51, Terms { kind: "other" })).status() == 400
  expect add_gift("Ada", received_on) == "2026.1"

  stamps = json.object().put("title", "Album").put("parts", List<Text>.filled(1001, "stamp"))
  expect curator().post("/gifts/2026.1/objects", stamps.finish()).status() == 400
  body = `{"title":"Box","description":"Walnut","parts":["cup","saucer","spoon","tray"]}`
  expect issued(curator().post("/gifts/2026.1/objects", body)) == box
}

// The scene's day is 2027-03-01, so this loan was due yesterday.
fn lend_cup_with_key() -> Reply {
  body = `{"borrower":"County Hall","due_on":"2027-02-28","numbers":["2026.1.1.1"]}`
  curator().with_header("idempotency-key", "k").post("/loans", body)
}

fn an_id_only_works_for_its_own_kind() {
  expect refusal(scene.lend([cup], due_on: "2027-02-27")) == "400 past_date"
  expect lend_cup_with_key().int_at("id") == 1
  expect scene.exhibit([saucer]).int_at("id") == 2 and scene.propose([spoon]).int_at("id") == 3

  for path in ["/exhibits/1", "/disposals/2", "/loans/3"] {
    expect curator().get(path).status() == 404
  }

  for path in [
    "/exhibits/1/close", "/disposals/1/withdraw", "/disposals/2/complete", "/loans/3/return",
  ] {
    expect curator().post(path, "").status() == 404
  }

  expect [cup, saucer, spoon].map(number => scene.part_at(number).status)
    == ["on_loan", "on_exhibit", "proposed_for_disposal"]
}

fn a_list_takes_any_kinds_state() {
  for path in ["/loans?state=on_exhibit", "/exhibits?state=closed"] {
    list = curator().get(path)
    expect list.status() == 200 and list.json_at("items") == "[]"
  }

  expect curator().get("/loans?state=in_store").status() == 400
}

fn what_was_sent_is_refused_before_a_404() {
  for path in [
    "/loans/99/return",
    "/exhibits/99/close",
    "/disposals/99/withdraw",
    "/disposals/99/complete",
    "/accounts/99/token",
  ] {
    expect curator().post(path, `{}`).status() == 404
    expect refusal(curator().post(path, `{"x": 1}`)) == "400 unknown_name"
    expect refusal(curator().post("{path}?x=1", "")) == "400 unknown_name"
  }

  // Another curator's 403 comes after the query is checked, and before the body is.
  cy = scene.add_account("Cy", "curator")
  expect refusal(cy.post("/accounts/1/token?x=1", "")) == "400 unknown_name"
  expect cy.post("/accounts/1/token", `{"x": 1}`).status() == 403
}

fn a_repeat_shows_the_loan_as_it_is_now() {
  expect scene.post_return(1).status() == 200
  again = lend_cup_with_key()
  expect again.status() == 201 and again.int_at("id") == 1
  expect again.text_at("state") == "returned" and again.json_at("still_out") == "[]"
  expect curator().get("/loans").int_at("items.size") == 1
}

fn what_is_disposed_of_is_still_found() {
  expect curator().post("/disposals/3/complete", `{"confirmed": null}`).status() == 400
  expect curator().post("/disposals/3/complete", `{}`).status() == 200

  body = json.object().put("title", "Salver").put("numbers", [tray]).finish()
  expect issued(curator().post("/objects/{box}/split", body)) == "2026.1.2"
  scene.dispose_of(["2026.1.2"])
  expect scene.listed("/objects") == [box, "2026.1.2"]
  expect by_word("spoon") == [box] and by_word("tray") == ["2026.1.2"] and by_word("walnut") == []
}

fn a_letter_of_its_own_only_matches_itself() {
  expect add_gift("Søren Strauß", received_on) == "2026.2"
  expect by_donor("SØREN") == ["2026.2"] and by_donor("strauß") == ["2026.2"]
  expect by_donor("soren") == [] and by_donor("strauss") == []
}

test "Ada's box is recorded, lent, shown, disposed of and searched for" {
  with_server(() => {
    what_is_too_large_uses_no_number()
    an_id_only_works_for_its_own_kind()
    a_list_takes_any_kinds_state()
    what_was_sent_is_refused_before_a_404()
    a_repeat_shows_the_loan_as_it_is_now()
    what_is_disposed_of_is_still_found()
    a_letter_of_its_own_only_matches_itself()
  })
}
