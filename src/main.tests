// Who may do what. accounts.tests has the tests of accounts and tokens.
import server/access_test { Customer }
import server/request_search
import server/scenarios { anonymous }
import server/test_db
import server/two_worlds
import ./scene { add_account, add_gift, add_object, curator, gift_body, with_server }

with scenarios, Keys, KeyChecks = scene.fake_keys()

const curators_writes = [
  "/accounts",
  "/objects/2027.1.1/split",
  "/sets",
  "/loans",
  "/loans/1/return",
  "/exhibits",
  "/exhibits/2/close",
  "/disposals",
  "/disposals/3/complete",
  "/disposals/3/withdraw",
  "/numbers/2027.1/corrections",
  "/conditions/1/release",
]

const reads = [
  "/numbers/2027.1",
  "/gifts",
  "/objects",
  "/loans",
  "/loans/1",
  "/exhibits",
  "/exhibits/2",
  "/disposals",
  "/disposals/3",
  "/changes",
  "/changes?number=2027.1",
]

test "a volunteer records and reads, only a curator does more, and a stranger sees nothing" {
  with_server(() => {
    val = add_account("val", "volunteer")
    for (path, body) in [
      ("/gifts", gift_body("Ada")),
      ("/gifts/2027.1/objects", `{"title":"Box","parts":["a","b","c"]}`),
      ("/objects/2027.1.1/parts", `{"name":"d"}`),
      ("/gifts/2027.1/conditions", `{"kind":"other","wording":"Dust it","covers":["2027.1"]}`),
    ] {
      expect anonymous().post(path, body).status() == 401
      expect val.post(path, body).status() == 201
    }

    _ = (scene.lend(["2027.1.1.1"]), scene.exhibit(["2027.1.1.2"]), scene.propose(["2027.1.1.3"]))
    for path in curators_writes { expect val.post(path, "").status() == 403 }
    for path in reads {
      expect val.get(path).status() == 200 and anonymous().get(path).status() == 401
    }
  })
}

// Sends each route a request that works, for the search to vary. The search can't see the fields of
// an optional body, so this has to send each of those.
fn set_up_curator(name: Str) -> Customer {
  (gift, other) = (add_gift(name), add_gift(name))
  (box, doll) = (add_object(gift, name, ["a", "b", "c", "d"]), add_object(other, name))
  _ = curator().post("/objects/{box}/parts", `{"name":"e"}`)
  _ = scene.add_condition(gift, "keep_together", ["{box}.1", "{box}.2"], until: "2027-03-05")
  _ = (scene.split_off(box, ["{box}.1"]), scene.make_set(["{box}.3", doll]))
  loan_id = scene.lend([gift]).int_at("id")
  _ = (scene.post_return(loan_id, ["{box}.4"]), scene.post_return(loan_id))
  _ = curator().post("/exhibits/{scene.exhibit([box]).int_at("id")}/close", "")
  _ = curator().post("/disposals/{scene.propose([box, gift]).int_at("id")}/withdraw", "")
  scene.dispose_of(["{box}.4"])
  worded = scene.add_condition(gift, "other", ["{box}.5"])
  _ = scene.post_completion(scene.propose(["{box}.5"]).int_at("id"), [worded])
  _ = scene.correct(gift, [("credit_line", "Anonymous gift"), ("received_on", "2027-01-15")])
  _ = (scene.correct(doll, [("title", "Doll")]), scene.correct("{box}.2", [("name", "lid")]))
  _ = scene.release(scene.add_condition(other, "no_loan", [other]), [other])
  Customer { people: [curator()] }
}

fn set_up_roles(name: Str) -> Customer {
  curators = set_up_curator(name).people
  cy_name = "cy {name}"

  // The search asks for the first account's token, so that mustn't be Cy's own.
  (val, cy) = (add_account("val {name}", "volunteer"), add_account(cy_name, "curator"))
  intake = "/gifts /gifts/:gift/objects /gifts/:gift/conditions /objects/:object/parts"
  Customer {
    people: curators + [cy, val],
    refused: [(val, "POST PUT PATCH DELETE /* except {intake}"), (val, "GET /accounts")],
    never_changes: [
      (
        [cy],
        "select id, name, role, case when name <> {cy_name} then token_hash::text end from account",
      ),
      ([val], "select id, name, role, token_hash::text from account"),
      ([val], "select * from hold"),
      ([val], "select * from held_part"),
      ([val], "select * from loan"),
      ([val], "select * from early_return"),
      ([val], "select * from exhibit"),
      ([val], "select * from disposal"),
      ([val], "select * from label where not is_current"),
      ([val], "select * from entry"),
    ],
  }
}

// This finds the routes itself, so it covers those that are added later.
test "by no route does a volunteer do a curator's job, a curator admin's, or a forged token sign in" {
  set_time_limit(5m)
  access_test.run(with_server, set_up_roles, [:shared("/*")], read_rows: test_db.rows)
}

// The test above can't compare the rows around these, since each only works once.
test "a volunteer's split, completion or withdrawal changes nothing" {
  with_server(() => {
    val = add_account("val", "volunteer")
    box = add_object(add_gift("Ada"), "Box", ["a", "b"])
    _ = scene.propose(["{box}.1"])
    path = each("/objects/2027.1.1/split", "/disposals/1/complete", "/disposals/1/withdraw")
    body: Text = if path.ends_with("split") { scene.regrouping_body(["{box}.2"]) } else { "" }
    before = scene.look_up(box).body
    expect val.post(path, body).status() == 403 and scene.look_up(box).body == before

    // A curator who isn't the admin can send the same request.
    status = add_account("cy", "curator").post(path, body).status()
    expect status == if path.ends_with("split") { 201 } else { 200 }
    expect scene.look_up(box).body != before
  })
}

test "a volunteer's return changes nothing" {
  with_server(() => {
    box = add_object(add_gift("Ada"), "Box", ["a", "b"])
    lent = scene.lend([box])
    numbers: List<Text>? = each(none, some(["{box}.1"]))
    expect scene.post_return(1, numbers, by: add_account("val", "volunteer")).status() == 403
    expect curator().get("/loans/1").body == lent.body
    expect scene.post_return(1, numbers, by: add_account("cy", "curator")).status() == 200
  })
}

test "a volunteer's correction, release or proposal changes nothing" {
  with_server(() => {
    val = add_account("val", "volunteer")
    gift = add_gift("Ada")
    _ = scene.add_condition(gift, "no_loan", [add_object(gift, "Cup")])
    (path, body) = each(
      ("/numbers/2027.1/corrections", `{"reason":"A slip","donor":"Val"}`),
      ("/conditions/1/release", `{"reason":"Lifted"}`),
      ("/disposals", `{"reason":"Moth","numbers":["2027.1"]}`),
    )

    before = scene.look_up(gift).body
    expect val.post(path, body).status() == 403 and scene.look_up(gift).body == before
    expect val.get("/changes").json_at("items") == "[]"
    expect add_account("cy", "curator").post(path, body).status() == 201
    expect scene.look_up(gift).body != before
  })
}

test "a stranger can't tell that a gift was given, or by whom" {
  set_time_limit(5m)
  two_worlds.run(with_server, worlds => {
    outsiders = [anonymous(), scene.with_token("guesser", "a token that was never issued")]
    _ = worlds.secretly(curator(), outsiders, () => curator().post("/gifts", gift_body("Ada")))
    for outsider in outsiders {
      _ = outsider.post("/sets", scene.regrouping_body(["2027.1"]))
      _ = outsider.post("/disposals/1/complete", `{"confirmed":[1]}`)
    }

    worlds.also_get(["/numbers/2027.1", "/gifts?donor=Ada", "/changes?number=2027.1"])
  })
}

test "no request makes the server panic or break one of the database's rules" (
  seed: request_search.Seed,
) {
  set_time_limit(5m)
  request_search.run(with_server, seed, set_up_curator)
}
