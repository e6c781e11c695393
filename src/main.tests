// Who may do what. accounts.tests has the tests of accounts and tokens.
import server/access_test { Customer }
import server/request_search
import server/scenarios { anonymous }
import server/test_db
import server/two_worlds
import ./scene { add_account, add_gift, add_object, curator, gift_body, with_server }
import ./writes { Write }

with scenarios, Keys, KeyChecks = scene.fake_keys()

// These routes take other bodies than the ones in `writes.all`.
const other_bodies: List<Write> = [
  writes.post(:curator, 200, "/loans/1/return", `{"numbers":["2027.1.1.1"]}`),
  writes.post(:curator, 200, "/loans/1/return", ""),
  writes.post(:curator, 200, "/disposals/3/complete", ""),
  writes.post(:curator, 200, "/disposals/3/withdraw", ""),
]

// The search of all routes, below, can't compare the rows around a write that only works once.
test "each write works for the rank that it needs, and changes nothing for anyone lower" {
  set_time_limit(5m)
  with_server(() => {
    writes.set_up()
    by_rank = [add_account("val", "volunteer"), add_account("di", "curator"), curator()]
    tried = writes.all + other_bodies
    write = tried[each(0..tried.size)]
    (before, loan) = (writes.snapshot(sender_id: 1), curator().get("/loans/1"))
    for body in [copy write.body, ""] {
      expect anonymous().post(write.path, body).status() == 401
      for lower in by_rank[..Int(write.needs)] {
        expect lower.post(write.path, body).status() == 403
      }
    }

    expect writes.snapshot(sender_id: 1) == before and curator().get("/loans/1").body == loan.body
    expect curator().get("/changes").json_at("items") == "[]"

    expect by_rank[Int(write.needs)].post(write.path, write.body).status() == write.status
    expect writes.snapshot(sender_id: 1) != before
  })
}

const reads = [
  "/numbers/2027.1",
  "/gifts",
  "/objects",
  "/loans",
  "/loans/1",
  "/exhibits",
  "/exhibits/2",
  "/disposals",
  "/disposals/3",
  "/changes",
  "/changes?number=2027.1",
]

test "a volunteer reads all but the accounts, and a stranger sees nothing" {
  with_server(() => {
    writes.set_up()
    val = add_account("val", "volunteer")
    for path in reads {
      expect val.get(path).status() == 200 and anonymous().get(path).status() == 401
    }

    // The list leaves out no other route.
    for (method, pattern) in scenarios.served_routes() {
      if method == "GET" and not reads.any(path => writes.fits(path, pattern)) {
        expect pattern == "/accounts" or pattern == "/healthz"
      }
    }
  })
}

// Sends each route a request that works, for the search to vary. The search can't see the fields of
// an optional body, so this has to send each of those.
fn set_up_curator(name: Str) -> Customer {
  (gift, other) = (add_gift(name), add_gift(name))
  (box, doll) = (add_object(gift, name, ["a", "b", "c", "d"]), add_object(other, name))
  _ = curator().post("/objects/{box}/parts", `{"name":"e"}`)
  _ = scene.add_condition(gift, "keep_together", ["{box}.1", "{box}.2"], until: "2027-03-05")
  _ = (scene.split_off(box, ["{box}.1"]), scene.make_set(["{box}.3", doll]))
  loan_id = scene.lend([gift]).int_at("id")
  _ = (scene.post_return(loan_id, ["{box}.4"]), scene.post_return(loan_id))
  _ = curator().post("/exhibits/{scene.exhibit([box]).int_at("id")}/close", "")
  _ = curator().post("/disposals/{scene.propose([box, gift]).int_at("id")}/withdraw", "")
  scene.dispose_of(["{box}.4"])
  worded = scene.add_condition(gift, "other", ["{box}.5"])
  _ = scene.post_completion(scene.propose(["{box}.5"]).int_at("id"), [worded])
  _ = scene.correct(gift, [("credit_line", "Anonymous gift"), ("received_on", "2027-01-15")])
  _ = (scene.correct(doll, [("title", "Doll")]), scene.correct("{box}.2", [("name", "lid")]))
  _ = scene.release(scene.add_condition(other, "no_loan", [other]), [other])
  Customer { people: [curator()] }
}

fn set_up_roles(name: Str) -> Customer {
  curators = set_up_curator(name).people
  cy_name = "cy {name}"

  // The search asks for the first account's token, so that mustn't be Cy's own.
  (val, cy) = (add_account("val {name}", "volunteer"), add_account(cy_name, "curator"))
  intake = "/gifts /gifts/:gift/objects /gifts/:gift/conditions /objects/:object/parts"
  Customer {
    people: curators + [cy, val],
    refused: [(val, "POST PUT PATCH DELETE /* except {intake}"), (val, "GET /accounts")],
    never_changes: [
      (
        [cy],
        "select id, name, role, case when name <> {cy_name} then token_hash::text end from account",
      ),
      ([val], "select id, name, role, token_hash::text from account"),
      ([val], "select * from hold"),
      ([val], "select * from held_part"),
      ([val], "select * from loan"),
      ([val], "select * from early_return"),
      ([val], "select * from exhibit"),
      ([val], "select * from disposal"),
      ([val], "select * from label where not is_current"),
      ([val], "select * from entry"),
    ],
  }
}

// This finds the routes itself, so it covers those that are added later.
test "by no route does a volunteer do a curator's job, a curator admin's, or a forged token sign in" {
  set_time_limit(5m)
  access_test.run(with_server, set_up_roles, [:shared("/*")], read_rows: test_db.rows)
}

test "a stranger can't tell that a gift was given, or by whom" {
  set_time_limit(5m)
  two_worlds.run(with_server, worlds => {
    outsiders = [anonymous(), scene.with_token("guesser", "a token that was never issued")]
    _ = worlds.secretly(curator(), outsiders, () => curator().post("/gifts", gift_body("Ada")))
    for outsider in outsiders {
      _ = outsider.post("/sets", scene.regrouping_body(["2027.1"]))
      _ = outsider.post("/disposals/1/complete", `{"confirmed":[1]}`)
    }

    worlds.also_get(["/numbers/2027.1", "/gifts?donor=Ada", "/changes?number=2027.1"])
  })
}

test "no request makes the server panic or break one of the database's rules" (
  seed: request_search.Seed,
) {
  set_time_limit(5m)
  request_search.run(with_server, seed, set_up_curator)
}
