// A working request for each route that writes, for the tests that try them all.
import keys
import server/scenarios
import server/test_db
import ./scene { add_gift, add_object, curator }

pub type Rank = volunteer | curator | admin

// `needs` is the lowest rank that may send it, and `status` is what they get.
pub data Write { needs: Rank, status: Int, path: Text, body: Text }

pub fn post(needs: Rank, status: Int, path: Str, body: Str) -> Write {
  Write { needs, status, path, body }
}

// Each changes the register that `set_up` leaves.
pub const all: List<Write> = [
  post(
    :volunteer,
    201,
    "/gifts",
    `{"donor":"Ben","credit_line":"Gift of Ben","received_on":"2027-02-01"}`,
  ),
  post(:volunteer, 201, "/gifts/2027.1/objects", `{"title":"Doll"}`),
  post(:volunteer, 201, "/objects/2027.1.1/parts", `{"name":"f"}`),
  post(
    :volunteer,
    201,
    "/gifts/2027.1/conditions",
    `{"kind":"no_loan","wording":"Not to leave","covers":["2027.1"]}`,
  ),
  post(:curator, 201, "/objects/2027.1.1/split", `{"title":"Lid","numbers":["2027.1.1.4"]}`),
  post(:curator, 201, "/sets", `{"title":"Pair","numbers":["2027.1.1.4","2027.1.2"]}`),
  post(
    :curator,
    201,
    "/loans",
    `{"borrower":"County Hall","due_on":"2028-01-01","numbers":["2027.1.2"]}`,
  ),
  post(:curator, 200, "/loans/1/return", `{}`),
  post(:curator, 201, "/exhibits", `{"title":"Tea time","numbers":["2027.1.2"]}`),
  post(:curator, 200, "/exhibits/2/close", `{}`),
  post(:curator, 201, "/disposals", `{"reason":"Moth","numbers":["2027.1.2"]}`),
  post(:curator, 200, "/disposals/3/complete", `{}`),
  post(:curator, 200, "/disposals/3/withdraw", `{}`),
  post(:curator, 201, "/numbers/2027.1/corrections", `{"reason":"A slip","donor":"Ada Hale"}`),
  post(:curator, 201, "/conditions/1/release", `{"reason":"The donor wrote"}`),
  post(:admin, 201, "/accounts", `{"name":"Di","role":"curator"}`),
  post(:admin, 201, "/accounts/2/token", `{}`),
]

pub fn set_up() {
  _ = scene.add_account("cy", "curator")
  gift = add_gift("Ada")
  (box, _) = (add_object(gift, "Box", ["a", "b", "c", "d", "e"]), add_object(gift, "Cup"))
  _ = (scene.lend(["{box}.1", "{box}.5"]), scene.exhibit(["{box}.2"]), scene.propose(["{box}.3"]))
  _ = scene.add_condition(gift, "no_exhibit", [box])
}

// This leaves out the sender's own token.
pub fn snapshot(sender_id: Int) -> Text {
  accounts =
    test_db.rows("select id, coalesce(token_hash::text, '') from account where id <> {sender_id}")
  "{accounts} {curator().get("/gifts").body} {scene.look_up("2027.1").body}"
}

// Whether `path` belongs to the route with this pattern.
pub fn fits(path: Str, pattern: Str) -> Bool {
  (given, wanted) = (path.split('/').list(), pattern.split('/').list())
  if given.size != wanted.size { return false }
  for index, segment in wanted {
    if not segment.starts_with(":") and segment != given[index] { return false }
  }

  true
}

test "the list has a request for every route that writes"
    with scenarios, Keys, keys.KeyChecks = scene.fake_keys() {
  scene.with_server(() => {
    routes = scenarios.served_routes().filter(((method, _)) => method != "GET")
    expect routes.size == all.size
    for (method, pattern) in routes {
      expect method == "POST" and all.any(write => fits(write.path, pattern))
    }
  })
}
