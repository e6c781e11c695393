// A working request for each route that writes, for the tests that try them all.
import keys
import server/scenarios
import server/test_db
import ./scene { add_gift, add_object, curator }

// Each is a path and a body, and changes the register that `set_up` leaves.
pub const all = [
  ("/gifts", `{"donor":"Ben","credit_line":"Gift of Ben","received_on":"2027-02-01"}`),
  ("/gifts/2027.1/objects", `{"title":"Doll"}`),
  ("/objects/2027.1.1/parts", `{"name":"e"}`),
  ("/gifts/2027.1/conditions", `{"kind":"no_loan","wording":"Not to leave","covers":["2027.1"]}`),
  ("/objects/2027.1.1/split", `{"title":"Lid","numbers":["2027.1.1.4"]}`),
  ("/sets", `{"title":"Pair","numbers":["2027.1.1.4","2027.1.2"]}`),
  ("/loans", `{"borrower":"County Hall","due_on":"2028-01-01","numbers":["2027.1.2"]}`),
  ("/loans/1/return", `{}`),
  ("/exhibits", `{"title":"Tea time","numbers":["2027.1.2"]}`),
  ("/exhibits/2/close", `{}`),
  ("/disposals", `{"reason":"Moth","numbers":["2027.1.2"]}`),
  ("/disposals/3/complete", `{}`),
  ("/disposals/3/withdraw", `{}`),
  ("/numbers/2027.1/corrections", `{"reason":"A slip","donor":"Ada Hale"}`),
  ("/conditions/1/release", `{"reason":"The donor wrote"}`),
  ("/accounts", `{"name":"Di","role":"curator"}`),
  ("/accounts/2/token", `{}`),
]

pub fn set_up() {
  _ = scene.add_account("cy", "curator")
  gift = add_gift("Ada")
  (box, _) = (add_object(gift, "Box", ["a", "b", "c", "d"]), add_object(gift, "Cup"))
  _ = (scene.lend(["{box}.1"]), scene.exhibit(["{box}.2"]), scene.propose(["{box}.3"]))
  _ = scene.add_condition(gift, "no_exhibit", [box])
}

// This leaves out the sender's own token.
pub fn snapshot(sender_id: Int) -> Text {
  accounts =
    test_db.rows("select id, coalesce(token_hash::text, '') from account where id <> {sender_id}")
  "{accounts} {curator().get("/gifts").body} {scene.look_up("2027.1").body}"
}

fn fits(path: Str, pattern: Str) -> Bool {
  (given, wanted) = (path.split('/').list(), pattern.split('/').list())
  if given.size != wanted.size { return false }
  for index, segment in wanted {
    if not segment.starts_with(":") and segment != given[index] { return false }
  }

  true
}

test "the list has a request for every route that writes"
    with scenarios, Keys, keys.KeyChecks = scene.fake_keys() {
  scene.with_server(() => {
    routes = scenarios.served_routes().filter(((method, _)) => method != "GET")
    expect routes.size == all.size
    for (method, pattern) in routes {
      expect method == "POST" and all.any(((path, _)) => fits(path, pattern))
    }
  })
}
