// Helpers for tests that run the real server beside an empty database. The clock starts on
// 2027-03-01.
import json { Json }
import keys { FakeKeys }
import server/db { Schema }
import server/scenarios { Reply, TestClient, as_user }
import server/test_db
import ./database
import ./main as program

const admin_token: Str = "the admin's token for tests"

// The test database accepts any client, so its password is empty.
pub fn fake_keys() -> FakeKeys {
  FakeKeys.with_keys([("DATABASE_URL", "".bytes), ("ADMIN_TOKEN", admin_token.bytes)])
}

pub fn with_server(scene: fn()) { test_db.run(program.main, database.Migrations.steps, scene) }

pub fn with_token(name: Str, token: Str) -> TestClient {
  as_user(name).with_header("authorization", "Bearer {token}")
}

pub fn curator() -> TestClient { with_token("admin", admin_token) }

pub fn add_account(name: Str, role: Str) -> TestClient {
  body = json.object().put("name", name).put("role", role).finish()
  new_token(name, curator().post("/accounts", body).int_at("id"))
}

pub fn new_token(name: Str, account_id: Int) -> TestClient {
  with_token(name, curator().post("/accounts/{account_id}/token", "").text_at("token"))
}

// A condition that comes with a gift.
pub data Terms is Json { kind: Text, wording: Text = "As the deed says", until: Text? = none }

pub fn gift_body(
  donor: Str,
  received_on: Str = "2027-02-01",
  conditions: List<Terms> = [],
) -> Text {
  var body = json.object()
    .put("donor", donor)
    .put("credit_line", "Gift of {donor}")
    .put("received_on", received_on)
  if not conditions.is_empty() { body = body.put("conditions", conditions) }
  body.finish()
}

// Returns the number that a change issued.
pub fn issued(reply: Reply) -> Text {
  expect reply.status() == 201
  reply.text_at("number")
}

pub fn post_gift(donor: Str, received_on: Str, conditions: List<Terms> = []) -> Reply {
  curator().post("/gifts", gift_body(donor, received_on, conditions))
}

pub fn add_gift(donor: Str, received_on: Str = "2027-02-01", conditions: List<Terms> = []) -> Text {
  issued(post_gift(donor, received_on, conditions))
}

pub fn look_up(number: Str) -> Reply { curator().get("/numbers/{number}") }

data Listed is Json { number: Text }

// Returns the numbers on a page of gifts or objects.
pub fn listed(path: Str) -> List<Text> {
  json.decode<List<Listed>>(curator().get(path).json_at("items")).map(item => copy item.number)
}

pub fn by_donor(sought: Str) -> List<Text> { listed("/gifts?donor={sought.percent_encode()}") }
pub fn by_word(sought: Str) -> List<Text> { listed("/objects?word={sought.percent_encode()}") }

pub fn add_object(gift: Str, title: Str, parts: List<Text> = []) -> Text {
  body = json.object().put("title", title).put("parts", parts).finish()
  issued(curator().post("/gifts/{gift}/objects", body))
}

pub fn post_part(object: Str, name: Str, belongs_with: Str? = none) -> Reply {
  var body = json.object().put("name", name)
  if belongs_with is some(number) { body = body.put("belongs_with", number) }
  curator().post("/objects/{object}/parts", body.finish())
}

pub fn post_condition(gift: Str, kind: Str, covers: List<Text>, until: Str? = none) -> Reply {
  var body =
    json.object().put("kind", kind).put("wording", "As the deed says").put("covers", covers)
  if until is some(day) { body = body.put("until", day) }
  curator().post("/gifts/{gift}/conditions", body.finish())
}

pub fn add_condition(gift: Str, kind: Str, covers: List<Text>, until: Str? = none) -> Int {
  post_condition(gift, kind, covers, until).int_at("id")
}

pub data ShownPart is Json {
  number: Text,
  name: Text,
  donor: Text,
  credit_line: Text,
  former_numbers: List<Text>,
  condition_ids: List<Int>,
  released_ids: List<Int>,
  status: Text,
  hold_id: Int?,
}

// Returns the part that a part's number leads to.
pub fn part_at(number: Str) -> ShownPart {
  lookup = look_up(number)
  expect lookup.int_at("leads_to.size") == 1 and lookup.int_at("objects.size") == 1
  parts = json.decode<List<ShownPart>>(lookup.json_at("objects.0.parts"))
  parts.first_where(part => part.number == lookup.text_at("leads_to.0")) else panic("not shown")
}

pub fn condition_ids(number: Str) -> List<Int> { part_at(number).condition_ids }

pub fn lend(numbers: List<Text>, due_on: Str = "2028-01-01") -> Reply {
  body = json.object().put("borrower", "County Hall").put("due_on", due_on).put("numbers", numbers)
  curator().post("/loans", body.finish())
}

// With no `numbers`, this sends no body.
pub fn post_return(id: Int, numbers: List<Text>? = none, by: TestClient? = none) -> Reply {
  body = numbers.map(given => json.object().put("numbers", given).finish()) else ""
  (by else curator()).post("/loans/{id}/return", body)
}

pub data ShownReturn is Json { on: Text, parts: List<Text> }

// Returns the day of each of a loan's returns, followed by its parts.
pub fn returns(loan: Reply) -> List<Text> {
  expect loan.status() == 200
  found = json.decode<List<ShownReturn>>(loan.json_at("returns"))
  found.map(made => "{made.on} {made.parts.join(" ")}")
}

pub fn exhibit(numbers: List<Text>) -> Reply {
  curator()
    .post("/exhibits", json.object().put("title", "Tea time").put("numbers", numbers).finish())
}

pub fn propose(numbers: List<Text>) -> Reply {
  curator().post("/disposals", json.object().put("reason", "Moth").put("numbers", numbers).finish())
}

// With no `confirmed`, this sends no body.
pub fn post_completion(id: Int, confirmed: List<Int>? = none) -> Reply {
  body = confirmed.map(ids => json.object().put("confirmed", ids).finish()) else ""
  curator().post("/disposals/{id}/complete", body)
}

pub fn dispose_of(numbers: List<Text>) {
  id = propose(numbers).int_at("id")
  expect curator().post("/disposals/{id}/complete", "").text_at("state") == "disposed"
}

pub fn regrouping_body(numbers: List<Text>) -> Text {
  json.object()
    .put("title", "Regrouped")
    .put("description", "They match")
    .put("numbers", numbers)
    .finish()
}

pub fn make_set(numbers: List<Text>) -> Reply { curator().post("/sets", regrouping_body(numbers)) }

pub fn split_off(object: Str, numbers: List<Text>) -> Reply {
  curator().post("/objects/{object}/split", regrouping_body(numbers))
}

// `values` has each field's name and its new value.
pub fn correct(number: Str, values: [(Str, Str)], by: TestClient? = none) -> Reply {
  var body = json.object().put("reason", "A slip")
  for (field, value) in values { body = body.put(field, value) }
  (by else curator()).post("/numbers/{number}/corrections", body.finish())
}

// With no `numbers`, this releases the whole condition.
pub fn release(id: Int, numbers: List<Text>? = none) -> Reply {
  var body = json.object().put("reason", "The donor wrote")
  if numbers is some(given) { body = body.put("numbers", given) }
  curator().post("/conditions/{id}/release", body.finish())
}

data ShownEntry is Json { id: Int }

// Returns the ids of the entries that the record has for a number.
pub fn entries_for(number: Str) -> List<Int> {
  items = curator().get("/changes?number={number}").json_at("items")
  json.decode<List<ShownEntry>>(items).map(entry => entry.id)
}

data Refusal is Json { code: Text, details: json.RawJson? }

// Returns a refusal's status and code, followed by its details if it has any.
pub fn refusal(reply: Reply) -> Text {
  shown = json.decode<Refusal>(reply.body)
  details = shown.details else return "{reply.status()} {shown.code}"
  "{reply.status()} {shown.code} {details.text()}"
}

data Obstacle is Json { reason: Text, parts: List<Text> }

// Returns each reason for a refusal, followed by the parts that it names.
pub fn obstacles(reply: Reply) -> List<Text> {
  expect reply.status() == 409 and reply.text_at("code") == "blocked"
  found = json.decode<List<Obstacle>>(reply.json_at("details"))
  found.map(obstacle => "{obstacle.reason} {obstacle.parts.join(" ")}")
}
