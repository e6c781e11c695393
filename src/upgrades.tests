// Today's server starts on the tables and rows that an older build left, and migrates them.
import keys
import sql
import server/db { Schema }
import server/scenarios
import server/test_db
import ./database { Migrations }
import ./main as program
import ./scene { add_condition, lend }

with scenarios, Keys, keys.KeyChecks = scene.fake_keys()

// Returns the migrations of the last build that didn't have `step`.
fn steps_before(step: db.Step) -> List<db.Step> {
  at = Migrations.steps.find_where(other => other.statement() == step.statement())
  copy Migrations.steps[..at else panic("it's one of the migrations")]
}

// ## From the first build

// A split pair, as it was saved before a condition kept its numbers or a label its last day.
const older_rows: Sql = """
  insert into catalog_number values
    ('2027.1', '2027', 1, 'gift'),
    ('2027.1.1', '2027.1', 1, 'object'), ('2027.1.2', '2027.1', 2, 'object'),
    ('2027.1.1.1', '2027.1.1', 1, 'part'), ('2027.1.1.2', '2027.1.1', 2, 'part'),
    ('2027.1.2.1', '2027.1.2', 1, 'part');
  insert into gift (number, donor, credit_line, received_on, description)
    values ('2027.1', 'Ada', 'Gift of Ada', '2027-02-01', '');
  insert into object (number, title, description)
    values ('2027.1.1', 'Pair', ''), ('2027.1.2', 'Saucer', '');
  with parts as (insert into part (gift, name) values ('2027.1', 'cup'), ('2027.1', 'saucer'))
  insert into label (number, object, part_id, is_current) values
    ('2027.1.1.1', '2027.1.1', 1, true), ('2027.1.1.2', '2027.1.1', 2, false),
    ('2027.1.2.1', '2027.1.2', 2, true);
  insert into condition (gift, kind, wording, is_on_whole_gift)
    values ('2027.1', 'no_regrouping', 'As it is now', true);
  insert into coverage values ('2027.1', 1, 1), ('2027.1', 1, 2)
  """

// Starts the server on these rows, in the tables as they were before add_label_retired_on. Each
// later migration takes about 0.2 s of the scene's time, and `run` only waits 10 s for all of them.
fn with_older_register(inserts: [Sql], steps: fn()) {
  migrated = steps_before(database.add_label_retired_on)
  test_db.run(program.main, migrated, autostart: false, inserts: inserts, () => {
    scenarios.start([])
    expect scenarios.becomes_true(1m, () => scene.curator().get("/healthz").end is :status(200))
    steps()
  })
}

test "a register that an older build saved keeps its conditions through the migrations" {
  with_older_register([older_rows], () => {
    lid = scene.issued(scene.curator().post("/objects/2027.1.1/parts", `{"name":"lid"}`))
    expect scene.obstacles(scene.make_set([lid, "2027.1.1.2"]))
      == ["no_regrouping 2027.1.2.1 {lid}"]
    expect lend(["2027.1"]).status() == 201
  })
}

// Under an `other` condition, that pair's cup was disposed of and its saucer was proposed.
const older_disposals: Sql = """
  insert into condition (gift, kind, wording, is_on_whole_gift)
    values ('2027.1', 'other', 'Ask my family', true);
  insert into coverage values ('2027.1', 2, 1), ('2027.1', 2, 2);
  insert into hold (state, opened_on, closed_on)
    values ('disposed', '2027-02-02', '2027-02-03'), ('proposed_for_disposal', '2027-02-04', null);
  insert into held_part (hold_id, part_id, number) values (1, 1, '2027.1.1.1'), (2, 2, '2027.1.2.1');
  insert into disposal values (1, 'Cracked'), (2, 'Chipped')
  """

test "an older build's disposal has confirmed nothing, and its proposal needs confirming" {
  with_older_register([older_rows, older_disposals], () => {
    completed = scene.curator().get("/disposals/1")
    expect completed.json_at("confirmed") == "[]" and completed.json_at("to_confirm") == "[]"
    expect scene.post_completion(2).text_at("code") == "unconfirmed"
    expect scene.post_completion(2, [2]).json_at("confirmed") == "[2]"
  })
}

const older_slip: Sql = """
  insert into condition (gift, kind, wording, until, is_on_whole_gift)
    values ('2027.1', 'no_loan', 'Not to leave town', '2007-01-01', true);
  insert into coverage values ('2027.1', 2, 1), ('2027.1', 2, 2)
  """

test "an older condition that ended before its gift came stays, and a found part takes it on" {
  with_older_register([older_rows, older_slip], () => {
    lid = scene.issued(scene.post_part("2027.1.1", "lid"))
    expect scene.condition_ids(lid) == [1, 2]
    expect scene.look_up(lid).text_at("conditions.1.until") == "2007-01-01"
  })
}

test "a gift with such a condition can be corrected, unless that gives a later day" {
  with_older_register([older_rows, older_slip], () => {
    expect scene.correct("2027.1", [("donor", "Ada Hale")]).status() == 201
    expect scene.correct("2027.1", [("received_on", "2027-02-01")]).text_at("code") == "past_date"
    expect scene.correct("2027.1", [("received_on", "2007-01-01")]).status() == 201
  })
}

test "an older register has nothing released, until a curator releases it" {
  with_older_register([older_rows, older_disposals], () => {
    expect scene.curator().get("/changes").json_at("items") == "[]"
    expect scene.part_at("2027.1.2.1").released_ids == []
    expect scene.look_up("2027.1").json_at("conditions.1.is_released") == "false"
    expect scene.release(2, ["2027.1"]).json_at("parts") == `["2027.1.2.1"]`
    expect scene.post_completion(2).text_at("state") == "disposed"
  })
}

// That pair was lent and came back, and then it was lent again.
const older_loans: Sql = """
  insert into hold (state, opened_on, closed_on)
    values ('returned', '2027-02-02', '2027-02-03'), ('on_loan', '2027-02-04', null);
  insert into held_part (hold_id, part_id, number, is_active) values
    (1, 2, '2027.1.1.2', false), (1, 1, '2027.1.1.1', false),
    (2, 1, '2027.1.1.1', true), (2, 2, '2027.1.2.1', true);
  insert into loan values (1, 'County Hall', '2027-02-10'), (2, 'The school', '2027-02-20')
  """

test "a loan that an older build took back has one return, of everything, on the day it closed" {
  with_older_register([older_rows, older_loans], () => {
    (returned, open) = (scene.curator().get("/loans/1"), scene.curator().get("/loans/2"))
    expect returned.json_at("returns")
      == `[{"on":"2027-02-03","parts":["2027.1.1.2","2027.1.1.1"]}]`
    expect returned.json_at("still_out") == "[]" and open.json_at("returns") == "[]"
    expect open.json_at("still_out") == `["2027.1.1.1","2027.1.2.1"]`
    expect scene.returns(scene.post_return(2, ["2027.1.1.2"])) == ["2027-03-01 2027.1.2.1"]
  })
}

// ## From before a later condition followed `belongs_with`

// A teapot and its found lid, as they were saved before add_part_follows_companion.
const older_lid: Sql = """
  insert into catalog_number values
    ('2027.1', '2027', 1, 'gift'), ('2027.1.1', '2027.1', 1, 'object'),
    ('2027.1.1.1', '2027.1.1', 1, 'part'), ('2027.1.1.2', '2027.1.1', 2, 'part');
  insert into gift (number, donor, credit_line, received_on, description)
    values ('2027.1', 'Ada', 'Gift of Ada', '2027-02-01', '');
  insert into object (number, title, description) values ('2027.1.1', 'Teapot', '');
  with parts as (
    insert into part (gift, name, companion_id) values ('2027.1', 'pot', null), ('2027.1', 'lid', 1))
  insert into label (number, object, part_id)
    values ('2027.1.1.1', '2027.1.1', 1), ('2027.1.1.2', '2027.1.1', 2)
  """

test "a part that an older build added follows nothing, but can be followed" {
  migrated = steps_before(database.add_part_follows_companion)
  test_db.run(program.main, migrated, inserts: [older_lid], () => {
    knob = scene.issued(scene.post_part("2027.1.1", "knob", "2027.1.1.2"))
    on_teapot = add_condition("2027.1", "no_disposal", ["2027.1.1.1"])
    on_lid = add_condition("2027.1", "no_loan", ["2027.1.1.2"])
    expect scene.condition_ids("2027.1.1.1") == [on_teapot]
    expect scene.condition_ids("2027.1.1.2") == [on_lid] and scene.condition_ids(knob) == [on_lid]
  })
}
