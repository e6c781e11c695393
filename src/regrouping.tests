import keys
import tasks
import server/scenarios { day, move_clock }
import ./scene {
  add_condition, add_gift, add_object, condition_ids, curator, dispose_of, exhibit, issued, lend,
  look_up, make_set, obstacles, part_at, propose, split_off, with_server,
}

with scenarios, Keys, keys.KeyChecks = scene.fake_keys()

test "a cup, a saucer and a lid from one trunk become one object under its gift" {
  with_server(() => {
    trunk = add_gift("Ada")
    pieces = ["Cup", "Saucer", "Lid"].map(title => add_object(trunk, title))
    expect issued(make_set(pieces)) == "2027.1.4"

    former = look_up("2027.1.2")
    expect former.json_at("is_current") == "false"
      and former.json_at("leads_to") == `["2027.1.4.2"]`
    expect former.text_at("former_object.title") == "Saucer"
    expect former.text_at("objects.0.number") == "2027.1.4"
    expect curator().get("/objects").int_at("items.size") == 1

    // The emptied object's number is retired for good.
    expect curator().post("/objects/2027.1.2/parts", `{"name":"chip"}`).status() == 409
    expect lend(["2027.1.2"]).text_at("code") == "empty_number"
    expect add_object(trunk, "Doll") == "2027.1.5"
  })
}

test "a part keeps its donor, conditions and numbers into a mixed set and out again" {
  with_server(() => {
    (ada, ben) = (add_gift("Ada"), add_gift("Ben"))
    (cup, pot) = (add_object(ada, "Cup"), add_object(ben, "Pot", ["pot", "lid"]))
    id = add_condition(ben, "no_loan", [pot])
    expect issued(make_set([cup, "{pot}.2"])) == "SET.1"
    expect look_up("SET.1").int_at("gifts.size") == 2
    expect look_up(pot).json_at("leads_to") == `["2027.2.1.1","SET.1.2"]`
    expect look_up("{pot}.2").json_at("gifts") == look_up(ben).json_at("gifts")
    expect obstacles(lend(["SET.1"])) == ["no_loan SET.1.2"]
    expect curator().post("/objects/SET.1/parts", `{"name":"spoon"}`).text_at("code") == "mixed_set"

    expect issued(split_off("SET.1", ["{pot}.2"])) == "2027.2.2"
    for number in ["2027.2.1.2", "SET.1.2", "2027.2.2.1"] {
      lid = part_at(number)
      expect lid.number == "2027.2.2.1" and lid.former_numbers == ["2027.2.1.2", "SET.1.2"]
      expect lid.donor == "Ben" and lid.credit_line == "Gift of Ben" and lid.condition_ids == [id]
    }

    expect part_at("SET.1.1").donor == "Ada" and condition_ids("SET.1.1") == []
  })
}

test "things that stay together still do from different objects" {
  with_server(() => {
    (ada, ben) = (add_gift("Ada"), add_gift("Ben"))
    (pair, spoon) = (add_object(ada, "Pair", ["cup", "saucer"]), add_object(ben, "Spoon"))
    set = issued(make_set(["{pair}.1", spoon]))

    // The deed turns up late, and names the object as it was given.
    _ = add_condition(ada, "keep_together", [pair])
    expect obstacles(lend([set])) == ["keep_together {pair}.2"]
    expect obstacles(propose([pair])) == ["keep_together SET.1.1"]
    expect lend([set, pair]).status() == 201
  })
}

test "regrouping is checked against conditions, loans, exhibits and disposals" {
  with_server(() => {
    gift = add_gift("Ada")
    box = add_object(gift, "Box", ["a", "b", "c", "d", "e", "f"])
    doll = add_object(gift, "Doll")
    _ = (lend(["{box}.1"]), exhibit(["{box}.2"]), propose(["{box}.3"]))
    dispose_of(["{box}.4"])
    _ = add_condition(gift, "no_regrouping", ["{box}.5"])
    for index, reason in [
      "on_loan", "on_exhibit", "proposed_for_disposal", "disposed", "no_regrouping",
    ] {
      part = "{box}.{index + 1}"
      expect obstacles(split_off(box, [part])) == ["{reason} {part}"]
      expect obstacles(make_set([doll, part])) == ["{reason} {part}"]
    }

    expect issued(split_off(box, ["{box}.6"])) == "2027.1.3"
  })
}

test "a ban on regrouping holds through its last day" {
  with_server(() => {
    gift = add_gift("Ada")
    pot = add_object(gift, "Pot", ["pot", "lid"])
    _ = add_condition(gift, "no_regrouping", [gift], until: "2027-03-01")
    expect obstacles(split_off(pot, ["{pot}.2"])) == ["no_regrouping {pot}.2"]
    move_clock(day)
    expect issued(split_off(pot, ["{pot}.2"])) == "2027.1.2"
  })
}

test "a split takes some of one object, and a set takes from several" {
  with_server(() => {
    gift = add_gift("Ada")
    (pot, doll) = (add_object(gift, "Pot", ["pot", "lid"]), add_object(gift, "Doll"))
    expect split_off(pot, [doll]).text_at("code") == "other_object"
    expect split_off(pot, ["{pot}.1", "{pot}.2"]).text_at("code") == "whole_object"
    expect split_off(gift, [doll]).status() == 404
    expect make_set([pot, "{pot}.1"]).text_at("code") == "one_object"
  })
}

test "two splits at once don't empty an object" {
  with_server(() => {
    pot = add_object(add_gift("Ada"), "Pot", ["pot", "lid"])
    statuses = tasks.map_index(2, index => split_off(pot, ["{pot}.{index + 1}"]).status())
    expect statuses.sorted() == [201, 409]
  })
}

test "whatever fails during a regrouping, it happens once or not at all" {
  set_time_limit(120s)
  with_server(() => {
    things = [add_object(add_gift("Ada"), "Cup"), add_object(add_gift("Ben"), "Saucer")]
    client = curator().with_header("idempotency-key", "k")
    body = scene.regrouping_body(things)
    _ = simulate(() => client.post("/sets", body))
    expect issued(client.post("/sets", body)) == "SET.1"
    expect part_at("SET.1.2").former_numbers == ["2027.2.1.1"]
    expect look_up("SET.2").status() == 404
  })
}
