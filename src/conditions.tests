import keys
import tasks
import server/scenarios
import server/test_db
import ./scene {
  Terms, add_condition, add_gift, add_object, condition_ids, curator, issued, look_up, post_gift,
  post_part, refusal, with_server,
}

with scenarios, Keys, keys.KeyChecks = scene.fake_keys()

test "a gift's conditions cover what's recorded later" {
  with_server(() => {
    ban = Terms { kind: "no_loan", wording: "Not to leave town", until: "2040-01-01" }
    gift = add_gift("Ada", conditions: [ban])
    expect look_up(gift).text_at("conditions.0.until") == "2040-01-01"
    _ = add_object(gift, "Trunk")
    expect add_condition(gift, "keep_together", [gift]) == 2
    _ = add_object(gift, "Doll")
    expect condition_ids("2027.1.1.1") == [1, 2] and condition_ids("2027.1.2.1") == [1, 2]
    expect look_up("2027.1.2.1").text_at("conditions.0.wording") == "Not to leave town"
  })
}

test "a condition covers only the objects and parts that it names" {
  with_server(() => {
    gift = add_gift("Ada")
    (teapot, doll) = (add_object(gift, "Teapot", ["pot", "lid"]), add_object(gift, "Doll"))
    id = add_condition(gift, "no_disposal", ["{teapot}.2", doll, "{doll}.1"])
    expect condition_ids("{teapot}.1") == [] and condition_ids("{teapot}.2") == [id]
    expect condition_ids("{doll}.1") == [id]
    expect condition_ids("{add_object(gift, "Trunk")}.1") == []

    // The database checks the coverage against these.
    expect test_db.rows("select array_to_string(covers, ' ') from condition")
      == [["{teapot}.2 {doll} {doll}.1"]]
  })
}

test "a condition can't cover nothing, or another donor's things" {
  with_server(() => {
    (gift, other, empty) = (add_gift("Ada"), add_gift("Ben"), add_gift("Cy"))
    (own, doll) = (add_object(gift, "Trunk"), add_object(other, "Doll"))
    expect scene.post_condition(gift, "no_loan", []).status() == 400
    expect scene.post_condition(gift, "no_loan", [own, "2027.1.9"]).status() == 400
    expect scene.post_condition(gift, "no_loan", [own, doll]).status() == 409
    expect scene.post_condition(gift, "no_loan", [own, empty]).status() == 409
    expect look_up(gift).int_at("conditions.size") == 0
  })
}

test "a part that's found later takes on the conditions of its whole object" {
  with_server(() => {
    gift = add_gift("Ada")
    teapot = add_object(gift, "Teapot", ["pot", "stand"])
    on_object = add_condition(gift, "no_loan", [teapot])
    on_gift = add_condition(gift, "no_disposal", [gift])
    expect issued(post_part(teapot, "lid")) == "2027.1.1.3"
    expect condition_ids("2027.1.1.3") == [on_object, on_gift]
    expect post_part(gift, "lid").status() == 404

    _ = add_condition(gift, "no_exhibit", ["{teapot}.2"])
    unclear = post_part(teapot, "strainer")
    expect refusal(unclear) == "409 unclear_conditions"
    expect unclear.text_at("error").contains("give belongs_with")
    expect issued(post_part(teapot, "strainer", "{teapot}.1")) == "2027.1.1.4"
    expect condition_ids("2027.1.1.4") == [on_object, on_gift]
  })
}

test "a teapot's lid takes the teapot's donor and condition, in a set of one gift or of two" {
  with_server(() => {
    gift = add_gift("Ada", "2026-05-01")
    (teapot, tray) = (add_object(gift, "Teapot"), add_object(gift, "Tray"))
    id = add_condition(gift, "no_disposal", [teapot])
    expect issued(scene.make_set([teapot, tray])) == "2026.1.3"

    unclear = post_part("2026.1.3", "lid")
    expect refusal(unclear) == "409 unclear_conditions"
    expect unclear.text_at("error").contains("give belongs_with")
    expect look_up("2026.1.3.3").status() == 404
    expect issued(post_part("2026.1.3", "lid", "2026.1.1.1")) == "2026.1.3.3"
    expect condition_ids("2026.1.3.3") == [id]
    expect scene.obstacles(scene.propose(["2026.1.3.3"])) == ["no_disposal 2026.1.3.3"]
    expect issued(post_part("2026.1.3", "doily", "2026.1.3.2")) == "2026.1.3.4"
    expect condition_ids("2026.1.3.4") == []

    expect add_object(add_gift("Ben", "2026-05-01"), "Spoon") == "2026.2.1"
    expect issued(scene.make_set(["2026.1.3.1", "2026.2.1"])) == "SET.1"
    mixed = post_part("SET.1", "strainer")
    expect refusal(mixed) == "409 mixed_set"
      and mixed.text_at("error").contains("give belongs_with")
    for (number, answer) in [
      ("2026.1.3.2", "409 other_object"),
      ("2026.2.1", "409 other_object"),
      ("2026.9.1.1", `400 unknown_number ["2026.9.1.1"]`),
    ] {
      expect refusal(post_part("SET.1", "strainer", number)) == answer
    }

    expect issued(post_part("SET.1", "strainer", "2026.1.1.1")) == "SET.1.3"
    strainer = scene.part_at("SET.1.3")
    expect strainer.donor == "Ada" and strainer.credit_line == "Gift of Ada"
    expect strainer.condition_ids == [id] and strainer.former_numbers == []
    expect look_up("2026.1").json_at("leads_to").contains("SET.1.3")
    expect look_up("2026.2").json_at("leads_to") == `["SET.1.2"]`
  })
}

test "a part can belong with one that's away, but not with one that's gone, a gift or an object" {
  with_server(() => {
    gift = add_gift("Ada")
    (box, doll) = (add_object(gift, "Box", ["gone", "lent"]), add_object(gift, "Doll"))
    scene.dispose_of(["{box}.1", doll])
    _ = (add_condition(gift, "no_exhibit", ["{box}.1"]), scene.lend(["{box}.2"]))
    for (object, number) in [(box, "{box}.1"), (box, box), (box, gift), (doll, "{doll}.1")] {
      expect post_part(object, "key", number).text_at("code") == "other_object"
    }

    // What has been disposed of doesn't make the conditions unclear.
    expect issued(post_part(box, "key", each(none, some("2027.1.1.2")))) == "{box}.3"
    expect scene.part_at("{box}.3").status == "in_store" and condition_ids("{box}.3") == []
  })
}

test "a lid that's recorded while its teapot is split off has the teapot's condition, or is refused" {
  with_server(() => {
    gift = add_gift("Ada")
    tea = add_object(gift, "Tea things", ["tray", "teapot"])
    id = add_condition(gift, "no_disposal", ["{tea}.2"])
    (lid, split) = simulate(
      only: [],
      () => tasks.all(
        () => post_part(tea, "lid", "{tea}.2"),
        () => scene.split_off(tea, ["{tea}.2"]),
      ),
    )

    expect split.status() == 201
    if lid.status() == 201 {
      expect condition_ids("{tea}.3") == [id]
    } else {
      expect lid.text_at("code") == "other_object" and look_up("{tea}.3").status() == 404
    }
  })
}

test "a later condition passes from a teapot to its lid and the lid's knob, and never back" {
  with_server(() => {
    (ada, ben) = (add_gift("Ada", "2026-05-01"), add_gift("Ben", "2026-05-01"))
    _ = (add_object(ada, "Teapot"), add_object(ada, "Jug"), add_object(ben, "Tray"))
    expect issued(scene.make_set(["2026.1.1", "2026.2.1"])) == "SET.1"
    (teapot, tray, jug) = ("SET.1.1", "SET.1.2", "2026.1.2.1")
    lid = issued(post_part("SET.1", "lid", teapot))
    knob = issued(post_part("SET.1", "knob", lid))
    expect lid == "SET.1.3" and knob == "SET.1.4"
    expect scene.split_off("SET.1", [knob]).json_at("leads_to") == `["2026.1.3.1"]`

    expect add_condition(ada, "no_disposal", ["2026.1.1"]) == 1
    expect scene.obstacles(scene.propose([lid])) == ["no_disposal SET.1.3"]
    expect scene.obstacles(scene.propose([knob])) == ["no_disposal 2026.1.3.1"]
    expect condition_ids(teapot) == [1] and condition_ids(lid) == [1] and condition_ids(knob) == [1]
    expect condition_ids(tray) == [] and condition_ids(jug) == []

    expect add_condition(ada, "no_loan", [lid]) == 2
    expect condition_ids(lid) == [1, 2] and condition_ids(knob) == [1, 2]
    expect condition_ids(teapot) == [1]
    expect scene.release(1, [teapot]).json_at("parts") == `["SET.1.1"]`
    expect scene.obstacles(scene.propose([lid])) == ["no_disposal SET.1.3"]

    // A part that was added without belongs_with follows nothing.
    expect issued(post_part("2026.1.2", "stopper")) == "2026.1.2.2"
    expect add_condition(ada, "no_exhibit", [jug]) == 3
    expect condition_ids(jug) == [3] and condition_ids("2026.1.2.2") == []
  })
}

test "a lid has its teapot's condition, even if the two are recorded at the same time" {
  with_server(() => {
    gift = add_gift("Ada")
    teapot = add_object(gift, "Teapot")
    (lid, id) = simulate(
      only: [],
      () => tasks.all(
        () => issued(post_part(teapot, "lid", "{teapot}.1")),
        () => add_condition(gift, "no_disposal", ["{teapot}.1"]),
      ),
    )

    expect condition_ids(lid) == [id]
  })
}

test "a condition covers an object and a part that are recorded at the same time" {
  set_time_limit(5m)
  with_server(() => {
    gift = add_gift("Ada")
    teapot = add_object(gift, "Teapot")
    statuses = simulate(only: [], () => tasks.map_index(3, index => match index {
      0 => scene.post_condition(gift, "no_loan", [gift]).status()
      1 => curator().post("/gifts/{gift}/objects", `{"title":"Doll"}`).status()
      else => curator().post("/objects/{teapot}/parts", `{"name":"lid"}`).status()
    }))

    expect statuses == [201, 201, 201]
    for part in ["2027.1.1.1", "2027.1.1.2", "2027.1.2.1"] { expect condition_ids(part).size == 1 }
  })
}

test "a gift may come with a condition that ends on that day, even if it has passed" {
  with_server(() => {
    early = post_gift("Ada", "2026-05-01", [Terms { kind: "no_loan", until: "2026-04-30" }])
    expect refusal(early) == "400 past_date"
    expect add_gift("Ada", "2026-05-01", [Terms { kind: "no_loan", until: "2026-05-01" }])
      == "2026.1"

    // An object's number has no day of its own.
    doll = add_object("2026.1", "Doll")
    expect scene.post_condition(doll, "no_loan", [doll], until: "2007-01-01").status() == 404
  })
}

test "a gift's condition whose `until` is null holds for good" {
  with_server(() => {
    body = scene.gift_body("Ada", conditions: [Terms { kind: "no_loan", until: "soon" }])
    reply = curator().post("/gifts", body.replace(`"soon"`, "null"))
    expect not reply.contains("until")
    cup = add_object(issued(reply), "Cup")
    expect scene.obstacles(scene.lend([cup])) == ["no_loan {cup}.1"]
  })
}

test "a ban whose year is mistyped as 2007 is refused, and uses up no number" {
  with_server(() => {
    for donor in ["Ada", "Ben", "Cy"] { _ = add_gift(donor, "2026-05-01") }
    slip = Terms { kind: "no_disposal", wording: "Keep it for 44 years", until: "2007-01-01" }
    reply = post_gift("Di", "2026-05-01", [Terms { kind: "no_loan" }, slip])
    expect refusal(reply) == "400 past_date"
    expect add_gift("Di", "2026-05-01") == "2026.4"

    early = scene.post_condition("2026.4", "no_disposal", ["2026.4"], until: "2026-04-30")
    expect refusal(early) == "400 past_date"
    expect look_up("2026.4").int_at("conditions.size") == 0
    expect scene.post_condition("2026.4", "no_disposal", ["2026.4"], until: "2026-05-01").status()
      == 201
  })
}
