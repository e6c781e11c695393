import keys
import tasks
import server/scenarios
import server/test_db
import ./scene {
  add_condition, add_gift, add_object, condition_ids, curator, issued, look_up, with_server,
}

with scenarios, Keys, keys.KeyChecks = scene.fake_keys()

test "a gift's conditions cover what's recorded later" {
  with_server(() => {
    gift = issued(
      curator().post(
        "/gifts",
        """
          \{"donor": "Ada", "credit_line": "Anonymous gift", "received_on": "2027-02-01",
           "conditions": [\{"kind": "no_loan", "wording": "Not to leave town", "until": "2040-01-01"}]}
          """,
      )
    )

    expect look_up(gift).text_at("conditions.0.until") == "2040-01-01"
    _ = add_object(gift, "Trunk")
    expect add_condition(gift, "keep_together", [gift]) == 2
    _ = add_object(gift, "Doll")
    expect condition_ids("2027.1.1.1") == [1, 2] and condition_ids("2027.1.2.1") == [1, 2]
    expect look_up("2027.1.2.1").text_at("conditions.0.wording") == "Not to leave town"
  })
}

test "a condition covers only the objects and parts that it names" {
  with_server(() => {
    gift = add_gift("Ada")
    (teapot, doll) = (add_object(gift, "Teapot", ["pot", "lid"]), add_object(gift, "Doll"))
    id = add_condition(gift, "no_disposal", ["{teapot}.2", doll, "{doll}.1"])
    expect condition_ids("{teapot}.1") == [] and condition_ids("{teapot}.2") == [id]
    expect condition_ids("{doll}.1") == [id]
    expect condition_ids("{add_object(gift, "Trunk")}.1") == []

    // The database checks the coverage against these.
    expect test_db.rows("select array_to_string(covers, ' ') from condition")
      == [["{teapot}.2 {doll} {doll}.1"]]
  })
}

test "a condition can't cover nothing, or another donor's things" {
  with_server(() => {
    (gift, other, empty) = (add_gift("Ada"), add_gift("Ben"), add_gift("Cy"))
    (own, doll) = (add_object(gift, "Trunk"), add_object(other, "Doll"))
    expect scene.post_condition(gift, "no_loan", []).status() == 400
    expect scene.post_condition(gift, "no_loan", [own, "2027.1.9"]).status() == 400
    expect scene.post_condition(gift, "no_loan", [own, doll]).status() == 409
    expect scene.post_condition(gift, "no_loan", [own, empty]).status() == 409
    expect look_up(gift).int_at("conditions.size") == 0
  })
}

test "a part that's found later takes on the conditions of its whole object" {
  with_server(() => {
    gift = add_gift("Ada")
    teapot = add_object(gift, "Teapot", ["pot", "stand"])
    on_object = add_condition(gift, "no_loan", [teapot])
    _ = add_condition(gift, "no_exhibit", ["{teapot}.2"])
    on_gift = add_condition(gift, "no_disposal", [gift])
    expect issued(curator().post("/objects/{teapot}/parts", `{"name":"lid"}`)) == "2027.1.1.3"
    expect condition_ids("2027.1.1.3") == [on_object, on_gift]
    expect curator().post("/objects/{gift}/parts", `{"name":"lid"}`).status() == 404
  })
}

test "a lid isn't added to a set of a teapot and a tray without the teapot's condition" {
  with_server(() => {
    gift = add_gift("Ada", "2026-05-01")
    (teapot, tray) = (add_object(gift, "Teapot"), add_object(gift, "Tray"))
    _ = add_condition(gift, "no_disposal", [teapot])
    expect issued(scene.make_set([teapot, tray])) == "2026.1.3"

    lid = curator().post("/objects/2026.1.3/parts", `{"name":"lid"}`)
    expect lid.status() == 409 and lid.text_at("code") == "unclear_conditions"
    expect look_up("2026.1.3.3").status() == 404
  })
}

test "a condition covers an object and a part that are recorded at the same time" {
  set_time_limit(5m)
  with_server(() => {
    gift = add_gift("Ada")
    teapot = add_object(gift, "Teapot")
    statuses = simulate(only: [], () => tasks.map_index(3, index => match index {
      0 => scene.post_condition(gift, "no_loan", [gift]).status()
      1 => curator().post("/gifts/{gift}/objects", `{"title":"Doll"}`).status()
      else => curator().post("/objects/{teapot}/parts", `{"name":"lid"}`).status()
    }))

    expect statuses == [201, 201, 201]
    for part in ["2027.1.1.1", "2027.1.1.2", "2027.1.2.1"] { expect condition_ids(part).size == 1 }
  })
}
