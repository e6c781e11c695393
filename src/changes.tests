import keys
import tasks
import server/scenarios { anonymous, day, move_clock }
import ./scene {
  Terms, add_condition, add_gift, add_object, correct, curator, entries_for, issued, lend,
  obstacles, propose, refusal, release, with_server,
}

with scenarios, Keys, keys.KeyChecks = scene.fake_keys()

test "the record lists each entry as it was made, oldest first and a page at a time" {
  with_server(() => {
    (val, cy) = (scene.add_account("val", "volunteer"), scene.add_account("cy", "curator"))
    gift = add_gift("Ada")
    (cup, lid) = (add_object(gift, "Cpu"), add_object(gift, "Lid"))
    first = correct(cup, [("title", "Cup")], by: cy)
    move_clock(day)
    _ = (scene.make_set([cup, lid]), scene.new_token("successor", account_id: 3))
    (second, third) = (correct("{cup}.1", [("name", "cup")]), correct(gift, [("donor", "Ben")]))
    expect first.text_at("on") == "2027-03-01" and second.text_at("on") == "2027-03-02"

    page = val.get("/changes?limit=2")
    expect page.json_at("items") == "[{first.body},{second.body}]"
    expect val.get("/changes?after={page.text_at("next")}").json_at("items") == "[{third.body}]"
  })
}

test "a number keeps the corrections of its parts, their gifts and the objects that they've been in" {
  with_server(() => {
    (ada, ben, empty) = (add_gift("Ada"), add_gift("Ben"), add_gift("Cy"))
    (pair, spoon) = (add_object(ada, "Pair", ["cup", "saucer"]), add_object(ben, "Spoon"))
    for gift in [ada, ben, empty] { _ = correct(gift, [("description", "A box")]) }
    _ = (correct("{pair}.1", [("name", "mug")]), correct("{pair}.2", [("name", "dish")]))
    expect issued(scene.make_set(["{pair}.1", spoon])) == "SET.1"
    for object in [pair, "SET.1"] { _ = correct(object, [("description", "Blue")]) }
    _ = correct("SET.1.1", [("name", "beaker")])

    expect entries_for("{pair}.1") == [1, 4, 6, 7, 8] and entries_for("SET.1.1") == [1, 4, 6, 7, 8]
    expect entries_for("{pair}.2") == [1, 5, 6] and entries_for(spoon) == [2, 7]
    expect entries_for(pair) == [1, 4, 5, 6, 7, 8] and entries_for(ada) == [1, 4, 5, 6, 7, 8]
    expect entries_for("SET.1") == [1, 2, 4, 6, 7, 8] and entries_for(empty) == [3]

    page = curator().get("/changes?number={spoon}&limit=1")
    rest = curator().get("/changes?number={spoon}&after={page.text_at("next")}")
    expect rest.int_at("items.size") == 1 and rest.int_at("items.0.id") == 7

    unknown = curator().get("/changes?number=2027.9")
    expect refusal(unknown) == `400 unknown_number ["2027.9"]`
  })
}

test "a number keeps the releases that freed its parts, and a gift's keeps all of its conditions'" {
  with_server(() => {
    (gift, empty) = (add_gift("Ada"), add_gift("Ben"))
    (coat, hat) = (add_object(gift, "Coat"), add_object(gift, "Hat"))
    on_all = add_condition(gift, "no_disposal", [gift])
    on_hat = add_condition(gift, "no_loan", [hat])
    _ = release(on_all, [coat])
    expect entries_for(coat) == [1] and entries_for(hat) == [] and entries_for(gift) == [1]

    // The coat was already free of the first, and never had the second.
    _ = (release(on_all), release(on_hat), release(add_condition(empty, "other", [empty])))
    expect entries_for(coat) == [1] and entries_for(hat) == [2, 3] and entries_for(empty) == [4]
    expect entries_for(add_object(gift, "Vase")) == [2] and entries_for(gift) == [1, 2, 3]
    expect entries_for(issued(scene.make_set([coat, hat]))) == [1, 2, 3]
  })
}

test "entries that are made at once all get in, and none turns up behind one that has been read" {
  with_server(() => {
    gifts = [add_gift("Ada"), add_gift("Ben")]
    _ = simulate(only: [], () => tasks.map(gifts, gift => {
      id = correct(gift, [("donor", "Cy")]).int_at("id")
      expect curator().get("/changes").int_at("items.{id - 1}.id") == id
    }))

    expect curator().get("/changes").int_at("items.size") == 2
  })
}

// Returns the id of the one condition that the gift comes with.
fn add_gift_with(kind: Str, until: Text? = none) -> Int {
  scene.post_gift("Di", "2026-05-01", [Terms { kind, until }]).int_at("conditions.0.id")
}

fn correct_three_gifts() {
  teapot = add_object(add_gift("Ada Hail", "2026-05-01"), "Teapto")
  _ = correct("2026.1", [("donor", "Ada Hale"), ("credit_line", "Gift of Ada Hale")])
  expect [0, 1].map(_ => correct(teapot, [("title", "Teapot")]).status()) == [201, 409]
  expect correct("2026.1", [("title", "Teapot")]).status() == 400

  _ = scene.make_set([teapot, add_object(add_gift("Ben", "2026-05-01"), "Spoon")])
  _ = (correct(teapot, [("title", "Brown teapot")]), correct("2026.1.1.1", [("name", "pot")]))
  _ = correct("2026.2", [("credit_line", "Anonymous gift")])

  _ = add_gift_with("no_loan", until: "2026-06-01")
  days = ["2999-01-01", "2026-06-02", "2025-12-30"]
  expect days.map(on => correct("2026.3", [("received_on", on)]).status()) == [400, 400, 201]
  expect add_gift("Cy", "2025-03-01") == "2025.1"
}

fn release_three_conditions() {
  no_disposal = add_gift_with("no_disposal")
  (coat, _) = (add_object("2026.4", "Coat"), add_object("2026.4", "Hat"))
  expect release(no_disposal, [coat, "SET.1"]).json_at("parts") == `["2026.4.1.1"]`
  expect issued(scene.post_part(coat, "belt")) == "2026.4.1.2"
  expect obstacles(propose([coat])) == ["no_disposal 2026.4.1.2"]
  scene.dispose_of(["2026.4.1.1"])

  together = add_gift_with("keep_together")
  tea = add_object("2026.5", "Tea things", ["cup", "saucer", "spoon"])
  _ = (release(together, ["{tea}.3"]), scene.split_off(tea, ["{tea}.3"]))
  expect lend(["2026.5.2.1"]).status() == 201 and lend([tea]).status() == 201

  worded = add_gift_with("other")
  id = propose([add_object("2026.6", "Clock")]).int_at("id")
  expect release(worded).status() == 201
  expect scene.post_completion(id).json_at("confirmed") == "[]"
  expect release(worded, [add_object("2026.6", "Vase")]).text_at("code") == "unchanged"
}

test "a trustee reads who put nine things right, and finds them by any number" {
  with_server(() => {
    correct_three_gifts()
    release_three_conditions()
    record = scene.add_account("val", "volunteer").get("/changes")
    expect record.int_at("items.size") == 9
    for at in 0..9 {
      expect record.json_at("items.{at}.by") == `{"id":1,"name":"admin"}`
      expect record.text_at("items.{at}.on") == "2027-03-01"
      expect record.text_at("items.{at}.reason")
        == if at < 6 { "A slip" } else { "The donor wrote" }
    }

    expect record.text_at("items.1.changes.1.number") == "2026.1.1.1"
    expect record.json_at("items.7.parts") == `["2026.5.1.3"]`
    expect entries_for("SET.1.2") == [5] and entries_for("SET.1.1") == [1, 2, 3, 4]
    expect entries_for("SET.1") == [1, 2, 3, 4, 5] and entries_for("2026.4.2") == []
    expect entries_for("2026.4") == [7] and entries_for("2026.6.2") == [9]
    expect curator().get("/changes?number=2026.9").text_at("code") == "unknown_number"
    expect anonymous().get("/changes").status() == 401
  })
}
