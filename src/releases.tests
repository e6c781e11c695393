import keys
import tasks
import server/scenarios
import ./scene {
  add_condition, add_gift, add_object, curator, issued, lend, look_up, obstacles, part_at,
  post_completion, propose, refusal, release, with_server,
}

with scenarios, Keys, keys.KeyChecks = scene.fake_keys()

// Returns the conditions that a part has, and then those that it's free of.
fn standing(number: Str) -> (List<Int>, List<Int>) {
  part = part_at(number)
  (part.condition_ids, part.released_ids)
}

test "a release frees the named parts that have the condition, and none that's recorded later" {
  with_server(() => {
    gift = add_gift("Ada")
    id = add_condition(gift, "no_disposal", [gift])
    (coat, hat) = (add_object(gift, "Coat"), add_object(gift, "Hat"))
    spoon = add_object(add_gift("Ben"), "Spoon")
    reply = release(id, [coat, spoon])
    expect reply.status() == 201
    expect reply.body
      == `{"id":1,"on":"2027-03-01","by":{"id":1,"name":"admin"},"reason":"The donor wrote",`
        + `"action":"released","condition_id":1,"parts":["2027.1.1.1"]}`
    expect standing("{coat}.1") == ([id], [id]) and standing("{hat}.1") == ([id], [])
    expect look_up(coat).json_at("conditions.0.is_released") == "false"
    expect refusal(release(id, [coat, spoon])) == "409 unchanged"

    belt = issued(scene.post_part(coat, "belt", each(none, some("2027.1.1.1"))))
    expect standing(belt) == ([id], [])
    expect standing(issued(scene.post_part(coat, "button"))) == ([id], [])
  })
}

test "a whole release frees every part, even one that's recorded later" {
  with_server(() => {
    gift = add_gift("Ada")
    ids = ["other", "no_loan", "no_exhibit"].map(kind => add_condition(gift, kind, [gift]))
    clock = add_object(gift, "Clock")

    // Freeing each of its parts leaves a condition to be wholly released.
    for id in [3, 1] { expect release(id, [gift]).status() == 201 }
    expect release(1).body.ends_with(`"action":"released","condition_id":1}`)
    vase = add_object(gift, "Vase")
    expect standing("{clock}.1") == (ids, [1, 3]) and standing("{vase}.1") == (ids, [1])
    expect [0, 1, 2].map(at => look_up(gift).json_at("conditions.{at}.is_released"))
      == ["true", "false", "false"]
    expect refusal(release(1)) == "409 unchanged" and refusal(release(1, [vase])) == "409 unchanged"
    expect scene.post_condition(gift, "other", [gift]).json_at("is_released") == "false"
  })
}

test "a release reads its numbers as a loan does, whatever the status, and follows a regrouping" {
  with_server(() => {
    gift = add_gift("Ada")
    (box, doll) = (add_object(gift, "Box", ["a", "b", "c", "d"]), add_object(gift, "Doll"))
    id = add_condition(gift, "no_exhibit", [gift], until: each(none, some("2027-02-28")))
    scene.dispose_of(["{box}.1", doll])
    expect scene.lend(["{box}.2"]).status() == 201
    expect issued(scene.split_off(box, ["{box}.4"])) == "2027.1.3"
    expect refusal(release(id, [box, "2027.9"])) == `400 unknown_number ["2027.9"]`
    expect refusal(release(id, [box, doll])) == `409 empty_number ["2027.1.2"]`

    reply = release(id, ["{box}.4", box, "{box}.2"])
    expect reply.json_at("parts") == `["2027.1.3.1","2027.1.1.2","2027.1.1.3"]`
    expect release(id, [gift, "{box}.1"]).json_at("parts") == `["2027.1.1.1"]`
    expect issued(scene.make_set(["{box}.3", "{box}.4"])) == "2027.1.4"
    expect standing("2027.1.4.2") == ([id], [id])
    expect curator().get("/changes").json_at("items.0") == reply.body
  })
}

test "a release with no reason, a null or an empty list frees nothing" {
  with_server(() => {
    gift = add_gift("Ada")
    id = add_condition(gift, "no_loan", [add_object(gift, "Cup")])
    for body in [
      "",
      `{}`,
      `{"reason":""}`,
      `{"reason":"Lifted","numbers":null}`,
      `{"reason":"Lifted","numbers":[]}`,
      `{"reason":"Lifted","number":"2027.1.1"}`,
    ] {
      expect curator().post("/conditions/{id}/release", body).status() == 400
    }

    expect release(id + 1).status() == 404 and release(id + 1, ["2027.9"]).status() == 404
    expect standing("2027.1.1.1") == ([id], [])
  })
}

test "of two releases at once, the later frees only what's left" {
  with_server(() => {
    gift = add_gift("Ada")
    cup = add_object(gift, "Cup")
    id = add_condition(gift, "no_loan", [gift])
    wanted: List<List<Text>?> = [each(none, some([gift])), each(none, some([cup]))]
    replies = simulate(only: [], () => tasks.map(wanted, numbers => release(id, numbers)))
    made = replies.filter(reply => reply.status() == 201).sorted_by(reply => reply.int_at("id"))
    expect made.size == replies.count(reply => reply.status() != 409) and made.size >= 1
    expect curator().get("/changes").int_at("items.size") == made.size

    // Only a whole release has anything to add to another.
    if made is [first, second] {
      expect first.json_at("parts") == `["2027.1.1.1"]` and not second.contains("parts")
    }
  })
}

test "a freed coat can be disposed of, but not its belt or the hat" {
  with_server(() => {
    gift = add_gift("Ada")
    id = add_condition(gift, "no_disposal", [gift])
    (coat, hat) = (add_object(gift, "Coat"), add_object(gift, "Hat"))
    _ = release(id, [coat])
    belt = issued(scene.post_part(coat, "belt"))
    expect obstacles(propose([coat])) == ["no_disposal {belt}"]
    expect obstacles(propose([hat])) == ["no_disposal {hat}.1"]
    scene.dispose_of(["{coat}.1"])
  })
}

test "a freed spoon goes its own way, and the cup and saucer still stay together" {
  with_server(() => {
    gift = add_gift("Ada")
    id = add_condition(gift, "keep_together", [gift])
    tea = add_object(gift, "Tea things", ["cup", "saucer", "spoon"])
    _ = release(id, ["{tea}.3"])
    spoon = issued(scene.split_off(tea, ["{tea}.3"]))
    expect obstacles(lend(["{tea}.1"])) == ["keep_together {tea}.2"]
    expect obstacles(propose(["{tea}.1", spoon])) == ["keep_together {tea}.2"]
    expect lend([spoon]).status() == 201 and lend([tea]).status() == 201
  })
}

test "a proposed disposal needn't confirm a condition once all of its parts are free of it" {
  with_server(() => {
    gift = add_gift("Ada")
    id = add_condition(gift, "other", [gift])
    (clock, _) = (add_object(gift, "Clock", ["case", "key"]), add_object(gift, "Vase"))
    expect propose([clock]).int_at("to_confirm.0.id") == id
    _ = release(id, ["{clock}.1"])
    expect post_completion(1).text_at("code") == "unconfirmed"

    _ = release(id, each(none, some([clock])))
    expect curator().get("/disposals/1").json_at("to_confirm") == "[]"
    completed = post_completion(1)
    expect completed.text_at("state") == "disposed" and completed.json_at("confirmed") == "[]"
  })
}

test "only a whole release lets a gift's day pass a condition's last" {
  with_server(() => {
    gift = add_gift("Ada", "2026-05-01")
    id = add_condition(gift, "no_loan", [add_object(gift, "Cup")], until: "2026-06-01")
    expect release(id, [gift]).status() == 201
    expect refusal(scene.correct(gift, [("received_on", "2026-06-02")])) == "400 past_date"
    expect release(id).status() == 201
    expect scene.correct(gift, [("received_on", "2026-06-02")]).status() == 201
  })
}

test "a part that's found during a release is freed only if the entry lists it" {
  with_server(() => {
    gift = add_gift("Ada")
    coat = add_object(gift, "Coat")
    id = add_condition(gift, "no_loan", [coat])
    (entry, found) = simulate(
      only: [],
      () => tasks.all(() => release(id, [coat]), () => scene.post_part(coat, "belt")),
    )

    belt = issued(found)
    expect lend([belt]).status() == if entry.contains(belt) { 201 } else { 409 }
  })
}
