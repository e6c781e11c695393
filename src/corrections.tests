import json { Json }
import keys
import tasks
import server/scenarios { Reply }
import ./scene {
  add_condition, add_gift, add_object, correct, curator, look_up, part_at, refusal, with_server,
}

with scenarios, Keys, keys.KeyChecks = scene.fake_keys()

data ShownChange is Json { number: Text, field: Text, from: Text, to: Text }

fn changed(reply: Reply) -> List<Text> {
  expect reply.status() == 201
  json.decode<List<ShownChange>>(reply.json_at("changes"))
    .map(change => "{change.number} {change.field}: {change.from} > {change.to}")
}

test "a misspelled donor is put right, with an entry that says who, when, why and from what" {
  with_server(() => {
    gift = add_gift("Ada Hail", "2026-05-01")
    values = [("description", ""), ("credit_line", "Gift of Ada Hale"), ("donor", "Ada Hale")]
    reply = correct(gift, values, by: scene.add_account("Cy", "curator"))
    expect changed(reply) == [
      "2026.1 donor: Ada Hail > Ada Hale",
      "2026.1 credit_line: Gift of Ada Hail > Gift of Ada Hale",
    ]

    expect reply.body.starts_with(
      `{"id":1,"on":"2027-03-01","by":{"id":2,"name":"Cy"},"reason":"A slip","action":"corrected",`
    )
    expect curator().get("/gifts?donor=Hail").int_at("items.size") == 0
    expect curator().get("/gifts?donor=Hale").text_at("items.0.credit_line") == "Gift of Ada Hale"
    expect refusal(correct(gift, values)) == "409 unchanged"
    expect refusal(correct(gift, [])) == "409 unchanged"
    expect correct("2026.9", values).status() == 404
    expect correct(gift, [("description", "A trunk")]).int_at("id") == 2
  })
}

test "a correction needs a reason, and keeps to each field's limits" {
  with_server(() => {
    gift = add_gift("Ada")
    for body in [
      `{"donor":"Ben"}`,
      `{"reason":" ","donor":"Ben"}`,
      "\{\"reason\":\"{"x".repeat(1001)}\",\"donor\":\"Ben\"}",
      `{"reason":"A slip","donor":"Ben","description":null}`,
      `{"reason":"A slip","number":"2027.2"}`,
      `{"reason":"A slip","donor":"B\u0000en"}`,
    ] {
      expect curator().post("/numbers/{gift}/corrections", body).status() == 400
    }

    for (field, limit) in [("donor", 200), ("credit_line", 1000), ("description", 4000)] {
      expect correct(gift, [(field, "é".repeat(limit + 1))]).status() == 400
      expect correct(gift, [(field, "é".repeat(limit))]).status() == 201
    }

    for (field, value) in [("donor", ""), ("credit_line", " "), ("received_on", "0227-02-01")] {
      expect correct(gift, [(field, value)]).status() == 400
    }
  })
}

test "a gift's day can't be in the future or after a condition's last, and moves no number" {
  with_server(() => {
    (gift, other) = (add_gift("Ada", "2026-05-01"), add_gift("Ben", "2026-05-01"))
    for until in [some("2026-07-01"), "2026-06-01", none] {
      _ = add_condition(gift, "no_loan", [gift], until)
    }

    expect refusal(correct(gift, [("received_on", "2999-01-01")])) == "400 future_date"
    expect refusal(correct(gift, [("received_on", "2026-06-02")])) == "400 past_date"
    expect correct(gift, [("received_on", "2026-06-01")]).status() == 201
    expect changed(correct(gift, [("received_on", "2025-12-30")]))
      == ["2026.1 received_on: 2026-06-01 > 2025-12-30"]
    expect look_up("2026.1").text_at("gifts.0.received_on") == "2025-12-30"
    expect add_gift("Cy", "2025-03-01") == "2025.1" and add_gift("Di", "2026-05-01") == "2026.3"
    expect scene.post_condition(gift, "no_loan", [gift], until: "2026-01-01").status() == 201

    expect refusal(correct(other, [("received_on", "2027-03-03")])) == "400 future_date"
    expect correct(other, [("received_on", "2027-03-02")]).status() == 201
  })
}

test "corrections follow a teapot into a set, and only reach their own gift" {
  with_server(() => {
    (ada, ben) = (add_gift("Ada Hale", "2026-05-01"), add_gift("Ben", "2026-05-01"))
    (teapot, spoon) = (add_object(ada, "Teapto"), add_object(ben, "Spoon"))
    expect changed(correct(teapot, [("title", "Teapot")]))
      == ["2026.1.1 title: Teapto > Teapot", "2026.1.1.1 name: Teapto > Teapot"]
    expect refusal(correct(teapot, [("title", "Teapot")])) == "409 unchanged"
    expect curator().get("/objects?word=Teapto").int_at("items.size") == 0

    expect scene.issued(scene.make_set([teapot, spoon])) == "SET.1"
    expect changed(correct(teapot, [("title", "Brown teapot")]))
      == ["2026.1.1 title: Teapot > Brown teapot"]
    expect look_up(teapot).text_at("former_object.title") == "Brown teapot"
    expect changed(correct("2026.1.1.1", [("name", "pot")])) == ["SET.1.1 name: Teapot > pot"]
    expect refusal(correct("SET.1.1", each([("name", "pot")], []))) == "409 unchanged"
    expect correct(ben, [("credit_line", "Anonymous gift")]).status() == 201
    expect part_at("SET.1.2").credit_line == "Anonymous gift"
    expect part_at("SET.1.1").credit_line == "Gift of Ada Hale" and part_at("SET.1.1").name == "pot"
  })
}

test "a new title renames just the parts that had it, in order of number and whatever their status" {
  with_server(() => {
    gift = add_gift("Ada")
    names: List<Text> = ["cup", "Cup", "Cup ", "Cups", "a", "b", "c", "d", "Cup", "Cup", "Cup"]
    (cups, other) = (add_object(gift, "Cup", names), add_object(gift, "Cup"))
    scene.dispose_of(["{cups}.2"])
    expect scene.lend(["{cups}.10"]).status() == 201
    expect scene.split_off(cups, ["{cups}.11"]).status() == 201
    expect changed(correct(cups, [("title", "Cup"), ("description", "Blue")]))
      == ["{cups} description:  > Blue"]
    expect changed(correct(cups, [("description", ""), ("title", "Mug")])) == [
      "{cups} title: Cup > Mug",
      "{cups} description: Blue > ",
      "{cups}.2 name: Cup > Mug",
      "{cups}.9 name: Cup > Mug",
      "{cups}.10 name: Cup > Mug",
    ]

    expect ["{cups}.10", "{cups}.11", "{other}.1"].map(number => part_at(number).name)
      == ["Mug", "Cup", "Cup"]
    expect changed(correct("{cups}.2", [("name", "shard")])) == ["{cups}.2 name: Mug > shard"]
  })
}

test "each level takes its own fields, and no other" {
  with_server(() => {
    cup = add_object(add_gift("Ada"), "Cup")
    for (number, own) in [
      ("2027.1", "donor credit_line received_on description"),
      ("2027.1.1.1", "name"),
      ("2027.1.1", "title description"),
    ] {
      for field in Field.all {
        status = correct(number, [(field.name, "2027-01-01")]).status()
        expect status == if own.contains(field.name) { 201 } else { 400 }
      }
    }

    for value in ["", "x".repeat(201)] {
      expect correct(cup, [("title", value)]).status() == 400
      expect correct("{cup}.1", [("name", value)]).status() == 400
    }
  })
}

test "of two corrections at once, the second starts from what the first left" {
  with_server(() => {
    gift = add_gift("Ada")
    donors = ["Ben", "Cy"]
    replies =
      simulate(only: [], () => tasks.map(donors, donor => correct(gift, [("donor", donor)])))
    [first, second] = replies.sorted_by(reply => reply.int_at("id")) else panic("two were sent")
    expect first.text_at("changes.0.from") == "Ada"
    expect second.text_at("changes.0.from") == first.text_at("changes.0.to")
    expect look_up(gift).text_at("gifts.0.donor") == second.text_at("changes.0.to")
  })
}

test "a later day and a condition that ends before it aren't both saved" {
  with_server(() => {
    gift = add_gift("Ada", "2026-05-01")
    (one, other) = simulate(
      only: [],
      () => tasks.all(
        () => correct(gift, [("received_on", "2026-07-01")]),
        () => scene.post_condition(gift, "no_loan", [gift], until: "2026-06-01"),
      ),
    )

    expect [one.status(), other.status()].sorted() == [201, 400]
  })
}

test "whatever fails during a correction, it's made and recorded once" {
  set_time_limit(120s)
  with_server(() => {
    gift = add_gift("Ada")
    client = curator().with_header("idempotency-key", "k")
    _ = simulate(() => correct(gift, [("donor", "Ben")], by: client))
    expect changed(correct(gift, [("donor", "Ben")], by: client)) == ["2027.1 donor: Ada > Ben"]
    expect correct(gift, [("donor", "Cy")]).int_at("id") == 2
  })
}
