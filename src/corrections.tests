import json { Json }
import keys
import tasks
import server/scenarios { Reply }
import ./scene { add_condition, add_gift, correct, curator, look_up, with_server }

with scenarios, Keys, keys.KeyChecks = scene.fake_keys()

data ShownChange is Json { number: Text, field: Text, from: Text, to: Text }

fn changed(reply: Reply) -> List<Text> {
  expect reply.status() == 201
  json.decode<List<ShownChange>>(reply.json_at("changes"))
    .map(change => "{change.number} {change.field}: {change.from} > {change.to}")
}

fn refusal(reply: Reply) -> Text { "{reply.status()} {reply.text_at("code")}" }

test "a misspelled donor is put right, with an entry that says who, when, why and from what" {
  with_server(() => {
    gift = add_gift("Ada Hail", "2026-05-01")
    values = [("description", ""), ("credit_line", "Gift of Ada Hale"), ("donor", "Ada Hale")]
    reply = correct(gift, values, by: scene.add_account("Cy", "curator"))
    expect changed(reply) == [
      "2026.1 donor: Ada Hail > Ada Hale",
      "2026.1 credit_line: Gift of Ada Hail > Gift of Ada Hale",
    ]

    expect reply.body.starts_with(
      `{"id":1,"on":"2027-03-01","by":{"id":2,"name":"Cy"},"reason":"A slip","action":"corrected",`
    )
    expect curator().get("/gifts?donor=Hail").int_at("items.size") == 0
    expect curator().get("/gifts?donor=Hale").text_at("items.0.credit_line") == "Gift of Ada Hale"
    expect refusal(correct(gift, values)) == "409 unchanged"
    expect refusal(correct(gift, [])) == "409 unchanged"
    expect correct("2026.9", values).status() == 404
    expect correct(gift, [("description", "A trunk")]).int_at("id") == 2
  })
}

test "a correction needs a reason, and keeps to each field's limits" {
  with_server(() => {
    gift = add_gift("Ada")
    for body in [
      `{"donor":"Ben"}`,
      `{"reason":" ","donor":"Ben"}`,
      "\{\"reason\":\"{"x".repeat(1001)}\",\"donor\":\"Ben\"}",
      `{"reason":"A slip","donor":"Ben","description":null}`,
      `{"reason":"A slip","number":"2027.2"}`,
      `{"reason":"A slip","donor":"B\u0000en"}`,
    ] {
      expect curator().post("/numbers/{gift}/corrections", body).status() == 400
    }

    for (field, limit) in [("donor", 200), ("credit_line", 1000), ("description", 4000)] {
      expect correct(gift, [(field, "é".repeat(limit + 1))]).status() == 400
      expect correct(gift, [(field, "é".repeat(limit))]).status() == 201
    }

    for (field, value) in [("donor", ""), ("credit_line", " "), ("received_on", "0227-02-01")] {
      expect correct(gift, [(field, value)]).status() == 400
    }
  })
}

test "a gift's day can't be in the future or after a condition's last, and moves no number" {
  with_server(() => {
    (gift, other) = (add_gift("Ada", "2026-05-01"), add_gift("Ben", "2026-05-01"))
    for until in [some("2026-07-01"), "2026-06-01", none] {
      _ = add_condition(gift, "no_loan", [gift], until)
    }

    expect refusal(correct(gift, [("received_on", "2999-01-01")])) == "400 future_date"
    expect refusal(correct(gift, [("received_on", "2026-06-02")])) == "400 past_date"
    expect correct(gift, [("received_on", "2026-06-01")]).status() == 201
    expect changed(correct(gift, [("received_on", "2025-12-30")]))
      == ["2026.1 received_on: 2026-06-01 > 2025-12-30"]
    expect look_up("2026.1").text_at("gifts.0.received_on") == "2025-12-30"
    expect add_gift("Cy", "2025-03-01") == "2025.1" and add_gift("Di", "2026-05-01") == "2026.3"
    expect scene.post_condition(gift, "no_loan", [gift], until: "2026-01-01").status() == 201

    expect refusal(correct(other, [("received_on", "2027-03-03")])) == "400 future_date"
    expect correct(other, [("received_on", "2027-03-02")]).status() == 201
  })
}

test "of two corrections at once, the second starts from what the first left" {
  with_server(() => {
    gift = add_gift("Ada")
    donors = ["Ben", "Cy"]
    replies =
      simulate(only: [], () => tasks.map(donors, donor => correct(gift, [("donor", donor)])))
    [first, second] = replies.sorted_by(reply => reply.int_at("id")) else panic("two were sent")
    expect first.text_at("changes.0.from") == "Ada"
    expect second.text_at("changes.0.from") == first.text_at("changes.0.to")
    expect look_up(gift).text_at("gifts.0.donor") == second.text_at("changes.0.to")
  })
}

test "a later day and a condition that ends before it aren't both saved" {
  with_server(() => {
    gift = add_gift("Ada", "2026-05-01")
    (one, other) = simulate(
      only: [],
      () => tasks.all(
        () => correct(gift, [("received_on", "2026-07-01")]),
        () => scene.post_condition(gift, "no_loan", [gift], until: "2026-06-01"),
      ),
    )

    expect [one.status(), other.status()].sorted() == [201, 400]
  })
}

test "whatever fails during a correction, it's made and recorded once" {
  set_time_limit(120s)
  with_server(() => {
    gift = add_gift("Ada")
    client = curator().with_header("idempotency-key", "k")
    _ = simulate(() => correct(gift, [("donor", "Ben")], by: client))
    expect changed(correct(gift, [("donor", "Ben")], by: client)) == ["2027.1 donor: Ada > Ben"]
    expect correct(gift, [("donor", "Cy")]).int_at("id") == 2
  })
}
