import keys
import tasks
import server/scenarios { Reply }
import ./scene {
  Terms, add_condition, add_gift, add_object, curator, dispose_of, exhibit, issued, lend, look_up,
  obstacles, part_at, post_completion, propose, refusal, with_server,
}

with scenarios, Keys, keys.KeyChecks = scene.fake_keys()

test "after a disposal, its numbers still lead to the donor and aren't given out again" {
  with_server(() => {
    gift = add_gift("Ada")
    teapot = add_object(gift, "Teapot", ["pot", "lid"])
    dispose_of(["{teapot}.2"])
    expect issued(curator().post("/objects/{teapot}/parts", `{"name":"strainer"}`)) == "{teapot}.3"

    dispose_of([teapot])
    expect curator().get("/disposals/2").json_at("parts") == `["2027.1.1.1","2027.1.1.3"]`
    expect curator().post("/objects/{teapot}/parts", `{"name":"spout"}`).status() == 409
    expect add_object(gift, "Doll") == "2027.1.2"
    expect look_up(teapot).text_at("gifts.0.credit_line") == "Gift of Ada"
    expect part_at("{teapot}.2").status == "disposed"

    expect obstacles(lend(["{teapot}.2"])) == ["disposed {teapot}.2"]
    expect lend([teapot]).text_at("code") == "empty_number"
    expect curator().post("/disposals/1/{each("withdraw", "complete")}", "").status() == 409
  })
}

test "a proposal is checked against conditions, loans and exhibits" {
  with_server(() => {
    gift = add_gift("Ada")
    tea = add_object(gift, "Tea things", ["cup", "saucer", "lid", "spoon", "tongs"])
    _ = (lend(["{tea}.1"]), exhibit(["{tea}.2"]))
    _ = add_condition(gift, "no_disposal", ["{tea}.3"])
    _ = add_condition(gift, "keep_together", ["{tea}.4", "{tea}.5"])
    expect obstacles(propose(["{tea}.1", "{tea}.2", "{tea}.3", "{tea}.4"]))
      == ["on_loan {tea}.1", "on_exhibit {tea}.2", "no_disposal {tea}.3", "keep_together {tea}.5"]
    expect curator().get("/disposals").int_at("items.size") == 0
  })
}

test "a proposal holds its parts until it's withdrawn" {
  with_server(() => {
    doll = add_object(add_gift("Ada"), "Doll")
    expect propose([doll]).text_at("state") == "proposed_for_disposal"
    expect obstacles(lend([doll])) == ["proposed_for_disposal {doll}.1"]
    expect curator().post("/disposals/1/withdraw", "").text_at("state") == "withdrawn"

    // The withdrawn proposal can't be completed on the strength of a newer one.
    expect propose([doll]).status() == 201
    expect curator().post("/disposals/1/complete", "").text_at("code") == "closed"
    expect curator().get("/disposals?state=withdrawn").int_at("items.size") == 1
  })
}

test "a condition or a partner that turns up after the proposal stops the disposal" {
  with_server(() => {
    gift = add_gift("Ada")
    _ = add_condition(gift, "keep_together", [gift])
    cup = add_object(gift, "Cup")
    expect propose([cup]).status() == 201
    saucer = add_object(gift, "Saucer")
    _ = add_condition(gift, "no_disposal", [cup])
    expect obstacles(curator().post("/disposals/1/complete", ""))
      == ["keep_together {saucer}.1", "no_disposal {cup}.1"]
  })
}

test "a partner that turns up after the disposal isn't tied to what's gone" {
  with_server(() => {
    gift = add_gift("Ada")
    _ = add_condition(gift, "keep_together", [gift])
    dispose_of([add_object(gift, "Cup")])
    expect lend([add_object(gift, "Saucer")]).status() == 201
  })
}

test "of a loan, an exhibit and a proposal at once, only one gets the thing" {
  with_server(() => {
    doll = add_object(add_gift("Ada"), "Doll")
    statuses = tasks.map_index(3, index => match index {
      0 => lend([doll]).status()
      1 => exhibit([doll]).status()
      else => propose([doll]).status()
    })

    expect statuses.sorted() == [201, 409, 409]
  })
}

test "a proposal that's completed and withdrawn at once ends one way" {
  with_server(() => {
    doll = add_object(add_gift("Ada"), "Doll")
    _ = propose([doll])
    endings = ["complete", "withdraw"]
    statuses = tasks.map_index(2, i => curator().post("/disposals/1/{endings[i]}", "").status())
    expect statuses.sorted() == [200, 409]
    expect part_at("{doll}.1").status == if statuses[0] == 200 { "disposed" } else { "in_store" }
  })
}

// Returns a disposal's state, what it has to confirm, and what it has confirmed.
fn standing(reply: Reply) -> Text {
  "{reply.text_at("state")} {reply.json_at("to_confirm")} {reply.json_at("confirmed")}"
}

const family_first: Str = `{"id":1,"wording":"Offer it back to my family first"}`

// Its one condition is `family_first`.
fn add_worded_gift() -> Text {
  add_gift("Cy", "2026-05-01", [
    Terms { kind: "other", wording: "Offer it back to my family first" },
  ])
}

test "a clock isn't disposed of until a curator confirms what its donor asked" {
  with_server(() => {
    gift = add_worded_gift()
    clock = add_object(gift, "Clock")
    expect standing(propose([clock])) == "proposed_for_disposal [{family_first}] []"
    expect refusal(post_completion(1)) == "409 unconfirmed [1]"
    expect part_at("{clock}.1").status == "proposed_for_disposal"

    later = add_condition(gift, "other", [clock])
    ended = add_condition(gift, "other", [clock], until: "2026-06-01")
    expect curator().get("/disposals/1").json_at("to_confirm")
      == "[{family_first},\{\"id\":{later},\"wording\":\"As the deed says\"}]"
    expect refusal(post_completion(1, [1])) == "409 unconfirmed [{later}]"
    expect standing(post_completion(1, [ended, later, 1])) == "disposed [] [1,{later}]"
    expect standing(curator().get("/disposals/1")) == "disposed [] [1,{later}]"

    // Nothing that's recorded afterwards changes that.
    _ = add_condition(gift, "other", [gift])
    expect standing(curator().get("/disposals/1")) == "disposed [] [1,{later}]"
    expect curator().get("/disposals").json_at("items.0.confirmed") == "[1,{later}]"
  })
}

test "confirming lifts no ban, and only a disposal needs it" {
  with_server(() => {
    gift = add_worded_gift()
    vase = add_object(gift, "Vase")
    expect propose([vase]).status() == 201
    ban = add_condition(gift, "no_disposal", [vase])
    expect obstacles(post_completion(1)) == ["no_disposal {vase}.1"]
    expect obstacles(post_completion(1, [1, ban])) == ["no_disposal {vase}.1"]
    expect standing(curator().post("/disposals/1/withdraw", "")) == "withdrawn [] []"
    expect post_completion(1).text_at("code") == "closed"
    expect lend([vase]).status() == 201
  })
}

test "a completion whose body can't be read isn't taken for one without a body" {
  with_server(() => {
    _ = propose([add_object(add_gift("Ada"), "Doll")])
    for body in [`{"confirmed":"all"}`, `{"confirm":[1]}`, `{"confirmed":[1`] {
      expect curator().post("/disposals/1/complete", body).status() == 400
    }

    expect standing(post_completion(1, [7, -1, 7])) == "disposed [] []"
  })
}

test "a completion that's retried after a refusal or a lost reply is confirmed once" {
  with_server(() => {
    _ = propose([add_object(add_worded_gift(), "Clock")])
    client = curator().with_header("idempotency-key", "k")
    expect refusal(client.post("/disposals/1/complete", "")) == "409 unconfirmed [1]"
    body = `{"confirmed":[1]}`
    _ = simulate(only: [:lost_reply], () => client.post("/disposals/1/complete", body))
    expect standing(client.post("/disposals/1/complete", body)) == "disposed [] [1]"
  })
}

test "a condition that's recorded during a completion either stops it or comes after it" {
  with_server(() => {
    gift = add_worded_gift()
    _ = propose([add_object(gift, "Clock")])
    (reply, id) = simulate(
      only: [],
      () => tasks.all(() => post_completion(1, [1]), () => add_condition(gift, "other", [gift])),
    )

    if reply.status() == 200 {
      expect standing(reply) == "disposed [] [1]"
    } else {
      expect refusal(reply) == "409 unconfirmed [{id}]"
        and part_at("{gift}.1.1").status != "disposed"
    }
  })
}
