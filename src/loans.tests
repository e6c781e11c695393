import json
import keys
import tasks
import server/scenarios { day, kill, move_clock, start, wait }
import ./scene {
  add_condition, add_gift, add_object, curator, lend, obstacles, part_at, post_return, refusal,
  returns, with_server,
}

with scenarios, Keys, keys.KeyChecks = scene.fake_keys()

test "a loan keeps its parts until they're returned, even once it's overdue" {
  with_server(() => {
    teapot = add_object(add_gift("Ada"), "Teapot", ["pot", "lid"])
    loan = lend(["{teapot}.2", teapot], due_on: "2027-03-01")
    expect loan.status() == 201 and loan.json_at("parts") == `["2027.1.1.2","2027.1.1.1"]`
    expect part_at("{teapot}.1").status == "on_loan"

    kill()
    wait(day * 3)
    start([])
    expect obstacles(lend(["{teapot}.1"])) == ["on_loan 2027.1.1.1"]
    expect curator().get("/loans?state=on_loan").int_at("items.size") == 1

    expect curator().post("/loans/1/return", "").text_at("closed_on") == "2027-03-04"
    expect curator().get("/loans?state=on_loan").int_at("items.size") == 0
    expect lend([teapot]).status() == 201

    // Returning the first loan again doesn't bring back the second's parts.
    expect curator().post("/loans/1/return", "").status() == 409
    expect part_at("{teapot}.1").status == "on_loan"
  })
}

test "numbers name the same parts in the same order, whether or not they share a level" {
  with_server(() => {
    (ada, ben) = (add_gift("Ada"), add_gift("Ben"))
    (box, doll) = (add_object(ada, "Box", ["a", "b", "c"]), add_object(ben, "Doll"))
    jug = scene.issued(scene.split_off(box, ["{box}.3", "{box}.1"]))
    spoon = "{add_object(add_gift("Cy"), "Spoon")}.1"
    cases: List<(List<Text>, List<Text>)> = [
      ([ben, ada], ["{doll}.1", "{jug}.2", "{box}.2", "{jug}.1"]),
      ([jug, doll, box], ["{jug}.1", "{jug}.2", "{doll}.1", "{box}.2"]),
      (["{doll}.1", "{box}.3", "{box}.2"], ["{doll}.1", "{jug}.1", "{box}.2"]),
    ]

    // The spoon's gift or its own number mixes the levels of each list.
    for (numbers, parts) in cases {
      for last in [none, some(spoon), some("2027.3")] {
        loan = lend(if last is some(number) { numbers + [number] } else { numbers })
        expected = if last is none { parts } else { parts + [spoon] }
        expect loan.json_at("parts") == json.encode(expected)
        expect post_return(loan.int_at("id")).status() == 200
      }
    }
  })
}

test "a loan needs things that exist, and a day that hasn't passed" {
  with_server(() => {
    (doll, empty) = (add_object(add_gift("Ada"), "Doll"), add_gift("Ben"))
    expect lend([doll], due_on: "2027-02-27").status() == 400
    expect lend([doll, "2027.9"]).json_at("details") == `["2027.9"]`
    expect lend([doll, empty]).text_at("code") == "empty_number"
    expect curator().get("/loans/1").status() == 404
    expect curator().post("/loans/1/return", "").status() == 404
  })
}

test "things that stay together are only lent together, and a refusal has every reason" {
  with_server(() => {
    gift = add_gift("Ada")
    (cup, saucer, doll) =
      (add_object(gift, "Cup"), add_object(gift, "Saucer"), add_object(gift, "Doll"))
    _ = add_condition(gift, "keep_together", [cup, saucer])
    _ = add_condition(gift, "no_loan", [doll], until: "2027-03-01")
    expect obstacles(lend([cup, doll])) == ["keep_together {saucer}.1", "no_loan {doll}.1"]
    expect lend([cup, saucer]).status() == 201

    kill()
    wait(day)
    start([])
    expect lend([doll]).status() == 201
  })
}

test "when one thing is lent to several borrowers at once, only one gets it" {
  with_server(() => {
    doll = add_object(add_gift("Ada"), "Doll")
    expect tasks.map_index(3, _ => lend([doll]).status()).sorted() == [201, 409, 409]
  })
}

test "a loan that's shown singly has what's still out and what has come back, and a list doesn't" {
  with_server(() => {
    teapot = add_object(add_gift("Ada"), "Teapot", ["pot", "lid"])
    loan = lend(["{teapot}.2", teapot])
    parts = `["2027.1.1.2","2027.1.1.1"]`
    expect loan.json_at("still_out") == parts and loan.json_at("returns") == "[]"

    returned = curator().post("/loans/1/return", "")
    expect returned.json_at("parts") == parts and returned.json_at("still_out") == "[]"
    expect returned.json_at("returns") == "[\{\"on\":\"2027-03-01\",\"parts\":{parts}}]"
    expect curator().get("/loans/1").body == returned.body
    expect curator().get("/loans").json_at("items.0").ends_with(`"closed_on":"2027-03-01"}`)
  })
}

fn whereabouts(number: Str) -> (Text, Int?) {
  part = part_at(number)
  (part.status, part.hold_id)
}

test "a loan comes back a few things at a time, while what's back is regrouped and lent again" {
  with_server(() => {
    gift = add_gift("Ada", "2026-05-01")
    _ = add_object(gift, "Teacup", ["cup", "saucer", "spoon"])
    _ = (add_object(gift, "Tray"), add_object(gift, "Jug"))
    all_four = `["2026.1.1.1","2026.1.1.2","2026.1.1.3","2026.1.2.1"]`
    lent = lend(["2026.1.1", "2026.1.2"], due_on: "2099-01-01")
    expect lent.json_at("still_out") == all_four and lent.json_at("returns") == "[]"

    // The tray comes back.
    first = post_return(1, ["2026.1.2"])
    expect first.text_at("state") == "on_loan" and not first.contains("closed_on")
    expect first.json_at("parts") == all_four and returns(first) == ["2027-03-01 2026.1.2.1"]
    expect first.json_at("still_out") == `["2026.1.1.1","2026.1.1.2","2026.1.1.3"]`
    expect whereabouts("2026.1.2.1") == ("in_store", none)
    expect whereabouts("2026.1.1.1") == ("on_loan", some(1))

    // Refusals change nothing.
    expect refusal(post_return(1, ["2026.1.3", "2026.1.1.1", "2026.1.2"]))
      == `409 not_on_loan ["2026.1.3","2026.1.2"]`
    expect refusal(post_return(1, ["2026.9"])) == `400 unknown_number ["2026.9"]`
    for body in [`{"numbers":[]}`, `{"numbers":null}`, `{"number":["2026.1.1.1"]}`, "null"] {
      expect curator().post("/loans/1/return", body).status() == 400
    }

    expect post_return(1, ["2026.1.1.1"], by: scene.add_account("val", "volunteer")).status() == 403
    expect post_return(99, ["2026.1.1.1"]).status() == 404
    expect curator().get("/loans/1").body == first.body
    expect whereabouts("2026.1.1.1") == ("on_loan", some(1))

    // The tray joins a set, which goes out on another loan.
    expect scene.issued(scene.make_set(["2026.1.2", "2026.1.3"])) == "2026.1.4"
    expect lend(["2026.1.4"], due_on: "2099-01-01").int_at("id") == 2
    expect curator().get("/loans/1").body == first.body
    expect refusal(post_return(1, ["2026.1.4.1"])) == `409 not_on_loan ["2026.1.4.1"]`
    expect refusal(post_return(1, ["2026.1.2"])) == `409 empty_number ["2026.1.2"]`

    second = post_return(1, ["2026.1.1.3", "2026.1.1.1", "2026.1.1.3"])
    expect returns(second) == returns(first) + ["2027-03-01 2026.1.1.1 2026.1.1.3"]
    expect second.json_at("still_out") == `["2026.1.1.2"]`
    expect curator().get("/loans?state=on_loan").int_at("items.size") == 2

    // The gift's number only brings back what's out on this loan.
    third = post_return(1, ["2026.1"])
    expect returns(third) == returns(second) + ["2027-03-01 2026.1.1.2"]
    expect third.text_at("state") == "returned" and third.text_at("closed_on") == "2027-03-01"
    expect third.json_at("still_out") == "[]" and third.json_at("parts") == all_four
    for part in ["2026.1.4.1", "2026.1.4.2"] { expect whereabouts(part) == ("on_loan", some(2)) }
    for again in [post_return(1, ["2026.1.1.1"]), post_return(1)] {
      expect refusal(again) == "409 closed"
    }

    expect returns(post_return(2, ["2026.1.3.1"])) == ["2027-03-01 2026.1.4.2"]
    last = post_return(2)
    expect returns(last) == ["2027-03-01 2026.1.4.2", "2027-03-01 2026.1.4.1"]
    expect last.text_at("state") == "returned"
    expect curator().get("/changes").json_at("items") == "[]"
  })
}

test "each return keeps its own day, and lists its parts in the loan's order" {
  with_server(() => {
    box = add_object(add_gift("Ada"), "Box", ["a", "b", "c", "d"])
    _ = lend(["{box}.4", "{box}.3", box])
    early = post_return(1, ["{box}.1", "{box}.3"])
    expect early.json_at("still_out") == `["2027.1.1.4","2027.1.1.2"]`

    move_clock(day * 2)
    last = curator().post("/loans/1/return", each("", `{}`, `{"numbers":["2027.1.1"]}`))
    expect returns(last) == ["2027-03-01 {box}.3 {box}.1", "2027-03-03 {box}.4 {box}.2"]
    expect last.text_at("closed_on") == "2027-03-03"
  })
}

test "a return's codes come in order, and name each number once" {
  with_server(() => {
    (gift, empty) = (add_gift("Ada"), add_gift("Ben"))
    (cup, doll) = (add_object(gift, "Cup"), add_object(gift, "Doll"))
    _ = (lend([cup]), scene.exhibit([doll]))
    expect refusal(post_return(1, [doll, empty])) == `409 empty_number ["2027.2"]`
    expect refusal(post_return(1, [doll, cup, doll])) == `409 not_on_loan ["2027.1.2"]`
    expect post_return(2, [doll]).status() == 404
    expect post_return(1, [gift]).text_at("state") == "returned"
    expect post_return(1, [each(empty, "2027.9")]).text_at("code") == "closed"
    expect whereabouts("{doll}.1") == ("on_exhibit", some(2))
  })
}

test "things that stay together only come back together, until the condition ends or is released" {
  with_server(() => {
    gift = add_gift("Ada")
    (pair, tray) = (add_object(gift, "Pair", ["cup", "saucer"]), add_object(gift, "Tray"))
    id = add_condition(gift, "keep_together", [pair], until: "2027-03-01")
    lent = lend([gift])
    expect refusal(post_return(1, ["{pair}.1", tray]))
      == `409 blocked [{"reason":"keep_together","condition_id":1,"parts":["2027.1.1.2"]}]`
    expect post_return(1, ["{pair}.1", add_object(gift, "Doll")]).text_at("code") == "not_on_loan"
    expect curator().get("/loans/1").body == lent.body
    expect returns(post_return(1, [tray])) == ["2027-03-01 {tray}.1"]

    match each(0..4) {
      0 => move_clock(day)
      1 => _ = scene.release(id)
      2 => _ = scene.release(id, ["{pair}.1"])
      else => _ = scene.release(id, ["{pair}.2"])
    }

    expect post_return(1, ["{pair}.1"]).json_at("still_out") == `["2027.1.1.2"]`
  })
}

test "a later condition only ties together what's still out on the same loan" {
  with_server(() => {
    gift = add_gift("Ada")
    box = add_object(gift, "Box", ["cup", "saucer", "back early", "elsewhere", "at home"])
    tray = add_object(gift, "Tray")
    _ = (lend(["{box}.1", "{box}.2", "{box}.3", tray]), lend(["{box}.4"]))
    _ = post_return(1, ["{box}.3"])
    _ = (add_condition(gift, "keep_together", [box]), add_condition(gift, "no_loan", [gift]))
    expect obstacles(post_return(1, ["{box}.2"])) == ["keep_together {box}.1"]
    expect post_return(1, [box]).json_at("still_out") == `["2027.1.2.1"]`
    expect post_return(2, each(none, some([box]))).text_at("state") == "returned"
  })
}

test "of two returns at once, the second takes back what the first left, and ends the loan" {
  set_time_limit(120s)
  with_server(() => {
    pair = add_object(add_gift("Ada"), "Pair", ["cup", "saucer"])
    _ = lend([pair])
    others: List<Text>? = each(some(["{pair}.2"]), none)
    (cup, other) = simulate(
      only: [],
      () => tasks.all(() => post_return(1, ["{pair}.1"]), () => post_return(1, others)),
    )

    loan = curator().get("/loans/1")
    expect other.status() == 200 and loan.text_at("state") == "returned"
    if cup.status() == 200 {
      expect returns(loan).sorted() == ["2027-03-01 {pair}.1", "2027-03-01 {pair}.2"]
    } else {
      expect others is none and cup.text_at("code") == "closed"
      expect returns(loan) == ["2027-03-01 {pair}.1 {pair}.2"]
    }
  })
}

test "a part that's returned twice and lent again, all at once, never leaves its new loan" {
  set_time_limit(120s)
  with_server(() => {
    pair = add_object(add_gift("Ada"), "Pair", ["cup", "saucer"])
    _ = lend([pair])
    replies = simulate(only: [], () => tasks.map_index(3, index => {
      if index < 2 { post_return(1, ["{pair}.1"]) } else { lend(["{pair}.1"]) }
    }))

    expect replies[..2].map(reply => reply.status()).sorted() == [200, 409]
    expect returns(curator().get("/loans/1")) == ["2027-03-01 {pair}.1"]
    if replies[2].status() == 201 {
      expect whereabouts("{pair}.1") == ("on_loan", some(replies[2].int_at("id")))
    } else {
      expect obstacles(replies[2]) == ["on_loan {pair}.1"]
      expect whereabouts("{pair}.1") == ("in_store", none)
    }
  })
}

test "whatever fails during a return, it's recorded once" {
  set_time_limit(120s)
  with_server(() => {
    pair = add_object(add_gift("Ada"), "Pair", ["cup", "saucer"])
    _ = lend([pair])
    client = curator().with_header("idempotency-key", "k")
    _ = simulate(() => post_return(1, ["{pair}.1"], by: client))
    is_recorded = not returns(curator().get("/loans/1")).is_empty()
    expect (part_at("{pair}.1").status == "in_store") == is_recorded
    expect returns(post_return(1, ["{pair}.1"], by: client)) == ["2027-03-01 {pair}.1"]
  })
}
