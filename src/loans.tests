import keys
import tasks
import server/scenarios { day, kill, start, wait }
import ./scene {
  add_condition, add_gift, add_object, curator, lend, obstacles, part_at, with_server,
}

with scenarios, Keys, keys.KeyChecks = scene.fake_keys()

test "a loan keeps its parts until they're returned, even once it's overdue" {
  with_server(() => {
    teapot = add_object(add_gift("Ada"), "Teapot", ["pot", "lid"])
    loan = lend(["{teapot}.2", teapot], due_on: "2027-03-01")
    expect loan.status() == 201 and loan.json_at("parts") == `["2027.1.1.2","2027.1.1.1"]`
    expect part_at("{teapot}.1").status == "on_loan"

    kill()
    wait(day * 3)
    start([])
    expect obstacles(lend(["{teapot}.1"])) == ["on_loan 2027.1.1.1"]
    expect curator().get("/loans?state=on_loan").int_at("items.size") == 1

    expect curator().post("/loans/1/return", "").text_at("closed_on") == "2027-03-04"
    expect curator().get("/loans?state=on_loan").int_at("items.size") == 0
    expect lend([teapot]).status() == 201

    // Returning the first loan again doesn't free the second's parts.
    expect curator().post("/loans/1/return", "").status() == 409
    expect part_at("{teapot}.1").status == "on_loan"
  })
}

test "a loan needs things that exist, and a day that hasn't passed" {
  with_server(() => {
    (doll, empty) = (add_object(add_gift("Ada"), "Doll"), add_gift("Ben"))
    expect lend([doll], due_on: "2027-02-27").status() == 400
    expect lend([doll, "2027.9"]).json_at("details") == `["2027.9"]`
    expect lend([doll, empty]).text_at("code") == "empty_number"
    expect curator().get("/loans/1").status() == 404
    expect curator().post("/loans/1/return", "").status() == 404
  })
}

test "things that stay together are only lent together, and a refusal has every reason" {
  with_server(() => {
    gift = add_gift("Ada")
    (cup, saucer, doll) =
      (add_object(gift, "Cup"), add_object(gift, "Saucer"), add_object(gift, "Doll"))
    _ = add_condition(gift, "keep_together", [cup, saucer])
    _ = add_condition(gift, "no_loan", [doll], until: "2027-03-01")
    expect obstacles(lend([cup, doll])) == ["keep_together {saucer}.1", "no_loan {doll}.1"]
    expect lend([cup, saucer]).status() == 201

    kill()
    wait(day)
    start([])
    expect lend([doll]).status() == 201
  })
}

test "when one thing is lent to several borrowers at once, only one gets it" {
  with_server(() => {
    doll = add_object(add_gift("Ada"), "Doll")
    expect tasks.map_index(3, _ => lend([doll]).status()).sorted() == [201, 409, 409]
  })
}

test "a loan that's shown singly has what's still out and what has come back, and a list doesn't" {
  with_server(() => {
    teapot = add_object(add_gift("Ada"), "Teapot", ["pot", "lid"])
    loan = lend(["{teapot}.2", teapot])
    parts = `["2027.1.1.2","2027.1.1.1"]`
    expect loan.json_at("still_out") == parts and loan.json_at("returns") == "[]"

    returned = curator().post("/loans/1/return", "")
    expect returned.json_at("parts") == parts and returned.json_at("still_out") == "[]"
    expect returned.json_at("returns") == "[\{\"on\":\"2027-03-01\",\"parts\":{parts}}]"
    expect curator().get("/loans/1").body == returned.body
    expect curator().get("/loans").json_at("items.0").ends_with(`"closed_on":"2027-03-01"}`)
  })
}
