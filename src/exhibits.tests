import keys
import server/scenarios
import ./scene {
  add_condition, add_gift, add_object, curator, exhibit, lend, obstacles, with_server,
}

with scenarios, Keys, keys.KeyChecks = scene.fake_keys()

test "one thing on show keeps its partners from being lent, until the exhibit closes" {
  with_server(() => {
    gift = add_gift("Ada")
    (cup, saucer) = (add_object(gift, "Cup"), add_object(gift, "Saucer"))
    _ = add_condition(gift, "keep_together", [gift])
    expect exhibit([cup]).status() == 201
    expect obstacles(lend([gift])) == ["on_exhibit {cup}.1"]
    expect obstacles(lend([saucer])) == ["keep_together {cup}.1"]
    expect curator().get("/exhibits?state=on_exhibit").text_at("items.0.title") == "Tea time"

    expect curator().post("/loans/1/return", "").status() == 404
    expect curator().post("/exhibits/1/close", "").text_at("state") == "closed"
    expect curator().get("/exhibits/1").json_at("parts") == `["2027.1.1.1"]`
    expect lend([gift]).status() == 201
    expect obstacles(exhibit([saucer])) == ["on_loan {saucer}.1"]
  })
}

test "a donor can forbid an exhibit" {
  with_server(() => {
    gift = add_gift("Ada")
    diary = add_object(gift, "Diary")
    _ = add_condition(gift, "no_exhibit", [diary])
    expect obstacles(exhibit([diary])) == ["no_exhibit {diary}.1"]
  })
}
