import keys
import tasks
import server/scenarios
import ./scene { add_gift, add_object, curator, gift_body, issued, look_up, with_server }

with scenarios, Keys, keys.KeyChecks = scene.fake_keys()

test "a gift needs a donor, and a day that has come" {
  with_server(() => {
    for body in [gift_body(" "), gift_body("Ada", "2027-03-03"), gift_body("Ada", "0227-02-01")] {
      expect curator().post("/gifts", body).status() == 400
    }

    expect curator().post("/gifts", gift_body("Ada", "2027-03-02")).status() == 201
  })
}

test "gifts are numbered within the year that they came, and a number leads to its donor" {
  with_server(() => {
    expect add_gift("Ada") == "2027.1"
    expect add_gift("Ben", "1998-12-31") == "1998.1"
    expect add_gift("Cy") == "2027.2"
    expect look_up("1998.1").text_at("gifts.0.credit_line") == "Gift of Ben"
    expect look_up("2027.3").status() == 404
  })
}

test "gifts that are recorded at once get different numbers" {
  with_server(() => {
    given = tasks.map_index(4, index => add_gift("Donor {index}"))
    expect given.sorted() == ["2027.1", "2027.2", "2027.3", "2027.4"]
  })
}

test "a retry doesn't record a gift twice, even if a reply is lost" {
  with_server(() => {
    client = curator().with_header("idempotency-key", "k")
    _ = simulate(only: [:lost_reply], () => client.post("/gifts", gift_body("Ada")))
    expect issued(client.post("/gifts", gift_body("Ada"))) == "2027.1"
    expect curator().get("/gifts").int_at("items.size") == 1
  })
}

test "objects are numbered under their gift, and parts under their object" {
  with_server(() => {
    (first, second) = (add_gift("Ada"), add_gift("Ben"))
    expect add_object(first, "Trunk") == "2027.1.1"
    expect add_object(second, "Doll") == "2027.2.1"
    expect add_object(first, "Teapot", ["pot", "lid"]) == "2027.1.2"
    expect look_up("2027.1").json_at("leads_to") == `["2027.1.1.1","2027.1.2.1","2027.1.2.2"]`
    expect look_up("2027.1.1").text_at("objects.0.parts.0.name") == "Trunk"

    lid = look_up("2027.1.2.2")
    expect lid.json_at("leads_to") == `["2027.1.2.2"]`
    expect lid.text_at("objects.0.title") == "Teapot"
    expect lid.text_at("objects.0.parts.1.name") == "lid"
    expect lid.text_at("objects.0.parts.1.donor") == "Ada"
    expect lid.text_at("gifts.0.credit_line") == "Gift of Ada"
  })
}

test "an object can only be recorded under a gift" {
  with_server(() => {
    object = add_object(add_gift("Ada"), "Trunk")
    for number in ["2027.2", "2027", object] {
      expect curator().post("/gifts/{number}/objects", `{"title":"Cup"}`).status() == 404
    }
  })
}
