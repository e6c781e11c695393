import keys
import server/scenarios
import ./scene { curator, gift_body, with_server }

with scenarios, Keys, keys.KeyChecks = scene.fake_keys()

test "a gift needs a donor, and a day that has come" {
  with_server(() => {
    for body in [gift_body(" "), gift_body("Ada", "2027-03-03"), gift_body("Ada", "0227-02-01")] {
      expect curator().post("/gifts", body).status() == 400
    }

    expect curator().post("/gifts", gift_body("Ada", "2027-03-02")).status() == 201
  })
}
