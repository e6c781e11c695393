import keys
import server/scenarios
import ./scene { add_gift, add_object, curator, with_server }

with scenarios, Keys, keys.KeyChecks = scene.fake_keys()

test "gifts are listed a page at a time, and found by part of a donor's name" {
  with_server(() => {
    for donor in ["Ada Hale", "Ben Ross", "Cy Hale"] { _ = add_gift(donor) }
    first = curator().get("/gifts?donor=hale&limit=1")
    expect first.text_at("items.0.number") == "2027.1"
    rest = curator().get("/gifts?donor=hale&after={first.text_at("next")}")
    expect rest.int_at("items.size") == 1 and rest.text_at("items.0.number") == "2027.3"
    expect curator().get("/gifts?donor=%25").int_at("items.size") == 0
  })
}

test "an object is found by its title or the name of a part" {
  with_server(() => {
    gift = add_gift("Ada")
    for title in ["Lidded jar", "Doll"] { _ = add_object(gift, title) }
    _ = add_object(gift, "Teapot", ["pot", "lid"])
    expect curator().get("/objects").int_at("items.size") == 3
    found = curator().get("/objects?word=LID")
    expect found.int_at("items.size") == 2 and found.text_at("items.1.number") == "2027.1.3"
  })
}
