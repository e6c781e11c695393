import keys
import tasks
import server/scenarios { day, move_clock }
import ./scene {
  add_condition, add_gift, add_object, correct, curator, entries_for, release, with_server,
}

with scenarios, Keys, keys.KeyChecks = scene.fake_keys()

test "the record lists each entry as it was made, oldest first and a page at a time" {
  with_server(() => {
    (val, cy) = (scene.add_account("val", "volunteer"), scene.add_account("cy", "curator"))
    gift = add_gift("Ada")
    (cup, lid) = (add_object(gift, "Cpu"), add_object(gift, "Lid"))
    first = correct(cup, [("title", "Cup")], by: cy)
    move_clock(day)
    _ = (scene.make_set([cup, lid]), scene.new_token("successor", account_id: 3))
    (second, third) = (correct("{cup}.1", [("name", "cup")]), correct(gift, [("donor", "Ben")]))
    expect first.text_at("on") == "2027-03-01" and second.text_at("on") == "2027-03-02"

    page = val.get("/changes?limit=2")
    expect page.json_at("items") == "[{first.body},{second.body}]"
    expect val.get("/changes?after={page.text_at("next")}").json_at("items") == "[{third.body}]"
  })
}

test "a number keeps the corrections of its parts, their gifts and the objects that they've been in" {
  with_server(() => {
    (ada, ben, empty) = (add_gift("Ada"), add_gift("Ben"), add_gift("Cy"))
    (pair, spoon) = (add_object(ada, "Pair", ["cup", "saucer"]), add_object(ben, "Spoon"))
    for gift in [ada, ben, empty] { _ = correct(gift, [("description", "A box")]) }
    _ = (correct("{pair}.1", [("name", "mug")]), correct("{pair}.2", [("name", "dish")]))
    expect scene.issued(scene.make_set(["{pair}.1", spoon])) == "SET.1"
    for object in [pair, "SET.1"] { _ = correct(object, [("description", "Blue")]) }
    _ = correct("SET.1.1", [("name", "beaker")])

    expect entries_for("{pair}.1") == [1, 4, 6, 7, 8] and entries_for("SET.1.1") == [1, 4, 6, 7, 8]
    expect entries_for("{pair}.2") == [1, 5, 6] and entries_for(spoon) == [2, 7]
    expect entries_for(pair) == [1, 4, 5, 6, 7, 8] and entries_for(ada) == [1, 4, 5, 6, 7, 8]
    expect entries_for("SET.1") == [1, 2, 4, 6, 7, 8] and entries_for(empty) == [3]

    page = curator().get("/changes?number={spoon}&limit=1")
    rest = curator().get("/changes?number={spoon}&after={page.text_at("next")}")
    expect rest.int_at("items.size") == 1 and rest.int_at("items.0.id") == 7

    unknown = curator().get("/changes?number=2027.9")
    expect unknown.status() == 400 and unknown.text_at("code") == "unknown_number"
  })
}

test "a number keeps the releases that freed its parts, and a gift's keeps all of its conditions'" {
  with_server(() => {
    (gift, empty) = (add_gift("Ada"), add_gift("Ben"))
    (coat, hat) = (add_object(gift, "Coat"), add_object(gift, "Hat"))
    on_all = add_condition(gift, "no_disposal", [gift])
    on_hat = add_condition(gift, "no_loan", [hat])
    _ = release(on_all, [coat])
    expect entries_for(coat) == [1] and entries_for(hat) == [] and entries_for(gift) == [1]

    // The coat was already free of the first, and never had the second.
    _ = (release(on_all), release(on_hat), release(add_condition(empty, "other", [empty])))
    expect entries_for(coat) == [1] and entries_for(hat) == [2, 3] and entries_for(empty) == [4]
    expect entries_for(add_object(gift, "Vase")) == [2] and entries_for(gift) == [1, 2, 3]
    expect entries_for(scene.issued(scene.make_set([coat, hat]))) == [1, 2, 3]
  })
}

test "entries that are made at once all get in, and none turns up behind one that has been read" {
  with_server(() => {
    gifts = [add_gift("Ada"), add_gift("Ben")]
    _ = simulate(only: [], () => tasks.map(gifts, gift => {
      id = correct(gift, [("donor", "Cy")]).int_at("id")
      expect curator().get("/changes").int_at("items.{id - 1}.id") == id
    }))

    expect curator().get("/changes").int_at("items.size") == 2
  })
}
