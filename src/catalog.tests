import keys
import server/scenarios
import ./scene { add_gift, add_object, by_donor, by_word, curator, with_server }

with scenarios, Keys, keys.KeyChecks = scene.fake_keys()

test "gifts are listed a page at a time, and found by part of a donor's name" {
  with_server(() => {
    for donor in ["Ada Hale", "Ben Ross", "Cy Hale"] { _ = add_gift(donor) }
    first = curator().get("/gifts?donor=hale&limit=1")
    expect first.text_at("items.0.number") == "2027.1"
    rest = curator().get("/gifts?donor=hale&after={first.text_at("next")}")
    expect rest.int_at("items.size") == 1 and rest.text_at("items.0.number") == "2027.3"
    expect curator().get("/gifts?donor=%25").int_at("items.size") == 0
  })
}

test "an object is found by its title or the name of a part" {
  with_server(() => {
    gift = add_gift("Ada")
    for title in ["Lidded jar", "Doll"] { _ = add_object(gift, title) }
    _ = add_object(gift, "Teapot", ["pot", "lid"])
    expect curator().get("/objects").int_at("items.size") == 3
    found = curator().get("/objects?word=LID")
    expect found.int_at("items.size") == 2 and found.text_at("items.1.number") == "2027.1.3"
  })
}

test "a search ignores accents and the shape of an apostrophe, and shows what was typed" {
  with_server(() => {
    for donor in ["Ada", "Ben", "Mary O’Brien", "Émile Roy", "Rene\u{301}e Fox"] {
      _ = add_gift(donor, "2026-05-01")
    }

    expect by_donor("o'brien") == ["2026.3"] and by_donor("EMILE") == ["2026.4"]
    expect curator().get("/gifts?donor=o'brien").text_at("items.0.donor") == "Mary O’Brien"
    expect by_donor("Renee") == ["2026.5"] and by_donor("Ren\u{e9}e") == ["2026.5"]
    expect curator().get("/gifts?donor=Renee").text_at("items.0.donor") == "Rene\u{301}e Fox"
    expect by_donor("Áda") == ["2026.1"] and by_donor("%") == []
    expect scene.correct("2026.2", [("donor", "Zoë Ross")]).status() == 201
    expect by_donor("zoe") == ["2026.2"] and by_donor("Ben") == []

    _ = add_object("2026.1", "Teapot")
    expect add_object("2026.3", "Child's café chair", ["frame", "crêpe cushion"]) == "2026.3.1"
    expect by_word("child’s cafe") == ["2026.3.1"] and by_word("CREPE") == ["2026.3.1"]
    expect by_word("caf_") == [] and curator().get("/objects?word=caf%00").status() == 400
  })
}

// The spellings in a row are the same to a search, and no two rows are.
const alike: List<List<Text>> = [
  ["e", "E", "é", "È", "e\u{301}", "E\u{308}", "ệ", "ê\u{323}", "e\u{323}\u{302}"],
  ["c", "Ç", "č", "c\u{327}"],
  ["i", "I", "İ", "ı", "ï"],
  ["ø", "Ø", "ǿ", "Ø\u{301}"],
  ["ł", "Ł"],
  ["'", "‘", "’"],
  ["и", "И"],
  ["й", "Й"],
  ["か"],
  ["が"],
  ["🫖"],
  [""],
  ["%"],
  ["_"],
  ["."],
  ["*"],
  [`\`],
  ["["],
  ["("],
  ["|"],
]

test "each spelling finds all that are like it and no others, in a donor, a title or a part" {
  set_time_limit(5m)
  place = each("donor", "title", "part")
  with_server(() => {
    gift = add_gift("Ada")
    saved = alike.map(row => row.map(spelling => {
      text = "Ab{spelling}yz"
      match place {
        "donor" => add_gift(text)
        "title" => add_object(gift, text, ["lid"])
        else => add_object(gift, "Box", ["lid", text])
      }
    }))

    for index, row in alike {
      for spelling in row {
        sought = "b{spelling}y"
        found = if place == "donor" { by_donor(sought) } else { by_word(sought) }
        expect found == saved[index]
      }
    }
  })
}
