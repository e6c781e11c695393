// The database refuses a write that breaks a rule, even if a route were to send one. These are
// today's rules, and upgrades.tests has what happens to the rows of an older build.
import keys
import sql { Statement }
import server/db { Db }
import server/scenarios
import server/test_db
import ./scene { add_condition, add_gift, add_object, dispose_of, lend, propose, with_server }

with scenarios, Keys, keys.KeyChecks = scene.fake_keys()

// Runs `writes` in a transaction of their own.
fn commit(writes: [Statement]) {
  with db.Pool = db.new_pool(), Db = test_db.of_scene() {
    db.transaction(tx => {
      for write in writes { tx.execute(write) }
    })
  }
}

// Expects the rule or index named `by` to refuse `writes`.
fn expect_refusal(by: Str, writes: [Statement]) {
  commit(writes) catch problem {
    expect "{problem.detail()}".contains(by)
    return
  }

  panic("{by} let a bad write through")
}

fn hold_part(state: Str, part_id: Int) -> List<Statement> {
  [
    "insert into hold (id, state, opened_on) values (99, {state}, '2027-03-01')",
    """
      insert into held_part (hold_id, part_id, number)
      select 99, part_id, number from label where part_id = {part_id}
      """,
  ]
}

test "numbers, donors and conditions can't be changed or removed" {
  with_server(() => {
    (gift, _) = (add_gift("Ada"), add_gift("Ben"))
    _ = add_object(gift, "Doll")
    _ = add_condition(gift, "no_loan", [add_object(gift, "Cup")])
    expect_refusal("number_is_never_freed", [
      "insert into catalog_number values ('2027.3', '2027', 3, 'gift')",
      "delete from catalog_number where number = '2027.3'",
    ])

    expect_refusal("number_never_changes", ["update catalog_number set level = 'part'"])
    expect_refusal("gift_is_corrected_on_the_record", ["update gift set donor = 'Cy'"])
    expect_refusal("gift_keeps_its_number", [
      "insert into catalog_number values ('2027.3', '2027', 3, 'gift')",
      "update gift set number = '2027.3' where donor = 'Ben'",
    ])

    expect_refusal("gift_is_kept", ["delete from gift where donor = 'Ben'"])
    expect_refusal("part_keeps_its_donor", ["update part set gift = '2027.2' where id = 1"])
    expect_refusal("part_has_a_current_number", ["update label set is_current = false"])
    expect_refusal("label_is_only_retired", ["update label set object = '2027.1.1'"])
    expect_refusal("condition_never_changes", ["update condition set kind = 'other'"])
    expect_refusal("coverage_never_changes", ["update coverage set part_id = 1"])
    expect_refusal("coverage_is_kept", ["delete from coverage"])
  })
}

// No other row refers to this condition or this object, so only the rules protect them.
test "a condition that covers nothing yet can't be removed, nor an empty object renumbered" {
  with_server(() => {
    gift = add_gift("Ada")
    _ = add_condition(gift, "no_loan", [gift])
    expect_refusal("condition_is_kept", ["delete from condition"])
    expect_refusal("object_keeps_its_number", [
      "insert into catalog_number values ('2027.1.1', '2027.1', 1, 'object')",
      "insert into catalog_number values ('2027.1.2', '2027.1', 2, 'object')",
      "insert into object (number, title, description) values ('2027.1.1', 'Cup', '')",
      "update object set number = '2027.1.2'",
    ])
  })
}

test "a former number can't be removed" {
  with_server(() => {
    gift = add_gift("Ada")
    _ = scene.make_set([add_object(gift, "Cup"), add_object(gift, "Saucer")])
    expect_refusal("label_is_kept", ["delete from label where not is_current"])
  })
}

// Adds part 99 to 2027.1.1 at this position, with only these conditions.
fn add_part(position: Int, condition_ids: List<Int>, companion_id: Int? = none) -> List<Statement> {
  number = "2027.1.1.{position}"
  [
    "insert into catalog_number values ({number}, '2027.1.1', {position}, 'part')",
    "insert into part (id, gift, name, companion_id) values (99, '2027.1', 'lid', {companion_id})",
    "insert into label (number, object, part_id) values ({number}, '2027.1.1', 99)",
    "insert into coverage select '2027.1', unnest({condition_ids}::bigint[]), 99",
  ]
}

// Adds a condition to 2027.1 that names `covers`, but is only put on these parts.
fn insert_condition(covers: Str, is_on_whole_gift: Bool, part_ids: List<Int>) -> List<Statement> {
  [
    """
      insert into condition (id, gift, kind, wording, covers, is_on_whole_gift)
      values (99, '2027.1', 'no_loan', 'Not to leave town', array[{covers}], {is_on_whole_gift})
      """,
    "insert into coverage select '2027.1', 99, unnest({part_ids}::bigint[])",
  ]
}

test "no part misses a condition on its whole gift, whichever is recorded first" {
  with_server(() => {
    gift = add_gift("Ada")
    _ = add_object(gift, "Cup")
    id = add_condition(gift, "keep_together", [gift])
    expect_refusal("part_takes_its_gifts_conditions", add_part(2, []))
    commit(add_part(2, [id]))
    expect_refusal("condition_covers_its_whole_gift", insert_condition(gift, true, [1]))
    commit(insert_condition(gift, true, [1, 99]))
  })
}

test "a condition covers all that it names, including a part that has been moved out" {
  with_server(() => {
    gift = add_gift("Ada")
    pair = add_object(gift, "Pair", ["cup", "saucer"])
    expect scene.split_off(pair, ["{pair}.2"]).status() == 201
    expect_refusal("gifts_number_covers_all_of_it", insert_condition(gift, false, [1, 2]))
    for number in [pair, "{pair}.2", "2027.1.2", "2027.1.2.1"] {
      expect_refusal("condition_covers_what_it_names", insert_condition(number, false, [1]))
    }

    commit(insert_condition("{pair}.1", false, [1]))
  })
}

test "a new part can't miss a condition that's on all that its object still has" {
  with_server(() => {
    gift = add_gift("Ada")
    box = add_object(gift, "Box", ["gone", "moved", "cup", "saucer"])
    dispose_of(["{box}.1"])
    expect scene.split_off(box, ["{box}.2"]).status() == 201
    on_both = add_condition(gift, "no_loan", ["{box}.3", "{box}.4"])
    _ = add_condition(gift, "no_exhibit", ["{box}.3"])
    expect_refusal("part_takes_its_objects_conditions", add_part(5, []))
    commit(add_part(5, [on_both]))
  })
}

test "a found part can't have another donor or other conditions than its companion" {
  with_server(() => {
    gift = add_gift("Ada")
    tea = add_object(gift, "Tea things", ["tray", "teapot"])
    _ = add_object(add_gift("Ben"), "Spoon")
    id = add_condition(gift, "no_disposal", ["{tea}.2"], until: each(none, some("2027-02-28")))
    expect_refusal("part_has_its_companions_donor", add_part(3, [], companion_id: 3))
    expect_refusal("part_takes_its_companions_conditions", add_part(3, [], companion_id: 2))
    expect_refusal("part_takes_its_companions_conditions", add_part(3, [id], companion_id: 1))
    commit(add_part(3, [id], companion_id: 2))

    // The route says which part that is, so its parts are checked.
    lid = scene.issued(scene.post_part(tea, "lid", "{tea}.2"))
    companion = test_db.rows("select companion_id from part order by id offset 3 limit 1")
    expect companion == [["2"]] and scene.condition_ids(lid) == [id]
  })
}

test "a new condition can't miss a part that follows one that it covers, however far down" {
  with_server(() => {
    teapot = add_object(add_gift("Ada"), "Teapot")
    lid = scene.issued(scene.post_part(teapot, "lid", "{teapot}.1"))
    _ = (scene.post_part(teapot, "knob", lid), scene.post_part(teapot, "stand"))
    for part_ids in [[1, 2], [1, 3]] {
      writes = insert_condition("{teapot}.1", false, copy part_ids)
      expect_refusal("condition_covers_what_follows", writes)
    }

    expect_refusal("part_follows_an_earlier_one", ["update part set follows_companion = true"])
    commit(
      each(insert_condition("{teapot}.1", false, [1, 2, 3]), insert_condition(lid, false, [2, 3]))
    )
  })
}

fn condition_until(day: Str) -> List<Statement> {
  [
    """
      insert into condition (gift, kind, wording, until, is_on_whole_gift)
      values ('2027.1', 'no_loan', 'Not to leave town', {day}::text::date, true)
      """,
  ]
}

test "a new condition can't end before its own gift was received" {
  with_server(() => {
    _ = (add_gift("Ada", "2027-02-01"), add_gift("Ben", "1998-12-31"))
    expect_refusal("until_is_not_before_the_gift", condition_until("2027-01-31"))
    commit(condition_until("2027-02-01"))
  })
}

test "a hold can't break a donor's condition" {
  with_server(() => {
    gift = add_gift("Ada")
    pair = add_object(gift, "Pair", ["cup", "saucer"])
    (kind, state) = each(
      ("keep_together", "on_loan"),
      ("keep_together", "proposed_for_disposal"),
      ("no_loan", "on_loan"),
      ("no_exhibit", "on_exhibit"),
      ("no_disposal", "proposed_for_disposal"),
    )

    _ = add_condition(gift, kind, [pair], until: "2027-03-01")
    expect_refusal("new_hold_keeps_unreleased", hold_part(state, part_id: 1))
  })
}

// Gives part 1 another number in 2027.1.1.
fn renumber(day: Str?) -> List<Statement> {
  [
    "insert into catalog_number values ('2027.1.1.3', '2027.1.1', 3, 'part')",
    "update label set is_current = false, retired_on = {day}::date where part_id = 1",
    "insert into label (number, object, part_id) values ('2027.1.1.3', '2027.1.1', 1)",
  ]
}

test "a part can't be regrouped against its donor's condition" {
  with_server(() => {
    gift = add_gift("Ada")
    pair = add_object(gift, "Pair", ["cup", "saucer"])
    _ = add_condition(gift, "no_regrouping", ["{pair}.1"], until: each(none, some("2027-03-01")))
    expect_refusal("regrouping_keeps_unreleased", renumber(each(none, some("2027-03-01"))))
  })
}

test "a regrouping isn't stopped by a condition that has ended, or is about something else" {
  with_server(() => {
    gift = add_gift("Ada")
    pair = add_object(gift, "Pair", ["cup", "saucer"])
    _ = add_condition(gift, "no_regrouping", [pair], until: "2027-02-28")
    _ = add_condition(gift, "no_regrouping", ["{pair}.2"])
    _ = add_condition(gift, "keep_together", [pair])
    commit(renumber(each(none, some("2027-03-01"))))
    expect scene.part_at("{pair}.1").number == "{pair}.3"
  })
}

test "a disposal can't be completed against a later condition" {
  with_server(() => {
    gift = add_gift("Ada")
    _ = propose(["{add_object(gift, "Pair", ["cup", "saucer"])}.1"])
    _ = add_condition(gift, each("keep_together", "no_disposal"), [gift])
    expect_refusal("changed_hold_keeps_unreleased", [
      "update hold set state = 'disposed', closed_on = '2027-03-01'",
    ])
  })
}

fn mark_disposed(day: Str, confirmed: List<Int>) -> List<Statement> {
  [
    "update hold set state = 'disposed', closed_on = {day}::text::date, confirmed = {confirmed}::bigint[]",
  ]
}

test "nothing is disposed of until each `other` condition in force on it is confirmed" {
  with_server(() => {
    gift = add_gift("Ada")
    box = add_object(gift, "Box", ["clock", "key", "vase"])
    on_gift = add_condition(gift, "other", [gift])
    _ = propose(["{box}.1", "{box}.2"])
    on_key = add_condition(gift, "other", ["{box}.2"], until: "2027-03-01")
    _ = (add_condition(gift, "other", ["{box}.3"]), add_condition(gift, "no_loan", [gift]))
    expect_refusal("disposal_confirms_unreleased", mark_disposed("2027-03-01", [on_gift]))
    expect_refusal("disposal_confirms_unreleased", mark_disposed("2027-03-02", [on_key]))
    expect_refusal("disposal_begins_as_a_proposal", hold_part("disposed", part_id: 3))

    commit(
      each(mark_disposed("2027-03-01", [on_gift, on_key]), mark_disposed("2027-03-02", [on_gift]))
    )
    expect_refusal("hold_closes_once", ["update hold set confirmed = array[1, 2, 3]"])
  })
}

test "a held part can't be promised again, put back in store or regrouped" {
  with_server(() => {
    pair = add_object(add_gift("Ada"), "Pair", ["cup", "saucer"])
    dispose_of(["{pair}.1"])
    _ = lend(["{pair}.2"])
    part_id = each(1, 2)
    expect_refusal("one_active_hold", hold_part("on_exhibit", part_id))
    expect_refusal("hold_closes_once", ["update hold set state = 'withdrawn' where id = 1"])
    expect_refusal("part_is_freed_by_return_or_closing", ["update held_part set is_active = false"])
    expect_refusal("held_part_is_kept", ["delete from held_part"])
    expect_refusal("held_part_is_not_regrouped", [
      "insert into catalog_number values ('2027.1.1.3', '2027.1.1', 3, 'part')",
      "update label set is_current = false where part_id = 2",
      "insert into label (number, object, part_id) values ('2027.1.1.3', '2027.1.1', 2)",
    ])
  })
}

// Adds an early return to a loan, and has it bring back these parts.
fn return_early(loan_id: Int, part_ids: List<Int>, day: Str = "2027-03-01") -> List<Statement> {
  [
    "insert into early_return values (99, {loan_id}, {day}::text::date)",
    "update held_part set is_active = false, return_id = 99 where part_id = any({part_ids})",
  ]
}

test "an early return brings back nothing of another loan, an exhibit or a disposal" {
  with_server(() => {
    box = add_object(add_gift("Ada"), "Box", ["a", "b", "c", "d", "e"])
    _ = (lend(["{box}.1", "{box}.2"]), lend(["{box}.3"]))
    _ = (scene.exhibit(["{box}.4"]), propose(["{box}.5"]))
    for id in 3..=5 {
      expect_refusal("return_is_of_its_own_loan", return_early(1, [id]))
    }

    expect_refusal("early_return_loan_id_fkey", return_early(3, [4]))
    expect_refusal("early_return_leaves_something_out", return_early(1, [1, 2]))
    commit(return_early(1, [1]))
  })
}

test "an early return can't part things that stay together, unless the condition lets it" {
  with_server(() => {
    gift = add_gift("Ada")
    box = add_object(gift, "Box", ["cup", "saucer", "spoon", "tray", "at home"])
    _ = lend(["{box}.1", "{box}.2", "{box}.3", "{box}.4"])
    together = ["{box}.1", "{box}.2", "{box}.3", "{box}.5"]
    id = add_condition(gift, "keep_together", together, until: "2027-03-01")
    _ = (add_condition(gift, "no_loan", [gift]), scene.release(id, ["{box}.3"]))
    _ = scene.release(add_condition(gift, "keep_together", [gift]))
    for part_ids in [[1, 3], [2, 4]] {
      expect_refusal("early_return_keeps_things_together", return_early(1, copy part_ids))
    }

    commit(each(return_early(1, [1, 2]), return_early(1, [3]), return_early(1, [1], "2027-03-02")))
  })
}

test "a return can't be changed or undone, and a part is only in one" {
  with_server(() => {
    box = add_object(add_gift("Ada"), "Box", ["a", "b", "c"])
    _ = (lend([box]), scene.post_return(1, ["{box}.1"]))
    rule = "part_is_freed_by_return_or_closing"
    expect_refusal("early_return_never_changes", ["update early_return set made_on = '2027-01-01'"])
    expect_refusal("return_is_of_its_own_loan", ["delete from early_return"])
    expect_refusal(rule, return_early(1, [1]))
    expect_refusal("returned_part_is_not_out", ["update held_part set is_active = true"])
    expect_refusal(rule, [
      "update held_part set is_active = true, return_id = null where part_id = 1",
    ])
    expect_refusal(rule, ["update held_part set number = '2027.1.1.2' where part_id = 1"])

    // This is how an older build, which may still be serving, ends the loan.
    commit([
      "update hold set state = 'returned', closed_on = '2027-03-02'",
      "update held_part set is_active = false",
    ])

    expect scene.returns(scene.curator().get("/loans/1"))
      == ["2027-03-01 {box}.1", "2027-03-02 {box}.2 {box}.3"]
    expect_refusal(rule, ["update held_part set return_id = 1"])
    expect_refusal(rule, ["update held_part set return_id = null"])
    expect_refusal("early_return_leaves_something_out", return_early(1, []))
  })
}

// Adds an entry which says that one value was corrected.
fn corrected(number: Str, field: Str, from: Str, to: Str) -> List<Statement> {
  [
    "insert into entry values (99, '2027-03-01', 1, 'admin', 'A slip', 'corrected', {number}, 1)",
    "insert into corrected_value values (99, 0, {number}, {field}, {from}, {to})",
  ]
}

test "a gift only changes with an entry that has the old value and the new" {
  with_server(() => {
    (gift, other) = (add_gift("Ada"), add_gift("Ada"))
    rule = "gift_is_corrected_on_the_record"
    expect_refusal(rule, ["update gift set credit_line = 'Anonymous gift'"])
    expect_refusal(rule, ["update gift set received_on = '2027-01-01'"])
    expect_refusal(rule, ["update gift set description = 'A trunk'"])

    rename: List<Statement> = ["update gift set donor = 'Ben' where number = {gift}"]
    for donor in ["Ben", "Ada"] {
      expect scene.correct(gift, [("donor", donor)]).status() == 201
    }

    expect_refusal(rule, rename)
    expect_refusal(rule, rename + corrected(gift, "donor", "Cy", "Ben"))
    expect_refusal(rule, rename + corrected(gift, "donor", "Ada", "Cy"))
    expect_refusal(rule, rename + corrected(gift, "credit_line", "Ada", "Ben"))
    expect_refusal(rule, rename + corrected(other, "donor", "Ada", "Ben"))
    commit(rename + corrected(gift, "donor", "Ada", "Ben"))
  })
}

test "an object or a part only changes with an entry that has the old value and the new" {
  with_server(() => {
    gift = add_gift("Ada")
    (cup, doll) = (add_object(gift, "Cup"), add_object(gift, "Doll"))
    for title in ["Mug", "Cup"] {
      expect scene.correct(cup, [("title", title)]).status() == 201
    }

    expect scene.make_set([cup, doll]).status() == 201
    expect_refusal("object_is_corrected_on_the_record", ["update object set description = 'Old'"])

    (rule, number, field) = each(
      ("object_is_corrected_on_the_record", "2027.1.1", "title"),
      ("part_is_corrected_on_the_record", "2027.1.3.1", "name"),
    )

    rename: List<Statement> = if field == "title" {
      ["update object set title = 'Mug' where number = {cup}"]
    } else {
      ["update part set name = 'Mug' where id = 1"]
    }

    expect_refusal(rule, rename)
    expect_refusal(rule, rename + corrected(number, field, "Jug", "Mug"))
    expect_refusal(rule, rename + corrected(number, field, "Cup", "Jug"))
    expect_refusal(rule, rename + corrected("2027.1.3.2", field, "Cup", "Mug"))
    commit(rename + corrected(number, field, "Cup", "Mug"))
  })
}

fn move_gift(day: Str) -> List<Statement> {
  corrected("2027.1", "received_on", "2027-02-01", day)
    + ["update gift set received_on = {day}::text::date"]
}

test "a gift can't be moved past the last day of one of its conditions" {
  with_server(() => {
    gift = add_gift("Ada")
    _ = add_condition(gift, "no_loan", [gift], until: "2027-02-10")
    expect_refusal("gift_is_not_moved_past_an_until", move_gift("2027-02-11"))
    _ = scene.release(1, [add_object(gift, "Cup")])
    expect_refusal("gift_is_not_moved_past_an_until", move_gift("2027-02-11"))
    commit(move_gift("2027-02-10"))
  })
}

test "a correction's entry can't be changed, removed, added to or cut short" {
  with_server(() => {
    _ = scene.correct(add_gift("Ada"), [("donor", "Ben")])
    expect_refusal("entry_never_changes", ["update entry set reason = 'None'"])
    expect_refusal("entry_is_kept", [
      "insert into entry values (2, '2027-03-01', 1, 'admin', 'A slip', 'corrected', '2027.1', 0)",
      "delete from entry where id = 2",
    ])
    expect_refusal("corrected_value_never_changes", ["update corrected_value set old_value = 'Cy'"])
    expect_refusal("corrected_value_is_kept", ["delete from corrected_value"])
    expect_refusal("correction_keeps_its_lines", [
      "insert into corrected_value values (1, 1, '2027.1', 'description', '', 'A trunk')",
    ])
  })
}

test "a release can't be changed, undone, or stretched to another part" {
  with_server(() => {
    gift = add_gift("Ada")
    pair = add_object(gift, "Pair", ["cup", "saucer"])
    for kind in ["no_loan", "no_exhibit"] { _ = add_condition(gift, kind, [pair]) }
    _ = (scene.release(1, ["{pair}.1"]), scene.release(2))
    expect_refusal("entry_never_changes", ["update entry set is_whole = true, line_count = 0"])
    expect_refusal("entry_is_kept", ["delete from entry where is_whole"])
    expect_refusal("released_part_never_changes", ["update released_part set part_id = 2"])
    expect_refusal("released_part_is_kept", ["delete from released_part"])
    expect_refusal("release_keeps_its_lines", [
      "insert into released_part values (1, 1, 1, 2, '2027.1.1.2')",
    ])
  })
}

test "a release lets no other part go, and lifts no other condition" {
  with_server(() => {
    gift = add_gift("Ada")
    (pair, doll) = (add_object(gift, "Pair", ["cup", "saucer"]), add_object(gift, "Doll"))
    (kind, rule, writes) = each(
      ("keep_together", "new_hold_keeps_unreleased", hold_part("on_loan", part_id: 1)),
      ("no_loan", "new_hold_keeps_unreleased", hold_part("on_loan", part_id: 1)),
      ("no_regrouping", "regrouping_keeps_unreleased", renumber("2027-03-01")),
      ("no_disposal", "changed_hold_keeps_unreleased", mark_disposed("2027-03-01", [])),
      ("other", "disposal_confirms_unreleased", mark_disposed("2027-03-01", [])),
    )

    if kind == "no_disposal" or kind == "other" { _ = propose(["{pair}.1"]) }
    kept = add_condition(gift, kind, [gift])
    (partly, wholly) = (add_condition(gift, kind, [gift]), add_condition(gift, kind, [gift]))
    _ = (scene.release(kept, [doll]), scene.release(partly, [gift]), scene.release(wholly))
    expect_refusal(rule, writes)
    _ = scene.release(kept, ["{pair}.1"])
    commit(writes)
  })
}
