fn march(day: Int) -> Date { Date.of(2027, 3, day) else panic("March has that day") }

fn stored(id: Int) -> Part { Part { id, number: "2027.1.1.{id}", status: :in_store } }

fn rule(id: Int, kind: Kind, part_ids: List<Int>, until: Date? = none) -> Restriction {
  Restriction { id, kind, until, part_ids }
}

// Returns the ids of the parts that each breach names.
fn breaches(action: Action, ids: [Int], restrictions: [Restriction]) -> List<List<Int>> {
  _ = clear(action, ids.map(id => stored(id)), restrictions, march(2)) catch refusal {
    return refusal.breaches.map(breach => copy breach.part_ids)
  }

  []
}

test "a condition holds through its last day" {
  expect breaches(:lend, [1], [rule(1, :no_loan, [1], march(1))]) == []
  expect breaches(:lend, [1], [rule(1, :no_loan, [1], march(2))]) == [[1]]
  expect breaches(:lend, [1], [rule(1, :no_loan, [1], Date.of(9999, 12, 31))]) == [[1]]
}

test "a refusal names the parts that would be left behind, for each condition" {
  overlapping = [rule(1, :keep_together, [2, 1]), rule(2, :keep_together, [3, 2])]
  expect breaches(:lend, [2], overlapping) == [[1], [3]]
  expect breaches(:propose_disposal, [1, 2], overlapping) == [[3]]
  expect breaches(:lend, [3, 1, 2], overlapping) == []
  expect breaches(each(:exhibit, :regroup), [2], overlapping) == []
}

test "a part that's named twice doesn't stand in for its partner" {
  expect breaches(:lend, [1, 1], [rule(1, :keep_together, [1, 2])]) == [[2]]
}

test "a condition whose parts are all gone stops nothing" {
  expect breaches(:lend, [1], [rule(1, each(Kind.all), [])]) == []
}
