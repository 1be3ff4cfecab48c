// Each word is a client's letter, followed by that of its address's owner.
fn shifts_in(words: Str) -> List<(Int, Int)> {
  rows = words.words().map(word => {
    (client, owner) = (word[..1], word[1..])
    Row { client, owner: if owner == client { none } else { owner } }
  })

  find(rows).map(shift => (shift.index, shift.distance))
}

test "a shift may go either way, and begin partway down" {
  expect shifts_in("aa bc cd dx") == [(1, 1), (2, 1)]
  expect shifts_in("ax bx ca db") == [(2, -2), (3, -2)]
}

test "a shift is found when each client has several rows" {
  expect shifts_in("aa ab bb bc cc cx") == [(1, 1), (3, 1)]
}

test "a single slip or a swap isn't a shift" {
  expect shifts_in(each("", "aa bb", "ab bb", "ab ba")) == []
}
