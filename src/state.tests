import ./fixtures { recipient, send_all, state_with, submit }
import ./protocol { Refusal }

const ann = Sighting { reviewer: 7, code: "ann's code" }

// The first item's address isn't approved.
fn frozen_batch() -> State {
  var state = state_with(["bo", "cy"])
  submit(edit state, "q4", ["ann ann a", "bo bo b", "cy cy c"])
  state
}

fn show(edit state: State, items: List<Int>, sighting: Sighting) {
  state.show(state.select(Selection { batch: "q4", items }), sighting)
}

fn approve(edit state: State, items: List<Int>, sighting: Sighting) -> Int {
  state.approve(Selection { batch: "q4", items }, sighting)
}

test "an approval covers only the items that were shown" {
  var state = frozen_batch()
  show(edit state, [2], ann)
  expect approve(edit state, [1, 2], ann) fails Refusal { .. }
  expect approve(edit state, [], ann) == 1
  expect send_all(edit state) == "q4/2"
}

test "a reviewer may approve some of the items that were shown" {
  var state = frozen_batch()
  show(edit state, [], ann)
  expect approve(edit state, [2, 3], ann) == 2
  expect send_all(edit state) == "q4/2 q4/3"
}

test "an approval needs the reviewer's own code" {
  var state = frozen_batch()
  show(edit state, [], ann)
  other = each(Sighting { ..ann, reviewer: 8 }, Sighting { ..ann, code: "a guess" })
  expect approve(edit state, [], other) fails Refusal { .. }
}

test "two reviewers can look at a batch at once" {
  var state = frozen_batch()
  show(edit state, [], ann)
  show(edit state, [], Sighting { reviewer: 8, code: "bo's code" })
  expect approve(edit state, [], ann) == 3
}

test "a new finding voids a review, and an approval that was already given" {
  var state = frozen_batch()
  show(edit state, [], ann)
  expect approve(edit state, [1], ann) == 1
  state.approve_addresses([recipient("bo", "bo")])
  expect approve(edit state, [], ann) fails Refusal { .. }
  expect send_all(edit state) == ""
}

test "an approval doesn't undo a recall" {
  var state = frozen_batch()
  show(edit state, [], ann)
  _ = state.recall("q4", [ItemId { batch: "q4", number: 1 }], 1)
  expect approve(edit state, [], ann) == 2
  expect send_all(edit state) == "q4/2 q4/3"
}
