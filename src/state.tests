import ./fixtures { recipient, send_all, state_with, submit }

const ann = Sighting { reviewer: 7, code: "ann's code" }

// The first item's address isn't approved.
fn frozen_batch() -> State {
  var state = state_with(["bo", "cy"])
  submit(edit state, "q4", ["ann ann a", "bo bo b", "cy cy c"])
  state
}

fn show(edit state: State, items: List<Int>, sighting: Sighting) {
  state.show(state.select(Selection { batch: "q4", items }), sighting)
}

fn approve(edit state: State, items: List<Int>, sighting: Sighting) -> Int {
  state.approve(Selection { batch: "q4", items }, sighting)
}

test "an approval covers only the items that were shown" {
  var state = frozen_batch()
  show(edit state, [2], ann)
  expect approve(edit state, [1, 2], ann) fails Refusal { .. }
  expect approve(edit state, [], ann) == 1
  expect send_all(edit state) == "q4/2"
}

test "a reviewer may approve some of the items that were shown" {
  var state = frozen_batch()
  show(edit state, [], ann)
  expect approve(edit state, [2, 3], ann) == 2
  expect send_all(edit state) == "q4/2 q4/3"
}

test "an approval needs the reviewer's own code" {
  var state = frozen_batch()
  show(edit state, [], ann)
  other = each(Sighting { ..ann, reviewer: 8 }, Sighting { ..ann, code: "a guess" })
  expect approve(edit state, [], other) fails Refusal { .. }
}

test "two reviewers can look at a batch at once" {
  var state = frozen_batch()
  show(edit state, [], ann)
  show(edit state, [], Sighting { reviewer: 8, code: "bo's code" })
  expect approve(edit state, [], ann) == 3
}

test "a new finding voids a review, and an approval that was already given" {
  var state = frozen_batch()
  show(edit state, [], ann)
  expect approve(edit state, [1], ann) == 1
  state.approve_addresses([recipient("bo", "bo")])
  expect approve(edit state, [], ann) fails Refusal { .. }
  expect send_all(edit state) == ""
}

test "an approval doesn't undo a recall" {
  var state = frozen_batch()
  show(edit state, [], ann)
  _ = state.recall(Selection { batch: "q4", items: [1] }, 1)
  expect approve(edit state, [], ann) == 2
  expect send_all(edit state) == "q4/2 q4/3"
}

// ## The rules, broken on purpose

const first = ItemId { batch: "q4", number: 1 }

fn is_allowed(before: State, make_edit: fn(edit State) fails Refusal) -> Bool {
  var after = copy before, tx = saved_state.fake_tx("", Moment.epoch())
  make_edit(edit after)
  saved_state.run_rules(before, after, edit tx)
  tx.broken_rule is none
}

test "the rules refuse to revive or remove a recalled item" {
  var state = state_with(["ann"])
  submit(edit state, "q4", ["ann ann a"])
  fresh = state.item(first)
  expect is_allowed(state, after => { _ = after.recall(Selection { batch: "q4" }, 1) })
  _ = state.recall(Selection { batch: "q4" }, 1)
  expect not is_allowed(state, after => after.items.put(first, fresh))
  expect not is_allowed(state, after => after.items.remove(first))
}

test "the rules refuse to take back an item that the command may have sent" {
  var state = state_with(["ann"])
  submit(edit state, "q4", ["ann ann a"])
  var taken_back = state.item(first)
  is_recalled = each(true, false)
  if is_recalled { expect taken_back.recall(1) }

  state.advance_to(fixtures.hold.ms())
  expect state.start_sending(first) is not none
  if is_recalled { _ = state.recall(Selection { batch: "q4" }, 1) }
  expect not is_allowed(state, after => after.items.put(first, taken_back))

  outcome = each(Outcome.all)
  expect is_allowed(state, after => after.finish_sending(first, outcome))
}

test "the rules refuse to give a batch other documents" {
  var state = state_with(["ann"])
  submit(edit state, "q4", ["ann ann a"])
  expect is_allowed(state, after => submit(edit after, "next", ["ann ann b"]))
  expect not is_allowed(state, after => after.batches.remove("q4"))
  expect not is_allowed(state, after => {
    _ = after.batches.update("q4", batch => { batch.upload = "other" })
  })
}

test "the rules refuse to send an item early, or to turn the clock back" {
  var state = state_with(["ann"])
  submit(edit state, "q4", ["ann ann a"])
  var leaving = state.item(first)
  expect leaving.start_sending(fixtures.hold.ms())
  expect not is_allowed(state, after => after.items.put(first, leaving))
  expect not is_allowed(
    state,
    after => after.items.put(first, Item(leaving.letter, Moment.epoch(), 0, needs_check: false)),
  )

  state.advance_to(fixtures.hold.ms())
  expect is_allowed(state, after => after.items.put(first, leaving))
  expect not is_allowed(state, after => { after.uptime = 0 })
}

test "the rules refuse an approval without a review, or a finding that leaves its batch free" {
  var state = frozen_batch()
  var approved = state.item(first)
  approved.show(ann)
  approved.approve(ann)
  expect not is_allowed(state, after => after.items.put(first, approved))
  show(edit state, [], ann)
  expect is_allowed(state, after => after.items.put(first, approved))

  _ = approve(edit state, [], ann)
  flag = Flag(first, :flood, "too many")
  expect is_allowed(state, after => after.raise([flag]))
  expect not is_allowed(state, after => {
    _ = after.items.update(first, item => item.flag(flag.finding))
  })
}
