import ./fixtures { reasons, recipient, send_all, state_with, submit }

test "one unapproved address freezes its whole batch, and no other" {
  var state = state_with(["ann", "bo", "cy"])
  submit(edit state, "odd", ["ann ann a", "bo other b"])
  submit(edit state, "fine", ["cy cy c"])
  expect reasons(state, "odd") == ["2: other@x.ch isn't one of bo's approved addresses"]
  expect send_all(edit state) == "fine/1"
}

test "the reason says whose address it is, or that the client is unknown" {
  var state = state_with(["ann", "bo"])
  submit(edit state, "q4", ["ann bo a", "dee dee d"])
  expect reasons(state, "q4")
    == ["1: bo@x.ch is approved for bo, and not for ann", "2: dee has no approved address"]
}

test "a couple may share an address, and a client may have two" {
  var state = state_with([])
  state.approve_addresses([
    recipient("ann", "home"),
    recipient("bo", "home"),
    recipient("bo", "bo"),
  ])
  submit(edit state, "q4", ["ann home a", "bo home b", "bo bo b"])
  expect send_all(edit state) == "q4/1 q4/2 q4/3"
}

test "withdrawing an address freezes the batches that are waiting to use it" {
  var state = state_with(["ann", "bo", "cy"])
  submit(edit state, "first", ["ann ann a", "bo bo b"])
  submit(edit state, "second", ["cy cy c"])
  state.approve_addresses([recipient("bo", "bo"), recipient("cy", "cy")])
  expect reasons(state, "first") == ["1: ann has no approved address"]
  expect send_all(edit state) == "second/1"
}

test "a batch stays frozen when its address is approved afterward" {
  var state = state_with([])
  submit(edit state, "q4", ["ann ann a"])
  state.approve_addresses([recipient("ann", "ann")])
  expect send_all(edit state) == ""
}
