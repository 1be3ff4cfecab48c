import ./fixtures { approve_all, reasons, recall_all, recipient, send_all, state_with, submit }
import ./state { Batch, Policy }

test "one unapproved address freezes its whole batch, and no other" {
  var state = state_with(["ann", "bo", "cy"])
  submit(edit state, "odd", ["ann ann a", "bo other b"])
  submit(edit state, "fine", ["cy cy c"])
  expect reasons(state, "odd") == ["2: other@x.ch isn't one of bo's approved addresses"]
  expect send_all(edit state) == "fine/1"
}

test "the reason says whose address it is, or that the client is unknown" {
  var state = state_with(["ann", "bo"])
  submit(edit state, "q4", ["ann bo a", "dee dee d"])
  expect reasons(state, "q4")
    == ["1: bo@x.ch is approved for bo, and not for ann", "2: dee has no approved address"]
}

test "a couple may share an address, and a client may have two" {
  var state = state_with([])
  state.approve_addresses([
    recipient("ann", "home"),
    recipient("bo", "home"),
    recipient("bo", "bo"),
  ])
  submit(edit state, "q4", ["ann home a", "bo home b", "bo bo b"])
  expect send_all(edit state) == "q4/1 q4/2 q4/3"
}

test "withdrawing an address freezes the batches that are waiting to use it" {
  var state = state_with(["ann", "bo", "cy"])
  submit(edit state, "first", ["ann ann a", "bo bo b"])
  submit(edit state, "second", ["cy cy c"])
  state.approve_addresses([recipient("bo", "bo"), recipient("cy", "cy")])
  expect reasons(state, "first") == ["1: ann has no approved address"]
  expect send_all(edit state) == "second/1"
}

test "a batch stays frozen when its address is approved afterward" {
  var state = state_with([])
  submit(edit state, "q4", ["ann ann a"])
  state.approve_addresses([recipient("ann", "ann")])
  expect send_all(edit state) == ""
}

// ## Earlier mailings

test "a client's new address is held until mail has gone to it" {
  var state = state_with(["ann"])
  submit(edit state, "q1", ["ann ann a1"])
  _ = send_all(edit state)
  state.approve_addresses([recipient("ann", "new")])
  submit(edit state, "q2", ["ann new a2"])
  expect reasons(state, "q2") == ["1: ann's mail has gone to ann@x.ch, and never to new@x.ch"]

  approve_all(edit state, "q2")
  expect send_all(edit state) == "q2/1"
  submit(edit state, "q3", ["ann new a3"])
  expect send_all(edit state) == "q3/1"
}

test "capitals don't hide that an address has had another client's mail" {
  var state = state_with(["ann"])
  submit(edit state, "q1", ["ann ann a"])
  _ = send_all(edit state)
  state.approve_addresses([recipient("ann", "Ann"), recipient("bo", "Ann")])
  submit(edit state, "q2", ["bo Ann b", "ann Ann a2", "ann Ann a3"])
  expect reasons(state, "q2") == [
    "1: Ann@x.ch has had mail for ann, and never for bo",
    "2: ann's mail has gone to ann@x.ch, and never to Ann@x.ch",
    "3: ann's mail has gone to ann@x.ch, and never to Ann@x.ch",
  ]
}

test "a shifted list is named as one" {
  var state = state_with(["ann", "bo", "cy"])
  submit(edit state, "q4", ["ann bo a", "bo cy b", "cy ann c"])
  expect reasons(state, "q4") == [
    "1: bo@x.ch is approved for bo, and not for ann",
    "1: several addresses, like this one, belong to the client 1 row below",
    "2: cy@x.ch is approved for cy, and not for bo",
    "2: several addresses, like this one, belong to the client 1 row below",
    "3: ann@x.ch is approved for ann, and not for cy",
  ]
}

test "earlier mailings give a shift away even if the approved list has it too" {
  var state = state_with(["ann", "bo", "cy"])
  submit(edit state, "q1", ["ann ann a1", "bo bo b1", "cy cy c1"])
  _ = send_all(edit state)
  state.approve_addresses([recipient("ann", "cy"), recipient("bo", "ann"), recipient("cy", "bo")])
  submit(edit state, "q2", ["ann cy a2", "bo ann b2", "cy bo c2"])
  expect reasons(state, "q2").last_items(2) == [
    "3: bo@x.ch has had mail for bo, and never for cy",
    "3: several addresses, like this one, belong to the client 1 row above",
  ]
  expect send_all(edit state) == ""
}

// ## Identical documents

test "a private document for two clients is held" {
  var state = state_with(["ann", "bo"])
  submit(edit state, "q4", ["ann ann a", "bo bo a"])
  expect reasons(state, "q4") == [
    "1: q4/2 addresses the same private document to bo",
    "2: q4/1 addresses the same private document to ann",
  ]
  expect send_all(edit state) == ""
}

test "a second copy freezes the first one's batch too, whichever is marked public" {
  var state = state_with(["ann", "bo", "cy"])
  (first, second) = each(("", ""), (" public", ""), ("", " public"))
  submit(edit state, "first", ["ann ann a{first}", "cy cy c"])
  submit(edit state, "second", ["bo bo a{second}"])
  expect send_all(edit state) == ""
}

test "a copy is held even if the first was sent or recalled" {
  var state = state_with(["ann", "bo"])
  submit(edit state, "first", ["ann ann a"])
  if each(true, false) { _ = send_all(edit state) } else { recall_all(edit state, "first") }
  submit(edit state, "second", ["bo bo a"])
  expect reasons(state, "second") == ["1: first/1 addresses the same private document to ann"]
}

test "a third copy voids the approval of the first two" {
  var state = state_with(["ann", "bo", "cy"])
  submit(edit state, "first", ["ann ann a", "bo bo a"])
  approve_all(edit state, "first")
  submit(edit state, "second", ["cy cy a"])
  expect reasons(state, "first")[0] == "1: second/1 addresses the same private document to cy"
  expect send_all(edit state) == ""
}

test "an item is held if a copy arrives while the sending command is putting it off" {
  var state = state_with(["ann", "bo"])
  submit(edit state, "first", ["ann ann a"])
  state.advance_to(fixtures.hold.ms())
  id = ItemId { batch: "first", number: 1 }
  expect state.start_sending(id) is not none
  submit(edit state, "second", ["bo bo a"])
  state.finish_sending(id, :not_sent)
  expect send_all(edit state) == ""
}

test "a public document may go to everyone" {
  var state = state_with(["ann", "bo"])
  submit(edit state, "news", ["ann ann n public", "bo bo n public"])
  expect send_all(edit state) == "news/1 news/2"
}

test "a batch that's run twice is held as a duplicate, unless the first was recalled" {
  var state = state_with(["ann"])
  submit(edit state, "first", ["ann ann a"])
  recall_all(edit state, "first")
  submit(edit state, "second", ["ann ann a"])
  expect send_all(edit state) == "second/1"
  submit(edit state, "third", ["ann ann a"])
  expect reasons(state, "third")
    == ["1: second/1 is the same document, for the same client and address"]
}

test "a row that's listed twice is a duplicate" {
  var state = state_with(["ann"])
  submit(edit state, "q4", ["ann ann a", "ann ann a"])
  expect reasons(state, "q4").size == 2 and send_all(edit state) == ""
}

test "a file name makes a duplicate for exactly 24 hours, whichever way the date has moved" {
  var state = state_with(["ann"])
  submit(edit state, "first", ["ann ann a"])
  (gap, is_duplicate) = each((24h, true), (24h + 1ms, false))
  batch = Batch { submitter: 1, submitted_at: Moment.epoch() + gap * each(1, -1), upload: "again" }
  remade = Letter { ..fixtures.letter("ann ann a"), document: "other bytes" }
  state.submit("again", batch, [remade], Policy { hold: 1m, flood_floor: 8 }, 0)
  expect reasons(state, "again").is_empty() != is_duplicate and reasons(state, "first") == []
}
