import ./fixtures { approve_all, reasons, recall_all, send_all, state_with, submit }
import ./state { State }

// The fixtures' floor is 8 items a day.
fn thirty_clients() -> State {
  clients = List.filled_by(30, n => "c{n}")
  state_with(clients.map(client => client[..]))
}

// Submits a statement for each of the first `count` clients.
fn submit_many(edit state: State, batch: Str, count: Size, day: Int) {
  rows = List.filled_by(count, n => "c{n} c{n} {batch}-{n}")
  submit(edit state, batch, rows.map(row => row[..]), day)
}

test "with no history, a batch is a flood once it's over the floor" {
  var state = thirty_clients()
  count = each(8, 9)
  submit_many(edit state, "q1", count, 0)
  expect reasons(state, "q1").is_empty() == (count == 8)
}

test "a batch is a flood once it's over twice the busiest day of the past 400" {
  var state = thirty_clients()
  submit_many(edit state, "q1", 10, 0)
  approve_all(edit state, "q1")
  _ = send_all(edit state)

  (count, day, is_ordinary) =
    each((20, 90, true), (21, 90, false), (20, 400, true), (20, 401, false))
  submit_many(edit state, "q2", count, day)
  expect reasons(state, "q2").is_empty() == is_ordinary
}

test "small batches add up to a flood, even if the first have been sent" {
  var state = thirty_clients()
  submit_many(edit state, "first", 8, 0)
  _ = send_all(edit state)
  submit_many(edit state, "second", 1, 0)
  expect reasons(state, "second")
    == ["1: 9 items within a day, where the busiest earlier day had 0"]
}

test "a flood that's been approved or recalled doesn't hold up the next batch" {
  var state = thirty_clients()
  submit_many(edit state, "first", 30, 0)
  if each(true, false) { approve_all(edit state, "first") } else { recall_all(edit state, "first") }
  submit_many(edit state, "second", 1, 0)
  expect reasons(state, "second") == []
}

test "a batch from a date that was set far ahead doesn't count once that's corrected" {
  var state = thirty_clients()
  submit_many(edit state, "first", 8, 36_500)
  submit_many(edit state, "second", 8, 0)
  expect reasons(state, "second") == []
}

test "many statements for one client are a flood" {
  var state = state_with(["ann", "bo"])
  submit(edit state, "q4", [
    "bo bo b", "ann ann 1", "ann ann 2", "ann ann 3", "ann ann 4", "ann ann 5", "ann ann 6",
  ])
  found = reasons(state, "q4")
  expect found.size == 6
  expect found[0] == "2: 6 items for ann within a day, where the busiest earlier day had 0"
}
