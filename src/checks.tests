import ./accounts { Holding }
import ./fixtures { approve_all, reasons, send_all, state_with, submit }
import ./protocol { Selection }
import ./state { State }

// A row such as "ann 1001-01" gives that client that account.
fn list_accounts(edit state: State, rows: [Str]) {
  state.list_accounts(rows.map(row => {
    (client, some(account)) = row.cut(' ') else panic("a row has two words")
    Holding { client, account }
  }))
}

fn listed_state() -> State {
  var state = state_with(["ann", "bo"])
  list_accounts(edit state, ["ann 1001-01", "bo 2002-01"])
  state
}

fn check(edit state: State, batch: Name, number: Int, shown: [Account]) {
  reading = Frozen.of(Reading.shown(Set.of(shown)))
  state.record_checks(state.accounts.edition, [Check { id: ItemId { batch, number }, reading }])
}

test "a batch waits for its last check, and holds up no later batch" {
  var state = listed_state()
  submit(edit state, "a", ["ann ann a", "bo bo b"])
  submit(edit state, "b", ["bo bo c"])
  check(edit state, "a", 1, ["1001-01"])
  check(edit state, "b", 1, ["2002-01"])
  expect send_all(edit state) == "b/1"
  expect state.start_sending(ItemId { batch: "a", number: 1 }) is none

  check(edit state, "a", 2, ["2002-01"])
  expect send_all(edit state) == "a/1 a/2"
}

test "an approval doesn't stand in for a check" {
  var state = listed_state()
  submit(edit state, "q", ["ann bo a"])
  approve_all(edit state, "q")
  expect send_all(edit state) == ""
  check(edit state, "q", 1, ["2002-01"])
  expect send_all(edit state) == ""
}

test "an item that's recalled before its check ends gets no reason from it" {
  var state = listed_state()
  submit(edit state, "q", ["ann ann a", "bo bo b"])
  check(edit state, "q", 1, ["1001-01"])
  _ = state.recall(Selection { batch: "q", items: [2] }, 1)
  check(edit state, "q", 2, ["1001-01"])
  expect reasons(state, "q") == [] and send_all(edit state) == "q/1"
}

test "a check that began under an earlier list counts for nothing" {
  var state = listed_state()
  submit(edit state, "q", ["ann ann a"])
  passed = Check {
    id: ItemId { batch: "q", number: 1 },
    reading: Frozen.of(Reading.shown(Set.of(["1001-01"]))),
  }

  list_accounts(edit state, ["ann 1001-01", "bo 4004-01"])
  state.record_checks(1, [passed])
  expect send_all(edit state) == ""
}

test "a reason counts the foreign accounts, and names the first five with their holders" {
  var state = state_with(["ann"])
  list_accounts(edit state, [
    "ann 100000", "bo 100000", "bo 200001", "bo 200002", "bo 200003", "cy 300001", "cy 300002",
    "cy 300003",
  ])
  submit(edit state, "q", ["ann ann a"])
  check(edit state, "q", 1, ["300003", "100000", "200002", "300001", "200003", "300002", "200001"])
  expect reasons(state, "q") == [
    "1: the text shows 6 accounts that aren't ann's: 300003 (cy), 200002 (bo), 300001 (cy), 200003 (bo), 300002 (cy), and more",
  ]
}

// Gives bo the accounts with these last digits, and checks q/1, which shows 200001 to 200007.
fn check_with_foreign(edit state: State, digits: Str) {
  shown: List<Account> = List.filled_by(7, n => "20000{n + 1}")
  rows =
    shown.map(account => "{if digits.contains(account[5..]) { "bo" } else { "ann" }} {account}")
  list_accounts(edit state, rows.map(row => row[..]))
  check(edit state, "q", 1, shown)
}

test "an approval stands unless there's a foreign account that its reason didn't count" {
  var state = state_with(["ann"])
  submit(edit state, "q", ["ann ann a"])
  check_with_foreign(edit state, "7")
  check_with_foreign(edit state, "123456")
  approve_all(edit state, "q")
  check_with_foreign(edit state, each("123456", "1", ""))

  // The last of these gives a reason with the very same words.
  (digits, sent) = each(("123456", "q/1"), ("6", "q/1"), ("", "q/1"), ("7", ""), ("123457", ""))
  check_with_foreign(edit state, digits)
  expect send_all(edit state) == sent
}

test "forgetting one batch's accounts leaves another's" {
  var state = listed_state()
  for batch in ["q", "q4"] {
    submit(edit state, batch, ["ann ann {batch}"])
    check(edit state, batch, 1, ["1001-01", "2002-01"])
  }

  state.forget_reported("q")
  expect state.reported.batches().keys() == ["q4"]
  expect state.reported.accounts(ItemId { batch: "q", number: 1 }).is_empty()
  expect state.reported.accounts(ItemId { batch: "q4", number: 1 }).keys() == ["2002-01"]
}
