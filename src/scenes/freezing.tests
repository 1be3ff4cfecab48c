// What freezes a batch, apart from the check of accounts.
import sim
import tasks
import server/scenarios { CommandResult, main_host, wait, write_file }
import ./helpers { mailroom, output, prepare, review, submit, with_daemon }
import ./programs { Post, PostOffice, sent }

with scenarios, Post = PostOffice()

// Approves that many clients, from c0 up, in place of the usual ones.
fn approve_clients(count: Size) {
  rows = List.filled_by(count, n => "c{n},c{n}@example.ch\n")
  write_file("addresses.csv", "client,address\n{rows.join("")}")
  _ = output("addresses addresses.csv")
}

// Submits a batch such as b1, with one item for the client c1.
fn submit_numbered(n: Int) -> Text { submit("b{n}", ["c{n} c{n} d{n}"]) }

// Submits c0-q4.pdf to c39-q4.pdf. The batch's name decides their contents.
fn submit_mailing(batch: Str) -> Text {
  rows = List.filled_by(40, n => "c{n} c{n} c{n}-q4")
  prepare(batch, rows.map(row => row[..]))
  for n in 0..40 {
    write_file("{batch}/c{n}-q4.pdf", "made for c{n} by {batch}")
  }

  output("submit {batch} {batch}")
}

// ## Addresses

test "a list of addresses replaces the last one" {
  with_daemon(() => {
    expect mailroom("addresses addresses.csv") == CommandResult { stdout: "3 addresses approved\n" }
    write_file("addresses.csv", "client,address\nann,ann@example.ch\nann,ann@EXAMPLE.ch\n")
    expect mailroom("addresses addresses.csv") == CommandResult { stdout: "1 address approved\n" }
  })
}

test "a cell with two addresses is refused" {
  with_daemon(() => {
    write_file("addresses.csv", "client,address\nann,\"ann@example.ch,bo@example.ch\"\n")
    result = mailroom("addresses addresses.csv")
    expect result.exit_code == 2 and result.stderr.contains("must be one e-mail address")
  })
}

test "a batch with an unapproved address is frozen, and its listing says why" {
  with_daemon(() => {
    expect submit("q4", ["ann ann a", "bo cy b"]) == "q4: 2 frozen (1 unapproved_address)"
    wait(2m)
    expect sent() == ""
    expect output("status q4") == """
      q4: 2 frozen (1 unapproved_address)
      q4/1 frozen: a.pdf for ann at ann@example.ch
      q4/2 frozen: b.pdf for bo at cy@example.ch
        unapproved_address: cy@example.ch is approved for cy, and not for bo
      """
  })
}

test "a manifest may come from a spreadsheet, and only an address's domain may differ in case" {
  with_daemon(hold: 1s, () => {
    for (batch, row) in [("a", "ann,ann@EXAMPLE.CH"), ("b", "bo,Bo@example.ch")] {
      write_file("{batch}/manifest.csv", "\u{feff}client,address,document\r\n{row},{batch}.pdf\r\n")
      write_file("{batch}/{batch}.pdf", "contents of {batch}")
    }

    expect output("submit a a") == "a: 1 cooling"
    expect output("submit b b") == "b: 1 frozen (1 unapproved_address)"
    wait(1m)
    expect Post.delivered() == ["a/1 ann ann@example.ch a.pdf: contents of a"]
  })
}

// ## Shared documents

test "documents are compared by their contents, and not by their names" {
  with_daemon(() => {
    _ = submit("first", ["ann ann a"])
    prepare("second", ["bo bo b"])
    write_file("second/b.pdf", "contents of a")
    _ = output("submit second second")
    expect output("status")
      == "first: 1 frozen (1 shared_document)\nsecond: 1 frozen (1 shared_document)"
  })
}

test "two scripts that submit the same private document at once are both frozen" {
  with_daemon(() => {
    prepare("first", ["ann ann a"])
    prepare("second", ["bo bo a"])
    _ = simulate(
      only: [],
      () => tasks.map(["first", "second"], name => mailroom("submit {name} {name}")),
    )
    expect output("status")
      == "first: 1 frozen (1 shared_document)\nsecond: 1 frozen (1 shared_document)"
  })
}

// ## Floods

test "by default, items wait 30 minutes, and it takes 101 of them to make a flood" {
  with_daemon(hold: none, () => {
    approve_clients(101)
    rows = List.filled_by(100, n => "c{n} c{n} d{n}")
    _ = submit("first", rows.map(row => row[..]))
    expect output("status") == "first: 100 cooling"
    expect output("status first").count(", 30m00s left") == 100
    _ = submit("last", ["c100 c100 d100"])
    expect output("status") == "first: 100 frozen (100 flood)\nlast: 1 frozen (1 flood)"
  })
}

test "the operator sets how many items are never a flood" {
  with_daemon("--flood-floor 2", () => {
    expect submit("first", ["ann ann a", "bo bo b"]) == "first: 2 cooling"
    expect submit("second", ["cy cy c"]) == "second: 1 frozen (1 flood)"
    main_host().move_clock(25h)
    expect submit("third", ["cy cy d"]) == "third: 1 cooling"
  })
}

test "a flood freezes the batches that led up to it, and its sequel doesn't void their review" {
  with_daemon("--flood-floor 3", () => {
    approve_clients(40)
    for n in 1..=3 { _ = submit_numbered(n) }
    expect output("status") == "b1: 1 cooling\nb2: 1 cooling\nb3: 1 cooling"
    _ = submit_numbered(4)
    expect output("status") == [1, 2, 3, 4].map(n => "b{n}: 1 frozen (1 flood)").join("\n")

    code = review("b1")
    expect submit_numbered(5) == "b5: 1 frozen (1 flood)"
    expect output("approve b1 {code}") == "1 item approved"
    wait(5m)
    expect sent() == "b1/1"
  })
}

test "a flood leaves sent and recalled items as they are, and outlasts the recall of its last" {
  with_daemon("--flood-floor 3", () => {
    approve_clients(40)
    for n in 1..=2 { _ = submit_numbered(n) }
    _ = output("recall b2")
    wait(62s)
    for n in 3..=4 { expect submit_numbered(n) == "b{n}: 1 cooling" }

    _ = submit_numbered(5)
    expect output("status") == [3, 4, 5].map(n => "b{n}: 1 frozen (1 flood)").join("\n")
    expect output("status b1") == "b1: 1 sent\nb1/1 sent: d1.pdf for c1 at c1@example.ch"
    expect output("status b2").starts_with("b2: 1 recalled\n")

    _ = output("recall b5")
    wait(5m)
    expect output("status") == "b3: 1 frozen (1 flood)\nb4: 1 frozen (1 flood)" and sent() == "b1/1"
  })
}

test "one client's flood freezes the earlier batches that have that client, and no others" {
  with_daemon(() => {
    expect submit("mixed", ["ann ann a", "bo bo b"]) == "mixed: 2 cooling"
    expect submit("other", ["cy cy c"]) == "other: 1 cooling"
    _ = submit("more", ["ann ann 1", "ann ann 2", "ann ann 3", "ann ann 4", "ann ann 5"])
    expect output("status") == """
      mixed: 2 frozen (1 client_flood)
      more: 5 frozen (5 client_flood)
      other: 1 cooling
      """
  })
}

// ## Duplicates

test "a mailing that's run again with new bytes is frozen, and the first run isn't" {
  with_daemon(() => {
    approve_clients(40)
    _ = submit_mailing("first")
    (delay, status) = each((0s, "cooling"), (2m, "sent"))
    wait(delay)
    expect submit_mailing("again") == "again: 40 frozen (40 duplicate)"
    expect output("status first").starts_with("first: 40 {status}\n")
    expect output("status again").ends_with(
      "duplicate: first/40 has the same file name, for the same client and address, within a day"
    )
    wait(2m)
    expect Post.delivered().size == 40 and not sent().contains("again")
  })
}

test "a mailing may be run again once it's been recalled, or a day later" {
  with_daemon(() => {
    approve_clients(40)
    _ = submit_mailing("first")
    if each(true, false) { _ = output("recall first") } else { main_host().move_clock(25h) }
    expect submit_mailing("again") == "again: 40 cooling"
  })
}
