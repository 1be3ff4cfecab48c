// The list of accounts, and checking items against it.
import sim
import tasks
import server/scenarios { main_host, wait, write_file }
import ./helpers {
  approved_addresses, list_accounts, mailroom, output, prepare_texts, refused, review, start_daemon,
  submit_texts, talk, usual_accounts, with_accounts, with_daemon,
}
import ./programs { Post, PostOffice, Run, sent }

with scenarios, Post = PostOffice()

const raw_holding = `{"client":"ann","account":"1001-01"}`

fn talk_accounts(rows: Str) -> Text { talk([`{"request":"accounts","accounts":[`, rows, "]}\n"]) }

// ## The list

test "a script can list the accounts on the socket" {
  with_daemon(() => {
    expect talk_accounts(raw_holding) == `{"reply":"done","message":"1 account listed"}`
  })
}

test "a list's columns are found by their names" {
  with_daemon(() => {
    expect list_accounts("account,branch,client\n1001-01,Zug,ann\n").stdout == "1 account listed\n"
  })
}

test "a bad or empty list, or a submitter's, is refused, and the last one outlasts a restart" {
  with_accounts(() => {
    for rows in ["", "ann,2002-01\nann,12345\n", "ann,2002-01\nann,-1001-01\n", "ann, 2002-01\n"] {
      expect list_accounts("client,account\n{rows}").exit_code == 2
    }

    expect talk_accounts("").starts_with(`{"reply":"refused"`)
    for account in ["12345", "-1001-01"] {
      expect talk_accounts(raw_holding.replace("1001-01", account))
        .starts_with(`{"reply":"refused"`)
    }

    main_host().power_loss()
    _ = start_daemon(options: "--reviewer 7")
    expect list_accounts("client,account\nann,2002-01\n")
      == refused("user 0 isn't allowed to do that")
    _ = submit_texts("q", ["ann Account 2002-01"])
    wait(1s)
    expect output("status") == "q: 1 frozen (1 foreign_account)"
  })
}

// ## Checking

test "swapped statements freeze their batch, and the rest can be approved" {
  with_accounts(() => {
    expect submit_texts("q4", ["ann Account 2002-01", "bo Account 1001-01", "cy Account 3003-01"])
      == "q4: 3 checking"
    wait(5s)
    expect output("status q4") == """
      q4: 3 frozen (2 foreign_account)
      q4/1 frozen: q4-0.pdf for ann at ann@example.ch
        foreign_account: the text shows 1 account that isn't ann's: 2002-01 (bo)
      q4/2 frozen: q4-1.pdf for bo at bo@example.ch
        foreign_account: the text shows 1 account that isn't bo's: 1001-01 (ann)
      q4/3 frozen: q4-2.pdf for cy at cy@example.ch
      """
    _ = output("recall q4 1 2")
    expect output("approve q4 {review("q4")}") == "1 item approved"
    wait(5s)
    expect sent() == "q4/3"
  })
}

test "a statement that shows only its client's own accounts is sent" {
  with_accounts(() => {
    _ = submit_texts("q", [
      each("ann No. 1001-02.", "ann 9009-01", "ann 1001-01 ref X2002-01 2002-011"),
    ])
    wait(1s)
    expect output("status") == "q: 1 cooling"
    wait(3s)
    expect sent() == "q/1"
  })
}

test "a statement that shows another's account, or none of its client's, is frozen" {
  with_accounts(() => {
    write_file("addresses.csv", "{approved_addresses}\ndi,di@example.ch")
    _ = output("addresses addresses.csv")
    (row, concern) = each(
      ("ann 11001-01", "missing_account"),
      ("ann 1001-01/2002-01", "foreign_account"),
      ("cy 3003-01 9009-01", "foreign_account"),
      ("di Hello", "missing_account"),
    )
    _ = submit_texts("q", [row])
    wait(5s)
    expect output("status") == "q: 1 frozen (1 {concern})" and sent() == ""
  })
}

test "a public document needs no account, but can't show another's" {
  with_accounts(() => {
    _ = submit_texts(
      "news",
      ["ann Market outlook", "bo Market outlook", "cy Market outlook"],
      is_public: true,
    )
    _ = submit_texts(
      "slip",
      ["ann Account 1001-01", "bo Account 1001-01", "cy Account 1001-01"],
      is_public: true,
    )
    wait(5s)
    expect sent() == "news/1 news/2 news/3"
    expect output("status") == "slip: 3 frozen (2 foreign_account)"
  })
}

// A simulation may let a minute pass after its fault, so this needs a longer holding period.
test "whatever fails, swapped statements are frozen and good ones are sent" {
  with_accounts(hold: 3m, () => {
    prepare_texts("bad", ["ann 1001-01", "bo 1001-02"])
    prepare_texts("good", ["cy 3003-01"])
    _ = simulate(() => {
      _ = tasks.map(["bad", "good"], name => mailroom("submit {name} {name}"))
      wait(1s)
    })

    main_host().power_loss()
    main_host().start()
    wait(1s)
    for name in ["bad", "good"] { _ = output("submit {name} {name}") }
    wait(4m)

    // A check that can't read its document says so, in place of its answer.
    unreadable = "unchecked_document: the stored document can't be read"
    (bad, good) = (output("review bad 2"), output("status good"))
    expect bad.starts_with("bad: 2 frozen")
    expect bad.contains("foreign_account") != bad.contains(unreadable)
    expect sent() == if good.contains(unreadable) { "" } else { "good/1" }
  })
}

// ## A new list

test "a new list has older items checked, and only voids a review if it finds more" {
  with_daemon(() => {
    expect submit_texts("old", ["ann Accounts 2002-01 and 4004-01"]) == "old: 1 cooling"
    _ = list_accounts(usual_accounts)
    wait(1s)
    expect output("status") == "old: 1 frozen (1 foreign_account)"

    code = review("old")
    _ = list_accounts(usual_accounts)
    wait(1s)
    expect output("approve old {code}") == "1 item approved"
      and output("status") == "old: 1 cooling"

    _ = list_accounts("{usual_accounts}\ncy,4004-01")
    wait(1s)
    expect output("status") == "old: 1 frozen (1 foreign_account)"
    expect output("status old")
      .ends_with("2 accounts that aren't ann's: 2002-01 (bo), 4004-01 (cy)")
    expect mailroom("approve old {code}").exit_code == 1

    _ = list_accounts("client,account\nann,2002-01\nann,4004-01")
    wait(2m)
    expect output("status") == "old: 1 frozen (1 foreign_account)" and sent() == ""
  })
}

test "a review outlasts the cleanups, a restart and the same list again" {
  with_accounts(() => {
    _ = submit_texts("q", ["ann 2002-01"])
    wait(1s)
    code = review("q")
    wait(3m)
    main_host().power_loss()
    main_host().start()
    wait(1s)
    _ = list_accounts(usual_accounts)
    wait(1s)
    expect output("approve q {code}") == "1 item approved"
  })
}

test "a list that arrives during a check is the one that counts" {
  with_accounts("--read ./read", () => {
    _ = submit_texts("q", ["ann 1001-01 4004-01 SLOW"])
    wait(each(2s, 3950ms))
    _ = list_accounts("{usual_accounts}\ncy,4004-01")
    wait(10s)
    expect output("status") == "q: 1 frozen (1 foreign_account)" and sent() == ""
  })
}

test "an item that the sending command puts off is checked against a list that came meanwhile" {
  with_daemon(hold: 2s, () => {
    Post.plan(Run { takes: 30s, delivers: false, exit_code: 75 })
    _ = submit_texts("q", ["ann 2002-01"])
    wait(5s)
    _ = list_accounts(usual_accounts)
    wait(3m)
    expect output("status") == "q: 1 frozen (1 foreign_account)" and sent() == ""
  })
}

test "an approval or a submission that races with a new list never escapes it" {
  with_accounts(hold: 1m, () => {
    _ = submit_texts("first", ["ann 2002-01 4004-01"])
    wait(1s)
    code = review("first")
    prepare_texts("second", ["bo 2002-01 and 4004-01"])
    write_file("accounts.csv", "{usual_accounts}\ncy,4004-01")
    commands: List<Text> = ["approve first {code}", "submit second second", "accounts accounts.csv"]
    _ = simulate(only: [], () => tasks.map(commands, command => mailroom(command)))
    wait(2m)
    expect output("status")
      == "first: 1 frozen (1 foreign_account)\nsecond: 1 frozen (1 foreign_account)"
  })
}
