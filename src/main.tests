// These tests run the real daemon and its commands on a simulated machine.
import sim
import tasks
import server/scenarios { main_host, wait, write_file }
import ./scenes/helpers {
  approved_addresses, cause, Client, list_accounts, mailroom, Mishap, output, prepare_texts,
  refused, review, spooled_files, start_daemon, start_slow_checks, stop, submit_texts, talk,
  usual_accounts, while_saves_fail, with_accounts, with_daemon,
}
import ./scenes/programs { Post, PostOffice, Run, sent }

with scenarios, Post = PostOffice()

// ## The list of accounts

const raw_holding = `{"client":"ann","account":"1001-01"}`

fn talk_accounts(rows: Str) -> Text { talk([`{"request":"accounts","accounts":[`, rows, "]}\n"]) }

test "a script can list the accounts on the socket" {
  with_daemon(() => {
    expect talk_accounts(raw_holding) == `{"reply":"done","message":"1 account listed"}`
  })
}

test "a list's columns are found by their names" {
  with_daemon(() => {
    expect list_accounts("account,branch,client\n1001-01,Zug,ann\n").stdout == "1 account listed\n"
  })
}

test "a bad or empty list, or a submitter's, is refused, and the last one outlasts a restart" {
  with_accounts(() => {
    for rows in ["", "ann,2002-01\nann,12345\n", "ann,2002-01\nann,-1001-01\n", "ann, 2002-01\n"] {
      expect list_accounts("client,account\n{rows}").exit_code == 2
    }

    expect talk_accounts("").starts_with(`{"reply":"refused"`)
    for account in ["12345", "-1001-01"] {
      expect talk_accounts(raw_holding.replace("1001-01", account))
        .starts_with(`{"reply":"refused"`)
    }

    main_host().power_loss()
    _ = start_daemon(options: "--reviewer 7")
    expect list_accounts("client,account\nann,2002-01\n")
      == refused("user 0 isn't allowed to do that")
    _ = submit_texts("q", ["ann Account 2002-01"])
    wait(1s)
    expect output("status") == "q: 1 frozen (1 foreign_account)"
  })
}

// ## Checking accounts

test "swapped statements freeze their batch, and the rest can be approved" {
  with_accounts(() => {
    expect submit_texts("q4", ["ann Account 2002-01", "bo Account 1001-01", "cy Account 3003-01"])
      == "q4: 3 checking"
    wait(5s)
    expect output("status q4") == """
      q4: 3 frozen (2 foreign_account)
      q4/1 frozen: q4-0.pdf for ann at ann@example.ch
        foreign_account: the text shows 1 account that isn't ann's: 2002-01 (bo)
      q4/2 frozen: q4-1.pdf for bo at bo@example.ch
        foreign_account: the text shows 1 account that isn't bo's: 1001-01 (ann)
      q4/3 frozen: q4-2.pdf for cy at cy@example.ch
      """
    _ = output("recall q4 1 2")
    expect output("approve q4 {review("q4")}") == "1 item approved"
    wait(5s)
    expect sent() == "q4/3"
  })
}

test "a statement that shows only its client's own accounts is sent" {
  with_accounts(() => {
    _ = submit_texts("q", [
      each("ann No. 1001-02.", "ann 9009-01", "ann 1001-01 ref X2002-01 2002-011"),
    ])
    wait(1s)
    expect output("status") == "q: 1 cooling"
    wait(3s)
    expect sent() == "q/1"
  })
}

test "a statement that shows another's account, or none of its client's, is frozen" {
  with_accounts(() => {
    write_file("addresses.csv", "{approved_addresses}\ndi,di@example.ch")
    _ = output("addresses addresses.csv")
    (row, concern) = each(
      ("ann 11001-01", "missing_account"),
      ("ann 1001-01/2002-01", "foreign_account"),
      ("cy 3003-01 9009-01", "foreign_account"),
      ("di Hello", "missing_account"),
    )
    _ = submit_texts("q", [row])
    wait(5s)
    expect output("status") == "q: 1 frozen (1 {concern})" and sent() == ""
  })
}

test "a public document needs no account, but can't show another's" {
  with_accounts(() => {
    _ = submit_texts(
      "news",
      ["ann Market outlook", "bo Market outlook", "cy Market outlook"],
      is_public: true,
    )
    _ = submit_texts(
      "slip",
      ["ann Account 1001-01", "bo Account 1001-01", "cy Account 1001-01"],
      is_public: true,
    )
    wait(5s)
    expect sent() == "news/1 news/2 news/3"
    expect output("status") == "slip: 3 frozen (2 foreign_account)"
  })
}

test "whatever fails, swapped statements are frozen and good ones are sent" {
  with_accounts(hold: 3m, () => {
    prepare_texts("bad", ["ann 1001-01", "bo 1001-02"])
    prepare_texts("good", ["cy 3003-01"])
    _ = simulate(() => {
      _ = tasks.map(["bad", "good"], name => mailroom("submit {name} {name}"))
      wait(1s)
    })

    main_host().power_loss()
    main_host().start()
    wait(1s)
    for name in ["bad", "good"] { _ = output("submit {name} {name}") }
    wait(4m)

    // A check that can't read its document says so, in place of its answer.
    unreadable = "unchecked_document: the stored document can't be read"
    (bad, good) = (output("review bad 2"), output("status good"))
    expect bad.starts_with("bad: 2 frozen")
    expect bad.contains("foreign_account") != bad.contains(unreadable)
    expect sent() == if good.contains(unreadable) { "" } else { "good/1" }
  })
}

// ## The reading command

test "the reading command's text is checked, and the document's own bytes are sent" {
  with_accounts("--read ./read", () => {
    _ = submit_texts("good", ["ann 1oo1-o1"])
    _ = submit_texts("bad", ["bo 2002-01 1oo1-o1"])
    wait(5s)
    expect Post.delivered() == ["good/1 ann ann@example.ch good-0.pdf: 1oo1-o1"]
    expect output("status") == "bad: 1 frozen (1 foreign_account)"
  })
}

test "a document that the command fails on needs a review, whatever it printed" {
  with_accounts("--read ./read --read-timeout 1s", () => {
    (word, why) = each(("FAIL", "exited with 1"), ("HANG", "ran out of time"))
    _ = submit_texts("q", ["cy 3003-01 {word}"])
    wait(5s)
    expect output("status q").ends_with("unchecked_document: the reading command {why}")
    expect sent() == "" and output("approve q {review("q")}") == "1 item approved"
    wait(2s)
    expect sent() == "q/1"
  })
}

test "a scan in which the command finds no text needs a review, even if it's public" {
  with_accounts("--read ./read", hold: 1s, () => {
    scan = each("SCAN:", "SCAN:\u{c}\n")
    _ = submit_texts("scan", ["ann {scan}", "bo {scan}", "cy {scan}"], is_public: true)
    wait(5s)
    expect output("status") == "scan: 3 frozen (3 unchecked_document)" and sent() == ""
    expect output("status scan").ends_with("unchecked_document: the text is empty or blank")
  })
}

test "a public scan in which the command finds some text is sent" {
  with_accounts("--read ./read", hold: 1s, () => {
    scan = "SCAN:Our office moves in May"
    _ = submit_texts("scan", ["ann {scan}", "bo {scan}", "cy {scan}"], is_public: true)
    wait(5s)
    expect sent() == "scan/1 scan/2 scan/3"
  })
}

test "a private statement with no text is unchecked, and isn't said to lack an account" {
  with_accounts("--read ./read", hold: 1s, () => {
    _ = submit_texts("q4", ["ann SCAN:", "bo SCAN:\u{c}\n", "cy SCAN: "])
    wait(5s)
    expect output("status") == "q4: 3 frozen (3 unchecked_document)" and sent() == ""
  })
}

table Mark        | text: Str {
  space           | " "
  tab             | "\t"
  line_feed       | "\n"
  carriage_return | "\r"
  vertical_tab    | "\u{b}"
  form_feed       | "\u{c}"
  dot             | "."
  umlaut          | "ü"
}

type Marks = List<Mark> where 1 <= it.size <= 5

test "a document is unchecked if, and only if, its text is blank" (
  marks: Marks,
  is_public: Bool,
  has_reader: Bool,
) {
  with_accounts(if has_reader { "--read ./read" } else { "" }, () => {
    _ = submit_texts("q", ["ann {marks.map(mark => mark.text).join("")}"], is_public)
    wait(5s)
    expect output("status") == match (marks.any(mark => mark is :dot | :umlaut), is_public) {
      (false, _) => "q: 1 frozen (1 unchecked_document)"
      (true, false) => "q: 1 frozen (1 missing_account)"
      (true, true) => "nothing is waiting"
    }
  })
}

test "the reading command has a minute by default" {
  with_accounts("--read ./read", () => {
    _ = submit_texts("q", ["cy 3003-01 HANG"])
    wait(59s)
    expect output("status") == "q: 1 checking"
    wait(3s)
    expect output("status") == "q: 1 frozen (1 unchecked_document)"
  })
}

test "a stored copy that's damaged or unreadable isn't checked" {
  with_accounts("--read ./read", () => {
    _ = submit_texts("q", ["ann 1001-01 SLOW", "bo 2002-01"])
    mishap: Mishap = each(:unreadable, :missing, :changed)
    for path in spooled_files() {
      if main_host().read_file(path) == "2002-01" { cause(mishap, path) }
    }

    wait(6s)
    why = if mishap is :unreadable { "can't be read" } else { "is damaged or missing" }
    expect output("status") == "q: 2 frozen (1 unchecked_document)"
    expect output("status q").contains("unchecked_document: the stored document {why}")
  })
}

test "an item that's been checked waits for the rest of its batch" {
  with_accounts(() => {
    _ = start_slow_checks()
    wait(4s)
    expect output("status") == "q: 2 checking"
    wait(4s)
    expect output("status") == "q: 2 frozen (1 foreign_account)" and sent() == ""
  })
}

test "a check that a shutdown or a crash cuts short is done again" {
  with_accounts(() => {
    daemon = start_slow_checks()
    wait(each(0s, 4s))
    match each(0..3) {
      0 => stop(daemon)
      1 => stop(daemon, is_crash: true)
      else => main_host().send_sigterm()  // The command gets this one too.
    }

    _ = start_daemon(1s, "--read ./read")
    expect output("status") == "q: 2 checking"
    wait(10s)
    expect output("status") == "q: 2 frozen (1 foreign_account)" and sent() == ""
  })
}

test "an item can be recalled before or during its check, and the rest are then sent" {
  with_accounts(() => {
    _ = start_slow_checks()
    wait(each(0s, 4s))
    asked = Clock.monotonic()
    expect output("recall q 2") == "q/2 recalled" and Clock.monotonic() - asked < 500ms
    wait(4s)
    expect sent() == "q/1" and not output("status q").contains("account")
  })
}

test "recalling a document that the command hangs on lets the other checks go on" {
  with_accounts("--read ./read", () => {
    _ = submit_texts("q", ["ann HANG", "bo 2002-01"])
    wait(2s)
    _ = output("recall q 1")
    wait(3s)
    expect sent() == "q/2"
  })
}

test "batches take turns, and mail leaves while others are being checked" {
  with_accounts("--read ./read", () => {
    rows = List.filled_by(10, n => "{["ann", "bo"][n % 2]} 9009-01 SLOW {n}")
    _ = submit_texts("big", rows.map(row => row[..]))
    small = each("a", "z")
    _ = submit_texts(small, ["cy 3003-01"])
    wait(6s)
    expect sent() == "{small}/1" and output("status") == "big: 10 checking"
    wait(38s)
    expect Post.delivered().size == 11
  })
}

// ## Documents that several items name

fn submit_circular(text: Str) {
  _ = submit_texts("news", ["ann {text}", "bo {text}", "cy {text}"], is_public: true)
}

test "a circular is read once for each list, and each item gets its own client's reasons" {
  with_accounts("--read ./read", () => {
    submit_circular("Account 1001-01")
    wait(1s)
    expect output("status") == "news: 3 frozen (2 foreign_account)" and Post.readings().size == 1
    expect output("status news").contains("for ann at ann@example.ch, 0m01s left\nnews/2")
    _ = list_accounts(usual_accounts)
    wait(1s)
    expect Post.readings().size == 2
  })
}

test "a circular that the command fails on is read once, and each item is unchecked" {
  with_accounts("--read ./read", () => {
    submit_circular("Account 1001-01 FAIL")
    wait(1s)
    expect output("status") == "news: 3 frozen (3 unchecked_document)" and Post.readings().size == 1
  })
}

// `holder` is the client whose account it shows.
table Notice | text: Str      | holder: Str {
  outlook    | "Market view"  | ""
  anns       | "1001-01"      | "ann"
  bos        | "2002-01 SLOW" | "bo"
  unreadable | "FAIL"         | ""
  blank      | " "            | ""
}

type Mailing = List<(Client, Notice)> where 1 <= it.size <= 10

test "a batch's documents are each read once, and each item is judged by its own" (rows: Mailing) {
  with_accounts("--read ./read", hold: 1h, () => {
    lines = rows.map(((client, notice)) => "{client.name} {notice.text}")
    _ = submit_texts("q", lines.map(line => line[..]), is_public: true)
    wait(6s)
    expect Post.readings().sorted()
      == Set.of(rows.map(((_, notice)) => copy notice.text)).keys().sorted()
    for index, (client, notice) in rows {
      shown = output("review q {index + 1}")
      expect not shown.contains("checking")
      expect shown.contains("unchecked_document:") == (notice is :unreadable | :blank)
      expect shown.contains("foreign_account:")
        == (notice.holder != "" and notice.holder != client.name)
    }
  })
}

test "each batch's own copy of a document is read" {
  with_daemon("--read ./read", () => {
    for (batch, client) in [("a", "ann"), ("b", "bo"), ("c", "cy")] {
      _ = submit_texts(batch, ["{client} Market view"], is_public: true)
    }

    _ = list_accounts(usual_accounts)
    wait(1s)
    expect Post.readings().size == 3
  })
}

test "a reading is only stopped once all the items that name its document are recalled" {
  with_accounts("--read ./read --read-timeout 10s", () => {
    _ = submit_texts("q", ["ann HANG", "bo Market view", "cy HANG"], is_public: true)
    wait(1s)
    _ = output("recall q 1")
    wait(2s)
    expect Post.readings() == ["HANG"] and output("status") == "q: 1 recalled, 2 checking"
    _ = output("recall q 3")
    wait(2s)
    expect Post.readings() == ["HANG", "Market view"] and sent() == "q/2"
  })
}

test "a circular isn't read again because its checks couldn't be saved" {
  with_accounts("--read ./read", hold: 1h, () => {
    submit_circular("SLOW news")
    while_saves_fail(:failing_writes, () => wait(20s))
    wait(2s)
    expect output("status") == "news: 3 cooling" and Post.readings().size == 1
  })
}

// ## A new list

test "a new list has older items checked, and only voids a review if it finds more" {
  with_daemon(() => {
    expect submit_texts("old", ["ann Accounts 2002-01 and 4004-01"]) == "old: 1 cooling"
    _ = list_accounts(usual_accounts)
    wait(1s)
    expect output("status") == "old: 1 frozen (1 foreign_account)"

    code = review("old")
    _ = list_accounts(usual_accounts)
    wait(1s)
    expect output("approve old {code}") == "1 item approved"
      and output("status") == "old: 1 cooling"

    _ = list_accounts("{usual_accounts}\ncy,4004-01")
    wait(1s)
    expect output("status") == "old: 1 frozen (1 foreign_account)"
    expect output("status old")
      .ends_with("2 accounts that aren't ann's: 2002-01 (bo), 4004-01 (cy)")
    expect mailroom("approve old {code}").exit_code == 1

    _ = list_accounts("client,account\nann,2002-01\nann,4004-01")
    wait(2m)
    expect output("status") == "old: 1 frozen (1 foreign_account)" and sent() == ""
  })
}

test "a review outlasts the cleanups, a restart and the same list again" {
  with_accounts(() => {
    _ = submit_texts("q", ["ann 2002-01"])
    wait(1s)
    code = review("q")
    wait(3m)
    main_host().power_loss()
    main_host().start()
    wait(1s)
    _ = list_accounts(usual_accounts)
    wait(1s)
    expect output("approve q {code}") == "1 item approved"
  })
}

test "a list that arrives during a check is the one that counts" {
  with_accounts("--read ./read", () => {
    _ = submit_texts("q", ["ann 1001-01 4004-01 SLOW"])
    wait(each(2s, 3950ms))
    _ = list_accounts("{usual_accounts}\ncy,4004-01")
    wait(10s)
    expect output("status") == "q: 1 frozen (1 foreign_account)" and sent() == ""
  })
}

test "an item that the sending command puts off is checked against a list that came meanwhile" {
  with_daemon(hold: 2s, () => {
    Post.plan(Run { takes: 30s, delivers: false, exit_code: 75 })
    _ = submit_texts("q", ["ann 2002-01"])
    wait(5s)
    _ = list_accounts(usual_accounts)
    wait(3m)
    expect output("status") == "q: 1 frozen (1 foreign_account)" and sent() == ""
  })
}

test "an approval or a submission that races with a new list never escapes it" {
  with_accounts(hold: 1m, () => {
    _ = submit_texts("first", ["ann 2002-01 4004-01"])
    wait(1s)
    code = review("first")
    prepare_texts("second", ["bo 2002-01 and 4004-01"])
    write_file("accounts.csv", "{usual_accounts}\ncy,4004-01")
    commands: List<Text> = ["approve first {code}", "submit second second", "accounts accounts.csv"]
    _ = simulate(only: [], () => tasks.map(commands, command => mailroom(command)))
    wait(2m)
    expect output("status")
      == "first: 1 frozen (1 foreign_account)\nsecond: 1 frozen (1 foreign_account)"
  })
}
