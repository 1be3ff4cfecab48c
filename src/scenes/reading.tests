// Getting a document's text for the check of accounts.
import server/scenarios { main_host, wait }
import ./helpers {
  cause, Client, list_accounts, Mishap, output, review, spooled_files, start_daemon,
  start_slow_checks, stop, submit_texts, usual_accounts, while_saves_fail, with_accounts,
  with_daemon,
}
import ./programs { Post, PostOffice, sent }

with scenarios, Post = PostOffice()

fn submit_circular(text: Str) {
  _ = submit_texts("news", ["ann {text}", "bo {text}", "cy {text}"], is_public: true)
}

test "the reading command's text is checked, and the document's own bytes are sent" {
  with_accounts("--read ./read", () => {
    _ = submit_texts("good", ["ann 1oo1-o1"])
    _ = submit_texts("bad", ["bo 2002-01 1oo1-o1"])
    wait(5s)
    expect Post.delivered() == ["good/1 ann ann@example.ch good-0.pdf: 1oo1-o1"]
    expect output("status") == "bad: 1 frozen (1 foreign_account)"
  })
}

test "a document that the command fails on needs a review, whatever it printed" {
  with_accounts("--read ./read --read-timeout 1s", () => {
    (word, why) = each(("FAIL", "exited with 1"), ("HANG", "ran out of time"))
    _ = submit_texts("q", ["cy 3003-01 {word}"])
    wait(5s)
    expect output("status q").ends_with("unchecked_document: the reading command {why}")
    expect sent() == "" and output("approve q {review("q")}") == "1 item approved"
    wait(2s)
    expect sent() == "q/1"
  })
}

test "a scan in which the command finds no text needs a review, even if it's public" {
  with_accounts("--read ./read", hold: 1s, () => {
    scan = each("SCAN:", "SCAN:\u{c}\n")
    _ = submit_texts("scan", ["ann {scan}", "bo {scan}", "cy {scan}"], is_public: true)
    wait(5s)
    expect output("status") == "scan: 3 frozen (3 unchecked_document)" and sent() == ""
    expect output("status scan").ends_with("unchecked_document: the text is empty or blank")
  })
}

test "a public scan in which the command finds some text is sent" {
  with_accounts("--read ./read", hold: 1s, () => {
    scan = "SCAN:Our office moves in May"
    _ = submit_texts("scan", ["ann {scan}", "bo {scan}", "cy {scan}"], is_public: true)
    wait(5s)
    expect sent() == "scan/1 scan/2 scan/3"
  })
}

test "a private statement with no text is unchecked, and isn't said to lack an account" {
  with_accounts("--read ./read", hold: 1s, () => {
    _ = submit_texts("q4", ["ann SCAN:", "bo SCAN:\u{c}\n", "cy SCAN: "])
    wait(5s)
    expect output("status") == "q4: 3 frozen (3 unchecked_document)" and sent() == ""
  })
}

table Mark        | text: Str {
  space           | " "
  tab             | "\t"
  line_feed       | "\n"
  carriage_return | "\r"
  vertical_tab    | "\u{b}"
  form_feed       | "\u{c}"
  dot             | "."
  umlaut          | "ü"
}

type Marks = List<Mark> where 1 <= it.size <= 5

test "a document is unchecked if, and only if, its text is blank" (
  marks: Marks,
  is_public: Bool,
  has_reader: Bool,
) {
  with_accounts(if has_reader { "--read ./read" } else { "" }, () => {
    _ = submit_texts("q", ["ann {marks.map(mark => mark.text).join("")}"], is_public)
    wait(5s)
    expect output("status") == match (marks.any(mark => mark is :dot | :umlaut), is_public) {
      (false, _) => "q: 1 frozen (1 unchecked_document)"
      (true, false) => "q: 1 frozen (1 missing_account)"
      (true, true) => "nothing is waiting"
    }
  })
}

test "the reading command has a minute by default" {
  with_accounts("--read ./read", () => {
    _ = submit_texts("q", ["cy 3003-01 HANG"])
    wait(59s)
    expect output("status") == "q: 1 checking"
    wait(3s)
    expect output("status") == "q: 1 frozen (1 unchecked_document)"
  })
}

test "a stored copy that's damaged or unreadable isn't checked" {
  with_accounts("--read ./read", () => {
    _ = submit_texts("q", ["ann 1001-01 SLOW", "bo 2002-01"])
    mishap: Mishap = each(:unreadable, :missing, :changed)
    for path in spooled_files() {
      if main_host().read_file(path) == "2002-01" { cause(mishap, path) }
    }

    wait(6s)
    why = if mishap is :unreadable { "can't be read" } else { "is damaged or missing" }
    expect output("status") == "q: 2 frozen (1 unchecked_document)"
    expect output("status q").contains("unchecked_document: the stored document {why}")
  })
}

// ## Slow readings

test "an item that's been checked waits for the rest of its batch" {
  with_accounts(() => {
    _ = start_slow_checks()
    wait(4s)
    expect output("status") == "q: 2 checking"
    wait(4s)
    expect output("status") == "q: 2 frozen (1 foreign_account)" and sent() == ""
  })
}

test "a check that a shutdown or a crash cuts short is done again" {
  with_accounts(() => {
    daemon = start_slow_checks()
    wait(each(0s, 4s))
    match each(0..3) {
      0 => stop(daemon)
      1 => stop(daemon, is_crash: true)
      else => main_host().send_sigterm()  // The command gets this one too.
    }

    _ = start_daemon(1s, "--read ./read")
    expect output("status") == "q: 2 checking"
    wait(10s)
    expect output("status") == "q: 2 frozen (1 foreign_account)" and sent() == ""
  })
}

test "an item can be recalled before or during its check, and the rest are then sent" {
  with_accounts(() => {
    _ = start_slow_checks()
    wait(each(0s, 4s))
    asked = Clock.monotonic()
    expect output("recall q 2") == "q/2 recalled" and Clock.monotonic() - asked < 500ms
    wait(4s)
    expect sent() == "q/1" and not output("status q").contains("account")
  })
}

test "recalling a document that the command hangs on lets the other checks go on" {
  with_accounts("--read ./read", () => {
    _ = submit_texts("q", ["ann HANG", "bo 2002-01"])
    wait(2s)
    _ = output("recall q 1")
    wait(3s)
    expect sent() == "q/2"
  })
}

test "batches take turns, and mail leaves while others are being checked" {
  with_accounts("--read ./read", () => {
    rows = List.filled_by(10, n => "{["ann", "bo"][n % 2]} 9009-01 SLOW {n}")
    _ = submit_texts("big", rows.map(row => row[..]))
    small = each("a", "z")
    _ = submit_texts(small, ["cy 3003-01"])
    wait(6s)
    expect sent() == "{small}/1" and output("status") == "big: 10 checking"
    wait(38s)
    expect Post.delivered().size == 11
  })
}

// ## Documents that several items name

test "a circular is read once for each list, and each item gets its own client's reasons" {
  with_accounts("--read ./read", () => {
    submit_circular("Account 1001-01")
    wait(1s)
    expect output("status") == "news: 3 frozen (2 foreign_account)" and Post.readings().size == 1
    expect output("status news").contains("for ann at ann@example.ch, 0m01s left\nnews/2")
    _ = list_accounts(usual_accounts)
    wait(1s)
    expect Post.readings().size == 2
  })
}

test "a circular that the command fails on is read once, and each item is unchecked" {
  with_accounts("--read ./read", () => {
    submit_circular("Account 1001-01 FAIL")
    wait(1s)
    expect output("status") == "news: 3 frozen (3 unchecked_document)" and Post.readings().size == 1
  })
}

// `holder` is the client whose account it shows.
table Notice | text: Str      | holder: Str {
  outlook    | "Market view"  | ""
  anns       | "1001-01"      | "ann"
  bos        | "2002-01 SLOW" | "bo"
  unreadable | "FAIL"         | ""
  blank      | " "            | ""
}

type Mailing = List<(Client, Notice)> where 1 <= it.size <= 10

test "a batch's documents are each read once, and each item is judged by its own" (rows: Mailing) {
  with_accounts("--read ./read", hold: 1h, () => {
    lines = rows.map(((client, notice)) => "{client.name} {notice.text}")
    _ = submit_texts("q", lines.map(line => line[..]), is_public: true)
    wait(6s)
    expect Post.readings().sorted()
      == Set.of(rows.map(((_, notice)) => copy notice.text)).keys().sorted()
    for index, (client, notice) in rows {
      shown = output("review q {index + 1}")
      expect not shown.contains("checking")
      expect shown.contains("unchecked_document:") == (notice is :unreadable | :blank)
      expect shown.contains("foreign_account:")
        == (notice.holder != "" and notice.holder != client.name)
    }
  })
}

test "each batch's own copy of a document is read" {
  with_daemon("--read ./read", () => {
    for (batch, client) in [("a", "ann"), ("b", "bo"), ("c", "cy")] {
      _ = submit_texts(batch, ["{client} Market view"], is_public: true)
    }

    _ = list_accounts(usual_accounts)
    wait(1s)
    expect Post.readings().size == 3
  })
}

test "a reading is only stopped once all the items that name its document are recalled" {
  with_accounts("--read ./read --read-timeout 10s", () => {
    _ = submit_texts("q", ["ann HANG", "bo Market view", "cy HANG"], is_public: true)
    wait(1s)
    _ = output("recall q 1")
    wait(2s)
    expect Post.readings() == ["HANG"] and output("status") == "q: 1 recalled, 2 checking"
    _ = output("recall q 3")
    wait(2s)
    expect Post.readings() == ["HANG", "Market view"] and sent() == "q/2"
  })
}

test "a circular isn't read again because its checks couldn't be saved" {
  with_accounts("--read ./read", hold: 1h, () => {
    submit_circular("SLOW news")
    while_saves_fail(:failing_writes, () => wait(20s))
    wait(2s)
    expect output("status") == "news: 3 cooling" and Post.readings().size == 1
  })
}
