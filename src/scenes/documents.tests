// The stored documents, and when they're removed.
import server/scenarios { CommandResult, main_host, remove_file, wait, write_file }
import ./helpers {
  mailroom, output, prepare, refused, spooled_files, submit, submit_texts, with_accounts,
  with_daemon,
}
import ./programs { Post, PostOffice, sent }

with scenarios, Post = PostOffice()

test "the reviewer and the client get the document as it was submitted" {
  with_daemon(() => {
    _ = submit("q4", ["ann ann a"])
    write_file("q4/a.pdf", "overwritten by the next run")
    expect mailroom("document q4 1") == CommandResult { stdout: "contents of a" }
    expect mailroom("document q4 2") == refused("there's no item q4/2")
    wait(62s)
    expect Post.delivered() == ["q4/1 ann ann@example.ch a.pdf: contents of a"]
  })
}

test "a stored document that's been changed or removed freezes its batch" {
  with_daemon(() => {
    _ = submit("q4", ["ann ann a"])
    [path] = spooled_files() else panic("there's one document")
    if each(true, false) { write_file(path, "someone else's") } else { remove_file(path) }
    wait(62s)
    expect sent() == "" and output("status q4").contains("damaged_document")
  })
}

test "a batch's documents are removed once it's finished, and not before" {
  with_daemon(() => {
    _ = submit("sent", ["ann ann a"])
    _ = submit("frozen", ["bo cy b"])
    wait(3m)
    expect spooled_files().size == 1 and output("document frozen 1") == "contents of b"
    _ = output("recall frozen")
    wait(61s)
    expect spooled_files() == []
    expect mailroom("document frozen 1") == refused("the daemon no longer has that document")
  })
}

test "the accounts that a finished batch showed are forgotten, even if its documents are stuck" {
  with_accounts(() => {
    _ = submit_texts("kept", ["ann 2002-01"])
    _ = submit_texts("gone", ["bo 1001-01"])
    wait(1s)
    expect scenarios.stored_rows("reported.shown").size == 2
    _ = output("recall gone")
    is_stuck = each(false, true)
    if is_stuck {
      main_host().edit_disk(disk => disk.denied.push("data/spool"))
    }

    wait(61s)
    expect scenarios.stored_rows("reported.shown").size == 1
    expect spooled_files().size == if is_stuck { 2 } else { 1 }
  })
}

test "a repeated, refused or broken submission leaves no documents behind" {
  with_daemon(() => {
    for _ in 0..2 { _ = submit("q4", ["ann ann a"]) }
    prepare("other", ["bo bo b", "cy cy c"])
    expect mailroom("submit q4 other").exit_code == 1
    remove_file("other/c.pdf")
    expect mailroom("submit other other").exit_code == 2
    wait(1s)
    expect spooled_files().size == 1
  })
}

test "a restart removes an upload that a crash interrupted" {
  with_daemon(() => {
    _ = submit("q4", ["ann ann a"])
    main_host().kill()
    write_file("data/spool/0123456789abcdef0123456789abcdef/document", "private")
    main_host().start()
    wait(1s)
    expect spooled_files().size == 1 and output("document q4 1") == "contents of a"
  })
}

test "the daemon leaves other people's files alone if its data folder already has a spool" {
  with_daemon(() => {
    main_host().kill()
    others: List<Text> = ["data/spool/mail/ann", "data/spool/q4.pdf"]
    for path in others { write_file(path, "not the daemon's") }
    main_host().start()
    wait(2m)
    expect output("status") == "nothing is waiting" and spooled_files().sorted() == others
  })
}
