// Trouble with one item mustn't shorten another's holding period, or hold up other mail.
import server/scenarios { main_host, wait, write_file }
import ./helpers {
  cause, Mishap, output, remove_tree, replace_with_folder, spooled_files, start_daemon, stop,
  submit, with_daemon,
}
import ./programs { Post, PostOffice, sent }

with scenarios, Post = PostOffice()

// Submits the batch `bad` as the only one, and returns the path of its stored document.
fn submit_bad() -> Text {
  _ = submit("bad", ["ann ann a"])
  [path] = spooled_files() else panic("there's one document")
  path
}

test "an unreadable document and a restart don't shorten another item's holding period" {
  with_daemon(hold: 3s, () => {
    replace_with_folder(submit_bad())
    main_host().send_sigterm()
    daemon = start_daemon(hold: 40s)
    _ = submit("good", ["bo bo b"])
    accepted = Clock.monotonic()
    wait(6s)
    stop(daemon)
    _ = start_daemon(hold: 40s)
    wait(accepted + 40s - Clock.monotonic())
    expect sent() == ""
    wait(10s)
    expect sent() == "good/1"
  })
}

test "an item can be recalled for its whole period, whatever happens to another" {
  with_daemon(hold: 3s, () => {
    document = submit_bad()
    main_host().send_sigterm()
    daemon = start_daemon(hold: 40s)
    _ = submit("good", ["bo bo b"])
    accepted = Clock.monotonic()
    cause(each(Mishap.all), document)
    wait(each(6s, 21s, 39s))

    time_left = 40s - (Clock.monotonic() - accepted)
    stop(daemon, is_crash: each(false, true))
    _ = start_daemon(hold: 40s)
    wait(time_left - 200ms)
    expect not sent().contains("good/1")
    wait(2m)
    expect sent().count("good/1") == 1
  })
}

test "an unreadable document holds up no other, and can be recalled or sent once it's mended" {
  with_daemon(hold: 2s, () => {
    document = submit_bad()
    replace_with_folder(document)
    _ = submit("good", ["bo bo b"])
    wait(10s)
    expect sent() == "good/1"
    is_recalled = each(true, false)
    if is_recalled { expect output("recall bad") == "bad/1 recalled" }

    remove_tree(document)
    write_file(document, "contents of a")
    wait(50s)
    expect sent() == "good/1"
    wait(5s)
    expect sent() == if is_recalled { "good/1" } else { "good/1 bad/1" }
  })
}

test "documents that stay unreadable cost other mail a second each at most" {
  with_daemon(hold: 2s, () => {
    stuck: Size = each(1, 10)
    rows = List.filled_by(stuck, n => "{["ann ann", "bo bo"][n % 2]} d{n}")
    _ = submit("bad", rows.map(row => row[..]))
    for path in spooled_files() { replace_with_folder(path) }
    wait(each(0s, 20m))
    _ = submit("good", ["cy cy c"])
    wait(4s + 1s * stuck)
    expect sent() == "good/1" and output("status") == "bad: {stuck} cooling"
  })
}

test "an unreadable document doesn't hold up the rest of its batch" {
  with_daemon(hold: 2s, () => {
    _ = submit("q4", ["ann ann a", "bo bo b"])
    for path in spooled_files() {
      if main_host().read_file(path) == "contents of a" { replace_with_folder(path) }
    }

    wait(5s)
    expect sent() == "q4/2"
  })
}

test "mail goes on leaving, whatever happens to an earlier item" {
  with_daemon("--send-timeout 2s", hold: 2s, () => {
    cause(each(Mishap.all), submit_bad())
    for n in 0..3 {
      _ = submit("good{n}", ["bo bo b{n}"])
      wait(10s)
      expect sent().contains("good{n}/1")
      wait(50s)  // The next batch comes due as the earlier item is tried again.
    }
  })
}
