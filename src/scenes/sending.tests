// What the sending command gets, and what becomes of an item after each way that it can end.
import sim
import server/scenarios { HostProcess, main_host, wait, write_file }
import ./helpers {
  Client, DiskTrouble, mailroom, output, prepare, refused, remove_tree, review, SecondsOut,
  start_daemon, submit, while_saves_fail, with_daemon, with_q4,
}
import ./programs { Post, PostOffice, Run, sent }

with scenarios, Post = PostOffice()

// Returns just after the command has begun a run of 2 seconds, for the batch `one`.
fn start_one(exit_code: u8) -> HostProcess {
  Post.plan(Run { takes: 2s, exit_code })
  main_host().kill()
  daemon = start_daemon(hold: 1s)
  _ = submit("one", ["ann ann a"])
  expect scenarios.becomes_true(3s, () => sent() == "one/1")
  daemon
}

test "an ordinary batch is sent once its holding period is over" {
  with_daemon(() => {
    _ = submit("q4", ["ann ann a", "bo bo b"])
    wait(59s)
    expect sent() == ""
    wait(3s)
    expect Post.delivered() == [
      "q4/1 ann ann@example.ch a.pdf: contents of a",
      "q4/2 bo bo@example.ch b.pdf: contents of b",
    ]
    expect output("status") == "nothing is waiting"
  })
}

test "each client gets its own document when batches share file names, or rows share a file" {
  with_daemon(() => {
    prepare("second", ["cy cy a"])
    write_file("second/a.pdf", "cy's own")
    _ = submit("first", ["bo bo news public", "bo bo b", "ann ann news public", "ann ann a"])
    _ = output("submit second second")
    wait(63s)
    expect Post.delivered() == [
      "first/1 bo bo@example.ch news.pdf: contents of news",
      "first/2 bo bo@example.ch b.pdf: contents of b",
      "first/3 ann ann@example.ch news.pdf: contents of news",
      "first/4 ann ann@example.ch a.pdf: contents of a",
      "second/1 cy cy@example.ch a.pdf: cy's own",
    ]
  })
}

type FileNumber = Int where 0 <= it < 6
type Manifest = List<(Client, FileNumber)> where 1 <= it.size <= 10

test "each row's client gets that row's file, in any order and with any repeats" (rows: Manifest) {
  with_daemon(() => {
    lines = rows.map(((client, file)) => "{client.name} {client.name} d{file}")
    if submit("q4", lines.map(line => line[..])).contains("frozen") {
      _ = output("approve q4 {review("q4")}")
    }

    wait(63s)
    expect Post.delivered() == List.filled_by(rows.size, index => {
      (client, file) = (rows[index].0.name, "d{rows[index].1}")
      "q4/{index + 1} {client} {client}@example.ch {file}.pdf: contents of {file}"
    })
  })
}

test "an item that the command puts off is tried again after the others" {
  with_daemon(() => {
    Post.plan(Run { delivers: false, exit_code: 75 })
    _ = submit("q4", ["ann ann a", "bo bo b"])
    wait(130s)
    expect sent() == "q4/2 q4/1"
  })
}

type SecondsOfRun = Int where 0 <= it < 60  // After that it times out.

test "an item that's put off waits a minute from the end of that run" (seconds: SecondsOfRun) {
  with_daemon(() => {
    Post.plan(Run { takes: 1s * seconds, delivers: false, exit_code: 75 })
    _ = submit("q4", ["ann ann a"])
    wait(1m + 1s * seconds + 59s)
    expect sent() == ""
    wait(4s)
    expect sent() == "q4/1"
  })
}

type Few = Int where 1 <= it <= 10  // More items would be a flood for two clients.

test "items that are put off again and again don't hold up ordinary mail" (
  stuck: Few,
  minutes: Few,
) {
  with_daemon(() => {
    rows = List.filled_by(stuck, n => "{["ann ann", "bo bo"][n % 2]} always-put-off-{n}")
    expect submit("stuck", rows.map(row => row[..])) == "stuck: {stuck} cooling"
    wait(1m * minutes)
    _ = submit("q4", ["cy cy c"])
    wait(62s + 1s * stuck)
    expect sent() == "q4/1"
  })
}

test "a command that keeps failing is given items more and more slowly" {
  with_daemon(() => {
    for _ in 0..10 { Post.plan(Run { exit_code: 1 }) }
    rows = List.filled_by(10, n => "{["ann ann", "bo bo"][n % 2]} d{n}")
    _ = submit("q4", rows.map(row => row[..]))
    wait(2m)
    expect 5 <= Post.delivered().size <= 6  // The pauses double from 2s, less up to half.
  })
}

test "an item isn't sent again after the command fails or hangs" {
  with_daemon("--send-timeout 5s", () => {
    Post.plan(each(Run { exit_code: 1 }, Run { takes: 1h }))
    _ = submit("q4", ["ann ann a", "bo bo b"])
    wait(3m)
    expect sent() == "q4/1 q4/2" and output("status") == "q4: 1 unconfirmed, 1 sent"
  })
}

test "an item isn't sent again after a crash in the middle of sending it" {
  with_daemon(() => {
    Post.plan(Run { takes: 30s })
    _ = submit("q4", ["ann ann a"])
    wait(70s)
    main_host().power_loss()
    main_host().start()
    wait(2m)
    expect sent() == "q4/1" and output("status") == "q4: 1 unconfirmed"
  })
}

test "an unconfirmed item can't be recalled, and is listed until a reviewer settles it" {
  with_daemon(() => {
    Post.plan(Run { exit_code: 1 })
    _ = submit("q4", ["ann ann a"])
    expect mailroom("settle q4 1") == refused("q4/1 isn't unconfirmed")
    wait(3m)
    expect mailroom("recall q4") == refused("too late to recall q4/1")
    expect output("settle q4 1") == "q4/1 settled" and output("status") == "nothing is waiting"
    expect submit("again", ["ann ann a"]) == "again: 1 frozen (1 duplicate)"
  })
}

test "only an item that's there can be settled or recalled, and settling can be repeated" {
  with_daemon(hold: 1s, () => {
    Post.plan(Run { exit_code: 1 })
    _ = submit("one", ["ann ann a"])
    wait(4s)
    expect mailroom("settle one 2") == refused("there's no item one/2")
    expect mailroom("recall one 0") == refused("there's no item one/0")
    for _ in 0..2 { expect output("settle one 1") == "one/1 settled" }
    expect output("status") == "nothing is waiting"
  })
}

// ## When saves fail

test "an item that's due when saves fail leaves soon after they work, however long that takes" (
  trouble: DiskTrouble,
  seconds: SecondsOut,
) {
  with_q4(() => {
    while_saves_fail(trouble, () => wait(5s * seconds))
    expect sent() == ""
    wait(5s)
    expect sent() == "q4/1 q4/2 q4/3"
  })
}

test "an ending that couldn't be saved counts once writes work" {
  with_daemon(() => {
    (exit_code, status) = each((75, "cooling"), (0, "sent"))
    _ = start_one(u8(exit_code))
    while_saves_fail(:failing_writes, () => wait(7s))
    wait(5s)
    expect output("status one").starts_with("one: 1 {status}\n") and sent() == "one/1"
    if exit_code == 75 { expect output("recall one") == "one/1 recalled" }
  })
}

type Ending = sent | put_off | failed
type LateRequest = nothing | recall | postpone

test "however long saves fail, an ending and a late request count as usual, and nothing else leaves" (
  ending: Ending,
  late: LateRequest,
  trouble: DiskTrouble,
  seconds: SecondsOut,
) {
  with_daemon(hold: 1s, () => {
    Post.plan(Run { takes: 4s, exit_code: [u8(0), 75, 1][Int(ending)] })
    _ = submit("q4", ["ann ann a", "bo bo b"])
    wait(3s)
    match late {
      :nothing => {}
      :recall => expect mailroom("recall q4 1") == refused("too late to recall q4/1")
      :postpone => expect mailroom("postpone q4 1h 1") == refused("too late to postpone q4/1")
    }

    while_saves_fail(trouble, () => wait(3s + 1s * seconds))
    expect sent() == "q4/1" and output("status") == "q4: 1 sending, 1 cooling"
    wait(5s)
    expect sent() == "q4/1 q4/2"
    wait(1m)
    expect output("status q4").lines()[0] == match (ending, late) {
      (:sent, _) | (:put_off, :nothing) => "q4: 2 sent"
      (:put_off, :recall) => "q4: 1 recalled, 1 sent"
      (:put_off, :postpone) => "q4: 1 cooling, 1 sent"
      (:failed, _) => "q4: 1 unconfirmed, 1 sent"
    }

    expect sent().count("q4/1") == if (ending, late) == (:put_off, :nothing) { 2 } else { 1 }
  })
}

test "a shutdown doesn't wait until an ending can be saved" {
  with_daemon(() => {
    daemon = start_one(75)
    while_saves_fail(:failing_writes, () => {
      wait(4s)
      if each(true, false) {
        daemon.signal(:term)
      } else {
        remove_tree("mail.sock")
        write_file("mail.sock", "someone else's")
      }

      expect daemon.wait_for_exit(5s) is not none
    })

    remove_tree("mail.sock")
    main_host().start()
    wait(1s)
    expect output("status one").starts_with("one: 1 unconfirmed\n") and sent() == "one/1"
  })
}

test "whatever fails while sending, an item is sent once or is listed as unconfirmed" {
  with_daemon(() => {
    _ = submit("q4", ["ann ann a", "bo bo b"])
    wait(59s)
    simulate(() => wait(3s))
    wait(4m)
    for line in output("status q4").lines()[1..] {
      [label, status, ..] = line.words().list() else panic("each line is an item")
      times_sent = sent().count(label)
      expect if status == "sent:" {
        times_sent == 1
      } else {
        status == "unconfirmed:" and times_sent <= 1
      }
    }
  })
}
