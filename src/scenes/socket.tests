// The protocol, callers that stall, and the loss of the socket's file.
import tasks
import server/scenarios { main_host, remove_file, run_command, wait, write_file }
import ./helpers {
  all_recalled, mailroom, output, prepare, raw_submit, refused, remove_tree, spooled_files,
  start_daemon, submit, talk, with_daemon, with_q4,
}
import ./programs { Post, PostOffice, Run, sent }

with scenarios, Post = PostOffice()

test "a command says when there's no daemon" {
  with_daemon(() => {
    result = run_command("--socket other.sock addresses addresses.csv")
    expect result.exit_code == 2 and result.stderr.contains("can't reach the daemon")
  })
}

test "a script can speak the protocol itself" {
  with_daemon(() => {
    expect talk(["{raw_submit}\n", "5\nhello"])
      == `{"reply":"accepted","batch":"q4","counts":{"cooling":1},"concerns":{}}`
    expect talk([`{"request":"recall","batch":"q4"}`, "\n"])
      == `{"reply":"recalled","batch":"q4","recalled":[1],"too_late":[]}`
  })
}

test "an empty list of items means the whole batch" {
  with_q4(hold: 1m, () => {
    expect talk([`{"request":"postpone","batch":"q4","seconds":7200,"items":[]}`, "\n"])
      == `{"reply":"postponed","batch":"q4","postponed":[1,2,3],"too_late":[]}`
    expect talk([`{"request":"recall","batch":"q4","items":[]}`, "\n"])
      == `{"reply":"recalled","batch":"q4","recalled":[1,2,3],"too_late":[]}`
  })
}

test "a malformed request is refused, and changes nothing" {
  with_daemon(() => {
    request = each(
      "nonsense",
      `{"request":"submit","batch":"q4","items":[]}`,
      `{"request":"recall","batch":"q4","item":1}`,
      raw_submit.replace("a.pdf", "../a.pdf"),
      "{raw_submit}\n-1",
      "{raw_submit}\n99999999999",
    )
    expect talk(["{request}\n"]).starts_with(`{"reply":"refused"`)
    expect output("status") == "nothing is waiting"
  })
}

test "a script that stalls doesn't hold up a recall" {
  with_daemon(() => {
    _ = submit("first", ["bo bo b"])
    _ = tasks.all(
      () => talk(["{raw_submit}\n5\nhe", "llo"], 20s),
      () => {
        wait(1s)
        expect output("recall first") == "first/1 recalled"
          and output("status") == "nothing is waiting"
      },
    )
    expect output("status") == "q4: 1 cooling"
  })
}

test "a submission is refused as busy, and stores nothing, while 256 others are arriving" {
  with_daemon(() => {
    _ = submit("first", ["bo bo b"])
    prepare("next", ["cy cy c"])
    stalled = each(255, 256)
    _ = tasks.all(
      () => tasks.map_index(stalled, _ => talk(["{raw_submit}\n5\nhe", "llo"], 20s)),
      () => {
        wait(10s)
        expect output("recall first") == "first/1 recalled"
        if stalled == 256 {
          expect mailroom("submit next next") == refused("the daemon is busy, so try again")
          expect output("status") == "nothing is waiting" and spooled_files().size == 1
        } else {
          expect output("submit next next") == "next: 1 cooling"
        }
      },
    )

    expect output("submit next next") == "next: 1 cooling"
    wait(2m)
    expect sent().words().list().sorted() == ["next/1", "q4/1"]
  })
}

// ## A lost socket

test "the daemon listens again when its socket's file is deleted" {
  with_q4(hold: 15s, () => {
    since = scenarios.checkpoint()
    remove_tree("mail.sock")
    expect mailroom("recall q4").exit_code == 2
    wait(5s)
    expect since.was_logged("the socket's file is gone")
    expect sent() == "" and output("recall q4") == all_recalled
  })
}

test "a new socket disturbs neither a send nor an upload, and closes at a shutdown" {
  with_daemon(() => {
    Post.plan(Run { takes: 30s })
    main_host().kill()
    daemon = start_daemon(hold: 1s)
    _ = submit("first", ["bo bo b"])
    (reply, _) = tasks.all(
      () => talk(["{raw_submit}\n5\nhe", "llo"], 10s),
      () => for _ in 0..2 {
        wait(3s)
        remove_tree("mail.sock")
        wait(1s)
        expect output("status") == "first: 1 sending"
      },
    )

    expect reply.starts_with(`{"reply":"accepted"`)
    daemon.signal(:term)
    wait(1s)
    expect mailroom("status").exit_code == 2 and daemon.wait_for_exit(1m) == 0
    _ = start_daemon(hold: 1s)
    expect output("status first").starts_with("first: 1 sent")
  })
}

test "the daemon exits with an error if it can't listen again, and the wait stands still" {
  with_q4(hold: 15s, () => {
    main_host().kill()
    daemon = start_daemon(hold: 15s)
    remove_tree("mail.sock")
    write_file("mail.sock", "someone else's")
    expect daemon.wait_for_exit(5s) == 1 and daemon.stderr().contains("the socket's file is gone")
    expect main_host().read_file("mail.sock") == "someone else's"
    wait(15s)
    remove_file("mail.sock")
    main_host().start()
    wait(13s)
    expect sent() == "" and output("recall q4") == all_recalled
  })
}
