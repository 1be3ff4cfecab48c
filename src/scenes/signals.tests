// What a signal does to the daemon, and what goes on during a shutdown.
import tasks
import server/scenarios { CommandResult, main_host, wait }
import ./helpers { mailroom, output, raw_submit, start_daemon, submit, talk, with_daemon }
import ./programs { Post, PostOffice, Run, sent }

with scenarios, Post = PostOffice()

test "SIGTERM lets the item that's being sent finish, and starts no other" {
  with_daemon(() => {
    Post.plan(Run { takes: 30s })
    _ = submit("q4", ["ann ann a", "bo bo b"])

    // The machine's own `send_sigterm` would signal the sending command as well.
    main_host().kill()
    daemon = start_daemon()
    wait(70s)
    daemon.signal(:term)
    expect daemon.wait_for_exit(1m) == 0 and sent() == "q4/1"
    main_host().start()
    wait(5s)
    expect sent() == "q4/1 q4/2" and output("status") == "nothing is waiting"
  })
}

test "SIGHUP changes nothing, whether items are cooling or being sent" {
  with_daemon(() => {
    for _ in 0..2 { Post.plan(Run { takes: 2s }) }
    main_host().kill()
    daemon = start_daemon(hold: 1m)
    _ = submit("q", ["ann ann a", "bo bo b"])
    for _ in 0..70 {
      wait(1s)
      daemon.signal(:hup)
    }

    expect sent() == "q/1 q/2" and output("status q").starts_with("q: 2 sent\n")
    daemon.signal(:term)
    expect daemon.wait_for_exit(1m) == 0
  })
}

test "nothing leaves while a shutdown waits for a slow script" {
  with_daemon(() => {
    _ = submit("first", ["bo bo b"])
    wait(55s)
    _ = tasks.all(
      () => talk(["{raw_submit}\n5\nhe"], 20s),
      () => {
        wait(1s)
        main_host().send_sigterm()
      },
    )
    expect sent() == ""
  })
}

test "an item can be recalled after a restart whose shutdown outlasted its holding period" {
  with_daemon(hold: 55s, () => {
    _ = submit("first", ["bo bo b"])
    wait(50s)
    _ = tasks.all(
      () => talk(["{raw_submit}\n5\nhe"], 20s),
      () => {
        wait(1s)
        main_host().send_sigterm()
      },
    )
    main_host().start()
    wait(2s)
    expect mailroom("recall first") == CommandResult { stdout: "first/1 recalled\n" }
  })
}

test "a submission that begins during a shutdown is refused" {
  with_daemon(() => {
    (reply, _) = tasks.all(
      () => talk([raw_submit, "\n5\nhello"], 2s),
      () => {
        wait(1s)
        main_host().send_sigterm()
      },
    )
    expect reply == `{"reply":"refused","message":"the daemon is shutting down"}`
  })
}

type SecondsHeld = Int where 1 <= it <= 28
type SecondsOfShutdown = Int where 0 <= it <= 12

test "a restart leaves all the time for a recall that was left when the shutdown began" (
  held: SecondsHeld,
  upload_ends: SecondsOfShutdown,
) {
  with_daemon(hold: 30s, () => {
    _ = submit("first", ["bo bo b"])
    wait(1s * (held - 1))
    (reply, _) = tasks.all(
      () => talk(["{raw_submit}\n5\nhe", "llo"], 1s * (1 + upload_ends)),
      () => {
        wait(1s)
        main_host().send_sigterm()
      },
    )

    // A batch that was arriving is accepted if the shutdown can wait for it.
    is_accepted = reply.starts_with(`{"reply":"accepted"`)
    expect is_accepted == (upload_ends < 10)

    main_host().start()
    wait(1s * (30 - held) - 500ms)
    expect sent() == ""
    wait(1s * held)
    expect not sent().contains("q4/1")
    wait(25s)
    expect sent() == if is_accepted { "first/1 q4/1" } else { "first/1" }
  })
}
