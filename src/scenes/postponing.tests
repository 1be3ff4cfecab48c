// Postponing items.
import sim
import tasks
import server/scenarios { CommandResult, main_host, wait }
import ./helpers {
  all_recalled, mailroom, output, refused, review, start_daemon, start_slow_checks, submit, talk,
  times_left, with_accounts, with_daemon, with_q4,
}
import ./programs { Post, PostOffice, Run, sent }

with scenarios, Post = PostOffice()

const all_postponed = "q4/1 postponed\nq4/2 postponed\nq4/3 postponed"

const raw_postpone = `{"request":"postpone","batch":"q4","seconds":7200,"items":[2]}`

test "each postponement counts from its own request" {
  with_q4(() => {
    expect output("postpone q4 10s") == all_postponed
    wait(5s)
    expect output("postpone q4 10s") == all_postponed and times_left() == "0m10s 0m10s 0m10s"
    wait(9900ms)
    expect output("status") == "q4: 3 cooling" and sent() == ""
    wait(2s)
    expect sent() == "q4/1 q4/2 q4/3"
  })
}

test "a postponed item stays behind, and can be recalled" {
  with_q4(() => {
    expect output("postpone q4 1h 2 2") == "q4/2 postponed"
    wait(8s)
    expect sent() == "q4/1 q4/3" and times_left() == "- 59m52s -"
    expect output("status q4").contains("q4/2 cooling")
    expect output("recall q4 2") == "q4/2 recalled"
    expect mailroom("postpone q4 2h") == refused("too late to postpone q4/1, q4/3")
    expect mailroom("postpone q4 2h 2") == CommandResult {}
    expect output("status q4").contains("q4/2 recalled")
  })
}

test "a postponed item can be recalled up to its last moment" {
  with_q4(() => {
    expect output("postpone q4 1.5m 3 1 3") == "q4/3 postponed\nq4/1 postponed"
    wait(89900ms)
    expect output("recall q4 3") == "q4/3 recalled"
    wait(1m)
    expect sent() == "q4/2 q4/1"
  })
}

test "a postponement cuts short neither a holding period nor an earlier postponement" {
  with_q4(hold: 1m, () => {
    _ = output("postpone q4 720h 2")
    expect output("postpone q4 1s") == all_postponed and times_left() == "1m00s 43200m00s 1m00s"
    wait(59s)
    expect sent() == ""
    wait(3s)
    expect sent() == "q4/1 q4/3"
  })
}

test "a postponement leaves reasons, reviews and approvals as they are" {
  with_daemon(hold: 3s, () => {
    _ = submit("q4", ["ann ann a", "bo other b", "cy cy c"])
    code = review("q4")
    expect output("postpone q4 10s") == all_postponed
    expect output("status") == "q4: 3 frozen (1 unapproved_address)"
    expect output("approve q4 {code}") == "3 items approved"
    if each(false, true) { expect output("postpone q4 10s") == all_postponed }
    wait(9s)
    expect sent() == ""
    wait(3s)
    expect sent() == "q4/1 q4/2 q4/3"
  })
}

test "a postponement doesn't stop or restart a check" {
  with_accounts(() => {
    _ = start_slow_checks()
    expect output("postpone q 1m") == "q/1 postponed\nq/2 postponed"
    expect output("status") == "q: 2 checking"
    wait(7s)
    expect output("status") == "q: 2 frozen (1 foreign_account)"
    expect output("status q").count("0m53s left") == 2
  })
}

test "a postponement that came too late still holds the item if the command puts it off" {
  with_q4(() => {
    Post.plan(Run { takes: 3s, delivers: false, exit_code: 75 })
    wait(5s)
    expect mailroom("postpone q4 10m") == CommandResult {
      ..refused("too late to postpone q4/1"),
      stdout: "q4/2 postponed\nq4/3 postponed\n",
    }

    expect times_left() == "- 10m00s 10m00s"
    wait(5s)
    expect output("status") == "q4: 3 cooling" and times_left() == "9m55s 9m55s 9m55s"
  })
}

test "a late postponement doesn't undo a late recall, before or after it" {
  with_q4(() => {
    Post.plan(Run { takes: 3s, delivers: false, exit_code: 75 })
    wait(5s)
    for command in ["postpone q4 10s 1", "recall q4 1", "postpone q4 20s 1"] {
      expect mailroom(command) == refused("too late to {command.cut(' ').0} q4/1")
    }

    wait(2m)
    expect sent() == "q4/2 q4/3" and output("status q4").contains("q4/1 recalled")
  })
}

test "it's too late to postpone an unconfirmed or a settled item" {
  with_q4(() => {
    for _ in 0..2 { Post.plan(Run { exit_code: 1 }) }
    wait(20s)
    _ = output("settle q4 2")
    expect mailroom("postpone q4 1h") == refused("too late to postpone q4/1, q4/2, q4/3")
    expect output("status") == "q4: 1 unconfirmed, 1 settled, 1 sent"
  })
}

test "a postponement with a bad duration, batch or item changes nothing" {
  with_q4(hold: 1m, () => {
    for duration in ["0s", "721h", "2592001s", "soon", "1500ms", "1.000001s", "-1s", "2", ""] {
      expect mailroom("postpone q4 {duration}").exit_code == 2
    }

    for seconds in ["0", "2592001", "-1", "1.5", "null", "9223372036854775807"] {
      expect talk([raw_postpone.replace("7200", seconds), "\n"]).starts_with(`{"reply":"refused"`)
    }

    expect mailroom("postpone nope 1h") == refused("there's no batch named nope")
    expect mailroom("postpone q4 1h 1 4") == refused("there's no item q4/4")
    expect times_left() == "1m00s 1m00s 1m00s"
  })
}

test "a user who has either role can postpone on the socket" {
  with_q4(hold: 1m, () => {
    main_host().kill()
    _ = start_daemon(1m, each("--reviewer 7", "--submitter 6"))
    expect talk([raw_postpone, "\n"])
      == `{"reply":"postponed","batch":"q4","postponed":[2],"too_late":[]}`
    expect times_left() == "1m00s 120m00s 1m00s"
    expect talk([`{"request":"postpone","batch":"q4","seconds":2592000}`, "\n"])
      == `{"reply":"postponed","batch":"q4","postponed":[1,2,3],"too_late":[]}`
  })
}

// ## Restarts and outages

test "a postponement outlasts a restart, which adds only the downtime" {
  with_daemon(hold: 3s, () => {
    // The clock isn't saved while nothing has time left.
    is_overdue = each(false, true)
    _ = submit("q4", ["ann ann a", if is_overdue { "bo other b" } else { "bo bo b" }, "cy cy c"])
    if is_overdue { wait(10m) }
    expect output("postpone q4 20s") == all_postponed
    if is_overdue { _ = output("approve q4 {review("q4")}") }
    match each(0..3) {
      0 => main_host().kill()
      1 => main_host().power_loss()
      else => main_host().send_sigterm()
    }

    wait(5s)
    main_host().move_clock(each(0s, 48h))
    _ = start_daemon(hold: 1s)
    wait(19s)
    expect sent() == ""
    wait(3s)
    expect sent() == "q4/1 q4/2 q4/3"
  })
}

test "a postponement doesn't run out while the daemon is suspended" {
  with_q4(() => {
    _ = output("postpone q4 30s")
    main_host().pause(35s)
    wait(37s)
    expect sent() == "" and output("status") == "q4: 3 cooling"
    expect times_left().words().all(left => "0m25s" <= left <= "0m28s")
    expect output("recall q4") == all_recalled
  })
}

test "a postponement that arrives during a shutdown is refused" {
  with_q4(hold: 1m, () => {
    (reply, _) = tasks.all(
      () => talk([raw_postpone, "\n"], 2s),
      () => {
        wait(1s)
        main_host().send_sigterm()
      },
    )
    expect reply == `{"reply":"refused","message":"the daemon is shutting down"}`
  })
}

// ## Races and failures

test "a postponement that races with the sending command is acknowledged only for what stays" {
  with_q4(() => {
    wait(2s)
    results = simulate(only: [], () => tasks.map_index(3, index => {
      _ = tasks.sleep(Duration.from_ms(900 + Sim.below(1200)))
      mailroom("postpone q4 1h {index + 1}")
    }))

    wait(10s)
    for index, result in results {
      label = "q4/{index + 1}"
      expect result
        == if sent().contains(label) {
          refused("too late to postpone {label}")
        } else {
          CommandResult { stdout: "{label} postponed\n" }
        }
    }
  })
}

test "of several requests at once, the recall and the longest postponement stand" {
  with_q4(hold: 1m, () => {
    commands: List<Text> = ["postpone q4 2m", "postpone q4 1h 2", "recall q4 3"]
    _ = simulate(only: [], () => tasks.map(commands, command => output(command)))
    wait(3m)
    expect output("status") == "q4: 1 sent, 1 cooling, 1 recalled"
  })
}

// A simulation may let a minute pass after its fault, so this needs a longer holding period.
test "whatever fails, an acknowledged postponement stands" {
  with_daemon(hold: 3m, () => {
    _ = submit("q4", ["ann ann a", "bo bo b"])
    asked = Clock.monotonic()
    first_try = simulate(() => mailroom("postpone q4 6m 1"))
    wait(1s)
    main_host().power_loss()
    main_host().start()
    wait(1s)
    if first_try.exit_code != 0 { expect output("postpone q4 6m 1") == "q4/1 postponed" }
    wait(asked + 6m - Clock.monotonic())
    expect sent() == "q4/2"
    wait(3m)
    expect sent() == "q4/2 q4/1"
  })
}
