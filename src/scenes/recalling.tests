// Recalling items.
import sim
import tasks
import server/scenarios { CommandResult, main_host, wait }
import ./helpers { mailroom, output, refused, submit, with_daemon, with_q4 }
import ./programs { Post, PostOffice, Run, sent }

with scenarios, Post = PostOffice()

test "a recalled item is never sent, and the rest of its batch is" {
  with_daemon(() => {
    _ = submit("q4", ["ann ann a", "bo bo b", "cy cy c"])
    expect output("recall q4 1 3") == "q4/1 recalled\nq4/3 recalled"
    main_host().power_loss()
    main_host().start()
    wait(2m)
    expect sent() == "q4/2"
  })
}

test "repeating a submission doesn't undo its recall" {
  with_daemon(() => {
    _ = submit("q4", ["ann ann a"])
    for _ in 0..2 { expect output("recall q4") == "q4/1 recalled" }
    expect submit("q4", ["ann ann a"]) == "q4: 1 recalled"
  })
}

test "a recall stops what it can, and says which items it was too late for" {
  with_daemon(() => {
    Post.plan(Run {})
    Post.plan(Run { takes: 30s })
    _ = submit("q4", ["ann ann a", "bo bo b", "cy cy c"])
    wait(70s)
    expect mailroom("recall q4")
      == CommandResult { ..refused("too late to recall q4/1, q4/2"), stdout: "q4/3 recalled\n" }
    wait(1m)
    expect sent() == "q4/1 q4/2"
  })
}

test "a recall of something that isn't there changes nothing" {
  with_daemon(() => {
    _ = submit("q4", ["ann ann a"])
    expect mailroom("recall q3") == refused("there's no batch named q3")
    expect mailroom("recall q4 1 2") == refused("there's no item q4/2")
    expect output("status") == "q4: 1 cooling"
  })
}

test "a recall that came too late still stops the item if the command puts it off" {
  with_daemon(() => {
    Post.plan(Run { takes: 30s, delivers: false, exit_code: 75 })
    _ = submit("q4", ["ann ann a"])
    wait(70s)
    expect mailroom("recall q4") == refused("too late to recall q4/1")
    wait(3m)
    expect sent() == "" and output("status q4").starts_with("q4: 1 recalled")
  })
}

// ## Races and failures

test "a recall that races with the sending command is acknowledged only for what stays unsent" {
  with_q4(() => {
    wait(2s)
    results = simulate(only: [], () => tasks.map_index(3, index => {
      _ = tasks.sleep(Duration.from_ms(900 + Sim.below(1200)))
      mailroom("recall q4 {index + 1}")
    }))

    wait(10s)
    for index, result in results {
      expect (result.exit_code == 0) != sent().contains("q4/{index + 1}")
    }
  })
}

// A simulation may let a minute pass after its fault, so this needs a longer holding period.
test "whatever fails, an acknowledged recall stands" {
  with_daemon(hold: 3m, () => {
    _ = submit("q4", ["ann ann a", "bo bo b"])
    first_try = simulate(() => mailroom("recall q4 1"))
    wait(1s)
    main_host().power_loss()
    main_host().start()
    wait(1s)
    if first_try.exit_code != 0 { expect output("recall q4 1") == "q4/1 recalled" }
    wait(4m)
    expect sent() == "q4/2"
  })
}
