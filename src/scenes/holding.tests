// Holding periods, which no restart or outage may use up.
import server/scenarios { main_host, wait }
import ./helpers {
  all_recalled, DiskTrouble, mailroom, output, prepare, refused, remove_tree, review, SecondsOut,
  start_daemon, submit, times_left, while_saves_fail, with_daemon, with_q4,
}
import ./programs { Post, PostOffice, sent }

with scenarios, Post = PostOffice()

test "no restart or change of the date shortens a holding period" {
  with_daemon(() => {
    _ = submit("q4", ["ann ann a"])
    wait(25s)
    match each(0..3) {
      0 => main_host().kill()
      1 => main_host().power_loss()
      else => main_host().send_sigterm()
    }

    wait(5m)
    main_host().move_clock(each(-48h, 48h))
    main_host().start()
    wait(34s)
    expect sent() == ""
    wait(12s)
    expect sent() == "q4/1"
  })
}

test "a batch gets its whole holding period however long the daemon has been idle" {
  with_daemon(() => {
    wait(3m)
    _ = submit("q4", ["ann ann a"])
    main_host().move_clock(each(-48h, 48h))
    wait(59s)
    expect sent() == ""
    wait(3s)
    expect sent() == "q4/1"
  })
}

test "a holding period survives one restart after another" {
  with_daemon(() => {
    _ = submit("q4", ["ann ann a"])
    for _ in 0..4 {
      wait(14s)
      main_host().kill()
      main_host().start()
    }

    wait(3s)
    expect sent() == ""
    wait(42s)
    expect sent() == "q4/1"
  })
}

test "a restart with a shorter --hold only affects new batches" {
  with_daemon(() => {
    _ = submit("first", ["ann ann a"])
    main_host().kill()
    _ = start_daemon(hold: 1s)
    _ = submit("second", ["bo bo b"])
    wait(56s)
    expect sent() == "second/1"
  })
}

// ## Spells in which nobody can recall

test "a holding period doesn't run out while recalls can't be saved" {
  with_q4(hold: 15s, () => {
    while_saves_fail(:failing_writes, () => {
      for _ in 0..5 {
        expect mailroom("recall q4") == refused("the daemon can't save now, so nothing has changed")
        wait(4s)
      }
    })

    wait(5s)
    expect sent() == ""
    if each(true, false) {
      expect output("recall q4") == all_recalled
      return
    }

    wait(7s)
    expect sent() == ""
    wait(6s)
    expect sent() == "q4/1 q4/2 q4/3"
  })
}

test "the daemon finds out by itself that it can't save, and the wait stands still" {
  with_q4(hold: 30s, () => {
    while_saves_fail(:failing_writes, () => wait(40s))
    wait(2s)
    expect sent() == "" and times_left().words().all(left => "0m15s" <= left <= "0m30s")
    expect output("recall q4") == all_recalled
  })
}

type Outage = failing_saves(DiskTrouble, Attempt) | suspension | lost_socket | shutdown | crash

// What the daemon is asked to save as its disk begins to fail.
table Attempt | command: Str {
  recall      | "recall q4"
  postpone    | "postpone q4 1s"
  review      | "review q4"
  addresses   | "addresses addresses.csv"
  submit      | "submit next next"
}

type SecondsBefore = Int where 3 <= it <= 12
type Spells = List<(SecondsBefore, Outage, SecondsOut)> where 1 <= it.size <= 3

// Keeps recalls out for that long, unless the daemon finds a way to take them sooner.
fn keep_recalls_out(outage: Outage, length: Duration) {
  match outage {
    :failing_saves(trouble, attempt) => while_saves_fail(trouble, () => {
      expect mailroom(attempt.command).exit_code is 1 | 3
      wait(length)
    })
    :suspension => {
      main_host().pause(length)
      wait(length)
    }
    :lost_socket => {
      remove_tree("mail.sock")
      scenarios.wait_for(length, () => mailroom("status").exit_code == 0)
    }
    :shutdown | :crash => {
      if outage is :crash { main_host().kill() } else { main_host().send_sigterm() }
      wait(length)
      main_host().start()
    }
  }
}

test "whatever keeps recalls out, a wait is neither used up nor made much longer" (
  spells: Spells,
  is_postponed: Bool,
) {
  with_q4(hold: if is_postponed { 3s } else { 50s }, () => {
    if is_postponed { _ = output("postpone q4 50s") }
    prepare("next", ["ann ann next"])
    var left = 50s
    for (before, outage, length) in spells {
      wait(1s * before)
      left -= 1s * before
      keep_recalls_out(outage, 1s * length)
    }

    // Of each spell, 2 seconds may go unnoticed, and it may add 10 more.
    wait(left - 2s * spells.size)
    expect sent() == "" and output("recall q4 3") == "q4/3 recalled"
    wait(12s * spells.size + 1s)
    expect sent() == "q4/1 q4/2"
  })
}

test "a holding period keeps its length while some requests can't be saved, if recalls can" {
  with_q4(hold: 30s, () => {
    prepare("next", ["ann ann next"])
    main_host().edit_disk(disk => disk.denied.push("data/spool"))
    for _ in 0..50 {
      expect mailroom("submit next next").exit_code == 1
      wait(500ms)
    }

    main_host().edit_disk(disk => disk.denied.clear())
    wait(7s)
    expect sent() == "q4/1 q4/2 q4/3"
  })
}
