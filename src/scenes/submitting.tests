// Submitting batches.
import sim
import tasks
import server/scenarios { main_host, remove_file, wait, write_file }
import ./helpers { mailroom, output, prepare, refused, spooled_files, submit, with_daemon }
import ./programs { Post, PostOffice, sent }

with scenarios, Post = PostOffice()

test "a submitted batch is listed" {
  with_daemon(() => {
    expect output("status") == "nothing is waiting"
    expect submit("q4", ["ann ann a", "bo bo news public"]) == "q4: 2 cooling"
    expect output("status") == "q4: 2 cooling"
    expect output("status q4") == """
      q4: 2 cooling
      q4/1 cooling: a.pdf for ann at ann@example.ch, 1m00s left
      q4/2 cooling: news.pdf (public) for bo at bo@example.ch, 1m00s left
      """
    expect mailroom("status q3") == refused("there's no batch named q3")
  })
}

test "a script may repeat a submission, but can't change a batch" {
  with_daemon(() => {
    for _ in 0..2 { expect submit("q4", ["ann ann a"]) == "q4: 1 cooling" }
    write_file("q4/a.pdf", "corrected")
    expect mailroom("submit q4 q4") == refused("a different batch is already named q4")
  })
}

test "a batch with a missing or empty document is dropped as a whole" {
  with_daemon(() => {
    prepare("q4", ["ann ann a", "bo bo b"])
    write_file("q4/b.pdf", "")
    expect mailroom("submit q4 q4") == refused("b.pdf must have from 1 byte to 64 MiB")
    remove_file("q4/b.pdf")
    expect mailroom("submit q4 q4").exit_code == 2
    expect output("status") == "nothing is waiting"
  })
}

// ## Races and failures

test "a batch that two scripts submit at once keeps one upload, and is sent once" {
  with_daemon(() => {
    prepare("q4", ["ann ann a"])
    replies = simulate(only: [], () => tasks.map_index(2, _ => output("submit q4 q4")))
    expect replies == ["q4: 1 cooling", "q4: 1 cooling"] and spooled_files().size == 1
    wait(2m)
    expect sent() == "q4/1"
  })
}

// A simulation may let a minute pass after its fault, so this needs a longer holding period.
test "whatever fails, an accepted batch is whole, is held and is then sent once" {
  with_daemon(hold: 3m, () => {
    prepare("q4", ["ann ann a", "bo bo b"])
    started = Clock.monotonic()
    first_try = simulate(() => mailroom("submit q4 q4"))
    wait(1s)
    main_host().power_loss()
    main_host().start()
    wait(1s)

    // Only the script whose batch wasn't accepted tries again.
    if first_try.exit_code != 0 { expect output("submit q4 q4") == "q4: 2 cooling" }
    wait(started + 179s - Clock.monotonic())
    expect sent() == ""
    wait(3m)
    expect sent() == "q4/1 q4/2"
  })
}
