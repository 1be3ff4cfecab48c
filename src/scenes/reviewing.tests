// Reviewing and approving frozen items.
import sim
import tasks
import server/scenarios { wait, write_file }
import ./helpers { mailroom, output, prepare, refused, review, submit, with_daemon }
import ./programs { Post, PostOffice, Run, sent }

with scenarios, Post = PostOffice()

const not_covered = "that review doesn't cover those items as they are now, so review them again"

test "an approved batch is sent, but not before its holding period is over" {
  with_daemon(() => {
    _ = submit("q4", ["ann ann a", "bo cy b"])
    expect output("approve q4 {review("q4")}") == "2 items approved"
    wait(59s)
    expect sent() == ""
    wait(3s)
    expect sent() == "q4/1 q4/2"
    expect output("status q4")
      .contains("q4/1 sent: a.pdf for ann at ann@example.ch, approved by user 0")
  })
}

test "an approval leaves frozen what its review didn't show" {
  with_daemon(() => {
    _ = submit("q4", ["ann ann a", "bo cy b"])
    code = review("q4 1")
    expect mailroom("approve q4 {code} 2") == refused(not_covered)
    expect output("approve q4 {code}") == "1 item approved"
    wait(2m)
    expect sent() == "q4/1" and output("status") == "q4: 1 sent, 1 frozen (1 unapproved_address)"
  })
}

test "a code approves each item once, however often it's named" {
  with_daemon(() => {
    write_file("addresses.csv", "client,address\nann,ann@example.ch\nbo,bo@example.ch\n")
    _ = output("addresses addresses.csv")
    _ = submit("q4", ["ann ann a", "bo bo b", "cy cy c"])
    code = review("q4")
    expect output("approve q4 {code} 2 2") == "1 item approved"
    expect mailroom("approve q4 {code} 1 2") == refused(not_covered)
    expect output("status") == "q4: 2 frozen, 1 cooling (1 unapproved_address)"
    expect output("approve q4 {code}") == "2 items approved"
    expect mailroom("approve q4 {code}") == refused(not_covered)
  })
}

test "a review prints each item with its reasons, and its code replaces the last one" {
  with_daemon(() => {
    _ = submit("q4", ["ann ann a", "bo cy a public", "cy cy c"])
    earlier_code = review("q4")
    (printed, some(code)) = output("review q4 2 1").cut_last(' ') else panic("a review has words")
    expect printed == """
      q4: 3 frozen (2 shared_document, 1 unapproved_address)
      q4/2 frozen: a.pdf (public) for bo at cy@example.ch, 1m00s left
        unapproved_address: cy@example.ch is approved for cy, and not for bo
        shared_document: q4/1 addresses the same private document to ann
      q4/1 frozen: a.pdf for ann at ann@example.ch, 1m00s left
        shared_document: q4/2 addresses the same private document to bo
      to release the frozen items above: approve q4
      """
    expect output("approve q4 {earlier_code}") == "1 item approved"
    wait(2m)
    expect sent() == "q4/3" and output("approve q4 {code}") == "2 items approved"
  })
}

test "an approval doesn't release an item that its review listed as sending" {
  with_daemon(() => {
    Post.plan(Run { takes: 30s, delivers: false, exit_code: 75 })
    _ = submit("first", ["ann ann a", "cy cy c"])
    wait(70s)
    _ = submit("second", ["bo bo a"])
    expect output("status first").starts_with("first: 1 sending, 1 frozen (1 shared_document)")
    approved = output("approve first {review("first")}")
    wait(3m)
    expect sent() == "first/2" and approved == "1 item approved"
  })
}

test "an approval that races with a new copy of the document never releases it" {
  with_daemon(() => {
    _ = submit("first", ["ann other a"])
    code = review("first")
    prepare("second", ["bo bo a"])
    _ = simulate(
      only: [],
      () => tasks.all(
        () => mailroom("approve first {code}"),
        () => mailroom("submit second second"),
      ),
    )
    expect output("status")
      == "first: 1 frozen (1 unapproved_address, 1 shared_document)\nsecond: 1 frozen (1 shared_document)"
  })
}
