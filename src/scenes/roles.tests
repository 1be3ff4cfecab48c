// Who may ask for what. Every process of the simulated machine belongs to user 0.
import server/scenarios
import ./helpers { mailroom, output, prepare, refused, submit, with_daemon }
import ./programs { Post, PostOffice }

with scenarios, Post = PostOffice()

test "only a reviewer can approve addresses" {
  with_daemon("--reviewer 7", () => {
    expect mailroom("addresses addresses.csv") == refused("user 0 isn't allowed to do that")
  })
}

test "a user who has no role is turned away" {
  with_daemon("--submitter 6 --reviewer 7", () => {
    expect mailroom("addresses addresses.csv") == refused("user 0 has no role here")
  })
}

test "only a submitter can submit" {
  with_daemon("--submitter 6", () => {
    prepare("q4", ["ann ann a"])
    expect mailroom("submit q4 q4") == refused("user 0 isn't allowed to do that")
  })
}

test "a script can recall its batch, but can't review or approve it" {
  with_daemon("--reviewer 7", () => {
    expect submit("q4", ["ann ann a"]) == "q4: 1 frozen (1 unapproved_address)"
    expect mailroom(each("review q4", "approve q4 abc"))
      == refused("user 0 isn't allowed to do that")
    expect output("recall q4") == "q4/1 recalled"
  })
}

test "a script can't read a document, or settle an item" {
  with_daemon("--reviewer 7", () => {
    _ = submit("q4", ["ann ann a"])
    expect mailroom(each("document q4 1", "document q4 2", "settle q4 1"))
      == refused("user 0 isn't allowed to do that")
  })
}
