// These tests run the real daemon and its commands on a simulated machine.
import server/scenarios { CommandResult, main_host, remove_file, run_command, wait, write_file }

with scenarios

const approved_addresses = """
  client,address
  ann,ann@example.ch
  bo,bo@example.ch
  cy,cy@example.ch
  """

fn with_daemon(options: Str = "", scene: fn()) {
  scenarios.run(main, autostart: false, files: [("addresses.csv", approved_addresses)], () => {
    main_host().start_service("--socket mail.sock serve --data data {options}")
    wait(1s)
    scene()
  })
}

fn mailroom(arguments: Str) -> CommandResult { run_command("--socket mail.sock {arguments}") }

// Returns what a command printed, which has to succeed.
fn output(arguments: Str) -> Text {
  result = mailroom(arguments)
  expect result.stderr == "" and result.exit_code == 0
  result.stdout.trim_end()
}

fn refused(message: Str) -> CommandResult {
  CommandResult { exit_code: 1, stderr: "mailroom: {message}\n" }
}

// Makes a batch's folder. A row such as "ann bo q4" addresses the document q4.pdf to the client ann
// at bo@example.ch, and may end in "public". A document's name decides its contents.
fn prepare(folder: Str, rows: [Str]) {
  var manifest = "client,address,document,public\n"
  for row in rows {
    [client, mailbox, document, ..] = row.words().list() else panic("a row has three words")
    manifest.add("{client},{mailbox}@example.ch,{document}.pdf,{row.ends_with("public")}\n")
    write_file("{folder}/{document}.pdf", "contents of {document}")
  }

  write_file("{folder}/manifest.csv", manifest)
}

fn submit(batch: Str, rows: [Str]) -> Text {
  prepare(batch, rows)
  output("submit {batch} {batch}")
}

test "a list of addresses replaces the last one" {
  with_daemon(() => {
    expect mailroom("addresses addresses.csv") == CommandResult { stdout: "3 addresses approved\n" }
    write_file("addresses.csv", "client,address\nann,ann@example.ch\nann,ann@EXAMPLE.ch\n")
    expect mailroom("addresses addresses.csv") == CommandResult { stdout: "1 address approved\n" }
  })
}

test "a cell with two addresses is refused" {
  with_daemon(() => {
    write_file("addresses.csv", "client,address\nann,\"ann@example.ch,bo@example.ch\"\n")
    result = mailroom("addresses addresses.csv")
    expect result.exit_code == 2 and result.stderr.contains("must be one e-mail address")
  })
}

test "a command says when there's no daemon" {
  with_daemon(() => {
    result = run_command("--socket other.sock addresses addresses.csv")
    expect result.exit_code == 2 and result.stderr.contains("can't reach the daemon")
  })
}

// Every process of the simulated machine belongs to user 0.
test "only a reviewer can approve addresses" {
  with_daemon("--reviewer 7", () => {
    expect mailroom("addresses addresses.csv") == refused("user 0 isn't allowed to do that")
  })
}

test "a user who has no role is turned away" {
  with_daemon("--submitter 6 --reviewer 7", () => {
    expect mailroom("addresses addresses.csv") == refused("user 0 has no role here")
  })
}

test "only a submitter can submit" {
  with_daemon("--submitter 6", () => {
    prepare("q4", ["ann ann a"])
    expect mailroom("submit q4 q4") == refused("user 0 isn't allowed to do that")
  })
}

test "a submitted batch is listed" {
  with_daemon(() => {
    expect output("status") == "nothing is waiting"
    expect submit("q4", ["ann ann a", "bo bo news public"]) == "q4: 2 cooling"
    expect output("status") == "q4: 2 cooling"
    expect output("status q4") == """
      q4/1 cooling: a.pdf for ann at ann@example.ch, 30m00s left
      q4/2 cooling: news.pdf (public) for bo at bo@example.ch, 30m00s left
      """
    expect mailroom("status q3") == refused("there's no batch named q3")
  })
}

test "a script may repeat a submission, but can't change a batch" {
  with_daemon(() => {
    for _ in 0..2 { expect submit("q4", ["ann ann a"]) == "q4: 1 cooling" }
    write_file("q4/a.pdf", "corrected")
    expect mailroom("submit q4 q4") == refused("a different batch is already named q4")
  })
}

test "a batch with a missing or empty document is dropped as a whole" {
  with_daemon(() => {
    prepare("q4", ["ann ann a", "bo bo b"])
    write_file("q4/b.pdf", "")
    expect mailroom("submit q4 q4") == refused("b.pdf must have from 1 byte to 64 MiB")
    remove_file("q4/b.pdf")
    expect mailroom("submit q4 q4").exit_code == 2
    expect output("status") == "nothing is waiting"
  })
}
