// These tests run the real daemon and its commands on a simulated machine.
import server/scenarios { CommandResult, main_host, run_command, wait, write_file }

with scenarios

const approved_addresses = """
  client,address
  ann,ann@example.ch
  bo,bo@example.ch
  cy,cy@example.ch
  """

fn with_daemon(options: Str = "", scene: fn()) {
  scenarios.run(main, autostart: false, files: [("addresses.csv", approved_addresses)], () => {
    main_host().start_service("--socket mail.sock serve --data data {options}")
    wait(1s)
    scene()
  })
}

fn mailroom(arguments: Str) -> CommandResult { run_command("--socket mail.sock {arguments}") }

test "a list of addresses replaces the last one" {
  with_daemon(() => {
    expect mailroom("addresses addresses.csv") == CommandResult { stdout: "3 addresses approved\n" }
    write_file("addresses.csv", "client,address\nann,ann@example.ch\nann,ann@EXAMPLE.ch\n")
    expect mailroom("addresses addresses.csv") == CommandResult { stdout: "1 address approved\n" }
  })
}

test "a cell with two addresses is refused" {
  with_daemon(() => {
    write_file("addresses.csv", "client,address\nann,\"ann@example.ch,bo@example.ch\"\n")
    result = mailroom("addresses addresses.csv")
    expect result.exit_code == 2 and result.stderr.contains("must be one e-mail address")
  })
}

test "a command says when there's no daemon" {
  with_daemon(() => {
    result = run_command("--socket other.sock addresses addresses.csv")
    expect result.exit_code == 2 and result.stderr.contains("can't reach the daemon")
  })
}

// Every process of the simulated machine belongs to user 0.
test "only a reviewer can approve addresses" {
  with_daemon("--reviewer 7", () => {
    expect mailroom("addresses addresses.csv")
      == CommandResult { exit_code: 1, stderr: "mailroom: user 0 isn't allowed to do that\n" }
  })
}

test "a user who has no role is turned away" {
  with_daemon("--submitter 6 --reviewer 7", () => {
    expect mailroom("addresses addresses.csv")
      == CommandResult { exit_code: 1, stderr: "mailroom: user 0 has no role here\n" }
  })
}
