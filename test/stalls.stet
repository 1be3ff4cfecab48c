// Runs the built daemon with a real limit on open files, which a simulated machine doesn't have,
// and stalls more connections than that leaves room for.
import error
import exec
import io
import net
import tasks

fn command(arguments: Str) -> exec.Command {
  program = Env.get("PROGRAM") else panic("PROGRAM isn't set")
  exec.any_program(program, "--socket mail.sock {arguments}".words().map(word => "{word}"))
}

// Runs a command, which has to end within 10 seconds with this exit code and these words.
fn check(arguments: Str, exit_code: Int, expected: Str) {
  ended = exec.run(command(arguments), timeout: 10s)
  printed = (ended.unchecked_output + ended.error).utf8_lossy()
  if ended.code() != exit_code or printed != "{expected}\n" {
    fail error.other("{arguments} exited with {ended.code()}, and printed {printed}")
  }
}

fn prepare(batch: Str) {
  io.make_folders("./{batch}")
  io.save("./{batch}/manifest.csv", "client,address,document\nann,ann@example.ch,{batch}.pdf\n")
  io.save("./{batch}/{batch}.pdf", batch.repeat(300_000))  // It's too large for a socket's buffer.
}

// The daemon starts with two batches, q and later.
fn with_daemon<E>(open_files: Int, scene: fn() fails E) {
  for path in ["data", "mail.sock"] { io.remove_tree("./{path}") }
  limit = exec.ResourceLimit { resource: :files, soft: open_files, hard: open_files }
  serve = command("serve --data data --send true --hold 1h")
  :started(daemon) =
    exec.start(serve, exec.Start { limits: [limit] }) else panic("the daemon didn't start")
  for _ in 0..600 {
    if exec.run(command("status")).code() == 0 { break }
    _ = tasks.sleep(100ms)
  }

  io.save("addresses.csv", "client,address\nann,ann@example.ch\n")
  check("addresses addresses.csv", 0, "1 address approved")
  for batch in ["q", "later", "next"] { prepare(batch) }
  check("submit q q", 0, "q: 1 cooling")
  check("submit later later", 0, "later: 1 cooling")
  scene()
  if exec.stop(daemon, :term, 20s) is not :exited(0) { panic("the daemon didn't stop cleanly") }
}

const submission = `{"request":"submit","batch":"s","items":[{"client":"ann","address":"ann@example.ch","document":"s.pdf"}]}`

// Each point at which a script can stop.
type Stall =
  | before_request
  | in_request
  | in_long_request
  | before_document
  | in_document
  | in_largest_document
  | after_refusal
  | before_reading_reply

fn said_before(stall: Stall) -> Text {
  match stall {
    :before_request => ""
    :in_request => submission.first_bytes(30)
    :in_long_request => " ".repeat(100_000)
    :before_document => "{submission}\n"
    :in_document => "{submission}\n100\nabc"
    :in_largest_document => "{submission}\n{64 << 20}\nabc"
    :after_refusal => "{submission}\n0\n"
    :before_reading_reply => `{"request":"document","batch":"q","item":1}` + "\n"
  }
}

fn recall_among_stalls(open_files: Int, count: Int, stall: Stall) {
  Log.line("{count} scripts stall {stall.name}, with {open_files} files allowed")
  with_daemon(open_files, () => {
    var stalled = List<net.Conn>()
    for _ in 0..count {
      connection = net.connect_at("mail.sock")
      connection.add(said_before(stall)) catch _ {}  // The daemon may have turned it away.
      stalled.push(connection)
    }

    // Both arrive with the crowd.
    _ = tasks.all(
      () => check("recall q", 0, "q/1 recalled"),
      () => check("postpone later 2h", 0, "later/1 postponed"),
    )
    check("recall later", 0, "later/1 recalled")
    check("status", 0, "nothing is waiting")

    stalled.clear()
    _ = tasks.sleep(1s)
    check("submit next next", 0, "next: 1 cooling")
  })
}

fn main() {
  for stall in Stall.all {
    recall_among_stalls(1024, 600, stall)
    recall_among_stalls(256, 900, stall)
  }
}
