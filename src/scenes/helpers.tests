// A scene runs the real daemon and its commands on a simulated machine. These are the helpers that
// several files of scenes share. One that a single file needs is at the top of that file.
import io
import net
import system
import tasks
import server/scenarios {
  CommandResult, HostProcess, main_host, remove_file, run_command, start_command, wait, write_file,
}
import /src/main
import ./programs { other_program, Post, Run }

// ## Running the daemon

pub const approved_addresses = """
  client,address
  ann,ann@example.ch
  bo,bo@example.ch
  cy,cy@example.ch
  """

// With no `hold`, the daemon has its default.
fn serve_arguments(hold: Duration?, options: Str) -> Text {
  hold_option = hold.map(period => "--hold {period}") else ""
  "--socket mail.sock serve --data data --send ./send {hold_option} {options}"
}

// Runs a scene on a new machine, with the usual addresses approved. `main_host()` stops and starts
// this daemon, and its signals reach the daemon's commands too.
pub fn with_daemon(options: Str = "", hold: Duration? = 1m, scene: fn()) {
  scenarios.run(main.main, autostart: false, other_programs: _ => other_program(), () => {
    write_file("addresses.csv", approved_addresses)
    main_host().start_service(serve_arguments(hold, options))
    wait(1s)
    _ = mailroom("addresses addresses.csv")  // The tests of roles look at whether this works.
    scene()
  })
}

// The batch q4 has a statement for each of ann, bo and cy.
pub fn with_q4(options: Str = "", hold: Duration = 3s, scene: fn()) {
  with_daemon(options, hold, () => {
    _ = submit("q4", ["ann ann a", "bo bo b", "cy cy c"])
    scene()
  })
}

pub const usual_accounts = """
  client,account
  ann,1001-01
  ann,1001-02
  bo,2002-01
  cy,3003-01
  ann,9009-01
  bo,9009-01
  """

pub fn with_accounts(options: Str = "", hold: Duration = 2s, scene: fn()) {
  with_daemon(options, hold, () => {
    expect list_accounts(usual_accounts) == CommandResult { stdout: "5 accounts listed\n" }
    scene()
  })
}

// Starts another daemon once the first has stopped, for a scene that needs other options, or that
// signals the daemon alone or reads its exit code.
pub fn start_daemon(hold: Duration? = none, options: Str = "") -> HostProcess {
  daemon = start_command(serve_arguments(hold, options))
  wait(100ms)
  daemon
}

pub fn stop(daemon: HostProcess, is_crash: Bool = false) {
  daemon.signal(if is_crash { :kill } else { :term })
  expect daemon.wait_for_exit(2m) == 0 or is_crash
}

// Starts the daemon again, and leaves it two seconds into a batch's first check.
pub fn start_slow_checks() -> HostProcess {
  main_host().kill()
  daemon = start_daemon(1s, "--read ./read")
  _ = submit_texts("q", ["ann Account 1001-01 SLOW", "bo Account 1001-02 SLOW"])
  wait(2s)
  expect output("status") == "q: 2 checking"
  daemon
}

// ## Making requests

pub fn mailroom(arguments: Str) -> CommandResult { run_command("--socket mail.sock {arguments}") }

// Returns what a command printed, which has to succeed.
pub fn output(arguments: Str) -> Text {
  result = mailroom(arguments)
  expect result.stderr == "" and result.exit_code == 0
  result.stdout.trim_end()
}

pub fn refused(message: Str) -> CommandResult {
  CommandResult { exit_code: 1, stderr: "mailroom: {message}\n" }
}

pub const all_recalled = "q4/1 recalled\nq4/2 recalled\nq4/3 recalled"

// Returns the code at the end of a review.
pub fn review(arguments: Str) -> Text {
  output("review {arguments}").words().last() else panic("a review prints something")
}

// Returns the time that each item of q4 has left, such as "1m00s - 0m03s", with a dash for none.
pub fn times_left() -> Text {
  output("status q4")
    .lines()[1..]
    .filter(line => line.starts_with("q4/"))
    .map(line => "{line.strip_suffix(" left")?.words().last() else "-"}")
    .join(" ")
}

pub fn list_accounts(file: Str) -> CommandResult {
  write_file("accounts.csv", file)
  mailroom("accounts accounts.csv")
}

// Sends the pieces as a script of one's own would, with a pause after each, and returns the reply.
pub fn talk(pieces: [Str], pause: Duration = 0s) -> Text {
  main_host()
    .run_function(
      () => {
        connection = net.connect_at("mail.sock")
        for piece in pieces {
          connection.add(piece)
          _ = tasks.sleep(pause)
        }

        (connection.next() else []).utf8_lossy().trim_end()
      } catch e {
        "{e}"
      }
    )
}

pub const raw_submit = `{"request":"submit","batch":"q4","items":[{"client":"ann","address":"ann@example.ch","document":"a.pdf"}]}`

// ## Submitting batches

pub type Client = ann | bo | cy

data Row { client: Text, mailbox: Text, file_name: Text, contents: Text, is_public: Bool }

fn write_batch(folder: Str, rows: [Row]) {
  var manifest = "client,address,document,public\n"
  for row in rows {
    manifest.add("{row.client},{row.mailbox}@example.ch,{row.file_name},{row.is_public}\n")
    write_file("{folder}/{row.file_name}", row.contents)
  }

  write_file("{folder}/manifest.csv", manifest)
}

// Makes a batch's folder. A row such as "ann bo q4" addresses the document q4.pdf to the client ann
// at bo@example.ch, and may end in "public". A document's name decides its contents.
pub fn prepare(folder: Str, rows: [Str]) {
  write_batch(folder, rows.map(row => {
    [client, mailbox, name, ..] = row.words().list() else panic("a row has three words")
    is_public = row.ends_with("public")
    Row { client, mailbox, file_name: "{name}.pdf", contents: "contents of {name}", is_public }
  }))
}

pub fn submit(batch: Str, rows: [Str]) -> Text {
  prepare(batch, rows)
  output("submit {batch} {batch}")
}

// A row such as "ann Account 1001-01" is a client, and then the text of a document.
pub fn prepare_texts(batch: Str, rows: [Str], is_public: Bool = false) {
  write_batch(batch, List.filled_by(rows.size, index => {
    (client, some(contents)) = rows[index].cut(' ') else panic("a row has a text")
    Row { client, mailbox: client, file_name: "{batch}-{index}.pdf", contents, is_public }
  }))
}

pub fn submit_texts(batch: Str, rows: [Str], is_public: Bool = false) -> Text {
  prepare_texts(batch, rows, is_public)
  output("submit {batch} {batch}")
}

// ## Files and faults

pub fn spooled_files() -> List<Text> {
  main_host().edit_disk(disk => disk.files.keys().filter(path => path.contains("data/spool/")))
}

pub fn remove_tree(path: Str) {
  main_host().run_function(() => io.remove_tree(system.any_path(path)) catch e { panic("{e}") })
}

pub fn replace_with_folder(path: Str) {
  remove_file(path)
  write_file("{path}/inside", "")
}

pub type Mishap =
  | unreadable
  | missing
  | changed
  | put_off
  | failed
  | hung
  | recalled
  | withdrawn
  | twinned

// The mishap befalls the batch `bad`, whose one document is stored at that path.
pub fn cause(mishap: Mishap, document: Str) {
  match mishap {
    :unreadable => replace_with_folder(document)
    :missing => remove_file(document)
    :changed => write_file(document, "someone else's")
    :put_off => Post.plan(Run { delivers: false, exit_code: 75 })
    :failed => Post.plan(Run { delivers: false, exit_code: 1 })
    :hung => Post.plan(Run { delivers: false, takes: 1h })
    :recalled => _ = output("recall bad")
    :withdrawn => {
      write_file("addresses.csv", "client,address\nbo,bo@example.ch\n")
      _ = output("addresses addresses.csv")
    }
    :twinned => _ = submit("twin", ["cy cy a"])
  }
}

pub type DiskTrouble = failing_writes | failing_syncs | full_disk
pub type SecondsOut = Int where 1 <= it <= 90

pub fn while_saves_fail(trouble: DiskTrouble, scene: fn()) {
  match trouble {
    :failing_writes => main_host().edit_disk(disk => { disk.write_errors_one_in = 1 })
    :failing_syncs => main_host().set_disk_fault(:error)
    :full_disk => main_host().set_disk_fault(:full)
  }

  scene()
  main_host().edit_disk(disk => { disk.write_errors_one_in = 0 })
  main_host().set_disk_fault(:ok)
}
