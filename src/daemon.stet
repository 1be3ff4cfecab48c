// Opens the store and the socket, and serves until SIGTERM.
import cli
import error
import system
import tasks
import unix
import server/saved_state
import ./access { Roles, UserId }
import ./checker { Checker }
import ./cleanup
import ./dispatch { Dispatcher }
import ./doorway
import ./hold_clock { HoldClock, Stopwatch }
import ./journal
import ./reader { Reader }
import ./requests { Desk }
import ./sender { Sender }
import ./session
import ./spool { Spool }
import ./state { database, Policy, State }

pub data Options {
  data: cli.File,                 // the folder for the daemon's records
  send: cli.Setting,              // the sending command, which gets a document as its input
  send_timeout: Timeout = 1m,     // how long that may take for one item
  reader: cli.Setting? = none,    // the reading command, which gets a document and prints its text
  read_timeout: Timeout = 1m,     // how long that may take for one document
  hold: Hold = 30m,               // how long each item waits, so that it can be recalled
  flood_floor: Size = 100,        // this many items in a day are never a flood
  submitters: List<UserId> = [],  // a user who may submit batches (by default, the daemon's own)
  reviewers: List<UserId> = [],   // a user who may approve (by default, the daemon's own)
}

pub Options is cli.Cli {
  data as "--data FOLDER"
  send as "--send PROGRAM"
  send_timeout as "--send-timeout DURATION"
  reader as "--read PROGRAM"
  read_timeout as "--read-timeout DURATION"
  hold as "--hold DURATION"
  flood_floor as "--flood-floor N"
  submitters as "--submitter UID"
  reviewers as "--reviewer UID"
}

type Hold = Duration where 1s <= it <= 8760h, "must be from a second to a year"
type Timeout = Duration where it >= 1s, "must be at least a second"

// A flood freezes all of its items in one change. If that were refused as too large, they'd leave.
const store_options = saved_state.Options { max_change_bytes: system.no_limit }

pub fn serve(socket_path: Path, options: Options) {
  system.private_file_modes()
  sender = Sender { program: options.send, timeout: options.send_timeout }
  sender.check()

  folder = options.data.path()
  check_records(folder)
  roles = Roles(options.submitters, options.reviewers, Process.user())
  with saved_state.Store = database.open_in("{folder}/store", options: store_options) {
    spool = open_spool("{folder}/spool")
    desk = Desk { spool, policy: Policy { hold: options.hold, flood_floor: options.flood_floor } }
    dispatcher = Dispatcher { spool, sender }
    reader = options.reader.map(program => Reader { program, timeout: options.read_timeout })
    checker = Checker { spool, reader }

    // If other users have roles, anyone may connect, and each session checks who has.
    mode = if roles.belong_only_to(Process.user()) { 0o600 } else { 0o666 }
    with HoldClock = Stopwatch.resume(database.state().uptime) {
      database.upkeep().run(
        () => doorway.serve(
          socket_path,
          mode,
          connection => session.serve(edit connection, roles, desk),
          session.say_goodbye,
          background: () => tasks.all(
            () => dispatcher.run(),
            () => hold_clock.run(),
            () => cleanup.run(spool),
            () => checker.run(),
          ),
        )
      )
    }
  }
}

// Opening the store would make new records, by which every document would look like a leftover.
fn check_records(folder: Path) {
  if journal.exists("{folder}/store") or not spool.has_documents("{folder}/spool") { return }
  fail error.other(
    "the records are missing from the data folder, which still has documents. Put its store/ back, or move its spool/ away to start afresh"
  )
}

// Removes the uploads that an earlier run was in the middle of.
fn open_spool(folder: Path) -> Spool {
  claim before Spool.discard(_, discarded) {
    last saved_state.Database<State>.state returned saved and saved.has_no_use_for(discarded)
  }

  spool = Spool.open(folder)
  for upload in spool.uploads() {
    if database.state().batch_with(upload) is none { spool.discard(upload) }
  }

  spool
}
