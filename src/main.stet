// mailroom --socket PATH COMMAND
//
// `serve` is the daemon, and the other commands are its clients.
import cli
import exec
import io
import sockets
import system
import server/saved_state
import ./accounts { AccountList }
import ./address_book { AddressBook }
import ./checker { Checker }
import ./client
import ./daemon
import ./dispatch { Dispatcher }
import ./hold_clock { HoldClock, Stopwatch }
import ./item { Item }
import ./names { Name }
import ./protocol { Approve, OneItem, Postpone, Selection }
import ./reader { Reader }
import ./requests { Desk }
import ./saving
import ./sender { Sender }
import ./session
import ./spool { Spool }
import ./state { State }

// Every item that leaves goes through `send_next`, so its claims cover the whole program.
claim never uses programs except [Sender.send, Reader.text_of, exec.check_exists]
claim never uses Sender.send except [Dispatcher.send_next]
claim never uses dispatch.record except [Dispatcher.send_next]
claim never uses State.finish_sending except [dispatch.record]
claim never uses Item.finish_sending except [State.finish_sending]

// A reviewer's work is only done for a request whose caller has been checked.
claim never uses Desk.carry_out except [session.respond]
claim never uses requests.show_items except [Desk.carry_out]
claim never uses State.show except [requests.show_items]
claim never uses Item.show except [State.show]
claim never uses State.approve except [Desk.carry_out]
claim never uses Item.approve except [State.approve]
claim never uses State.approve_addresses except [Desk.carry_out]
claim never uses AddressBook.replace_approved except [State.approve_addresses]
claim never uses State.list_accounts except [Desk.carry_out]
claim never uses AccountList.replace except [State.list_accounts]
claim never uses State.settle except [Desk.carry_out]
claim never uses Item.settle except [State.settle]
claim never uses Spool.read except [Desk.carry_out, Dispatcher.verify_stored_copy, Checker.text_of]

// Only the checker can have an item count as checked.
claim never uses State.record_checks except [Checker.take_turn]
claim never uses Item.finish_check except [State.record_checks]

// The daemon only deletes its own uploads, whatever else is in its data folder.
claim never uses io.remove_tree except [Spool.discard]
claim before Spool.discard(_, upload) { spool.is_upload_id(upload) }

// The holding clock starts from its saved reading, and `advance_to` only gets readings that were
// taken while a recall was possible.
claim before Stopwatch.resume(start) {
  any saved_state.Database<State>.state returned saved { saved.uptime == start }
}

claim before State.advance_to(_, now) { hold_clock.served returned some(now) }

// The clock hears of every change that can't be saved, and only a save of the time reassures it.
claim never uses saved_state.Database.change except [saving.save]
claim never uses HoldClock.trust_saves except [hold_clock.keep_saved]

// No change moves the saved clock by any other way. The store runs `rules` on each one.
claim before State.rules(was, now, _) {
  now.uptime == was.uptime or any State.advance_to(_, reading) returned _ { reading == now.uptime }
}

// Holds outgoing statements for a cooling-off period, and freezes suspicious batches.
data Mailroom {
  socket: cli.File,  // the daemon's Unix socket
  command: Command,
}

Mailroom is cli.Cli { socket as "--socket PATH", command as "COMMAND" }

type Command =
  | serve(daemon.Options)  // run the daemon
  | addresses(file: cli.File)  // replace the approved addresses with those in a CSV file
  | accounts(file: cli.File)  // replace the list of accounts with the one in a CSV file
  | submit(batch: Name, folder: cli.File)  // submit the documents that FOLDER/manifest.csv lists
  | status(batch: Name?)  // list the unfinished batches, or the items of one batch
  | recall(batch: Name, items: List<Int>)  // stop those items, or else the whole batch
  | postpone(batch: Name, duration: Delay, items: List<Int>)  // hold them at least that long
  | review(batch: Name, items: List<Int>)  // show items, and a code with which to approve them
  | approve(batch: Name, code: Text, items: List<Int>)  // release items that a review showed
  | document(batch: Name, item: Int)  // write an item's document to standard output
  | settle(batch: Name, item: Int)  // mark an unconfirmed item as followed up

type Delay = Duration
  where 1 <= it.seconds() <= protocol.max_delay_seconds and it == it.round_down(1s),
    "must be a whole number of seconds, from 1s to 720h"

fn run(socket: Path, command: Command) {
  match command {
    :serve(options) => sockets.ignore_signals([:hup], () => daemon.serve(socket, options))
    :addresses(file) => client.approve_addresses(socket, file.path())
    :accounts(file) => client.list_accounts(socket, file.path())
    :submit(batch, folder) => client.submit(socket, batch, folder.path())
    :status(none) => client.insist(socket, :overview)
    :status(some(batch)) => client.insist(socket, :list(Selection { batch }))
    :recall(batch, items) => client.insist(socket, :recall(Selection { batch, items }))
    :postpone(batch, duration, items) =>
      client.insist(socket, :postpone(Postpone { batch, seconds: duration.seconds(), items }))
    :review(batch, items) => client.ask(socket, :review(Selection { batch, items }))
    :approve(batch, code, items) => client.ask(socket, :approve(Approve { batch, code, items }))
    :document(batch, item) => client.ask(socket, :document(OneItem { batch, item }))
    :settle(batch, item) => client.ask(socket, :settle(OneItem { batch, item }))
  }
}

fn main() -> u8 {
  mailroom = cli.read<Mailroom>("mailroom") catch e { return cli.report(e) }
  run(mailroom.socket.path(), mailroom.command) catch client.Failure(failure) {
    return io.report(failure.outcome.exit_code, "mailroom: {system.unquoted_line(failure.message)}")
  }

  0
}
