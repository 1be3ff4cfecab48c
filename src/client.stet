// The commands that people and scripts run. Each makes one request of the daemon.
import csv
import io
import json
import net
import streams
import system
import tasks
import ./accounts { Holding }
import ./address_book { Recipient }
import ./display
import ./names { Name }
import ./protocol { Entry, Reply, Request, Submit }

const reply_timeout = 5m

// This leaves time for a last try, so that there's an answer within 10 seconds.
const busy_timeout = 8s

// Why a command didn't succeed.
pub data Failure { outcome: Outcome, message: Text }

pub table Outcome | exit_code: u8 {
  refused         | 1
  failed          | 2
  uncertain       | 3
}

fn failure(outcome: Outcome, message: Str) -> Failure { Failure { outcome, message } }

pub fn approve_addresses(socket: Path, file: Path) {
  approved = read_csv<Recipient>(file)
  ask(socket, :addresses(protocol.Addresses { approved }))
}

pub fn list_accounts(socket: Path, file: Path) {
  holdings = read_csv<Holding>(file)
  if holdings.is_empty() {
    fail failure(:failed, "a list must have at least one account")
  }

  ask(socket, :accounts(protocol.Accounts { accounts: holdings }))
}

// The folder has the documents, and lists their recipients in manifest.csv.
pub fn submit(socket: Path, batch: Name, folder: Path) {
  items = read_csv<Entry>("{folder}/manifest.csv", ["public"])
  if not 1 <= items.size <= protocol.max_batch_items {
    fail failure(:failed, "a batch must have from 1 to 20,000 items")
  }

  submission = Submit { batch, items }
  connection = send(socket, :submit(submission))
  for file_name in submission.documents() {
    contents = io.read("{folder}/{file_name}", protocol.max_document_bytes) catch e {
      fail failure(:failed, "{e}")  // The daemon drops a batch that ends early.
    }

    // The reply says why.
    connection.add(concat(["{contents.size}\n", contents])) catch _ { break }
  }

  print(read_reply(connection))
}

pub fn ask(socket: Path, request: Request) { print(read_reply(send(socket, request))) }

// A crowd of new callers can fill the daemon for the moment that it takes to turn them away.
pub fn insist(socket: Path, request: Request) {
  deadline = Clock.monotonic() + busy_timeout
  loop {
    reply = read_reply(send(socket, request))
    if reply != protocol.busy or Clock.monotonic() >= deadline { return print(reply) }
    _ = tasks.sleep(100ms)
  }
}

fn read_csv<T: csv.Csv + Owned>(file: Path, optional_columns: [Str] = []) -> List<T> {
  text = io.read_text(file) catch e { fail failure(:failed, "{e}") }
  options = csv.RecordOptions { allow_missing: optional_columns }
  csv.decode<T>(text, ',', options) catch e { fail failure(:failed, "{file.display()}: {e}") }
}

fn send(socket: Path, request: Request) -> net.Conn {
  connection = net.connect_at(socket) catch e {
    fail failure(:failed, "can't reach the daemon: {e}")
  }

  connection.add("{json.encode(request)}\n") catch _ {}  // A refusal may still have arrived.
  connection
}

fn read_reply(connection: net.Conn) -> Reply {
  var lines = streams.LineReader.new(system.no_limit)
  has_line = tasks.limit_waits(reply_timeout, () => connection.next_line(edit lines)) catch e {
    fail failure(:uncertain, "the daemon didn't reply: {e}")
  }

  if not has_line { fail failure(:uncertain, "the daemon didn't reply") }
  json.decode<Reply>(lines.line()) catch e { fail failure(:uncertain, "bad reply: {e}") }
}

fn print(reply: Reply) {
  match reply {
    :done(done) => Console.print(done.message)
    :accepted(summary) => Console.print(display.summary(summary))
    :overview(overview) => Console.print(display.overview(overview))
    :listing(listing) => Console.print(display.listing(listing))
    :recalled(result) => {
      for number in result.recalled { Console.print("{result.batch}/{number} recalled") }
      fail_if_too_late("recall", result.batch, result.too_late)
    }
    :postponed(result) => {
      for number in result.postponed { Console.print("{result.batch}/{number} postponed") }
      fail_if_too_late("postpone", result.batch, result.too_late)
    }
    :document(document) => io.write_stdout(document.contents) catch e {
      fail failure(:failed, "{e}")
    }
    :refused(refused) => fail failure(:refused, refused.message)
    :uncertain(uncertain) => fail failure(:uncertain, uncertain.message)
  }
}

fn fail_if_too_late(verb: Str, batch: Name, numbers: [Int]) {
  if not numbers.is_empty() {
    fail failure(:refused, display.too_late(verb, batch, numbers))
  }
}
