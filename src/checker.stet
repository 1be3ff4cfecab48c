// Checks the waiting items against the list of accounts, between requests.
import cores
import tasks
import server/listener
import server/rules
import server/store
import ./accounts { Edition }
import ./checks { Check, Reading }
import ./finder { Finder }
import ./item { Digest }
import ./names { Name }
import ./spool { Spool, UploadId }
import ./state { database }

// A turn's checks are saved together, in one change that recalls have to wait for.
const turn_time = 100ms
const max_turn_items = 500

const retry_delay = 1s

pub data Checker { spool: Spool }

// Runs until a shutdown begins.
pub fn Checker.run(self) {
  while wait_for_work() {
    edition = database.state().accounts.edition
    @check_against(edition, Finder(database.state().accounts.all()))
  }
}

fn wait_for_work() -> Bool {
  store.on_sync.wait_until(forever, () => database.state().has_unchecked_items())
    and not is_ending()
}

fn is_ending() -> Bool { listener.is_stopping() or tasks.is_canceled() }

fn is_current(edition: Edition) -> Bool {
  database.state().accounts.edition == edition and not is_ending()
}

// Gives each batch a turn in each round, until that list is replaced.
fn Checker.check_against(self, edition: Edition, finder: Finder) {
  var last_round = Set<Name>()
  while wait_for_work() {
    newcomers_first = database.state().unchecked_batches().sorted_by(batch => last_round.has(batch))
    for batch in newcomers_first {
      if not is_current(edition) { return }
      @take_turn(batch, edition, finder) catch e {
        Log.line("{batch}: can't save its checks: {e}")
        _ = tasks.sleep(retry_delay)
      }
    }

    last_round = Set.of(newcomers_first)
  }
}

fn Checker.take_turn(self, batch: Name, edition: Edition, finder: Finder) {
  upload = database.state().upload_of(batch)
  deadline = Clock.monotonic() + turn_time
  var ended = List<Check>()
  for (id, item) in database.state().unchecked_items(batch, max_turn_items) {
    reading = @read(upload, item.letter.document, finder) else break
    ended.push(Check { id, reading })
    if Clock.monotonic() >= deadline { break }
  }

  if ended.is_empty() or is_ending() { return }
  database.change(rules.no_caller(), (state, _) => state.record_checks(edition, ended))
}

// Returns none if the task is canceled.
fn Checker.read(self, upload: UploadId, document: Digest, finder: Finder) -> Reading? {
  contents = @spool.read(upload, document) catch e {
    return :failed("the stored document can't be read: {e.reason}")
  }

  text = contents else return :failed("the stored document is damaged or missing")
  :shown(try cores.compute(() => finder.shown_in(text)))
}
