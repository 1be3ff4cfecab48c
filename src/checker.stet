// Checks the waiting items against the list of accounts, between requests.
import cores
import tasks
import server/store
import ./accounts { Edition }
import ./checks { Check, Reading }
import ./doorway { is_ending }
import ./finder { Finder }
import ./item { Digest, ItemId }
import ./names { Name }
import ./reader { NoText, Reader }
import ./spool { Spool, UploadId }
import ./state { database, save }

// A turn's checks are saved together, in one change that recalls have to wait for.
const turn_time = 100ms
const max_turn_items = 500

const retry_delay = 1s
const watch_interval = 100ms

pub data Checker { spool: Spool, reader: Reader? }

// Runs until a shutdown begins.
pub fn Checker.run(self) {
  while wait_for_work() {
    edition = database.state().accounts.edition
    @check_against(edition, Finder(database.state().accounts.all()))
  }
}

fn wait_for_work() -> Bool {
  store.on_sync.wait_until(forever, () => database.state().has_unchecked_items())
    and not is_ending()
}

fn is_current(edition: Edition) -> Bool {
  database.state().accounts.edition == edition and not is_ending()
}

// Gives each batch a turn in each round, until that list is replaced.
fn Checker.check_against(self, edition: Edition, finder: Finder) {
  var last_round = Set<Name>()
  while wait_for_work() {
    newcomers_first = database.state().unchecked_batches().sorted_by(batch => last_round.has(batch))
    for batch in newcomers_first {
      if not is_current(edition) { return }
      @take_turn(batch, edition, finder) catch e {
        Log.line("{batch}: can't save its checks: {e}")
        _ = tasks.sleep(retry_delay)
      }
    }

    last_round = Set.of(newcomers_first)
  }
}

fn Checker.take_turn(self, batch: Name, edition: Edition, finder: Finder) {
  upload = database.state().upload_of(batch)
  deadline = Clock.monotonic() + turn_time
  var ended = List<Check>()
  for (id, item) in database.state().unchecked_items(batch, max_turn_items) {
    reading = tasks.cancel_when(
      () => @read(upload, item.letter.document, finder),
      () => wait_while_wanted(id, edition),
    ) else break
    ended.push(Check { id, reading })

    // The command's next run may be long, and this result shouldn't wait for it.
    if @reader is not none or Clock.monotonic() >= deadline { break }
  }

  // A shutdown's signal may have reached the command too.
  if ended.is_empty() or is_ending() { return }
  save((state, _) => state.record_checks(edition, ended))
}

fn wait_while_wanted(id: ItemId, edition: Edition) {
  while tasks.sleep(watch_interval) is :woke {
    if not is_current(edition) or not database.state().item(id).is_open() { return }
  }
}

// Returns none if it's cut short.
fn Checker.read(self, upload: UploadId, document: Digest, finder: Finder) -> Reading? {
  // A document that has no text is never taken for one that shows no account.
  claim if result is some(:shown(_)) {
    last Checker.text_of(_, upload, document) returned found
      and any byte in found { byte is not ' ' | '\t' | '\n' | '\r' | 0x0b | 0x0c }
  }

  text = @text_of(upload, document) catch NoText { why } {
    return if tasks.is_canceled() { none } else { :failed(why) }
  }

  if text.all(byte => byte is ' ' | '\t'..='\r') { return :failed("the text is empty or blank") }
  :shown(try cores.compute(() => finder.shown_in(text)))
}

fn Checker.text_of(self, upload: UploadId, document: Digest) -> List<u8> {
  // The text comes from a copy that has just been found intact.
  claim if succeeds {
    last Spool.read(_, upload, document) returned some(intact)
      and if @reader is none { result == intact } else { Reader.text_of returned result }
  }

  claim before Reader.text_of(_, file) { identical(file, @spool.file(upload, document)) }

  stored = @spool.read(upload, document) catch e {
    fail NoText { why: "the stored document can't be read: {e.reason}" }
  }

  contents = stored else fail NoText { why: "the stored document is damaged or missing" }
  reader = @reader else return contents
  reader.text_of(@spool.file(upload, document))
}
