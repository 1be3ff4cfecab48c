// Checks the waiting items against the list of accounts, between requests.
import cores
import tasks
import server/store
import ./accounts { Edition }
import ./checks { Check, Reading }
import ./finder { Finder }
import ./item { Digest, ItemId }
import ./names { Name }
import ./reader { NoText, Reader }
import ./saving { save }
import ./shutdown { is_ending }
import ./spool { Spool, UploadId }
import ./state { database }

const turn_time = 100ms
const max_turn_items = 500

// A turn's checks are saved together, in one change that recalls have to wait for. Each check
// counts as one toward this limit, and so does each account that it found.
const max_turn_work = 50_000

const retry_delay = 1s
const watch_interval = 100ms

pub data Checker { spool: Spool, reader: Reader? }

// Runs until a shutdown begins.
pub fn Checker.run(self) {
  while wait_for_work() {
    edition = database.state().accounts.edition
    @check_against(edition, Finder(database.state().accounts.all()))
  }
}

fn wait_for_work() -> Bool {
  store.on_sync.wait_until(forever, () => database.state().has_unchecked_items())
    and not is_ending()
}

fn is_current(edition: Edition) -> Bool {
  database.state().accounts.edition == edition and not is_ending()
}

// Gives each batch a turn in each round, until that list is replaced.
fn Checker.check_against(self, edition: Edition, finder: Finder) {
  var last_round = Set<Name>(), unsaved = Map<Name, List<Check>>()
  while wait_for_work() {
    newcomers_first = database.state().unchecked_batches().sorted_by(batch => last_round.has(batch))
    for batch in newcomers_first {
      if not is_current(edition) { return }
      @take_turn(batch, edition, finder, edit unsaved.get_or_insert(batch, [])) catch e {
        Log.line("{batch}: can't save its checks: {e}")
        _ = tasks.sleep(retry_delay)
      }
    }

    last_round = Set.of(newcomers_first)
    unsaved.retain((batch, _) => database.state().is_checking(batch))
  }
}

// Checks that this turn doesn't save are left in `unsaved`, so their documents aren't read again.
fn Checker.take_turn(
  self,
  batch: Name,
  edition: Edition,
  finder: Finder,
  edit unsaved: List<Check>,
) {
  if unsaved.is_empty() { unsaved = @read_next(batch, edition, finder) }

  // A shutdown's signal may have reached the command too.
  if unsaved.is_empty() or is_ending() { return }
  count = count_for_turn(unsaved)
  save(:routine, state => state.record_checks(edition, unsaved[..count]))
  unsaved.remove_range(0, count)
}

fn count_for_turn(ended: [Check]) -> Size {
  var work = 0
  for index, check in ended {
    if work >= max_turn_work { return index }
    work += 1 + if check.reading is :shown(accounts) { accounts.size } else { 0 }
  }

  ended.size
}

// Reads some of a batch's documents, and returns a check for each unchecked item that names one.
fn Checker.read_next(self, batch: Name, edition: Edition, finder: Finder) -> List<Check> {
  upload = database.state().upload_of(batch)
  deadline = Clock.monotonic() + turn_time
  next_items = database.state().unchecked_items(batch, max_turn_items)
  var ended = List<Check>()
  for document in Set.of(next_items.map(((_, item)) => item.letter.document)) {
    ids = database.state().unchecked_copies(batch, document)
    reading = tasks.cancel_when(
      () => @read(upload, document, finder),
      () => wait_while_wanted(ids, edition),
    ) else break
    shared_reading = Frozen.of(reading)
    for id in ids { ended.push(Check { id, reading: shared_reading }) }

    // The command's next run may be long, and this result shouldn't wait for it.
    if @reader is not none or Clock.monotonic() >= deadline { break }
  }

  ended
}

fn wait_while_wanted(ids: [ItemId], edition: Edition) {
  for id in ids {
    while database.state().item(id).is_open() {
      if tasks.sleep(watch_interval) is not :woke or not is_current(edition) { return }
    }
  }
}

// Returns none if it's cut short.
fn Checker.read(self, upload: UploadId, document: Digest, finder: Finder) -> Reading? {
  // A document that has no text is never taken for one that shows no account.
  claim if result is some(:shown(_)) {
    last Checker.text_of(_, upload, document) returned found
      and any byte in found { byte is not ' ' | '\t' | '\n' | '\r' | 0x0b | 0x0c }
  }

  text = @text_of(upload, document) catch NoText { why } {
    return if tasks.is_canceled() { none } else { :failed(why) }
  }

  if text.all(byte => byte is ' ' | '\t'..='\r') { return :failed("the text is empty or blank") }
  :shown(try cores.compute(() => finder.shown_in(text)))
}

fn Checker.text_of(self, upload: UploadId, document: Digest) -> List<u8> {
  // The text comes from a copy that has just been found intact.
  claim if succeeds {
    last Spool.read(_, upload, document) returned some(intact)
      and if @reader is none { result == intact } else { Reader.text_of returned result }
  }

  claim before Reader.text_of(_, file) { identical(file, @spool.file(upload, document)) }

  stored = @spool.read(upload, document) catch e {
    fail NoText { why: "the stored document can't be read: {e.reason}" }
  }

  contents = stored else fail NoText { why: "the stored document is damaged or missing" }
  reader = @reader else return contents
  reader.text_of(@spool.file(upload, document))
}
