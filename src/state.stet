// The saved data, and the ways to look things up in it. Its indexes, its rules and each kind of
// change to it have a part in state/.
import server/saved_state
import server/store
import ./access { UserId }
import ./accounts { AccountList, Edition, Holding }
import ./address_book { AddressBook, Recipient }
import ./checks { calls_for, Check }
import ./findings { Concern, Flag }
import ./edits {
  are_twins, has_reason, has_sighting, is_at_most_approved, is_at_most_checked, is_at_most_frozen,
  is_at_most_postponed, is_at_most_recalled, is_at_most_shown, is_counted_with, is_held, is_open,
  is_sending, is_unapproved, is_unchecked, is_withdrawn,
}
import ./floods { Scope, Volumes }
import ./hold_clock { Uptime }
import ./item { Digest, Item, ItemId, Letter, Outcome, Sighting }
import ./names { Address, FileName, Name }
import ./protocol { Postponed, Recalled, Refusal, refusal, Selection }
import ./reported { Reported }
import ./screening
import ./spool { UploadId }

part state/indexes
part state/rules
part state/submitting
part state/freezing
part state/checking
part state/reviewing
part state/recalling
part state/postponing
part state/sending

pub data Batch { submitter: UserId, submitted_at: Moment, upload: UploadId }

// The operator's settings for new batches.
pub data Policy { hold: Duration, flood_floor: Int }

pub type State {
  pub readonly uptime: Uptime = 0,
  time_saves: Int = 0,
  pub readonly book: AddressBook = AddressBook(),
  pub readonly accounts: AccountList = AccountList(),
  pub readonly reported: Reported = Reported(),
  pub readonly volumes: Volumes = Volumes(),
  pub readonly batches: store.Table<Name, Batch, store.InMemory, BatchIndexes> = store.Table(),
  pub readonly items: store.Table<ItemId, Item, store.InMemory, ItemIndexes> = store.Table(),
}

pub State is store.Tables

pub fn State.new() -> State { State {} }

pub const database = saved_state.Database<State>.new()

// Changes may be saved in another order than they read the clock in.
pub fn State.advance_to(edit self, now: Uptime) {
  claim now <= @uptime <= max(old @uptime, now)

  @uptime = max(@uptime, now)
}

// This is written even if the clock has stood still, so it only succeeds if writes work.
pub fn State.save_time(edit self, now: Uptime) {
  claim @time_saves != old @time_saves

  @advance_to(now)
  @time_saves += 1
}

pub fn State.upload_of(self, batch: Name) -> UploadId {
  @batches.get(batch)?.upload else panic("no batch is ever removed")
}

pub fn State.item(self, id: ItemId) -> Item { @items.get(id) else panic("no item is ever removed") }

// Returns an item that a caller has named, and so may not be there.
pub fn State.requested_item(self, id: ItemId) -> Item {
  claim succeeds == (@items.row(id) is not none)
  claim if succeeds { @items.row(id) == result }

  @items.get(id) else fail no_such_item(id)
}

fn no_such_item(id: ItemId) -> Refusal { refusal("there's no item {id.label()}") }

// The lowest and the highest id that an item of the batch can have.
fn id_range(batch: Name) -> (ItemId, ItemId) {
  (ItemId { batch, number: 1 }, ItemId { batch, number: Int.max_value() })
}

pub fn State.items_in(self, batch: Name) -> List<(ItemId, Item)> {
  claim every row in result { row.0.batch == batch and @items.row(row.0) == row.1 }
  claim every id: ItemId {
    if id.batch == batch and id.number >= 1 and @items.row(id) is some(item) {
      result.has((id, item))
    }
  }

  (first, last) = id_range(batch)
  @items.all().from(first).through(last).to_list()
}

pub fn State.open_items(self) -> List<(ItemId, Item)> { @items.all_by(it => it.open).to_list() }

pub fn State.batch_with(self, upload: UploadId) -> Name? {
  (batch, _) = try @batches.find(it => it.upload, upload)
  batch
}

pub fn State.is_finished(self, batch: Name) -> Bool {
  @items.count_by(it => it.unfinished, batch) == 0
}

// No item that could still leave has its document in this upload.
pub spec fn State.has_no_use_for(self, upload: UploadId) -> Bool {
  every id: ItemId {
    if is_open(@items.row(id)) { @batches.row(id.batch)?.upload != upload }
  }
}

// Returns the items that a request names, each once.
pub fn State.select(self, selection: Selection) -> List<ItemId> {
  claim if succeeds {
    every id in result { selection.names(id) and @items.row(id) is not none }
  }

  claim if succeeds {
    every id: ItemId {
      if selection.names(id) and id.number >= 1 and @items.row(id) is not none { result.has(id) }
    }
  }

  Selection { batch, items: numbers } = selection
  if not @batches.has(batch) { fail refusal("there's no batch named {batch}") }
  if numbers.is_empty() { return @items_in(batch).map(((id, _)) => id) }

  ids = Set.of(numbers).keys().map(number => ItemId { batch, number })
  if ids.first_where(id => not @items.has(id)) is some(missing) { fail no_such_item(missing) }

  ids
}
