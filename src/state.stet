// The saved data, and the rules that every change to it has to follow.
import error
import server/rules
import server/saved_state
import server/store
import ./access { UserId }
import ./accounts { AccountList, Edition, Holding }
import ./address_book { AddressBook, Recipient }
import ./checks { calls_for, Check }
import ./findings { Concern, Flag }
import ./edits {
  are_twins, has_reason, has_sighting, is_at_most_approved, is_at_most_checked, is_at_most_frozen,
  is_at_most_postponed, is_at_most_recalled, is_at_most_shown, is_counted_with, is_held, is_open,
  is_sending, is_unapproved, is_unchecked, is_withdrawn,
}
import ./floods { Scope, Volumes }
import ./hold_clock { HoldClock, Uptime }
import ./item { Digest, Item, ItemId, Letter, Outcome, Sighting }
import ./names { Address, FileName, Name }
import ./protocol { Postponed, Recalled, Refusal, refusal, Selection }
import ./reported { Reported }
import ./screening
import ./spool { UploadId }

part state/indexes
part state/rules
part state/submitting
part state/freezing
part state/checking

pub data Batch { submitter: UserId, submitted_at: Moment, upload: UploadId }

// The operator's settings for new batches.
pub data Policy { hold: Duration, flood_floor: Int }

pub type State {
  pub readonly uptime: Uptime = 0,
  time_saves: Int = 0,
  pub readonly book: AddressBook = AddressBook(),
  pub readonly accounts: AccountList = AccountList(),
  pub readonly reported: Reported = Reported(),
  pub readonly volumes: Volumes = Volumes(),
  pub readonly batches: store.Table<Name, Batch, store.InMemory, BatchIndexes> = store.Table(),
  pub readonly items: store.Table<ItemId, Item, store.InMemory, ItemIndexes> = store.Table(),
}

pub State is store.Tables

pub fn State.new() -> State { State {} }

pub const database = saved_state.Database<State>.new()

// Makes a change. If it can't be saved, a recall may not be either, so the holding clock runs down
// unless a save is then seen to work.
pub fn save<T: Copy + Owned, E: Copy + Owned>(apply: saved_state.Edit<State, T, E>) -> T {
  claim if fails error.Error { HoldClock.doubt_saves called }

  database.change(rules.no_caller(), apply) catch error.Error(failure) {
    HoldClock.doubt_saves()
    fail failure
  }
}

// Makes a small change that has to be saved even if the disk or the memory is nearly full.
pub fn urgent_change<T: Copy + Owned, E: Copy + Owned>(
  apply: pure fn(edit State) -> T fails E uses nothing,
) -> T {
  save((state, tx) => {
    tx.allow_when_full()
    apply(edit state)
  })
}

// Changes may be saved in another order than they read the clock in.
pub fn State.advance_to(edit self, now: Uptime) {
  claim now <= @uptime <= max(old @uptime, now)

  @uptime = max(@uptime, now)
}

// This is written even if the clock has stood still, so it only succeeds if writes work.
pub fn State.save_time(edit self, now: Uptime) {
  claim @time_saves != old @time_saves

  @advance_to(now)
  @time_saves += 1
}

pub fn State.upload_of(self, batch: Name) -> UploadId {
  @batches.get(batch)?.upload else panic("no batch is ever removed")
}

pub fn State.item(self, id: ItemId) -> Item { @items.get(id) else panic("no item is ever removed") }

// Returns an item that a caller has named, and so may not be there.
pub fn State.requested_item(self, id: ItemId) -> Item {
  claim succeeds == (@items.row(id) is not none)
  claim if succeeds { @items.row(id) == result }

  @items.get(id) else fail no_such_item(id)
}

fn no_such_item(id: ItemId) -> Refusal { refusal("there's no item {id.label()}") }

// The lowest and the highest id that an item of the batch can have.
fn id_range(batch: Name) -> (ItemId, ItemId) {
  (ItemId { batch, number: 1 }, ItemId { batch, number: Int.max_value() })
}

pub fn State.items_in(self, batch: Name) -> List<(ItemId, Item)> {
  claim every row in result { row.0.batch == batch and @items.row(row.0) == row.1 }
  claim every id: ItemId {
    if id.batch == batch and id.number >= 1 and @items.row(id) is some(item) {
      result.has((id, item))
    }
  }

  (first, last) = id_range(batch)
  @items.all().from(first).through(last).to_list()
}

pub fn State.open_items(self) -> List<(ItemId, Item)> { @items.all_by(it => it.open).to_list() }

pub fn State.batch_with(self, upload: UploadId) -> Name? {
  (batch, _) = try @batches.find(it => it.upload, upload)
  batch
}

pub fn State.is_finished(self, batch: Name) -> Bool {
  @items.count_by(it => it.unfinished, batch) == 0
}

// No item that could still leave has its document in this upload.
pub spec fn State.has_no_use_for(self, upload: UploadId) -> Bool {
  every id: ItemId {
    if is_open(@items.row(id)) { @batches.row(id.batch)?.upload != upload }
  }
}

// Returns the items that a request names, each once.
pub fn State.select(self, selection: Selection) -> List<ItemId> {
  claim if succeeds {
    every id in result { selection.names(id) and @items.row(id) is not none }
  }

  claim if succeeds {
    every id: ItemId {
      if selection.names(id) and id.number >= 1 and @items.row(id) is not none { result.has(id) }
    }
  }

  Selection { batch, items: numbers } = selection
  if not @batches.has(batch) { fail refusal("there's no batch named {batch}") }
  if numbers.is_empty() { return @items_in(batch).map(((id, _)) => id) }

  ids = Set.of(numbers).keys().map(number => ItemId { batch, number })
  if ids.first_where(id => not @items.has(id)) is some(missing) { fail no_such_item(missing) }

  ids
}

// ## Reviewing

pub fn State.show(edit self, ids: [ItemId], sighting: Sighting) {
  claim every id: ItemId {
    is_at_most_shown((old @items).row(id), @items.row(id), sighting)
  }

  claim every id: ItemId { ids.has(id) or @items.row(id) == (old @items).row(id) }

  for id in ids { _ = @items.update(id, item => item.show(sighting)) }
}

// Approves the selected items that a review showed, and returns how many there were.
pub fn State.approve(edit self, selection: Selection, sighting: Sighting) -> Size {
  claim every id: ItemId {
    is_at_most_approved((old @items).row(id), @items.row(id), sighting)
  }

  claim every id: ItemId {
    selection.names(id) or @items.row(id) == (old @items).row(id)
  }

  selected = @select(selection)
  seen = selected.filter(id => @item(id).awaits_approval(sighting))
  if seen.is_empty() or (not selection.items.is_empty() and seen.size < selected.size) {
    fail refusal("that review doesn't cover those items as they are now, so review them again")
  }

  prove every id in seen { selection.names(id) }
  for id in seen { _ = @items.update(id, item => item.approve(sighting)) }

  seen.size
}

// ## Recalling

pub fn State.recall(edit self, selection: Selection, user: UserId) -> Recalled {
  claim every id: ItemId { is_at_most_recalled((old @items).row(id), @items.row(id)) }
  claim if succeeds {
    result.batch == selection.batch and are_recalled(self, result.batch, result.recalled)
  }

  // It misses nothing that could be stopped.
  claim if succeeds {
    every id: ItemId {
      if selection.names(id) and id.number >= 1 { @items.row(id)?.stage is not some(:waiting) }
    }
  }

  batch = selection.batch
  var recalled = List<Int>(), too_late = List<Int>()
  numbers = @select(selection).map(id => id.number)
  for done, number in numbers {
    invariant every i in 0..done {
      @items.row(ItemId { batch, number: numbers[i] })?.stage is not some(:waiting)
    }

    id = ItemId { batch, number }
    var item = @item(id)
    if item.recall(user) { recalled.push(number) } else { too_late.push(number) }
    @items.put(id, item)
  }

  Recalled { batch, recalled, too_late }
}

spec fn are_recalled(state: State, batch: Name, numbers: [Int]) -> Bool {
  every number in numbers {
    state.items.row(ItemId { batch, number })?.stage is some(:recalled(_))
  }
}

// ## Postponing

pub fn State.postpone(edit self, selection: Selection, until: Uptime) -> Postponed {
  claim every id: ItemId { is_at_most_postponed((old @items).row(id), @items.row(id)) }

  // It only changes the open items that it names, and holds them no longer than was asked.
  claim every id: ItemId {
    @items.row(id) == (old @items).row(id)
      or (succeeds
        and selection.names(id)
        and is_open(@items.row(id))
        and @items.row(id)?.held_until == until)
  }

  // It misses nothing that could still leave, even if the sending command has it.
  claim if succeeds {
    every id: ItemId {
      if selection.names(id) and id.number >= 1 { stays_until(@items.row(id), until) }
    }
  }

  claim if succeeds {
    result.batch == selection.batch and are_postponed(self, result.batch, result.postponed, until)
  }

  var postponed = List<Int>(), too_late = List<Int>()
  ids = @select(selection)
  for done, id in ids {
    invariant every i in 0..done { stays_until(@items.row(ids[i]), until) }
    invariant every key: ItemId {
      @items.row(key) == (old @items).row(key)
        or (selection.names(key)
          and is_open(@items.row(key))
          and @items.row(key)?.held_until == until)
    }

    match @item(id).stage {
      :waiting => postponed.push(id.number)
      :sending | :sent | :unconfirmed | :settled(_) => too_late.push(id.number)
      :recalled(_) => {}
    }

    _ = @items.update(id, item => item.postpone(until))
  }

  Postponed { batch: selection.batch, postponed, too_late }
}

spec fn stays_until(row: Item?, until: Uptime) -> Bool {
  not is_open(row) or (row is some(item) and item.held_until >= until)
}

spec fn are_postponed(state: State, batch: Name, numbers: [Int], until: Uptime) -> Bool {
  every number in numbers {
    state.items.row(ItemId { batch, number }) is some(item)
      and item.stage is :waiting
      and item.held_until >= until
  }
}

// ## Sending

// What the sending command needs.
pub data Parcel { letter: Letter, upload: UploadId }

pub fn State.has_unexpired_hold(self) -> Bool {
  @items.all_by(it => it.open).after(@uptime).count() > 0
}

pub fn State.being_sent(self) -> List<ItemId> { @items.all_by(it => it.being_sent).keys() }

// This steps over a batch that's being checked without visiting each of its items.
pub fn State.next_due(self, now: Uptime) -> ItemId? {
  var due = @items.all_by(it => it.sendable).through(now).limit(1).to_list()
  while due.pop() is some((id, item)) {
    if not @is_checking(id.batch) { return id }
    skipped = (item.held_until, id.batch)
    due = @items.all_by(it => it.sendable).after(skipped).through(now).limit(1).to_list()
  }

  none
}

// Returns none if the item can't go, as when something has happened to it since it was chosen.
pub fn State.start_sending(edit self, id: ItemId) -> Parcel? {
  claim (result is not none)
    == ((old @items).row(id) is some(was)
      and was.stage is :waiting
      and was.clearance is not :frozen(_)
      and was.held_until <= @uptime
      and not (old self).is_checking(id.batch))
  claim if result is some(parcel) {
    @items.row(id) is some(now)
      and now.stage is :sending
      and now.letter == parcel.letter
      and @batches.row(id.batch)?.upload == parcel.upload
  }

  var item = try @items.get(id)
  if @is_checking(id.batch) or not item.start_sending(@uptime) { return none }
  @items.put(id, item)
  Parcel { letter: item.letter, upload: @upload_of(id.batch) }
}

pub fn State.put_off(edit self, id: ItemId, now: Uptime) {
  claim @items.differs_only_at(old @items, id)
  claim if @items.row(id) is some(item) { item.held_until >= now + 60_000 }

  _ = @items.update(id, item => item.put_off(now))
}

pub fn State.finish_sending(edit self, id: ItemId, outcome: Outcome) {
  claim @items.differs_only_at(old @items, id)

  // An item can only wait again, or count as recalled, if the command certainly didn't send it.
  claim if is_sending((old @items).row(id)) {
    @items.row(id) is some(now) and match outcome {
      :sent => now.stage is :sent
      :unknown => now.stage is :unconfirmed
      :not_sent => now.stage is :waiting | :recalled(_)
    }
  } else {
    @items.row(id) == (old @items).row(id)
  }

  var item = @item(id)
  if item.stage is not :sending { return }  // An earlier try was saved after all.
  item.finish_sending(outcome, @uptime)
  if outcome is :sent {
    @book.record_use(item.letter.client, item.letter.address)
    @volumes.record_sent(item.letter.client, item.submitted_at)
  }

  @items.put(id, item)
}

pub fn State.settle(edit self, id: ItemId, user: UserId) {
  var item = @requested_item(id)
  if not item.settle(user) { fail refusal("{id.label()} isn't unconfirmed") }
  @items.put(id, item)
}
