// The saved data, and the rules that every change to it has to follow.
import server/rules
import server/saved_state
import server/store
import ./access { UserId }
import ./address_book { AddressBook, Recipient }
import ./findings { Flag }
import ./floods { Scope, Volumes }
import ./hold_clock { Uptime }
import ./item { Digest, Item, ItemId, Letter, Outcome, Sighting, Stage }
import ./names { Address, Name }
import ./protocol { Recalled, refusal, Selection }
import ./screening
import ./spool { UploadId }

pub data Batch { submitter: UserId, submitted_at: Moment, upload: UploadId }

// The operator's settings for new batches.
pub data Policy { hold: Duration, flood_floor: Int }

pub data BatchIndexes { upload: store.Index<UploadId> }

pub BatchIndexes is store.Indexes<Name, Batch> {
  fn add_keys(edit self, _name: Name, batch: Batch) { @upload.add_unique(batch.upload) }
}

pub data ItemIndexes {
  unfinished: store.Index<Name>,  // by batch
  open: store.Index<Uptime>,      // by the end of the holding period
  sendable: store.Index<Uptime>,  // the same, for those that need nothing but time
  being_sent: store.Index<Name>,  // by batch
  cleared: store.Index<Name>,     // by batch, for those that are open and aren't frozen
  document: store.Index<Digest>,
  private_document: store.Index<Digest>,
  delivery: store.Index<(Digest, Name, Address)>,  // for those that weren't recalled
  unreviewed: store.Index<(Scope, Moment)>,        // for those that weren't recalled or approved
}

pub ItemIndexes is store.Indexes<ItemId, Item> {
  fn add_keys(edit self, id: ItemId, item: Item) {
    if item.is_open() or item.stage is :unconfirmed { @unfinished.add(id.batch) }
    if item.is_open() { @open.add(item.held_until) }
    if item.is_open() and not item.is_frozen() { @cleared.add(id.batch) }
    if item.stage is :waiting and not item.is_frozen() { @sendable.add(item.held_until) }
    if item.stage is :sending { @being_sent.add(id.batch) }

    Letter { document, client, address, is_public, .. } = item.letter
    @document.add(document)
    if not is_public { @private_document.add(document) }
    if item.stage is not :recalled(_) { @delivery.add((document, client, address)) }
    if item.stage is not :recalled(_) and item.clearance is not :approved(_) {
      @unreviewed.add((floods.everyone, item.submitted_at))
      @unreviewed.add((client, item.submitted_at))
    }
  }
}

pub type State {
  pub readonly uptime: Uptime = 0,
  pub readonly book: AddressBook = AddressBook(),
  pub readonly volumes: Volumes = Volumes(),
  pub readonly batches: store.Table<Name, Batch, store.InMemory, BatchIndexes> = store.Table(),
  pub readonly items: store.Table<ItemId, Item, store.InMemory, ItemIndexes> = store.Table(),
}

pub State is store.Tables

pub fn State.new() -> State { State {} }

pub const database = saved_state.Database<State>.new()

pub State is saved_state.Stored {
  fn rules(before: State, after: State, edit tx: saved_state.Tx) {
    tx.guard_rule("the holding clock never goes back", after.uptime >= before.uptime)

    items_are_kept = after.items.all_changes(before.items, (_, was, now) => match (was, now) {
      (none, some(added)) => added.stage is :waiting
      (some(first), some(second)) =>
        first.letter == second.letter and may_follow(first.stage, second.stage)
      (_, none) => false
    })

    tx.guard_rule("an item keeps its letter, and goes through its stages in order", items_are_kept)

    holds_are_served = after.items.all_changes(before.items, (_, was, now) => match (was, now) {
      (some(first), some(second)) => second.held_until >= first.held_until
        and (not is_leaving(first, second) or second.held_until <= after.uptime)
      else => true
    })

    tx.guard_rule("no holding period is cut short", holds_are_served)

    frozen_items_stay = after.items.all_changes(before.items, (_, was, now) => match (was, now) {
      (some(first), some(second)) => not (first.is_frozen() and is_leaving(first, second))
      else => true
    })

    tx.guard_rule("a frozen item isn't sent", frozen_items_stay)

    findings_freeze = after.items.all_changes(before.items, (id, was, now) => {
      (was?.findings else []) == (now?.findings else [])
        or after.items.count_by(it => it.cleared, id.batch) == 0
    })

    tx.guard_rule("a new finding freezes all that's left of its batch", findings_freeze)

    approvals_were_seen = after.items.all_changes(before.items, (_, was, now) => match (was, now) {
      (some(first), some(second)) => is_fairly_cleared(first, second)
      (none, some(added)) => added.clearance is not :approved(_)
      (_, none) => true
    })

    tx.guard_rule("only a reviewer who was shown an item can unfreeze it", approvals_were_seen)
  }
}

fn may_follow(was: Stage, now: Stage) -> Bool {
  match was {
    :waiting => now is :waiting | :sending | :recalled(_)
    :sending => now is not :settled(_)
    :unconfirmed => now is :unconfirmed | :settled(_)
    :sent | :settled(_) | :recalled(_) => now == was
  }
}

fn is_fairly_cleared(was: Item, now: Item) -> Bool {
  if now.findings != was.findings { return now.clearance == :frozen([]) }
  match (was.clearance, now.clearance) {
    (_, :frozen(_)) => true
    (:frozen(sightings), :approved(user)) => sightings.any(sighting => sighting.reviewer == user)
    (first, second) => first == second
  }
}

fn is_leaving(was: Item, now: Item) -> Bool { was.stage is not :sending and now.stage is :sending }

// Makes a small change that has to be saved even if the disk or the memory is nearly full.
pub fn urgent_change<T: Copy + Owned, E: Copy + Owned>(
  apply: pure fn(edit State) -> T fails E uses nothing,
) -> T {
  database.change(rules.no_caller(), (state, tx) => {
    tx.allow_when_full()
    apply(edit state)
  })
}

// Changes may be saved in another order than they read the clock in.
pub fn State.advance_to(edit self, now: Uptime) { @uptime = max(@uptime, now) }

pub fn State.upload_of(self, batch: Name) -> UploadId {
  @batches.get(batch)?.upload else panic("no batch is ever removed")
}

pub fn State.item(self, id: ItemId) -> Item { @items.get(id) else panic("no item is ever removed") }

pub fn State.items_in(self, batch: Name) -> List<(ItemId, Item)> {
  (first, last) = (ItemId { batch, number: 1 }, ItemId { batch, number: Int.max_value() })
  @items.all().from(first).through(last).to_list()
}

pub fn State.open_items(self) -> List<(ItemId, Item)> { @items.all_by(it => it.open).to_list() }

pub fn State.batch_with(self, upload: UploadId) -> Name? {
  (batch, _) = try @batches.find(it => it.upload, upload)
  batch
}

pub fn State.is_finished(self, batch: Name) -> Bool {
  @items.count_by(it => it.unfinished, batch) == 0
}

// Returns the items that a request names, each once.
pub fn State.select(self, selection: Selection) -> List<ItemId> {
  Selection { batch, items: numbers } = selection
  if not @batches.has(batch) { fail refusal("there's no batch named {batch}") }
  if numbers.is_empty() { return @items_in(batch).map(((id, _)) => id) }

  ids = Set.of(numbers).keys().map(number => ItemId { batch, number })
  if ids.first_where(id => not @items.has(id)) is some(missing) {
    fail refusal("there's no item {missing.label()}")
  }

  ids
}

// Adds a batch, unless it's here already because its script is trying again.
pub fn State.submit(edit self, name: Name, batch: Batch, letters: [Letter], policy: Policy) {
  if @batches.has(name) {
    if @items_in(name).map(((_, item)) => item.letter) == letters { return }
    fail refusal("a different batch is already named {name}")
  }

  held_until = @uptime + policy.hold.ms()
  @batches.insert(name, batch)
  for index, letter in letters {
    @items.insert(
      ItemId { batch: name, number: index + 1 },
      Item(letter, batch.submitted_at, held_until),
    )
  }

  @raise(screening.screen(self, name, batch.submitted_at, policy.flood_floor))
}

pub fn State.approve_addresses(edit self, recipients: [Recipient]) {
  earlier = copy @book
  @book.replace_approved(recipients)
  @raise(screening.withdrawn_addresses(self, earlier))
}

// Records findings about open items, and freezes their batches.
pub fn State.raise(edit self, flags: [Flag]) {
  // All the reading comes first, since a walk makes the store's later edits in this change slower.
  batches = Set.of(flags.filter(flag => @item(flag.id).is_open()).map(flag => flag.id.batch)).keys()
  to_freeze = batches.flat_map(batch => @items.all_with_key(it => it.unfinished, batch).keys())
  for Flag { id, finding } in flags { _ = @items.update(id, item => item.flag(finding)) }
  for id in to_freeze { _ = @items.update(id, item => item.freeze()) }
}

// ## Reviewing

pub fn State.show(edit self, ids: [ItemId], sighting: Sighting) {
  for id in ids { _ = @items.update(id, item => item.show(sighting)) }
}

// Approves the selected items that a review showed, and returns how many there were.
pub fn State.approve(edit self, selection: Selection, sighting: Sighting) -> Size {
  selected = @select(selection)
  seen = selected.filter(id => @item(id).awaits_approval(sighting))
  if seen.is_empty() or (not selection.items.is_empty() and seen.size < selected.size) {
    fail refusal("that review doesn't cover those items as they are now, so review them again")
  }

  for id in seen { _ = @items.update(id, item => item.approve(sighting)) }
  seen.size
}

// ## Recalling

pub fn State.recall(edit self, batch: Name, ids: [ItemId], user: UserId) -> Recalled {
  var recalled = List<Int>(), too_late = List<Int>()
  for id in ids {
    var item = @item(id)
    if item.recall(user) { recalled.push(id.number) } else { too_late.push(id.number) }
    @items.put(id, item)
  }

  Recalled { batch, recalled, too_late }
}

// ## Sending

// What the sending command needs.
pub data Parcel { letter: Letter, upload: UploadId }

pub fn State.has_unexpired_hold(self) -> Bool {
  @items.all_by(it => it.open).after(@uptime).count() > 0
}

pub fn State.being_sent(self) -> List<ItemId> { @items.all_by(it => it.being_sent).keys() }

pub fn State.next_due(self, now: Uptime) -> ItemId? {
  copy @items.all_by(it => it.sendable).through(now).limit(1).keys().first()
}

// Returns none if the item can't go, as when something has happened to it since it was chosen.
pub fn State.start_sending(edit self, id: ItemId) -> Parcel? {
  var item = try @items.get(id)
  if not item.start_sending(@uptime) { return none }
  @items.put(id, item)
  Parcel { letter: item.letter, upload: @upload_of(id.batch) }
}

pub fn State.put_off(edit self, id: ItemId, now: Uptime) {
  _ = @items.update(id, item => item.put_off(now))
}

pub fn State.finish_sending(edit self, id: ItemId, outcome: Outcome) {
  var item = @item(id)
  if item.stage is not :sending { return }  // An earlier try was saved after all.
  item.finish_sending(outcome, @uptime)
  if outcome is :sent {
    @book.record_use(item.letter.client, item.letter.address)
    @volumes.record_sent(item.letter.client, item.submitted_at)
  }

  @items.put(id, item)
}

pub fn State.settle(edit self, id: ItemId, user: UserId) {
  var item = @items.get(id) else fail refusal("there's no item {id.label()}")
  if not item.settle(user) { fail refusal("{id.label()} isn't unconfirmed") }
  @items.put(id, item)
}
