// The saved data, and the rules that every change to it has to follow.
import server/saved_state
import server/store
import ./access { UserId }
import ./address_book { AddressBook }
import ./hold_clock { Uptime }
import ./item { Item, ItemId, Letter }
import ./names { Name }
import ./protocol { refusal }
import ./spool { UploadId }

pub data Batch { submitter: UserId, upload: UploadId }

pub data ItemIndexes {
  unfinished: store.Index<Name>,  // by batch
}

pub ItemIndexes is store.Indexes<ItemId, Item> {
  fn add_keys(edit self, id: ItemId, _item: Item) { @unfinished.add(id.batch) }
}

pub type State {
  pub readonly uptime: Uptime = 0,
  pub book: AddressBook = AddressBook(),
  pub readonly batches: store.Table<Name, Batch> = store.Table(),
  pub readonly items: store.Table<ItemId, Item, store.InMemory, ItemIndexes> = store.Table(),
}

pub State is store.Tables

pub const database = saved_state.Database<State>.new()

pub State is saved_state.Stored {
  fn rules(_before: State, _after: State, edit _tx: saved_state.Tx) {}
}

// Changes may be saved in another order than they read the clock in.
pub fn State.advance_to(edit self, now: Uptime) { @uptime = max(@uptime, now) }

pub fn State.batch(self, name: Name) -> Batch {
  @batches.get(name) else fail refusal("there's no batch named {name}")
}

pub fn State.items_in(self, batch: Name) -> List<(ItemId, Item)> {
  (first, last) = (ItemId { batch, number: 1 }, ItemId { batch, number: Int.max_value() })
  @items.all().from(first).through(last).to_list()
}

// Adds a batch, unless it's here already because its script is trying again.
pub fn State.submit(edit self, name: Name, batch: Batch, letters: [Letter], hold: Duration) {
  if @batches.has(name) {
    if @items_in(name).map(((_, item)) => item.letter) == letters { return }
    fail refusal("a different batch is already named {name}")
  }

  @batches.insert(name, batch)
  for index, letter in letters {
    @items.insert(ItemId { batch: name, number: index + 1 }, Item(letter, @uptime + hold.ms()))
  }
}
